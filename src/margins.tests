// How the log's margins change a clock's report, the pictures and the galleries.
import tasks
import server/scenarios { Reply, kill, start }
import ./half_hour { HalfHour }
import ./scenes { visit_form, with_server }

with scenarios

fn HalfHour.give_rex(self, margin_ms: Int?) -> Reply {
  @day.volunteer.put("/visits/{@rex_visit}", visit_form(@day.rex, "10:00", "10:10", margin_ms))
}

// The pictures that a reply names.
fn HalfHour.minutes_in(self, reply: Reply) -> List<Int> {
  expect reply.status() == 200
  @photos.keys().filter(minute => reply.contains(@photo(minute)))
}

fn HalfHour.expect_half_a_minute(self) {
  expect @report().json_at("offsets") == `[{"min_ms":-30000,"max_ms":9999}]`
  expect @sorted_as(5) == "automatic Rex"
  expect @sorted_as(9) == "doubtful near_changeover Rex Bo"
  expect @sorted_as(15) == "automatic Bo"
  expect @sorted_as(20) == "doubtful ambiguous Bo Cy"
  expect @sorted_as(25) == "automatic Cy"
  expect @sorted_as(30) == "doubtful near_changeover Cy"
  expect @sorted_as(35) == "doubtful empty_yard"
  expect @minutes_in(@day.staff.get("/days/{@day.id}/photos?status=doubtful")) == [9, 20, 30, 35]
  expect @day.staff.get("/days/{@day.id}").int_at("photos.doubtful") == 4
  expect @day.publish().status() == 409
}

test "a contradictory clock's report has the least margin that would end it" {
  with_server(() => {
    scene = HalfHour.with_rough_log()
    report = scene.report()
    expect scene.day.staff.get("/days/{scene.day.id}").int_at("margin_ms") == 0
    expect report.text_at("clock") == "contradictory" and scene.minutes_in(report) == [0, 10]
    expect report.int_at("margin_needed_ms") == 10_001

    scene.day.set_margin(10_000)
    expect scene.report().body == report.body

    scene.day.set_margin(10_001)
    expect scene.report().text_at("clock") == "narrowed"
    expect scene.report().json_at("offsets") == `[{"min_ms":-10001,"max_ms":-10000}]`
    expect not scene.report().contains("margin_needed_ms")
  })
}

test "a wrong identification needs a margin of minutes, even once its picture is left out" {
  with_server(() => {
    scene = HalfHour.with_rough_log(margin_ms: 30_000)
    day = scene.day
    reply = day.identify(scene.photo(5), [scene.day.cy])
    expect reply.text_at("clock") == "contradictory" and scene.minutes_in(reply) is [0, 5] | [5, 10]
    expect reply.int_at("margin_needed_ms") == 460_001
    expect day.volunteer.get("/days/{day.id}/cameras").json_at("cameras.0") == reply.body

    scene.review(5, [])
    expect scene.report().body == reply.body
  })
}

test "a day's margin ends a contradiction, and leaves pictures near a changeover for review" {
  with_server(() => {
    scene = HalfHour.with_rough_log(margin_ms: 30_000)
    scene.expect_half_a_minute()
    kill()
    start([])
    scene.expect_half_a_minute()
  })
}

test "a picture is automatic up to the last millisecond that's clear of the margin" {
  with_server(() => {
    scene = HalfHour.with_rough_log(margin_ms: 30_000)
    expect scene.day.sorted_as(scene.upload("10:00:59.999")) == "doubtful near_changeover Rex"
    expect scene.day.sorted_as(scene.upload("10:01:00")) == "automatic Rex"
    expect scene.day.sorted_as(scene.upload("10:09:20")) == "automatic Rex"
    expect scene.day.sorted_as(scene.upload("10:09:20.001")) == "doubtful near_changeover Rex Bo"
  })
}

test "a visit's own margin replaces the day's, whether larger or smaller" {
  with_server(() => {
    scene = HalfHour.with_rough_log()
    expect scene.give_rex(30_000).status() == 200
    expect scene.report().json_at("offsets") == `[{"min_ms":-30000,"max_ms":9999}]`
    expect scene.sorted_as(9) == "doubtful near_changeover Rex"
    expect scene.sorted_as(30) == "doubtful empty_yard"

    expect scene.give_rex(0).int_at("margin_ms") == 0
    scene.day.set_margin(30_000)
    expect scene.report().text_at("clock") == "contradictory"
    expect not scene.report().contains("margin_needed_ms")

    expect not scene.give_rex(none).contains("margin_ms")
    scene.expect_half_a_minute()
  })
}

test "a new margin changes a published day's galleries at once, and nobody's choice" {
  with_server(() => {
    scene = HalfHour.with_rough_log(margin_ms: 30_000)
    day = scene.day
    scene.review(9, [day.rex])
    for minute in [20, 30, 35] { scene.review(minute, []) }
    expect day.publish().status() == 200
    expect scene.galleries() == [[0, 5, 9, 10], [15], [25]]
    expect scene.give_rex(1_000).status() == 403

    day.set_margin(300_000)
    expect scene.sorted_as(5) == "doubtful near_changeover Rex Bo"
    expect scene.sorted_as(15) == "doubtful near_changeover Rex Bo Cy"
    expect scene.sorted_as(25) == "doubtful near_changeover Bo Cy"
    expect scene.galleries() == [[0, 9, 10], [], []]
    expect day.staff.get("/animals/{day.bo}/gallery/{scene.photo(15)}").status() == 404

    day.set_margin(30_000)
    expect scene.galleries() == [[0, 5, 9, 10], [15], [25]]
  })
}

test "an open visit has a margin before its start" {
  with_server(() => {
    scene = HalfHour.with_rough_log(margin_ms: 30_000)
    expect scene.day.correct(scene.cy_visit, scene.day.cy, "10:20", none).status() == 200
    expect scene.day.sorted_as(scene.upload("10:19:20")) == "automatic Bo"
    expect scene.day.sorted_as(scene.upload("10:19:30")) == "doubtful near_changeover Bo Cy"
    expect scene.sorted_as(20) == "doubtful open_visit Bo Cy"
    expect scene.sorted_as(25) == "doubtful open_visit Cy"
  })
}

test "a wider margin that races with publishing is kept, and lets no doubtful picture out" {
  with_server(() => {
    scene = HalfHour.with_rough_log(margin_ms: 30_000)
    day = scene.day
    for minute in [9, 20, 30, 35] { scene.review(minute, []) }

    (published, _) =
      simulate(only: [], () => tasks.all(() => day.publish(), () => day.set_margin(300_000)))

    expect published.status() == 409 or published.int_at("margin_ms") == 30_000
    shown = day.staff.get("/days/{day.id}")
    expect shown.int_at("margin_ms") == 300_000
    expect shown.json_at("is_published") == "{published.status() == 200}"
    expect scene.gallery(day.bo).is_empty()
  })
}
