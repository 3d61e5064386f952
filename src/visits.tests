import tasks
import server/scenarios
import ./scenes { PhotoDay, created_id, dated_visit_form, visit_form, with_server }

with scenarios

test "a visit is opened, closed and removed, and the log is in order of time" {
  with_server(() => {
    day = PhotoDay()
    bo_visit = created_id(day.log(day.bo, "10:10", none))
    _ = created_id(day.log(day.rex, "10:00", "10:15"))
    closed = day.volunteer.put("/visits/{bo_visit}", visit_form(day.bo, "10:10", "10:20"))
    expect closed.status() == 200

    log = day.volunteer.get("/days/{day.id}/visits")
    expect log.text_at("visits.0.animal") == day.rex
    expect log.text_at("visits.1.left_at") == "2027-03-01T10:20:00.000Z"

    expect day.volunteer.delete("/visits/{bo_visit}").status() == 204
    expect day.volunteer.delete("/visits/{bo_visit}").status() == 404
    expect day.volunteer.get("/days/{day.id}/visits").int_at("visits.size") == 1
  })
}

test "a visit that can't have happened is refused" {
  with_server(() => {
    day = PhotoDay()
    expect day.log(day.rex, "10:00", "10:00").text_at("error") == "backward_visit"
    expect day.log("nobody", "10:00", "10:10").text_at("error") == "unknown_animal"
    expect day.volunteer.post("/days/never/visits", visit_form(day.rex, "10:00", none)).status()
      == 404

    _ = created_id(day.log(day.rex, "10:00", "10:10"))
    expect day.log(day.rex, "10:09", "10:20").text_at("error") == "overlapping_visit"
    second = created_id(day.log(day.rex, "10:10", "10:20"))
    moved = day.volunteer.put("/visits/{second}", visit_form(day.rex, "09:00", none))
    expect moved.text_at("error") == "overlapping_visit"
  })
}

test "a visit can't be corrected to last 12 hours or more, by its times as written" {
  with_server(() => {
    (day, ten) = (PhotoDay(), "2027-03-01T10:00:00Z")
    visit = created_id(day.log(day.rex, "10:00", "10:10"))
    log = day.volunteer.get("/days/{day.id}/visits").body
    for left_at in ["2072-03-01T10:10:00Z", "2027-03-01T22:00:00Z", "2027-03-01T17:00:00-05:00"] {
      reply = day.staff.put("/visits/{visit}", dated_visit_form(day.rex, ten, left_at))
      expect reply.status() == 400 and reply.text_at("error") == "long_visit"
      expect day.volunteer.get("/days/{day.id}/visits").body == log
    }

    day.set_margin(each(0, 600_000))
    longest = dated_visit_form(day.rex, ten, "2027-03-01T21:59:59.999Z")
    expect day.staff.put("/visits/{visit}", longest).status() == 200
    expect day.correct(visit, day.rex, "10:00", "21:59", margin_ms: 600_000).status() == 200
  })
}

test "a long visit can't be added, or made by closing an open one" {
  with_server(() => {
    day = PhotoDay()
    (path, year_ago) = ("/days/{day.id}/visits", "2026-03-01T10:30:00Z")
    long = dated_visit_form(day.rex, year_ago, "2027-03-01T10:40:00Z")
    added = day.volunteer.post(path, long)
    expect added.status() == 400 and added.text_at("error") == "long_visit"
    expect day.volunteer.get(path).int_at("visits.size") == 0

    visit = created_id(day.volunteer.post(path, dated_visit_form(day.rex, year_ago, none)))
    closed = day.volunteer.put("/visits/{visit}", long)
    expect closed.status() == 400 and closed.text_at("error") == "long_visit"
    expect not day.volunteer.get(path).contains("left_at")
  })
}

test "a visit shows its own margin, until it's corrected without one" {
  with_server(() => {
    (day, margin_ms) = (PhotoDay(), each(0, 600_000))
    day.set_margin(30_000)
    added = day.log(day.rex, "10:00", "10:10", margin_ms)
    expect added.int_at("margin_ms") == margin_ms
    expect day.volunteer.get("/days/{day.id}/visits").int_at("visits.0.margin_ms") == margin_ms

    corrected = day.correct(created_id(added), day.rex, "10:00", "10:10")
    expect corrected.status() == 200 and not corrected.contains("margin_ms")
    expect not day.volunteer.get("/days/{day.id}/visits").contains("margin_ms")
  })
}

test "a visit with a bad margin is refused, and changes nothing" {
  with_server(() => {
    day = PhotoDay()
    visit = created_id(day.log(day.rex, "10:00", "10:10", 5))
    log = day.volunteer.get("/days/{day.id}/visits").body
    for margin in ["-1", "600001", "1.5", `"7"`] {
      form = visit_form(day.bo, "11:00", "11:10", 7).replace(":7}", ":{margin}}")
      expect day.volunteer.post("/days/{day.id}/visits", form).status() == 400
      expect day.volunteer.put("/visits/{visit}", form).status() == 400
    }

    expect day.volunteer.get("/days/{day.id}/visits").body == log
  })
}

test "whether visits overlap goes by their times as written" {
  with_server(() => {
    day = PhotoDay()
    day.set_margin(600_000)
    expect day.log(day.rex, "10:00", "10:10").status() == 201
    expect day.log(day.rex, "10:10", "10:12").status() == 201
    expect day.log(day.rex, "10:12", "10:14", 600_000).status() == 201
    expect day.log(day.rex, "10:13", "10:20", 600_000).text_at("error") == "overlapping_visit"
  })
}

test "when two handlers log the same entry at once, only one is kept" {
  with_server(() => {
    day = PhotoDay()
    statuses =
      simulate(only: [], () => tasks.map_index(2, _ => day.log(day.rex, "10:00", none).status()))
    expect statuses.sorted() == [201, 409]
  })
}
