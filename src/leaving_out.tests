// With the rough log and a margin of 30 s, pictures 5, 15 and 25 are automatic, 9 and 30 are
// near_changeover, 20 is ambiguous, and 35 is empty_yard.
import tasks
import server/scenarios { Reply, kill, start }
import ./half_hour { HalfHour }
import ./scenes {
  PhotoDay, add_account, created_id, doubts_form, jpeg, log_in, named, person, with_server,
}

with scenarios

const all_doubts: List<Text> = [
  "no_evidence", "contradiction", "open_visit", "ambiguous", "empty_yard", "near_changeover",
]

// Adds a member of staff. Returns their account's id, and the day with them as its staff.
fn PhotoDay.with_staff(self, name: Str) -> (Text, PhotoDay) {
  account = created_id(add_account(@staff, name, "staff"))
  (account, PhotoDay { ..self, staff: log_in(name) })
}

fn PhotoDay.progress(self) -> Reply { @staff.get("/days/{@id}") }

fn HalfHour.chosen_by(self, minute: Int) -> Text {
  @day.staff.get("/photos/{@photo(minute)}").text_at("chosen_by")
}

test "just the pictures with a doubt that's named are left out, as the caller's choice" {
  with_server(() => {
    scene = HalfHour.with_rough_log(margin_ms: 30_000)
    (sam, day) = scene.day.with_staff("sam")
    expect day.leave_out(["near_changeover", "near_changeover"]) == 2
    for (minute, taken) in [(9, "10:09:50"), (30, "10:30:30")] {
      expect scene.sorted_as(minute) == "reviewed" and scene.chosen_by(minute) == sam
      expect day.volunteer.get("/photos/{scene.photo(minute)}/file").bytes() == jpeg(taken)
    }

    expect scene.sorted_as(20) == "doubtful ambiguous Bo Cy"
    expect scene.sorted_as(35) == "doubtful empty_yard"
    expect day.publish().status() == 409
    expect day.leave_out(["near_changeover", "near_changeover"]) == 0
  })
}

test "naming every doubt makes a day ready to publish, and leaves its clock as it was" {
  with_server(() => {
    scene = HalfHour.with_rough_log(margin_ms: 30_000)
    (day, report) = (scene.day, scene.report())
    expect report.json_at("offsets") == `[{"min_ms":-30000,"max_ms":9999}]`
    expect day.leave_out(all_doubts) == 4

    tally = `{"identified":2,"reviewed":4,"automatic":3,"doubtful":0}`
    expect day.progress().json_at("photos") == tally and scene.report().body == report.body
    expect day.progress().json_at("is_published") == "false"
    expect day.publish().status() == 200
    expect scene.galleries() == [[0, 5, 10], [15], [25]]

    kill()
    start([])
    expect day.progress().json_at("photos") == tally and scene.report().body == report.body
    expect scene.galleries() == [[0, 5, 10], [15], [25]]
  })
}

test "a picture that someone has rescued stays as they chose" {
  with_server(() => {
    scene = HalfHour.with_rough_log(margin_ms: 30_000)
    (sam, sams_day) = scene.day.with_staff("sam")
    expect sams_day.review(scene.photo(9), [scene.day.rex]).status() == 204
    expect scene.day.leave_out(all_doubts) == 3
    expect scene.sorted_as(9) == "reviewed Rex" and scene.chosen_by(9) == sam
  })
}

test "a picture stays out when its doubt ends, until staff withdraw or replace the review" {
  with_server(() => {
    scene = HalfHour.with_rough_log(margin_ms: 30_000)
    (day, choice) = (scene.day, "/photos/{scene.photo(9)}/choice")
    expect day.leave_out(all_doubts) == 4
    day.set_margin(10_001)
    expect scene.sorted_as(9) == "reviewed"
    expect day.volunteer.delete(choice).status() == 403
    expect day.staff.delete(choice).status() == 204
    expect scene.sorted_as(9) == "automatic Rex"

    expect day.review(scene.photo(20), [day.bo]).status() == 204
    expect scene.sorted_as(20) == "reviewed Bo"
  })
}

test "a card with no identification is left out only if that's asked for, and only on that day" {
  with_server(() => {
    day = HalfHour.with_rough_log(margin_ms: 30_000).day
    nikon = day.add_camera("Nikon")
    card = ["10:00", "10:01"].map(taken => created_id(day.upload(nikon, taken)))
    other = PhotoDay { ..day, id: created_id(day.staff.post("/days", named("Summer"))) }
    elsewhere = created_id(other.upload(other.add_camera("Canon"), "10:00"))

    expect day.leave_out(["ambiguous", "near_changeover", "empty_yard"]) == 4
    expect card.all(photo => day.sorted_as(photo) == "doubtful no_evidence")
    expect day.leave_out(["no_evidence"]) == 2
    expect card.all(photo => day.sorted_as(photo) == "reviewed")
    expect other.sorted_as(elsewhere) == "doubtful no_evidence"
  })
}

test "pictures can be left out of a published day, which stays published" {
  with_server(() => {
    scene = HalfHour.with_rough_log(margin_ms: 30_000)
    day = scene.day
    expect day.leave_out(all_doubts) == 4
    expect day.publish().status() == 200
    day.set_margin(300_000)
    expect day.leave_out(["near_changeover"]) == 3
    expect [5, 15, 25].all(minute => scene.sorted_as(minute) == "reviewed")
    expect day.progress().json_at("is_published") == "true"

    day.set_margin(30_000)
    expect scene.galleries() == [[0, 10], [], []]
  })
}

test "leaving out needs a list of real doubts, a member of staff and a day" {
  with_server(() => {
    day = HalfHour.with_rough_log(margin_ms: 30_000).day
    path = "/days/{day.id}/leave-out"
    for bad in [
      `{}`,
      `{"doubts":null}`,
      `{"doubts":"ambiguous"}`,
      doubts_form([]),
      doubts_form(["ambiguous", "automatic"]),
    ] {
      expect day.staff.post(path, bad).status() == 400
    }

    form = doubts_form(["ambiguous"])
    expect day.volunteer.post(path, form).status() == 403
    expect person("site", "site").post(path, form).status() == 403
    expect day.staff.post("/days/none/leave-out", form).status() == 404
    expect day.progress().int_at("photos.doubtful") == 4
  })
}

test "a choice or a removal that races with leaving out is never undone" {
  set_time_limit(120s)
  with_server(() => {
    scene = HalfHour.with_rough_log(margin_ms: 30_000)
    (day, removed) = (scene.day, "/photos/{scene.photo(35)}")
    (_, statuses) = simulate(
      only: [],
      () => tasks.all(
        () => day.leave_out(all_doubts),
        () => tasks.map_index(3, i => match i {
          0 => day.identify(scene.photo(9), [day.rex]).status()
          1 => day.review(scene.photo(20), [day.bo]).status()
          else => day.staff.delete(removed).status()
        }),
      ),
    )

    // A volunteer who comes second can't overrule the review.
    expect statuses is [200 | 403, 204, 204]
    expect scene.sorted_as(9) == if statuses[0] == 200 { "identified Rex" } else { "reviewed" }
    expect scene.sorted_as(20) == "reviewed Bo"
    expect scene.sorted_as(30) == "reviewed"
    expect day.staff.get(removed).status() == 404
  })
}

test "when two people leave pictures out at once, one of them reviews them all" {
  set_time_limit(120s)
  with_server(() => {
    scene = HalfHour.with_rough_log(margin_ms: 30_000)
    staff = ["sam", "sue"].map(name => scene.day.with_staff(name))
    counts = simulate(only: [], () => tasks.map_index(2, i => staff[i].1.leave_out(all_doubts)))

    expect counts.sorted() == [0, 4]
    (first, _) = staff[if counts[0] == 4 { 0 } else { 1 }]
    expect [9, 20, 30, 35].all(minute => scene.chosen_by(minute) == first)
  })
}

test "whatever fails, all of a request's reviews are saved, or none is" {
  set_time_limit(120s)
  with_server(() => {
    day = HalfHour.with_rough_log(margin_ms: 30_000).day
    reply = simulate(() => day.staff.post("/days/{day.id}/leave-out", doubts_form(all_doubts)))

    reviewed = day.progress().int_at("photos.reviewed")
    expect reviewed == 4 or (reviewed == 0 and reply.end is not :status(200))
    expect day.leave_out(all_doubts) == 4 - reviewed
  })
}

test "a request that repeats its key gets the first count, and leaves no more out" {
  with_server(() => {
    scene = HalfHour.with_rough_log(margin_ms: 30_000)
    keyed = PhotoDay {
      ..scene.day,
      staff: scene.day.staff.with_header("idempotency-key", "the first request"),
    }

    expect keyed.leave_out(all_doubts) == 4
    later = scene.upload("10:40:00")
    expect keyed.leave_out(all_doubts) == 4
    expect scene.day.sorted_as(later) == "doubtful empty_yard"
  })
}
