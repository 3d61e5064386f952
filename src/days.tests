import tasks
import server/scenarios
import ./scenes {
  Morning, PhotoDay, created_id, log_in, margin_form, named, person, visit_form, with_server,
}

with scenarios

test "staff start a day, and volunteers see the newest first" {
  with_server(() => {
    (owner, vera) = (log_in("owner"), person("vera", "volunteer"))
    for name in ["Spring", "Summer"] { _ = created_id(owner.post("/days", named(name))) }
    expect vera.post("/days", named("Fall")).status() == 403
    expect vera.get("/days").text_at("days.0.name") == "Summer"
    expect person("site", "site").get("/days").status() == 403
  })
}

test "a day's margin starts at 0, and is shown wherever the day is" {
  with_server(() => {
    day = PhotoDay()
    day.set_margin(600_000)
    expect day.staff.post("/days", named("Summer")).int_at("margin_ms") == 0

    listed = day.volunteer.get("/days")
    expect listed.int_at("days.0.margin_ms") == 0 and listed.int_at("days.1.margin_ms") == 600_000
    expect day.volunteer.get("/days/{day.id}").int_at("margin_ms") == 600_000
    expect day.publish().int_at("margin_ms") == 600_000
    expect day.staff.delete("/days/{day.id}/publication").int_at("margin_ms") == 600_000
  })
}

test "only staff set a day's margin, to a whole number of milliseconds up to ten minutes" {
  with_server(() => {
    day = PhotoDay()
    day.set_margin(5)
    path = "/days/{day.id}/margin"
    for margin in ["-1", "600001", "1.5", `"7"`, "null"] {
      expect day.staff.put(path, `{"margin_ms":N}`.replace("N", margin)).status() == 400
    }

    expect day.staff.put(path, `{}`).status() == 400
    expect day.volunteer.put(path, margin_form(7)).status() == 403
    expect day.staff.put("/days/never/margin", margin_form(7)).status() == 404
    expect day.staff.get("/days/{day.id}").int_at("margin_ms") == 5
  })
}

test "a day can't be published until its doubtful pictures are reviewed" {
  with_server(() => {
    Morning { day, changeover, .. } = Morning()
    progress = day.volunteer.get("/days/{day.id}")
    expect progress.json_at("photos") == `{"identified":2,"reviewed":0,"automatic":2,"doubtful":1}`
    expect day.publish().text_at("error") == "needs_review"

    expect day.review(changeover, []).status() == 204
    expect day.volunteer.put("/days/{day.id}/publication", "").status() == 403
    expect day.publish().json_at("is_published") == "true"
    expect day.volunteer.get("/days/{day.id}").int_at("photos.reviewed") == 1
    expect day.staff.put("/days/never/publication", "").status() == 404
  })
}

test "only staff can change a published day" {
  with_server(() => {
    Morning { day, camera, rex_visit, seen_rex, of_rex, .. } = Morning.published()
    refusals = [
      day.log(day.rex, "11:00", "11:10"),
      day.volunteer.put("/visits/{rex_visit}", visit_form(day.rex, "09:00", "10:10")),
      day.volunteer.delete("/visits/{rex_visit}"),
      day.volunteer.post("/days/{day.id}/cameras", named("Nikon")),
      day.upload(camera, "15:06"),
      day.identify(of_rex, [day.rex]),
      day.volunteer.delete("/photos/{seen_rex}/choice"),
    ]

    for reply in refusals {
      expect reply.status() == 403 and reply.text_at("error") == "published"
    }

    expect day.correct(rex_visit, day.rex, "09:00", "10:10").status() == 200
    expect day.staff.delete("/days/{day.id}/publication").status() == 200
    expect day.upload(camera, "15:06").status() == 201
  })
}

test "a doubtful upload that races with publishing never gets into a published day" {
  with_server(() => {
    Morning { day, camera, changeover, .. } = Morning()
    expect day.review(changeover, []).status() == 204
    statuses = simulate(only: [], () => {
      tasks.map_index(2, i => if i == 0 {
        day.upload(camera, "23:00").status()
      } else {
        day.publish().status()
      })
    })

    expect statuses == [201, 409] or statuses == [403, 200]
  })
}
