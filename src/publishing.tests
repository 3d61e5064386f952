import tasks
import server/scenarios
import ./half_hour { HalfHour }
import ./scenes {
  Morning, PhotoDay, animals_form, created_id, gallery, named, visit_form, with_server,
}

with scenarios

test "a day can't be published until its doubtful pictures are reviewed" {
  with_server(() => {
    Morning { day, changeover, .. } = Morning()
    progress = day.volunteer.get("/days/{day.id}")
    expect progress.json_at("photos") == `{"identified":2,"reviewed":0,"automatic":2,"doubtful":1}`
    expect day.publish().text_at("error") == "needs_review"

    expect day.review(changeover, []).status() == 204
    expect day.volunteer.put("/days/{day.id}/publication", "").status() == 403
    expect day.publish().json_at("is_published") == "true"
    expect day.volunteer.get("/days/{day.id}").int_at("photos.reviewed") == 1
    expect day.staff.put("/days/never/publication", "").status() == 404
  })
}

test "only staff can change a published day" {
  with_server(() => {
    Morning { day, camera, rex_visit, seen_rex, of_rex, .. } = Morning.published()
    refusals = [
      day.log(day.rex, "11:00", "11:10"),
      day.volunteer.put("/visits/{rex_visit}", visit_form(day.rex, "09:00", "10:10")),
      day.volunteer.delete("/visits/{rex_visit}"),
      day.volunteer.post("/days/{day.id}/cameras", named("Nikon")),
      day.upload(camera, "15:06"),
      day.identify(of_rex, [day.rex]),
      day.volunteer.delete("/photos/{seen_rex}/choice"),
    ]

    for reply in refusals {
      expect reply.status() == 403 and reply.text_at("error") == "published"
    }

    expect day.correct(rex_visit, day.rex, "09:00", "10:10").status() == 200
    expect day.staff.delete("/days/{day.id}/publication").status() == 200
    expect day.upload(camera, "15:06").status() == 201
  })
}

test "a doubtful upload that races with publishing never gets into a published day" {
  with_server(() => {
    Morning { day, camera, changeover, .. } = Morning()
    expect day.review(changeover, []).status() == 204
    statuses = simulate(only: [], () => {
      tasks.map_index(2, i => if i == 0 {
        day.upload(camera, "23:00").status()
      } else {
        day.publish().status()
      })
    })

    expect statuses == [201, 409] or statuses == [403, 200]
  })
}

// Cy's picture is identified as Rex, and so are two of Rex's own.
fn HalfHour.with_conflict() -> HalfHour {
  scene = HalfHour([1, 5, 9, 15, 25])
  for minute in [1, 9, 25] { scene.identify(minute, [scene.day.rex]) }
  scene
}

fn HalfHour.expect_held_back_by(self, camera: Str) {
  reply = @day.publish()
  expect reply.status() == 409 and reply.text_at("error") == "contradictory_clock"
  expect reply.text_at("message").contains(camera)
}

test "a contradictory clock holds a day back until the conflict is ended" {
  with_server(() => {
    scene = HalfHour.with_conflict()
    day = scene.day
    expect day.publish().text_at("error") == "needs_review"
    expect day.leave_out(["contradiction"]) == 2
    scene.expect_held_back_by("Canon")
    expect scene.gallery(day.rex).is_empty()

    scene.review(25, [scene.day.cy])
    expect scene.clock() == "narrowed -60000 to 59999"
    expect day.publish().status() == 200
    expect scene.gallery(day.rex) == [1, 9] and scene.gallery(day.bo).is_empty()
    expect scene.gallery(scene.day.cy) == [25]
  })
}

test "or until each of its identified pictures is reviewed, and a published day stays so" {
  with_server(() => {
    scene = HalfHour.with_conflict()
    day = scene.day
    expect day.leave_out(["contradiction"]) == 2
    of_bo = created_id(day.upload(day.add_camera("Nikon"), "10:15"))
    expect day.identify(of_bo, [day.bo]).status() == 200
    scene.review(25, [])
    scene.review(1, [day.rex])
    scene.expect_held_back_by("Canon")

    scene.review(9, [day.rex])
    expect scene.clock().starts_with("contradictory")
    expect day.publish().status() == 200
    expect scene.gallery(day.rex) == [1, 9]
    expect gallery(day.staff, day.bo) == [of_bo]

    expect day.staff.put("/photos/{scene.photo(25)}/identification", animals_form([day.rex]))
        .status()
      == 200
    scene.expect_held_back_by("Canon")
    expect day.staff.get("/days/{day.id}").json_at("is_published") == "true"
    expect scene.gallery(day.rex) == [1, 9, 25]
  })
}

test "the refusal names the camera that's at fault, exactly as it was named" {
  with_server(() => {
    scene = HalfHour([1, 9])
    for minute in [1, 9] { scene.identify(minute, [scene.day.rex]) }
    (day, name) = (scene.day, `Zoë's "spare" {camera}` + "!".repeat(232))
    photo = created_id(day.upload(day.add_camera(name), "10:15"))
    expect day.identify(photo, [day.rex, day.bo]).text_at("clock") == "contradictory"
    scene.expect_held_back_by(name)
    expect not day.publish().contains("Canon")
  })
}

test "a refusal isn't kept under its idempotency key" {
  with_server(() => {
    scene = HalfHour.with_conflict()
    expect scene.day.leave_out(["contradiction"]) == 2
    staff = scene.day.staff.with_header("idempotency-key", "publishing-the-spring-day")
    day = PhotoDay { ..scene.day, staff }
    expect day.publish().text_at("error") == "contradictory_clock"
    scene.review(25, [scene.day.cy])
    expect day.publish().status() == 200
  })
}

test "a wrong identification that races with publishing never gets into a published day" {
  with_server(() => {
    scene = HalfHour([1, 9, 25])
    day = scene.day
    for minute in [1, 9] { scene.identify(minute, [day.rex]) }
    statuses = simulate(only: [], () => {
      tasks.all(
        () => day.identify(scene.photo(25), [day.rex]).status(),
        () => day.publish().status(),
      )
    })

    expect statuses == (200, 409) or statuses == (403, 200)
  })
}
