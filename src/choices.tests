import json
import tasks
import server/scenarios
import ./scenes { PhotoDay, animals_form, created_id, named, person, with_server }

with scenarios

test "an identification names real animals, and a review may name none" {
  with_server(() => {
    day = PhotoDay()
    photo = created_id(day.upload(day.add_camera("Canon"), "10:00"))
    expect day.identify(photo, []).text_at("error") == "no_animals"
    expect day.identify(photo, [day.rex, "nobody"]).text_at("error") == "unknown_animal"
    expect day.identify("none", [day.rex]).status() == 404
    expect day.review(photo, ["nobody"]).status() == 400
    expect day.review(photo, []).status() == 204
    expect day.volunteer.put("/photos/{photo}/review", animals_form([])).status() == 403
  })
}

test "a review names at most 20 animals" {
  with_server(() => {
    day = PhotoDay()
    photo = created_id(day.upload(day.add_camera("Canon"), "10:00"))
    twenty = List.filled_by(20, i => created_id(day.staff.post("/animals", named("Pet {i}"))))
    expect day.review(photo, twenty).status() == 204
    expect day.review(photo, twenty + [day.rex]).status() == 400
    expect day.staff.get("/photos/{photo}").json_at("animals") == json.encode(twenty.sorted())
  })
}

test "a volunteer can change their own choice, and only staff can change another's" {
  with_server(() => {
    (day, val) = (PhotoDay(), person("val", "volunteer"))
    photo = created_id(day.upload(day.add_camera("Canon"), "10:00"))
    expect day.identify(photo, [day.rex]).status() == 200
    expect day.identify(photo, [day.bo]).status() == 200
    expect val.put("/photos/{photo}/identification", animals_form([day.rex])).status() == 403
    expect val.delete("/photos/{photo}/choice").text_at("error") == "already_chosen"

    expect day.review(photo, [day.rex]).status() == 204
    expect day.identify(photo, [day.bo]).status() == 403
    expect day.staff.delete("/photos/{photo}/choice").status() == 204
    expect day.identify(photo, [day.bo]).status() == 200
  })
}

test "when two volunteers identify a picture at once, one is told that it's taken" {
  with_server(() => {
    day = PhotoDay()
    people = [day.volunteer, person("val", "volunteer")]
    path = "/photos/{created_id(day.upload(day.add_camera("Canon"), "10:00"))}/identification"
    statuses = simulate(only: [], () => {
      tasks.map_index(2, i => people[i].put(path, animals_form([day.rex])).status())
    })

    expect statuses.sorted() == [200, 403]
  })
}

test "when two volunteers contradict each other at once, at least one is shown the conflict" {
  with_server(() => {
    day = PhotoDay()
    people = [day.volunteer, person("val", "volunteer")]
    _ = created_id(day.log(day.rex, "10:00", "10:10"))
    camera = day.add_camera("Canon")
    photos = [created_id(day.upload(camera, "15:00")), created_id(day.upload(camera, "16:00"))]
    clocks = simulate(only: [], () => {
      tasks.map_index(2, i => {
        people[i].put("/photos/{photos[i]}/identification", animals_form([day.rex]))
          .text_at("clock")
      })
    })

    expect clocks.has("contradictory")
  })
}

test "an identification that repeats its key isn't saved again, and gets the report as it is now" {
  with_server(() => {
    day = PhotoDay()
    _ = created_id(day.log(day.rex, "10:00", "10:10"))
    photo = created_id(day.upload(day.add_camera("Canon"), "15:00"))
    keyed = day.volunteer.with_header("idempotency-key", "the first identification")
    path = "/photos/{photo}/identification"
    expect keyed.put(path, animals_form([day.rex])).text_at("clock") == "narrowed"
    expect keyed.put(path, animals_form([day.bo])).text_at("error") == "key_reused"

    expect day.review(photo, [day.bo]).status() == 204
    expect keyed.put(path, animals_form([day.rex])).text_at("clock") == "unknown"
    expect day.sorted_as(photo) == "reviewed Bo"
  })
}
