// What a review does to its picture's identification, and so to the camera's other pictures.
import json
import tasks
import server/scenarios { kill, start }
import ./half_hour { HalfHour }
import ./scenes { PhotoDay, animals_form, person, with_server }

with scenarios

// Two of Rex's pictures are wrongly identified as Bo, and staff confirm the one that's right.
fn HalfHour.with_confirmed_conflict() -> HalfHour {
  scene = HalfHour()
  scene.identify(1, [scene.day.bo])
  scene.identify(9, [scene.day.bo])
  scene.identify(5, [scene.day.rex])
  scene.review(5, [scene.day.rex])
  scene
}

test "confirming the right picture of a conflict leaves the conflict standing" {
  with_server(() => {
    scene = HalfHour.with_confirmed_conflict()
    if each(false, true) {
      kill()
      start([])
    }

    for minute in [11, 15, 19, 25] { expect scene.sorted_as(minute) == "doubtful contradiction" }
    expect scene.clock() == "contradictory 1 5"
    expect scene.sorted_as(5) == "reviewed Rex" and scene.identified_as(5) == [scene.day.rex]
    expect scene.day.publish().status() == 409
  })
}

test "correcting the wrong pictures of a conflict ends it, and what's withdrawn stays so" {
  with_server(() => {
    scene = HalfHour.with_confirmed_conflict()
    for minute in [1, 9] {
      scene.review(minute, [scene.day.rex])
      expect scene.identified_as(minute) is none
    }

    expect scene.clock() == "narrowed -300000 to 299999"
    expect scene.sorted_as(15) == "automatic Bo" and scene.sorted_as(25) == "automatic Cy"
    expect scene.sorted_as(11) == "doubtful ambiguous Rex Bo"
    expect scene.sorted_as(19) == "doubtful ambiguous Bo Cy"

    scene.review(1, [scene.day.bo])
    expect scene.clock() == "narrowed -300000 to 299999"
  })
}

test "a conflict shows what a reviewed picture was identified as, and not its review" {
  with_server(() => {
    scene = HalfHour.with_confirmed_conflict()
    scene.review(5, [scene.day.rex, scene.day.cy])
    report = scene.report()
    expect report.json_at("conflict.1.animals") == json.encode([scene.day.rex])
  })
}

// Two pictures of Rex settle the day, which is published. Staff then leave one of the two out.
fn HalfHour.with_one_left_out() -> HalfHour {
  scene = HalfHour()
  scene.identify(1, [scene.day.rex])
  scene.identify(9, [scene.day.rex])
  expect scene.day.publish().status() == 200
  scene.review(9, [])
  scene
}

test "leaving an identified picture out takes no other from the galleries" {
  with_server(() => {
    scene = HalfHour.with_one_left_out()
    expect scene.gallery(scene.day.cy) == [25]
    expect scene.gallery(scene.day.bo) == [11, 15, 19]
    expect scene.gallery(scene.day.rex) == [1, 5]
    expect scene.day.staff.get("/animals/{scene.day.rex}/gallery/{scene.photo(9)}").status() == 404
    expect scene.clock() == "narrowed -60000 to 59999"
  })
}

test "a wrong identification still counts once its picture is left out, until it's withdrawn" {
  with_server(() => {
    scene = HalfHour([11, 15, 19])
    PhotoDay { staff, rex, .. } = scene.day
    for minute in [11, 19] {
      scene.identify(minute, [rex])
      scene.review(minute, [])
    }

    expect scene.clock() == "narrowed -660000 to -540001"
    expect scene.day.publish().status() == 200
    expect scene.gallery(rex) == [15]

    for minute in [11, 19] { expect scene.withdraw(staff, minute) == 204 }
    for minute in [11, 15, 19] { expect scene.sorted_as(minute) == "doubtful no_evidence" }
    expect scene.gallery(rex).is_empty()
  })
}

test "an animal that a review adds isn't evidence, and withdrawing the choice takes both away" {
  with_server(() => {
    scene = HalfHour.with_one_left_out()
    PhotoDay { staff, rex, bo, .. } = scene.day
    scene.review(9, [rex, bo])
    expect scene.gallery(rex).has(9) and scene.gallery(bo).has(9)
    expect scene.identified_as(9) == [rex]
    expect scene.clock() == "narrowed -60000 to 59999"

    expect scene.withdraw(staff, 9) == 204
    expect scene.clock() == "narrowed -60000 to 539999"
    expect scene.sorted_as(9) == "doubtful ambiguous Rex Bo" and scene.identified_as(9) is none
  })
}

test "removing a reviewed picture takes its identification too" {
  with_server(() => {
    scene = HalfHour.with_one_left_out()
    expect scene.day.staff.delete("/photos/{scene.photo(9)}").status() == 204
    expect scene.clock() == "narrowed -60000 to 539999"
  })
}

test "a review cuts an identification down to the animals that both name" {
  with_server(() => {
    scene = HalfHour()
    scene.identify(5, [scene.day.rex, scene.day.bo])
    expect scene.clock() == "contradictory 5"
    scene.review(5, [scene.day.rex])
    expect scene.identified_as(5) == [scene.day.rex]
    expect scene.clock() == "narrowed -300000 to 299999"
  })
}

test "a reviewed picture is the reviewer's choice, and identifying it again replaces both" {
  with_server(() => {
    scene = HalfHour()
    PhotoDay { staff, volunteer, rex, bo, .. } = scene.day
    path = "/photos/{scene.photo(1)}"
    scene.identify(1, [rex])
    identifier = staff.get(path).text_at("chosen_by")
    scene.review(1, [])
    reviewer = staff.get(path).text_at("chosen_by")
    expect scene.clock() == "narrowed -60000 to 539999" and reviewer != identifier
    expect scene.withdraw(volunteer, 1) == 403
    expect scene.day.identify(scene.photo(1), [rex]).status() == 403

    expect staff.put("{path}/identification", animals_form([bo])).status() == 200
    expect scene.sorted_as(1) == "identified Bo" and scene.identified_as(1) == [bo]
    expect staff.get(path).text_at("chosen_by") == reviewer
    expect scene.clock() == "narrowed 540000 to 1139999"
  })
}

test "when two people review a picture at once, neither brings back what the other cut" {
  with_server(() => {
    scene = HalfHour()
    PhotoDay { staff, rex, bo, .. } = scene.day
    scene.identify(5, [rex, bo, scene.day.cy])
    (people, forms) = ([staff, person("sam", "staff")], [[rex, bo], [rex, scene.day.cy]])
    statuses = simulate(only: [], () => {
      tasks.map_index(2, i => {
        people[i].put("/photos/{scene.photo(5)}/review", animals_form(forms[i])).status()
      })
    })

    expect statuses == [204, 204] and scene.identified_as(5) == [rex]
  })
}
