// What a review does to its picture's identification, and so to the camera's other pictures.
import json
import tasks
import server/scenarios { TestClient, kill, start }
import ./scenes { PhotoDay, animals_form, created_id, jpeg, named, person, with_server }

with scenarios

// Rex is in the yard from 10:00, Bo from 10:10, and Cy from 10:20 to 10:30. The camera's clock is
// right, and each picture is known by the minute in which it was taken.
data HalfHour { day: PhotoDay, cy: Text, camera: Text, photos: Map<Int, Text> }

fn HalfHour.new() -> HalfHour {
  day = PhotoDay()
  (cy, camera) = (created_id(day.staff.post("/animals", named("Cy"))), day.add_camera("Canon"))
  _ = created_id(day.log(day.rex, "10:00", "10:10"))
  _ = created_id(day.log(day.bo, "10:10", "10:20"))
  _ = created_id(day.log(cy, "10:20", "10:30"))

  var photos = Map<Int, Text>()
  for minute in [1, 5, 9, 11, 15, 19, 25] {
    path =
      "/cameras/{camera}/photos?filename=IMG.JPG&taken_at=2027-03-01T10:{minute.zero_pad(2)}:00"
    photos[minute] = created_id(day.volunteer.call_with_bytes("POST", path, jpeg("{minute}")))
  }

  HalfHour { day, cy, camera, photos }
}

fn HalfHour.photo(self, minute: Int) -> Text { @photos.get(minute) else panic("it was uploaded") }

fn HalfHour.identify(self, minute: Int, animals: List<Text>) {
  expect @day.identify(@photo(minute), animals).status() == 200
}

fn HalfHour.review(self, minute: Int, animals: List<Text>) {
  expect @day.review(@photo(minute), animals).status() == 204
}

fn HalfHour.sorted_as(self, minute: Int) -> Text {
  @day.sorted_as(@photo(minute)).replace(@cy, "Cy")
}

// Returns none if the picture doesn't have that field.
fn HalfHour.identified_as(self, minute: Int) -> List<Text>? {
  reply = @day.staff.get("/photos/{@photo(minute)}")
  expect reply.status() == 200
  if not reply.contains("identified_as") { return none }
  json.decode<List<Text>>(reply.json_at("identified_as"))
}

fn HalfHour.withdraw(self, by: TestClient, minute: Int) -> Int {
  by.delete("/photos/{@photo(minute)}/choice").status()
}

// The clock's report, as in "narrowed -60000 to 59999" or "contradictory 1 5".
fn HalfHour.clock(self) -> Text {
  report = @day.staff.get("/cameras/{@camera}")
  var words: List<Text> = [report.text_at("clock")]
  for i in 0..report.int_at("offsets.size") {
    words.push("{report.int_at("offsets.{i}.min_ms")} to {report.int_at("offsets.{i}.max_ms")}")
  }

  for i in 0..report.int_at("conflict.size") {
    words.push("{@minute_of(report.text_at("conflict.{i}.photo"))}")
  }

  words.join(" ")
}

fn HalfHour.minute_of(self, photo: Str) -> Int {
  @photos.keys().first_where(minute => @photo(minute) == photo) else panic("it was uploaded")
}

fn HalfHour.gallery(self, animal: Str) -> List<Int> {
  reply = @day.staff.get("/animals/{animal}/gallery")
  List.filled_by(reply.int_at("photos.size"), i => @minute_of(reply.text_at("photos.{i}.id")))
}

// Two of Rex's pictures are wrongly identified as Bo, and staff confirm the one that's right.
fn HalfHour.with_confirmed_conflict() -> HalfHour {
  scene = HalfHour()
  scene.identify(1, [scene.day.bo])
  scene.identify(9, [scene.day.bo])
  scene.identify(5, [scene.day.rex])
  scene.review(5, [scene.day.rex])
  scene
}

test "confirming the right picture of a conflict leaves the conflict standing" {
  with_server(() => {
    scene = HalfHour.with_confirmed_conflict()
    if each(false, true) {
      kill()
      start([])
    }

    for minute in [11, 15, 19, 25] { expect scene.sorted_as(minute) == "doubtful contradiction" }
    expect scene.clock() == "contradictory 1 5"
    expect scene.sorted_as(5) == "reviewed Rex" and scene.identified_as(5) == [scene.day.rex]
    expect scene.day.publish().status() == 409
  })
}

test "correcting the wrong pictures of a conflict ends it, and what's withdrawn stays so" {
  with_server(() => {
    scene = HalfHour.with_confirmed_conflict()
    for minute in [1, 9] {
      scene.review(minute, [scene.day.rex])
      expect scene.identified_as(minute) is none
    }

    expect scene.clock() == "narrowed -300000 to 299999"
    expect scene.sorted_as(15) == "automatic Bo" and scene.sorted_as(25) == "automatic Cy"
    for minute in [11, 19] { expect scene.sorted_as(minute) == "doubtful ambiguous" }

    scene.review(1, [scene.day.bo])
    expect scene.clock() == "narrowed -300000 to 299999"
  })
}

test "a conflict shows what a reviewed picture was identified as, and not its review" {
  with_server(() => {
    scene = HalfHour.with_confirmed_conflict()
    scene.review(5, [scene.day.rex, scene.cy])
    report = scene.day.staff.get("/cameras/{scene.camera}")
    expect report.json_at("conflict.1.animals") == json.encode([scene.day.rex])
  })
}

// Two pictures of Rex settle the day, which is published. Staff then leave one of the two out.
fn HalfHour.with_one_left_out() -> HalfHour {
  scene = HalfHour()
  scene.identify(1, [scene.day.rex])
  scene.identify(9, [scene.day.rex])
  expect scene.day.publish().status() == 200
  scene.review(9, [])
  scene
}

test "leaving an identified picture out takes no other from the galleries" {
  with_server(() => {
    scene = HalfHour.with_one_left_out()
    expect scene.gallery(scene.cy) == [25]
    expect scene.gallery(scene.day.bo) == [11, 15, 19]
    expect scene.gallery(scene.day.rex) == [1, 5]
    expect scene.day.staff.get("/animals/{scene.day.rex}/gallery/{scene.photo(9)}").status() == 404
    expect scene.clock() == "narrowed -60000 to 59999"
  })
}

test "an animal that a review adds isn't evidence, and withdrawing the choice takes both away" {
  with_server(() => {
    scene = HalfHour.with_one_left_out()
    PhotoDay { staff, rex, bo, .. } = scene.day
    scene.review(9, [rex, bo])
    expect scene.gallery(rex).has(9) and scene.gallery(bo).has(9)
    expect scene.identified_as(9) == [rex]
    expect scene.clock() == "narrowed -60000 to 59999"

    expect scene.withdraw(staff, 9) == 204
    expect scene.clock() == "narrowed -60000 to 539999"
    expect scene.sorted_as(9) == "doubtful ambiguous" and scene.identified_as(9) is none
  })
}

test "removing a reviewed picture takes its identification too" {
  with_server(() => {
    scene = HalfHour.with_one_left_out()
    expect scene.day.staff.delete("/photos/{scene.photo(9)}").status() == 204
    expect scene.clock() == "narrowed -60000 to 539999"
  })
}

test "a review cuts an identification down to the animals that both name" {
  with_server(() => {
    scene = HalfHour()
    scene.identify(5, [scene.day.rex, scene.day.bo])
    expect scene.clock() == "contradictory 5"
    scene.review(5, [scene.day.rex])
    expect scene.identified_as(5) == [scene.day.rex]
    expect scene.clock() == "narrowed -300000 to 299999"
  })
}

test "a reviewed picture is the reviewer's choice, and identifying it again replaces both" {
  with_server(() => {
    scene = HalfHour()
    PhotoDay { staff, volunteer, rex, bo, .. } = scene.day
    path = "/photos/{scene.photo(1)}"
    scene.identify(1, [rex])
    identifier = staff.get(path).text_at("chosen_by")
    scene.review(1, [])
    reviewer = staff.get(path).text_at("chosen_by")
    expect scene.clock() == "narrowed -60000 to 539999" and reviewer != identifier
    expect scene.withdraw(volunteer, 1) == 403
    expect scene.day.identify(scene.photo(1), [rex]).status() == 403

    expect staff.put("{path}/identification", animals_form([bo])).status() == 200
    expect scene.sorted_as(1) == "identified Bo" and scene.identified_as(1) == [bo]
    expect staff.get(path).text_at("chosen_by") == reviewer
    expect scene.clock() == "narrowed 540000 to 1139999"
  })
}

test "when two people review a picture at once, neither brings back what the other cut" {
  with_server(() => {
    scene = HalfHour()
    PhotoDay { staff, rex, bo, .. } = scene.day
    scene.identify(5, [rex, bo, scene.cy])
    (people, forms) = ([staff, person("sam", "staff")], [[rex, bo], [rex, scene.cy]])
    statuses = simulate(only: [], () => {
      tasks.map_index(2, i => {
        people[i].put("/photos/{scene.photo(5)}/review", animals_form(forms[i])).status()
      })
    })

    expect statuses == [204, 204] and scene.identified_as(5) == [rex]
  })
}
