// What a review does to its picture's identification, and so to the camera's other pictures.
import server/scenarios { kill, start }
import ./scenes { PhotoDay, created_id, jpeg, named, with_server }

with scenarios

// Rex is in the yard from 10:00, Bo from 10:10, and Cy from 10:20 to 10:30. The camera's clock is
// right, and each picture is known by the minute in which it was taken.
data HalfHour { day: PhotoDay, cy: Text, camera: Text, photos: Map<Int, Text> }

fn HalfHour.new() -> HalfHour {
  day = PhotoDay()
  (cy, camera) = (created_id(day.staff.post("/animals", named("Cy"))), day.add_camera("Canon"))
  _ = created_id(day.log(day.rex, "10:00", "10:10"))
  _ = created_id(day.log(day.bo, "10:10", "10:20"))
  _ = created_id(day.log(cy, "10:20", "10:30"))

  var photos = Map<Int, Text>()
  for minute in [1, 5, 9, 11, 15, 19, 25] {
    path =
      "/cameras/{camera}/photos?filename=IMG.JPG&taken_at=2027-03-01T10:{minute.zero_pad(2)}:00"
    photos[minute] = created_id(day.volunteer.call_with_bytes("POST", path, jpeg("{minute}")))
  }

  HalfHour { day, cy, camera, photos }
}

fn HalfHour.photo(self, minute: Int) -> Text { @photos.get(minute) else panic("it was uploaded") }

fn HalfHour.identify(self, minute: Int, animals: List<Text>) {
  expect @day.identify(@photo(minute), animals).status() == 200
}

fn HalfHour.review(self, minute: Int, animals: List<Text>) {
  expect @day.review(@photo(minute), animals).status() == 204
}

fn HalfHour.sorted_as(self, minute: Int) -> Text {
  @day.sorted_as(@photo(minute)).replace(@cy, "Cy")
}

// The clock's report, as in "narrowed -60000 to 59999" or "contradictory 1 5".
fn HalfHour.clock(self) -> Text {
  report = @day.staff.get("/cameras/{@camera}")
  var words: List<Text> = [report.text_at("clock")]
  for i in 0..report.int_at("offsets.size") {
    words.push("{report.int_at("offsets.{i}.min_ms")} to {report.int_at("offsets.{i}.max_ms")}")
  }

  for i in 0..report.int_at("conflict.size") {
    words.push("{@minute_of(report.text_at("conflict.{i}.photo"))}")
  }

  words.join(" ")
}

fn HalfHour.minute_of(self, photo: Str) -> Int {
  @photos.keys().first_where(minute => @photo(minute) == photo) else panic("it was uploaded")
}

fn HalfHour.gallery(self, animal: Str) -> List<Int> {
  reply = @day.staff.get("/animals/{animal}/gallery")
  List.filled_by(reply.int_at("photos.size"), i => @minute_of(reply.text_at("photos.{i}.id")))
}

// Two of Rex's pictures are wrongly identified as Bo, and staff confirm the one that's right.
fn HalfHour.with_confirmed_conflict() -> HalfHour {
  scene = HalfHour()
  scene.identify(1, [scene.day.bo])
  scene.identify(9, [scene.day.bo])
  scene.identify(5, [scene.day.rex])
  scene.review(5, [scene.day.rex])
  scene
}

test "confirming the right picture of a conflict leaves the conflict standing" {
  with_server(() => {
    scene = HalfHour.with_confirmed_conflict()
    if each(false, true) {
      kill()
      start([])
    }

    for minute in [11, 15, 19, 25] { expect scene.sorted_as(minute) == "doubtful contradiction" }
    expect scene.clock() == "contradictory 1 5"
    expect scene.sorted_as(5) == "reviewed Rex"
    expect scene.day.publish().status() == 409
  })
}

// Two pictures of Rex settle the day, which is published. Staff then leave one of the two out.
fn HalfHour.with_one_left_out() -> HalfHour {
  scene = HalfHour()
  scene.identify(1, [scene.day.rex])
  scene.identify(9, [scene.day.rex])
  expect scene.day.publish().status() == 200
  scene.review(9, [])
  scene
}

test "leaving an identified picture out takes no other from the galleries" {
  with_server(() => {
    scene = HalfHour.with_one_left_out()
    expect scene.gallery(scene.cy) == [25]
    expect scene.gallery(scene.day.bo) == [11, 15, 19]
    expect scene.gallery(scene.day.rex) == [1, 5]
    expect scene.day.staff.get("/animals/{scene.day.rex}/gallery/{scene.photo(9)}").status() == 404
    expect scene.clock() == "narrowed -60000 to 59999"
  })
}
