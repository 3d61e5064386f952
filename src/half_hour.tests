// A day of three visits, for the tests of reviews, publishing and uploads.
import json
import server/scenarios { TestClient }
import ./scenes { PhotoDay, created_id, jpeg, named, send_upload }

// Rex is in the yard from 10:00, Bo from 10:10, and Cy from 10:20 to 10:30. The camera's clock is
// right, and each picture is known by the minute in which it was taken.
pub data HalfHour { day: PhotoDay, cy: Text, camera: Text, photos: Map<Int, Text> }

pub fn HalfHour.new(minutes: [Int] = [1, 5, 9, 11, 15, 19, 25]) -> HalfHour {
  day = PhotoDay()
  (cy, camera) = (created_id(day.staff.post("/animals", named("Cy"))), day.add_camera("Canon"))
  _ = created_id(day.log(day.rex, "10:00", "10:10"))
  _ = created_id(day.log(day.bo, "10:10", "10:20"))
  _ = created_id(day.log(cy, "10:20", "10:30"))

  var photos = Map<Int, Text>()
  for minute in minutes {
    taken_at = "2027-03-01T10:{minute.zero_pad(2)}:00"
    photos[minute] = created_id(send_upload(day.volunteer, camera, taken_at, jpeg("{minute}")))
  }

  HalfHour { day, cy, camera, photos }
}

pub fn HalfHour.photo(self, minute: Int) -> Text {
  @photos.get(minute) else panic("it was uploaded")
}

pub fn HalfHour.identify(self, minute: Int, animals: List<Text>) {
  expect @day.identify(@photo(minute), animals).status() == 200
}

pub fn HalfHour.review(self, minute: Int, animals: List<Text>) {
  expect @day.review(@photo(minute), animals).status() == 204
}

pub fn HalfHour.sorted_as(self, minute: Int) -> Text {
  @day.sorted_as(@photo(minute)).replace(@cy, "Cy")
}

// Returns none if the picture doesn't have that field.
pub fn HalfHour.identified_as(self, minute: Int) -> List<Text>? {
  reply = @day.staff.get("/photos/{@photo(minute)}")
  expect reply.status() == 200
  if not reply.contains("identified_as") { return none }
  json.decode<List<Text>>(reply.json_at("identified_as"))
}

pub fn HalfHour.withdraw(self, by: TestClient, minute: Int) -> Int {
  by.delete("/photos/{@photo(minute)}/choice").status()
}

// The clock's report, as in "narrowed -60000 to 59999" or "contradictory 1 5".
pub fn HalfHour.clock(self) -> Text {
  report = @day.staff.get("/cameras/{@camera}")
  var words: List<Text> = [report.text_at("clock")]
  for i in 0..report.int_at("offsets.size") {
    words.push("{report.int_at("offsets.{i}.min_ms")} to {report.int_at("offsets.{i}.max_ms")}")
  }

  for i in 0..report.int_at("conflict.size") {
    words.push("{@minute_of(report.text_at("conflict.{i}.photo"))}")
  }

  words.join(" ")
}

fn HalfHour.minute_of(self, photo: Str) -> Int {
  @photos.keys().first_where(minute => @photo(minute) == photo) else panic("it was uploaded")
}

pub fn HalfHour.gallery(self, animal: Str) -> List<Int> {
  scenes.gallery(@day.staff, animal).map(photo => @minute_of(photo))
}
