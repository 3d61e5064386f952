// A day of three visits, whose pictures are known by the minute after 10:00 in their timestamps.
import json
import server/scenarios { Reply, TestClient }
import ./scenes { PhotoDay, created_id, jpeg, send_upload }

// Rex is logged from 10:00, Bo from 10:10, and Cy from 10:20 to 10:30. There's one camera.
pub data HalfHour {
  day: PhotoDay,
  camera: Text,
  rex_visit: Text,
  cy_visit: Text,
  photos: Map<Int, Text> = Map(),  // by minute
}

// Each picture is taken on the minute, and none is identified.
pub fn HalfHour.new(minutes: [Int] = [1, 5, 9, 11, 15, 19, 25]) -> HalfHour {
  day = PhotoDay()
  rex_visit = created_id(day.log(day.rex, "10:00", "10:10"))
  _ = created_id(day.log(day.bo, "10:10", "10:20"))
  cy_visit = created_id(day.log(day.cy, "10:20", "10:30"))

  var scene = HalfHour { day, camera: day.add_camera("Canon"), rex_visit, cy_visit }
  for minute in minutes { scene.add_photo(minute) }
  scene
}

// A day whose log is a little off. Pictures 0 and 10 are identified as Rex, though they're 20 s
// further apart than his visit is long.
pub fn HalfHour.with_rough_log(margin_ms: Int? = none) -> HalfHour {
  var scene = HalfHour([])
  times = [(0, 0), (5, 0), (9, 50), (10, 20), (15, 0), (20, 0), (25, 0), (30, 30), (35, 0)]
  for (minute, second) in times { scene.add_photo(minute, second) }
  for minute in [0, 10] { scene.identify(minute, [scene.day.rex]) }
  if margin_ms is some(margin) { scene.day.set_margin(margin) }
  scene
}

fn HalfHour.add_photo(edit self, minute: Int, second: Int = 0) {
  @photos[minute] = @upload("10:{minute.zero_pad(2)}:{second.zero_pad(2)}")
}

// Uploads `jpeg(taken)`, for a time such as "10:09:50", and returns the picture's id.
pub fn HalfHour.upload(self, taken: Str) -> Text {
  created_id(send_upload(@day.volunteer, @camera, "2027-03-01T{taken}", jpeg(taken)))
}

pub fn HalfHour.photo(self, minute: Int) -> Text {
  @photos.get(minute) else panic("it was uploaded")
}

pub fn HalfHour.identify(self, minute: Int, animals: List<Text>) {
  expect @day.identify(@photo(minute), animals).status() == 200
}

pub fn HalfHour.review(self, minute: Int, animals: List<Text>) {
  expect @day.review(@photo(minute), animals).status() == 204
}

pub fn HalfHour.sorted_as(self, minute: Int) -> Text { @day.sorted_as(@photo(minute)) }

// Returns none if the picture doesn't have that field.
pub fn HalfHour.identified_as(self, minute: Int) -> List<Text>? {
  reply = @day.staff.get("/photos/{@photo(minute)}")
  expect reply.status() == 200
  if not reply.contains("identified_as") { return none }
  json.decode<List<Text>>(reply.json_at("identified_as"))
}

pub fn HalfHour.withdraw(self, by: TestClient, minute: Int) -> Int {
  by.delete("/photos/{@photo(minute)}/choice").status()
}

pub fn HalfHour.report(self) -> Reply { @day.volunteer.get("/cameras/{@camera}") }

// The clock's report, as in "narrowed -60000 to 59999" or "contradictory 1 5".
pub fn HalfHour.clock(self) -> Text {
  report = @report()
  var words: List<Text> = [report.text_at("clock")]
  for i in 0..report.int_at("offsets.size") {
    words.push("{report.int_at("offsets.{i}.min_ms")} to {report.int_at("offsets.{i}.max_ms")}")
  }

  for i in 0..report.int_at("conflict.size") {
    words.push("{@minute_of(report.text_at("conflict.{i}.photo"))}")
  }

  words.join(" ")
}

fn HalfHour.minute_of(self, photo: Str) -> Int {
  @photos.keys().first_where(minute => @photo(minute) == photo) else panic("it was uploaded")
}

pub fn HalfHour.gallery(self, animal: Str) -> List<Int> {
  scenes.gallery(@day.staff, animal).map(photo => @minute_of(photo))
}

// Rex's, Bo's and Cy's.
pub fn HalfHour.galleries(self) -> List<List<Int>> {
  [@day.rex, @day.bo, @day.cy].map(animal => @gallery(animal))
}
