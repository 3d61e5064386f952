// A day whose log is a little off, for the tests of margins and of leaving pictures out.
import json
import server/scenarios { Reply }
import ./scenes { PhotoDay, created_id, jpeg, named, send_upload }

// Rex is logged from 10:00, Bo from 10:10, and Cy from 10:20 to 10:30. Pictures A and D are
// identified as Rex, though they're 20 s further apart than his visit is long.
pub data RoughDay {
  day: PhotoDay,
  cy: Text,
  camera: Text,
  rex_visit: Text,
  cy_visit: Text,
  photos: Map<Text, Text> = Map(),  // by letter
}

pub fn RoughDay.new() -> RoughDay {
  day = PhotoDay()
  (cy, camera) = (created_id(day.staff.post("/animals", named("Cy"))), day.add_camera("Canon"))
  rex_visit = created_id(day.log(day.rex, "10:00", "10:10"))
  _ = created_id(day.log(day.bo, "10:10", "10:20"))
  cy_visit = created_id(day.log(cy, "10:20", "10:30"))

  var scene = RoughDay { day, cy, camera, rex_visit, cy_visit }
  times = "10:00:00 10:05:00 10:09:50 10:10:20 10:15:00 10:20:00 10:25:00 10:30:30 10:35:00"
  for i, taken in times.words().list() { scene.photos["ABCDEFGHI"[i..i + 1]] = scene.upload(taken) }
  for letter in ["A", "D"] {
    expect day.identify(scene.photo(letter), [day.rex]).status() == 200
  }

  scene
}

pub fn RoughDay.with_margin(margin_ms: Int) -> RoughDay {
  scene = RoughDay()
  scene.day.set_margin(margin_ms)
  scene
}

pub fn RoughDay.upload(self, taken: Str) -> Text {
  created_id(send_upload(@day.volunteer, @camera, "2027-03-01T{taken}", jpeg(taken)))
}

pub fn RoughDay.photo(self, letter: Str) -> Text {
  @photos.get(letter) else panic("it was uploaded")
}

// How a picture is sorted, with any candidates, as in "doubtful ambiguous Rex Bo".
pub fn RoughDay.describe(self, photo: Str) -> Text {
  var words: List<Text> = [@day.sorted_as(photo)]
  reply = @day.volunteer.get("/photos/{photo}")
  if reply.contains("candidates") {
    words.append(json.decode<List<Text>>(reply.json_at("candidates")))
  }

  words.join(" ").replace(@day.rex, "Rex").replace(@day.bo, "Bo").replace(@cy, "Cy")
}

pub fn RoughDay.sorted_as(self, letter: Str) -> Text { @describe(@photo(letter)) }

// The pictures that a reply names, as in "AD".
pub fn RoughDay.letters_in(self, reply: Reply) -> Text {
  expect reply.status() == 200
  @photos.keys().filter(letter => reply.contains(@photo(letter))).join("")
}

pub fn RoughDay.gallery(self, animal: Str) -> Text {
  @letters_in(@day.staff.get("/animals/{animal}/gallery"))
}

pub fn RoughDay.report(self) -> Reply { @day.volunteer.get("/cameras/{@camera}") }
