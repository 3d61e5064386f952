// Helpers for the tests that run the real server on a simulated network, disk and clock.
import json
import server/scenarios { Reply, TestClient, anonymous, as_user }
import ./main

pub fn with_server(scene: fn()) {
  scenarios.run(main.main, settings: ["ADMIN_NAME=owner", "ADMIN_PASSWORD=owner password"], scene)
}

pub fn log_in(name: Str) -> TestClient {
  login = json.object().put("name", name).put("password", "{name} password").finish()
  as_user(name).with_login(anonymous().post("/login", login))
}

pub fn named(name: Str) -> Text { json.object().put("name", name).finish() }

pub fn created_id(reply: Reply) -> Text {
  expect reply.status() == 201
  reply.text_at("id")
}

pub fn add_account(by: TestClient, name: Str, role: Str) -> Reply {
  form = json.object().put("name", name).put("password", "{name} password").put("role", role)
  by.post("/accounts", form.finish())
}

// Has the owner add someone, who then logs in.
pub fn person(name: Str, role: Str) -> TestClient {
  expect add_account(log_in("owner"), name, role).status() == 201
  log_in(name)
}

// A day with three animals, and people to work on it.
pub data PhotoDay {
  staff: TestClient,
  volunteer: TestClient,
  id: Text,
  rex: Text,
  bo: Text,
  cy: Text,
}

pub fn PhotoDay.new() -> PhotoDay {
  staff = person("stella", "staff")
  expect add_account(staff, "vera", "volunteer").status() == 201
  PhotoDay {
    staff,
    volunteer: log_in("vera"),
    id: created_id(staff.post("/days", named("Spring"))),
    rex: created_id(staff.post("/animals", named("Rex"))),
    bo: created_id(staff.post("/animals", named("Bo"))),
    cy: created_id(staff.post("/animals", named("Cy"))),
  }
}

// The times are in RFC 3339.
pub fn dated_visit_form(
  animal: Str,
  entered_at: Str,
  left_at: Str?,
  margin_ms: Int? = none,
) -> Text {
  var form = json.object().put("animal", animal).put("entered_at", entered_at)
  if left_at is some(end) { form = form.put("left_at", end) }
  if margin_ms is some(margin) { form = form.put("margin_ms", margin) }
  form.finish()
}

// The times are as in "10:30", on 1 March 2027.
pub fn visit_form(animal: Str, entered: Str, left: Str?, margin_ms: Int? = none) -> Text {
  left_at = left.map(end => "2027-03-01T{end}:00Z")
  dated_visit_form(animal, "2027-03-01T{entered}:00Z", left_at, margin_ms)
}

pub fn PhotoDay.log(self, animal: Str, entered: Str, left: Str?, margin_ms: Int? = none) -> Reply {
  @volunteer.post("/days/{@id}/visits", visit_form(animal, entered, left, margin_ms))
}

pub fn PhotoDay.add_camera(self, name: Str) -> Text {
  created_id(@volunteer.post("/days/{@id}/cameras", named(name)))
}

// A file that begins as a JPEG does.
pub fn jpeg(contents: Str) -> List<u8> { concat([[u8(0xff), 0xd8, 0xff, 0xe0], contents]) }

pub fn send_upload(
  by: TestClient,
  camera: Str,
  taken_at: Str,
  file: [u8],
  filename: Str = "IMG.JPG",
) -> Reply {
  path = "/cameras/{camera}/photos?filename={filename}&taken_at={taken_at}"
  by.call_with_bytes("POST", path, file)
}

// Uploads a picture that the camera stamped with a time such as "10:30". Its clock was never set,
// so it's also 27 years behind.
pub fn PhotoDay.upload(self, camera: Str, taken: Str) -> Reply {
  send_upload(@volunteer, camera, "2000-01-01T{taken}:00", jpeg("{camera} at {taken}"))
}

pub fn animals_form(animals: List<Text>) -> Text { json.object().put("animals", animals).finish() }

pub fn PhotoDay.identify(self, photo: Str, animals: List<Text>) -> Reply {
  @volunteer.put("/photos/{photo}/identification", animals_form(animals))
}

pub fn PhotoDay.review(self, photo: Str, animals: List<Text>) -> Reply {
  @staff.put("/photos/{photo}/review", animals_form(animals))
}

pub fn doubts_form(doubts: List<Text>) -> Text { json.object().put("doubts", doubts).finish() }

// Returns how many pictures were left out.
pub fn PhotoDay.leave_out(self, doubts: List<Text>) -> Int {
  reply = @staff.post("/days/{@id}/leave-out", doubts_form(doubts))
  expect reply.status() == 200
  reply.int_at("left_out")
}

// Rex is in the yard from 10:00 to 10:10, and then Bo until 10:20. The camera's clock is five hours
// fast, and two identifications pin that down to within two minutes.
pub data Morning {
  day: PhotoDay,
  camera: Text,
  rex_visit: Text,
  bo_visit: Text,
  seen_rex: Text,    // at 15:09
  seen_bo: Text,     // at 15:11
  of_rex: Text,      // at 15:05
  changeover: Text,  // at 15:10
  of_bo: Text,       // at 15:15
}

pub fn Morning.new() -> Morning {
  day = PhotoDay()
  camera = day.add_camera("Canon")
  morning = Morning {
    day,
    camera,
    rex_visit: created_id(day.log(day.rex, "10:00", "10:10")),
    bo_visit: created_id(day.log(day.bo, "10:10", "10:20")),
    seen_rex: created_id(day.upload(camera, "15:09")),
    seen_bo: created_id(day.upload(camera, "15:11")),
    of_rex: created_id(day.upload(camera, "15:05")),
    changeover: created_id(day.upload(camera, "15:10")),
    of_bo: created_id(day.upload(camera, "15:15")),
  }

  expect day.identify(morning.seen_rex, [day.rex]).status() == 200
  expect day.identify(morning.seen_bo, [day.bo]).status() == 200
  morning
}

pub fn PhotoDay.correct(
  self,
  visit: Str,
  animal: Str,
  entered: Str,
  left: Str?,
  margin_ms: Int? = none,
) -> Reply {
  @staff.put("/visits/{visit}", visit_form(animal, entered, left, margin_ms))
}

// How a picture is sorted, as in "automatic Rex Bo". A doubtful one has its doubt and its
// candidates, as in "doubtful ambiguous Rex Bo".
pub fn PhotoDay.sorted_as(self, photo: Str) -> Text {
  reply = @volunteer.get("/photos/{photo}")
  var words: List<Text> = [reply.text_at("status")]
  if words[0] == "doubtful" { words.push(reply.text_at("doubt")) }
  words.append(json.decode<List<Text>>(reply.json_at("animals")))
  if reply.contains("candidates") {
    words.append(json.decode<List<Text>>(reply.json_at("candidates")))
  }

  words.join(" ").replace(@rex, "Rex").replace(@bo, "Bo").replace(@cy, "Cy")
}

pub fn margin_form(margin_ms: Int) -> Text { json.object().put("margin_ms", margin_ms).finish() }

pub fn PhotoDay.set_margin(self, margin_ms: Int) {
  reply = @staff.put("/days/{@id}/margin", margin_form(margin_ms))
  expect reply.status() == 200 and reply.text_at("id") == @id
  expect reply.int_at("margin_ms") == margin_ms
}

pub fn PhotoDay.publish(self) -> Reply { @staff.put("/days/{@id}/publication", "") }

// The ids of the pictures in a list, in its order.
pub fn listed_photos(by: TestClient, path: Str) -> List<Text> {
  reply = by.get(path)
  expect reply.status() == 200
  List.filled_by(reply.int_at("photos.size"), i => reply.text_at("photos.{i}.id"))
}

pub fn gallery(by: TestClient, animal: Str) -> List<Text> {
  listed_photos(by, "/animals/{animal}/gallery")
}

// Reviews the one doubtful picture as showing both animals, and publishes the day.
pub fn Morning.published() -> Morning {
  morning = Morning()
  expect morning.day.review(morning.changeover, [morning.day.rex, morning.day.bo]).status() == 204
  expect morning.day.publish().status() == 200
  morning
}
