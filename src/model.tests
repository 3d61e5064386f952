// Runs random work on the real server and on a plain model of a day, and compares all that people
// and the adoption site are shown after each step. This covers what the proofs stop short of: that
// a route saves what it was sent, the queue, the counts, the order of a gallery and the JSON.
import json
import server/scenarios { TestClient, kill, start }
import ./samples { Length, SmallMargin, Tick }
import ./scenes { PhotoDay, created_id, listed_photos, named, person, with_server }

with scenarios

type Pet = rex | bo
type Pets = List<Pet> where it.size <= 2
type Lens = canon | nikon
type Reason = no_evidence | contradiction | open_visit | ambiguous | empty_yard | near_changeover

// A position among the visits or the pictures, which wraps around.
type Pick = Int where 0 <= it <= 7

// Times and margins are whole minutes, so offsets of whole minutes stand for all the others.
data Times { entered: Tick, length: Length?, margin: SmallMargin? = none }

type Step =
  | log(Pet, Times)
  | correct(Pick, Pet, Times)
  | unlog(Pick)
  | set_margin(SmallMargin)
  | upload(Lens, Tick)
  | identify(Pick, Pet, Pet?)
  | review(Pick, Pets)
  | leave_out(Reason, Reason?)
  | withdraw(Pick)
  | remove(Pick)
  | publish
  | unpublish
  | restart

type Steps = List<Step> where it.size <= 10

data ModelVisit { id: Text, animal: Text, times: Times }

data ModelPhoto {
  id: Text,
  lens: Lens,
  taken: Int,
  identified_as: List<Text> = [],
  review: List<Text>? = none,
}

data Sorted {
  status: Text,
  animals: List<Text> = [],
  doubt: Text? = none,
  candidates: List<Text> = [],
}

// Written from SPEC.md and NOTES.md. It calls none of the code that it checks.
data Model {
  visits: List<ModelVisit> = [],
  photos: List<ModelPhoto> = [],
  is_published: Bool = false,
  margin: Int = 0,
}

fn Times.has(self, at: Int) -> Bool {
  @entered <= at and not (@length is some(n) and at >= @entered + n)
}

fn Model.visits_at(self, at: Int) -> List<ModelVisit> {
  @visits.filter(visit => visit.times.has(at))
}

fn Model.animals_at(self, at: Int) -> List<Text> {
  @visits_at(at).map(visit => copy visit.animal).sorted()
}

fn Model.visits_near(self, at: Int) -> List<ModelVisit> {
  @visits.filter(visit => {
    Times { entered, length, margin: own } = visit.times
    margin = own else @margin
    [entered, entered + (length else 0)].any(logged => -margin <= at - logged < margin)
  })
}

fn Model.candidates_at(self, at: Int) -> List<Text> {
  (@visits_at(at) + @visits_near(at)).map(visit => copy visit.animal)
}

fn Model.evidence(self, lens: Lens) -> List<ModelPhoto> {
  @photos.filter(photo => not photo.identified_as.is_empty() and photo.lens == lens)
}

fn Model.offsets(self, lens: Lens) -> List<Int> {
  evidence = @evidence(lens)
  List.filled_by(81, i => i - 40).filter(offset => evidence.all(seen => {
    seen.identified_as.all(animal => @candidates_at(seen.taken + offset).has(animal))
  }))
}

fn Model.sort(self, photo: ModelPhoto) -> Sorted {
  if photo.review is some(animals) { return Sorted { status: "reviewed", animals } }
  if not photo.identified_as.is_empty() {
    return Sorted { status: "identified", animals: photo.identified_as }
  }

  (evidence, offsets) = (@evidence(photo.lens), @offsets(photo.lens))
  outcomes = offsets.map(offset => @animals_at(photo.taken + offset))
  doubt = if evidence.is_empty() {
    "no_evidence"
  } else if offsets.is_empty() {
    "contradiction"
  } else if offsets.any(
    offset => @visits_at(photo.taken + offset).any(it => it.times.length is none)
  ) {
    "open_visit"
  } else if outcomes.any(animals => animals != outcomes[0]) {
    "ambiguous"
  } else if offsets.any(offset => not @visits_near(photo.taken + offset).is_empty()) {
    "near_changeover"
  } else if outcomes[0].is_empty() {
    "empty_yard"
  } else {
    return Sorted { status: "automatic", animals: outcomes[0] }
  }

  if evidence.is_empty() { return Sorted { status: "doubtful", doubt } }
  candidates = Set.of(offsets.flat_map(offset => @candidates_at(photo.taken + offset)))
  Sorted { status: "doubtful", doubt, candidates: candidates.keys().sorted() }
}

// The cameras that are contradictory and have an identified picture.
fn Model.lenses_holding_back(self) -> List<Lens> {
  Lens.all.filter(lens => {
    @offsets(lens).is_empty()
      and @photos.any(photo => photo.lens == lens and @sort(photo).status == "identified")
  })
}

fn Model.has_room(self, id: Str, animal: Str, times: Times) -> Bool {
  not @visits.any(other => {
    other.id != id
      and other.animal == animal
      and (other.times.has(times.entered) or times.has(other.times.entered))
  })
}

// Staff do all the work, so a published day can change too.
data Run { day: PhotoDay, cameras: List<Text>, site: TestClient, model: Model = Model {} }

fn Run.animal(self, pet: Pet) -> Text {
  if pet is :rex { @day.rex } else { @day.bo }
}

fn Run.animals(self, pets: [Pet]) -> List<Text> {
  Pet.all.filter(pet => pets.has(pet)).map(pet => @animal(pet)).sorted()
}

fn Run.reports(self) -> Text { @day.staff.get("/days/{@day.id}/cameras").body }

fn clock(hour: Int, minute: Int) -> Text { "{hour}:{minute.zero_pad(2)}" }
fn Times.left(self) -> Text? { @length.map(n => clock(10, @entered + n)) }
fn Times.margin_ms(self) -> Int? { @margin.map(minutes => minutes * 60_000) }

fn Run.take_step(edit self, step: Step) {
  (visits, photos) = (@model.visits.size, @model.photos.size)
  match step {
    :log(pet, times) => {
      reply = @day.log(@animal(pet), clock(10, times.entered), times.left(), times.margin_ms())
      if @model.has_room("", @animal(pet), times) {
        @model.visits.push(ModelVisit { id: created_id(reply), animal: @animal(pet), times })
      } else {
        expect reply.status() == 409
      }
    }
    :correct(pick, pet, times) => if visits > 0 {
      (id, animal) = (@model.visits[pick % visits].id, @animal(pet))
      has_room = @model.has_room(id, animal, times)
      reply = @day.correct(id, animal, clock(10, times.entered), times.left(), times.margin_ms())
      expect reply.status() == if has_room { 200 } else { 409 }
      if has_room {
        @model.visits[pick % visits] = ModelVisit { id, animal, times }
      }
    }
    :unlog(pick) => if visits > 0 {
      expect @day.staff.delete("/visits/{@model.visits.remove(pick % visits).id}").status() == 204
    }
    :set_margin(minutes) => {
      @day.set_margin(minutes * 60_000)
      @model.margin = minutes
    }
    :upload(lens, taken) => {
      reply = @day.upload(@cameras[Int(lens)], clock(15, taken))
      match @model.photos.first_where(photo => photo.lens == lens and photo.taken == taken) {
        some(earlier) => expect reply.status() == 200 and reply.text_at("id") == earlier.id
        none => @model.photos.push(ModelPhoto { id: created_id(reply), lens, taken })
      }
    }
    :identify(pick, pet, other) => if photos > 0 {
      animals = @animals([pet, other else pet])
      expect @day.identify(@model.photos[pick % photos].id, animals).status() == 200
      @model.replace_choice(pick % photos, identified_as: animals)
    }
    :review(pick, pets) => if photos > 0 { @review(pick % photos, @animals(pets)) }
    :leave_out(reason, other) => @leave_out([reason.name, (other else reason).name])
    :withdraw(pick) => if photos > 0 {
      expect @day.staff.delete("/photos/{@model.photos[pick % photos].id}/choice").status() == 204
      @model.replace_choice(pick % photos, identified_as: [])
    }
    :remove(pick) => if photos > 0 {
      expect @day.staff.delete("/photos/{@model.photos.remove(pick % photos).id}").status() == 204
    }
    :publish => @publish()
    :unpublish => {
      expect @day.staff.delete("/days/{@day.id}/publication").status() == 200
      @model.is_published = false
    }
    :restart => {
      kill()
      start([])
    }
  }
}

fn Model.replace_choice(edit self, at: Int, take identified_as: List<Text>) {
  @photos[at].identified_as = identified_as
  @photos[at].review = none
}

fn Run.review(edit self, at: Int, animals: List<Text>) {
  (photo, reports) = (@model.photos[at], @reports())
  expect @day.review(photo.id, animals).status() == 204
  @model.photos[at].review = animals
  if animals.is_empty() or photo.identified_as.all(animal => animals.has(animal)) {
    expect @reports() == reports
  } else {
    @model.photos[at].identified_as.retain(animal => animals.has(animal))
  }
}

fn Run.leave_out(edit self, doubts: List<Text>) {
  (before, reports) = (@model, @reports())
  var count = 0
  for edit photo in @model.photos {
    if before.sort(photo).doubt is some(doubt) and doubts.has(doubt) {
      photo.review = some([])
      count += 1
    }
  }

  expect @day.leave_out(doubts) == count
  expect @reports() == reports
}

fn Run.publish(edit self) {
  (reply, holding_back) = (@day.publish(), @model.lenses_holding_back())
  if @model.photos.any(photo => @model.sort(photo).doubt is not none) {
    expect reply.status() == 409 and reply.text_at("error") == "needs_review"
  } else if not holding_back.is_empty() {
    expect reply.status() == 409 and reply.text_at("error") == "contradictory_clock"
    expect holding_back.any(lens => reply.text_at("message").contains(@cameras[Int(lens)]))
  } else {
    expect reply.status() == 200
    @model.is_published = true
  }
}

fn Run.compare(self) {
  Run { day, site, model, .. } = self
  photos = model.photos.sorted_by(photo => (Int(photo.lens), photo.taken))
  listed = day.staff.get("/days/{day.id}/photos")
  expect listed.int_at("photos.size") == photos.size
  for i, photo in photos {
    sorted = model.sort(photo)
    expect listed.text_at("photos.{i}.id") == photo.id
    expect listed.text_at("photos.{i}.status") == sorted.status
    expect listed.json_at("photos.{i}.animals") == json.encode(sorted.animals)
    if sorted.doubt is some(doubt) {
      expect listed.text_at("photos.{i}.doubt") == doubt
      expect listed.json_at("photos.{i}.candidates") == json.encode(sorted.candidates)
    }

    if photo.identified_as.is_empty() {
      expect not listed.json_at("photos.{i}").contains("identified_as")
    } else {
      expect listed.json_at("photos.{i}.identified_as") == json.encode(photo.identified_as)
    }
  }

  progress = day.staff.get("/days/{day.id}")
  for status in ["identified", "reviewed", "automatic", "doubtful"] {
    ids = photos.filter(photo => model.sort(photo).status == status).map(photo => copy photo.id)
    expect listed_photos(day.staff, "/days/{day.id}/photos?status={status}") == ids
    expect progress.int_at("photos.{status}") == ids.size
  }

  for animal in [day.rex, day.bo] {
    gallery = photos
      .filter(photo => model.is_published and model.sort(photo).animals.has(animal))
      .map(photo => copy photo.id)
    expect scenes.gallery(site, animal) == gallery
    for photo in photos {
      status = site.get("/animals/{animal}/gallery/{photo.id}").status()
      expect status == if gallery.has(photo.id) { 200 } else { 404 }
    }
  }
}

// Random steps alone would seldom get as far as a gallery with an automatic picture in it.
const opening: List<Step> = [
  :log(:rex, Times { entered: 0, length: 6 }),
  :log(:bo, Times { entered: 6, length: 6 }),
  :upload(:canon, 5),
  :upload(:canon, 6),
  :upload(:canon, 2),
  :upload(:canon, 9),
  :identify(0, :rex, none),
  :identify(1, :bo, none),
  :publish,
]

fn play(steps: [Step]) {
  with_server(() => {
    first = PhotoDay()
    day = PhotoDay { ..first, volunteer: first.staff }

    // Another day has the same animals at the same times, and must make no difference.
    other = PhotoDay { ..day, id: created_id(day.staff.post("/days", named("Summer"))) }
    other.set_margin(600_000)
    _ = created_id(other.log(day.bo, "10:00", none))
    expect other.identify(created_id(other.upload(other.add_camera("Canon"), "15:02")), [day.bo])
        .status()
      == 200

    var run = Run {
      day,
      cameras: [day.add_camera("Canon"), day.add_camera("Nikon")],
      site: person("site", "site"),
    }

    for step in opening { run.take_step(step) }
    run.compare()
    for step in steps {
      run.take_step(step)
      run.compare()
    }
  })
}

test "the server agrees with a plain model of a day" (steps: Steps) {
  set_time_limit(120s)
  play(steps)
}

test "it agrees through every kind of step, and every reason for doubt" {
  set_time_limit(120s)
  play([
    :set_margin(1),
    :correct(0, :rex, Times { entered: 0, length: 6, margin: 0 }),
    :set_margin(0),
    :upload(:nikon, 1),
    :upload(:canon, 12),
    :upload(:canon, 2),
    :log(:rex, Times { entered: 5, length: 1 }),
    :correct(1, :bo, Times { entered: 6, length: none }),
    :correct(1, :rex, Times { entered: 0, length: none }),
    :identify(3, :rex, none),
    :review(3, [:rex]),
    :review(3, [:bo]),
    :restart,
    :unpublish,
    :publish,
    :correct(1, :bo, Times { entered: 6, length: 6 }),
    :withdraw(0),
    :remove(1),
    :unlog(0),
  ])
}

test "it agrees that a visit's own margin of 0 keeps its animal from being a candidate" {
  play([:log(:bo, Times { entered: 0, length: 1, margin: 0 }), :set_margin(1)])
}

test "it agrees through any two reviews of an identified picture" {
  set_time_limit(120s)
  reviews: List<Pets> = [[], [:rex], [:bo], [:rex, :bo]]
  (also, first) = (each(none, some(Pet.bo)), reviews[each(0..4)])
  var steps = List<Step>()
  for second in reviews {
    steps.append([:identify(0, :rex, also), :review(0, first), :review(0, second)])
  }

  play(steps)
}

test "it agrees on leaving out the pictures with each doubt, beside those with others" {
  set_time_limit(120s)
  play([
    :upload(:nikon, 1),
    :upload(:canon, 12),
    :leave_out(:empty_yard, none),
    :identify(3, :rex, none),
    :leave_out(:contradiction, none),
    :withdraw(2),
    :withdraw(3),
    :upload(:canon, 4),
    :set_margin(1),
    :correct(1, :bo, Times { entered: 6, length: none }),
    :leave_out(:near_changeover, none),
    :leave_out(:open_visit, none),
    :upload(:canon, 0),
    :leave_out(:ambiguous, none),
    :leave_out(:no_evidence, none),
  ])
}

test "it agrees on publishing with a contradictory clock, whichever of its pictures are reviewed" {
  set_time_limit(120s)
  var steps: List<Step> = [
    :unpublish,
    :identify(3, :rex, none),
    :publish,
    :leave_out(:contradiction, none),
  ]
  for pick in [0, 1, 3] { steps.append([:publish, :review(pick, [])]) }

  // The second camera's one picture is impossible by itself, since Rex and Bo never met.
  steps.append([:upload(:nikon, 1), :identify(4, :rex, :bo), :publish, :review(4, []), :publish])
  play(steps)
}
