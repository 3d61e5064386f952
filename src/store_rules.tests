// These tests break each of the store's rules on purpose. The routes never do, so nothing else
// would notice if a rule were weakened or removed.
import server/attachments
import ./access { Role }
import ./state { Animal, AnimalIds, Camera, Choice, Day, Photo, Visit }
import ./yard { Stay }

fn add_visit(edit state: State, id: Int) {
  state.visits.put("{id}", Visit {
    day: "day",
    stay: Stay { animal: "rex", entered: 0, left: none },
  })
}

fn add_camera(edit state: State, id: Int) {
  state.cameras.put("{id}", Camera { day: "day", name: "Canon" })
}

fn add_photo(edit state: State, id: Int, identified_by: Str?) {
  choice = identified_by.map(by => Choice { kind: :identification, animals: ["rex"], by })
  file = attachments.fake_file("{id}")
  photo = Photo {
    day: "day",
    camera: "0",
    filename: "a.jpg",
    taken: 0,
    file,
    media_type: "image/jpeg",
    choice,
  }

  state.photos.put("{id}", photo)
}

// The rule that refuses this edit, to a day that has one visit, one camera, one picture that Ann
// identified, and one that has no choice.
fn broken_rule(
  user_id: Str,
  role: Role,
  is_published: Bool = false,
  make_edit: fn(edit State),
) -> Text? {
  var before = State {}
  set_published(edit before, is_published)
  add_visit(edit before, 0)
  add_camera(edit before, 0)
  add_photo(edit before, 0, "ann")
  add_photo(edit before, 1, none)

  var after = copy before, tx = saved_state.fake_tx(user_id, Moment.epoch(), Int(role))
  make_edit(edit after)
  saved_state.run_rules(before, after, edit tx)
  tx.broken_rule.map(broken => "{broken}")
}

fn is_allowed(
  user_id: Str,
  role: Role,
  is_published: Bool = false,
  make_edit: fn(edit State),
) -> Bool {
  broken_rule(user_id, role, is_published, make_edit) is none
}

test "correcting the log never changes a choice" {
  expect is_allowed("sam", :staff, state => state.visits.remove("0"))
  expect "correcting the log never changes a choice" == broken_rule("sam", :staff, state => {
    state.visits.remove("0")
    add_photo(edit state, 0, none)
  })
}

test "changing a day's margin is a correction of the log" {
  widened = Day { name: "Spring", margin: 1 }
  expect is_allowed("sam", :staff, state => state.days.put("day", widened))
  expect "correcting the log never changes a choice" == broken_rule("sam", :staff, state => {
    state.days.put("day", widened)
    add_photo(edit state, 0, none)
  })
}

test "nobody can save a closed visit of 12 hours or more" {
  (id, length) = (each("0", "new"), each(43_199_999, 43_200_000))
  broken = broken_rule("sam", :owner, state => {
    state.visits.put(id, Visit {
      day: "day",
      stay: Stay { animal: "bo", entered: 5, left: 5 + length },
    })
  })

  if length < 43_200_000 {
    expect broken is none
  } else {
    expect broken == "a visit that's closed lasts less than 12 hours"
  }
}

test "only staff can overrule someone else's choice, and nobody chooses in another's name" {
  rule = "only staff can overrule someone else's choice"
  expect is_allowed("ann", :volunteer, state => add_photo(edit state, 0, none))
  expect is_allowed("sam", :staff, state => add_photo(edit state, 0, "sam"))
  expect rule == broken_rule("val", :volunteer, state => add_photo(edit state, 0, "val"))
  expect rule == broken_rule("val", :volunteer, state => state.photos.remove("0"))
  expect rule == broken_rule("sam", :staff, state => add_photo(edit state, 1, "ann"))
}

test "a day may reach each quota, but not pass it" {
  extra = each(0, 1)
  fits = extra == 0
  expect fits == is_allowed(
    "ann",
    :volunteer,
    state => for i in 1..2_000 + extra { add_visit(edit state, i) },
  )
  expect fits
    == is_allowed("ann", :volunteer, state => for i in 1..50 + extra { add_camera(edit state, i) })
  expect fits == is_allowed(
    "ann",
    :volunteer,
    state => for i in 1..10_000 + extra { add_photo(edit state, i, none) },
  )
  expect fits == is_allowed(
    "ann",
    :volunteer,
    state => for i in 1..200 + extra { add_photo(edit state, i, "ann") },
  )
}

test "an identification that a review keeps counts toward the camera's quota" {
  kept: AnimalIds = if each(false, true) { ["rex"] } else { [] }
  expect kept.is_empty() == is_allowed("sam", :staff, state => {
    review = Choice { kind: :review, animals: [], by: "sam", kept }
    _ = state.photos.update("0", photo => photo.choice = review)
    for i in 1..=200 { add_photo(edit state, i, "sam") }
  })
}

fn set_published(edit state: State, is_published: Bool) {
  state.days.put("day", Day { name: "Spring", is_published })
}

test "only staff can publish a day, or change one that's published" {
  rule = "only staff can publish a day, or change one that's published"
  expect is_allowed("ann", :staff, state => set_published(edit state, true))
  expect rule == broken_rule("ann", :volunteer, state => set_published(edit state, true))

  (role, change) = (each(Role.volunteer, Role.staff), each(0..8))
  broken = broken_rule("ann", role, is_published: true, state => match change {
    0 => set_published(edit state, false)
    1 => add_visit(edit state, 1)
    2 => state.visits.remove("0")
    3 => add_camera(edit state, 1)
    4 => state.cameras.remove("0")
    5 => add_photo(edit state, 2, none)
    6 => add_photo(edit state, 0, none)
    else => state.photos.remove("0")
  })

  match (role, change) {
    (:volunteer, _) => expect broken == rule
    (_, 4) => expect broken == "a picture's camera is one of its day's"
    else => expect broken is none
  }
}

test "nobody can alter what was uploaded" {
  field = each(0..5)
  broken = broken_rule("sam", :admin, state => {
    _ = state.photos.update("1", photo => match field {
      0 => photo.file = attachments.fake_file("another")
      1 => photo.media_type = "image/png"
      2 => photo.day = "another"
      3 => photo.camera = "another"
      else => photo.taken += 1
    })
  })

  expect broken == "a picture keeps its bytes, day, camera and timestamp"
}

test "only staff can remove a picture, and not while they do something else" {
  rule = "only staff can remove a picture, in a change that does nothing else"
  is_published = each(false, true)
  expect is_allowed("sam", :staff, is_published, state => state.photos.remove("1"))
  expect broken_rule("ann", :volunteer, state => state.photos.remove("0")) == rule
  expect broken_rule("ann", :volunteer, state => state.photos.remove("1")) == rule

  other_work = each(0..5)
  expect rule == broken_rule("sam", :staff, is_published, state => {
    state.photos.remove("1")
    match other_work {
      0 => add_visit(edit state, 1)
      1 => add_camera(edit state, 1)
      2 => add_photo(edit state, 2, none)
      3 => state.days.put("another", Day { name: "Summer" })
      else => state.animals.put("bo", Animal { name: "Bo" })
    }
  })
}

test "a picture's camera is one of its day's" {
  change = each(0..4)
  broken = broken_rule("sam", :staff, state => {
    photo = Photo {
      ..state.photos.get("1") else panic("it was added"),
      file: attachments.fake_file("2"),
    }

    match change {
      0 => state.cameras.remove("0")
      1 => state.cameras.put("0", Camera { day: "another", name: "Canon" })
      2 => state.photos.put("2", Photo { ..photo, day: "another" })
      else => state.photos.put("2", Photo { ..photo, camera: "another" })
    }
  })

  expect broken == "a picture's camera is one of its day's"
}
