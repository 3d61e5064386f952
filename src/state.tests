// These tests break each rule in `State.rules` on purpose. The routes never do, so nothing else
// would notice if a rule were weakened or removed.
import ./access { Role }

fn add_visit(edit state: State, id: Int) {
  state.visits.put("{id}", Visit {
    day: "day",
    stay: Stay { animal: "rex", entered: 0, left: none },
  })
}

fn add_camera(edit state: State, id: Int) {
  state.cameras.put("{id}", Camera { day: "day", name: "Canon" })
}

fn add_photo(edit state: State, id: Int, identified_by: Str?) {
  choice = identified_by.map(by => Choice { kind: :identification, animals: ["rex"], by })
  file = attachments.fake_file("{id}")
  photo = Photo {
    day: "day",
    camera: "0",
    filename: "a.jpg",
    taken: 0,
    file,
    media_type: "image/jpeg",
    choice,
  }

  state.photos.put("{id}", photo)
}

// Whether the rules allow this edit, to a day that has one visit, one camera, and one picture that
// Ann identified.
fn is_allowed(
  user_id: Str,
  role: Role,
  is_published: Bool = false,
  make_edit: fn(edit State),
) -> Bool {
  var before = State {}
  set_published(edit before, is_published)
  add_visit(edit before, 0)
  add_camera(edit before, 0)
  add_photo(edit before, 0, "ann")

  var after = copy before, tx = saved_state.fake_tx(user_id, Moment.epoch(), Int(role))
  make_edit(edit after)
  saved_state.run_rules(before, after, edit tx)
  tx.broken_rule is none
}

test "correcting the log never changes a choice" {
  expect is_allowed("sam", :staff, state => state.visits.remove("0"))
  expect not is_allowed("sam", :staff, state => {
    state.visits.remove("0")
    add_photo(edit state, 0, none)
  })
}

test "only staff can overrule someone else's choice, and nobody chooses in another's name" {
  expect is_allowed("ann", :volunteer, state => add_photo(edit state, 0, none))
  expect is_allowed("sam", :staff, state => add_photo(edit state, 0, "sam"))
  expect not is_allowed("val", :volunteer, state => add_photo(edit state, 0, "val"))
  expect not is_allowed("val", :volunteer, state => state.photos.remove("0"))
  expect not is_allowed("sam", :staff, state => add_photo(edit state, 1, "ann"))
}

test "a day may reach each quota, but not pass it" {
  extra = each(0, 1)
  fits = extra == 0
  expect fits == is_allowed(
    "ann",
    :volunteer,
    state => for i in 1..2_000 + extra { add_visit(edit state, i) },
  )
  expect fits
    == is_allowed("ann", :volunteer, state => for i in 1..50 + extra { add_camera(edit state, i) })
  expect fits == is_allowed(
    "ann",
    :volunteer,
    state => for i in 1..10_000 + extra { add_photo(edit state, i, none) },
  )
  expect fits == is_allowed(
    "ann",
    :volunteer,
    state => for i in 1..200 + extra { add_photo(edit state, i, "ann") },
  )
}

fn set_published(edit state: State, is_published: Bool) {
  state.days.put("day", Day { name: "Spring", is_published })
}

test "only staff can publish a day, or change one that's published" {
  role = each(Role.volunteer, Role.staff)
  is_staff = role is :staff
  expect is_staff == is_allowed("ann", role, state => set_published(edit state, true))

  change = each(0..7)
  expect is_staff == is_allowed("ann", role, is_published: true, state => match change {
    0 => set_published(edit state, false)
    1 => add_visit(edit state, 1)
    2 => state.visits.remove("0")
    3 => add_camera(edit state, 1)
    4 => state.cameras.remove("0")
    5 => add_photo(edit state, 1, none)
    else => state.photos.remove("0")
  })
}
