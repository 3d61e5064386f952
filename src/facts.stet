// The spec's terms, for the claims about what's stored. They read the rows themselves, and use none
// of the indexes or code that the claims judge.
import ./state { Photo, State }
import ./verdicts { Doubt }
import ./yard { Instant }

// Whether any of the day's visits has the animal in the yard then, by the times as written.
pub spec fn was_in_yard(state: State, day: Str, animal: Str, at: Int) -> Bool {
  any id: Text {
    state.visits.row(id) is some(visit)
      and visit.day == day
      and visit.stay.animal == animal
      and visit.stay.includes(at)
  }
}

pub spec fn margin_of(state: State, day: Str) -> Int { state.days.row(day)?.margin else 0 }

// `margin` stands for the day's, and applies to the visits that have none of their own.
pub spec fn may_have_been_in_yard(
  state: State,
  day: Str,
  margin: Int,
  animal: Str,
  at: Int,
) -> Bool {
  any id: Text {
    state.visits.row(id) is some(visit)
      and visit.day == day
      and visit.stay.animal == animal
      and visit.stay.may_include(margin, at)
  }
}

pub spec fn was_near_changeover(state: State, day: Str, at: Int) -> Bool {
  any id: Text {
    state.visits.row(id) is some(visit)
      and visit.day == day
      and visit.stay.is_near(margin_of(state, day), at)
  }
}

pub spec fn was_visit_open(state: State, day: Str, at: Int) -> Bool {
  any id: Text {
    state.visits.row(id) is some(visit)
      and visit.day == day
      and visit.stay.left is none
      and visit.stay.includes(at)
  }
}

// The animals of the picture's identification, reviewed or not, or an empty list if it has none.
pub spec fn identified_as(photo: Photo) -> [Text] {
  choice = photo.choice else return []
  if choice.kind is :identification { choice.animals } else { choice.kept }
}

// Only an identification is evidence, and only about its own camera. A review isn't.
pub spec fn is_evidence(photo: Photo, camera: Str) -> Bool {
  photo.camera == camera and not identified_as(photo).is_empty()
}

pub spec fn has_evidence(state: State, camera: Str) -> Bool {
  any id: Text {
    state.photos.row(id) is some(photo) and is_evidence(photo, camera)
  }
}

// Whether the picture's identified animals may have been in the yard, if the clock has this offset.
pub spec fn agrees_with_log(state: State, day: Str, photo: Photo, offset: Int) -> Bool {
  every animal in identified_as(photo) {
    may_have_been_in_yard(state, day, margin_of(state, day), animal, photo.taken + offset)
  }
}

pub spec fn offset_fits(state: State, day: Str, camera: Str, offset: Int) -> Bool {
  every id: Text {
    if state.photos.row(id) is some(photo) and is_evidence(photo, camera) {
      agrees_with_log(state, day, photo, offset)
    }
  }
}

// Whether the offset would fit the camera, if the day's margin were this one.
pub spec fn fits_with_margin(
  state: State,
  day: Str,
  camera: Str,
  margin: Int,
  offset: Int,
) -> Bool {
  every id: Text {
    if state.photos.row(id) is some(photo) and is_evidence(photo, camera) {
      every animal in identified_as(photo) {
        may_have_been_in_yard(state, day, margin, animal, photo.taken + offset)
      }
    }
  }
}

pub spec fn would_fit(state: State, day: Str, camera: Str, margin: Int) -> Bool {
  any offset: Int { fits_with_margin(state, day, camera, margin, offset) }
}

// Whether the same offsets fit each clock, at any margin.
pub spec fn are_clocks_as_before(before: State, after: State) -> Bool {
  every camera: Text { has_evidence(after, camera) == has_evidence(before, camera) }
    and every day: Text, camera: Text, offset: Int {
      offset_fits(after, day, camera, offset) == offset_fits(before, day, camera, offset)
    }
    and every day: Text, camera: Text, margin: Int, offset: Int {
      fits_with_margin(after, day, camera, margin, offset)
        == fits_with_margin(before, day, camera, margin, offset)
    }
}

// Whether the evidence is enough. Some offset fits and gives an animal, all that fit give the same
// ones, and none puts the picture in a visit that's still open, or near a logged time.
pub spec fn is_settled(state: State, photo: Photo) -> Bool {
  Photo { day, camera, taken, .. } = photo
  has_evidence(state, camera)
    and any offset: Int, animal: Text {
      offset_fits(state, day, camera, offset) and was_in_yard(state, day, animal, taken + offset)
    }
    and every one: Int, other: Int, animal: Text {
      if offset_fits(state, day, camera, one) and offset_fits(state, day, camera, other) {
        was_in_yard(state, day, animal, taken + one)
          == was_in_yard(state, day, animal, taken + other)
      }
    }
    and every offset: Int {
      if offset_fits(state, day, camera, offset) {
        not was_visit_open(state, day, taken + offset)
          and not was_near_changeover(state, day, taken + offset)
      }
    }
}

pub spec fn is_doubtful(state: State, photo: Photo) -> Bool {
  photo.choice is none and not is_settled(state, photo)
}

// Why the picture is doubtful, or none if it isn't.
pub spec fn doubt_of(state: State, photo: Photo) -> Doubt? {
  Photo { day, camera, taken, .. } = photo
  some_offset_fits = any offset: Int { offset_fits(state, day, camera, offset) }
  may_be_open = any offset: Int {
    offset_fits(state, day, camera, offset) and was_visit_open(state, day, taken + offset)
  }

  offsets_disagree = any one: Int, other: Int, animal: Text {
    offset_fits(state, day, camera, one)
      and offset_fits(state, day, camera, other)
      and was_in_yard(state, day, animal, taken + one)
      and not was_in_yard(state, day, animal, taken + other)
  }

  may_be_near = any offset: Int {
    offset_fits(state, day, camera, offset) and was_near_changeover(state, day, taken + offset)
  }

  if not is_doubtful(state, photo) { return none }
  if not has_evidence(state, camera) { return :no_evidence }
  if not some_offset_fits { return :contradiction }
  if may_be_open { return :open_visit }
  if offsets_disagree { return :ambiguous }
  if may_be_near { :near_changeover } else { :empty_yard }
}

// A doubtful picture is nobody's.
pub spec fn is_picture_of(state: State, photo: Photo, animal: Str) -> Bool {
  match photo.choice {
    some(choice) => choice.animals.has(animal)
    none => is_settled(state, photo) and any offset: Int {
      offset_fits(state, photo.day, photo.camera, offset)
        and was_in_yard(state, photo.day, animal, photo.taken + offset)
    }
  }
}

pub spec fn needs_review(state: State, day: Str) -> Bool {
  any id: Text {
    state.photos.row(id) is some(photo) and photo.day == day and is_doubtful(state, photo)
  }
}

// Whether no offset fits the picture's camera, and it would go to a gallery on an identification
// alone.
pub spec fn rests_on_contradiction(state: State, photo: Photo) -> Bool {
  photo.choice?.kind is some(:identification)
    and every offset: Int { not offset_fits(state, photo.day, photo.camera, offset) }
}

// Whether one of the day's contradictory cameras has an identified picture that isn't reviewed.
pub spec fn is_held_back_by_clock(state: State, day: Str) -> Bool {
  any id: Text {
    state.photos.row(id) is some(photo)
      and photo.day == day
      and rests_on_contradiction(state, photo)
  }
}

pub spec fn is_published(state: State, day: Str) -> Bool {
  state.days.row(day)?.is_published == true
}

// When a visit really began and ended. Claims take a Map of these, by the visit's id.
pub data RealTimes { entered: Instant, left: Instant }

// An open visit may really have ended at any time.
pub spec fn is_within_margins(state: State, day: Str, truth: Map<Text, RealTimes>) -> Bool {
  every id: Text {
    if state.visits.row(id) is some(visit) and visit.day == day {
      margin: Int = visit.stay.margin else margin_of(state, day)
      truth.get(id) is some(real)
        and -margin <= visit.stay.entered - real.entered <= margin
        and -margin <= (visit.stay.left else real.left) - real.left <= margin
    }
  }
}

pub spec fn was_really_in_yard(
  state: State,
  day: Str,
  truth: Map<Text, RealTimes>,
  animal: Str,
  at: Int,
) -> Bool {
  any id: Text {
    state.visits.row(id) is some(visit)
      and visit.day == day
      and visit.stay.animal == animal
      and truth.get(id) is some(real)
      and real.entered <= at < real.left
  }
}

// Whether each logged time is within its margin of the truth, and the camera's identifications are
// true, if this is its real offset.
pub spec fn is_truthful(
  state: State,
  day: Str,
  camera: Str,
  truth: Map<Text, RealTimes>,
  offset: Int,
) -> Bool {
  is_within_margins(state, day, truth) and every id: Text {
    if state.photos.row(id) is some(photo) and is_evidence(photo, camera) {
      every animal in identified_as(photo) {
        was_really_in_yard(state, day, truth, animal, photo.taken + offset)
      }
    }
  }
}

// With no margins, the terms above mean just what the times as written say.
pub proof fn no_margin_is_exact(state: State, day: Str) {
  require margin_of(state, day) == 0
  require every id: Text {
    if state.visits.row(id) is some(visit) and visit.day == day { (visit.stay.margin else 0) == 0 }
  }

  claim every at: Int { not was_near_changeover(state, day, at) }
  claim every animal: Text, at: Int {
    may_have_been_in_yard(state, day, 0, animal, at) == was_in_yard(state, day, animal, at)
  }
}
