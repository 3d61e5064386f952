// A person's choice of the animals in a picture. An identification is also evidence about the
// camera's clock. A review isn't, so it suits a picture from outside the yard, or one to leave out.
// It keeps the picture's identification, apart from any animals that it disagrees with.
import error
import json { Json }
import server/http { Request, Response, Staff }
import server/saved_state { Tx }
import server/verbs { Verbs }
import ./access { Volunteer }
import ./cameras { CameraView }
import ./facts
import ./sorting { Sorter }
import ./state { Photo, database, AnimalIds, Choice, State }
import ./verdicts { Doubt }

pub fn add_routes(edit router: http.Router<Text>) {
  router.write("PUT /photos/:id/identification", identify)
  router.write("PUT /photos/:id/review", review)
  router.write("DELETE /photos/:id/choice", withdraw)
  router.write("POST /days/:id/leave-out", leave_out)
}

data ChoiceForm is Json { animals: AnimalIds }

// Sorted, and with each animal once.
fn ChoiceForm.known_animals(self, state: State) -> AnimalIds {
  for animal in @animals { state.check_animal(animal) }
  Set.of(@animals).keys().sorted()
}

fn set_choice(edit state: State, tx: Tx, id: Str, take choice: Choice?) {
  var photo = error.found(state.photos.get(id))
  access.check_may_change_day(state, tx, photo.day)
  access.check_may_replace(tx, photo.choice)
  photo.choice = choice
  state.photos.put(id, photo)
}

// One that contradicts the others is saved too, since it may be they or the log that's wrong. The
// reply is the camera's report, so the conflict is seen at once.
fn identify(by: Volunteer, request: Request, id: Str, form: ChoiceForm) -> CameraView {
  _ = database.write(request, by.caller, (state, tx) => {
    animals = form.known_animals(state)
    if animals.is_empty() {
      fail error.bad_request("name at least one animal", code: "no_animals")
    }

    set_choice(edit state, tx, id, Choice { kind: :identification, animals, by: tx.user_id })
    http.empty(204)
  })

  database.read(request, state => cameras.report(state, error.found(state.photos.get(id)).camera))
}

// Whether the same offsets fit each clock, at any margin.
spec fn are_clocks_as_before(before: State, after: State) -> Bool {
  every camera: Text {
    facts.has_evidence(after, camera) == facts.has_evidence(before, camera)
  }
    and every day: Text, camera: Text, offset: Int {
      facts.offset_fits(after, day, camera, offset)
        == facts.offset_fits(before, day, camera, offset)
    }
    and every day: Text, camera: Text, margin: Int, offset: Int {
      facts.fits_with_margin(after, day, camera, margin, offset)
        == facts.fits_with_margin(before, day, camera, margin, offset)
    }
}

// Whether the same offsets fit each clock, and every picture but this one is sorted as it was.
spec fn is_rest_as_before(before: State, after: State, id: Str) -> Bool {
  are_clocks_as_before(before, after) and every other: Text, animal: Text {
    if other != id and before.photos.row(other) is some(photo) {
      after.photos.row(other) == photo
        and facts.is_doubtful(after, photo) == facts.is_doubtful(before, photo)
        and facts.is_picture_of(after, photo, animal) == facts.is_picture_of(before, photo, animal)
    }
  }
}

fn save_review(edit state: State, tx: Tx, id: Str, animals: AnimalIds) {
  // Rule 8. Leaving a picture out, or confirming it, affects nothing else.
  claim if (old state).photos.row(id) is some(photo)
      and (animals.is_empty()
        or every animal in facts.identified_as(photo) { animals.has(animal) }) {
    is_rest_as_before(old state, state, id)
  }

  identified_as = error.found(state.photos.get(id)).identified_as()
  kept = identified_as.filter(animal => animals.is_empty() or animals.has(animal))
  set_choice(edit state, tx, id, Choice { kind: :review, animals, by: tx.user_id, kept })
}

fn review(caller: Staff<Text>, request: Request, id: Str, form: ChoiceForm) -> Response {
  database.write(request, caller, (state, tx) => {
    save_review(edit state, tx, id, form.known_animals(state))
    http.empty(204)
  })
}

// The picture goes back to being sorted automatically.
fn withdraw(by: Volunteer, request: Request, id: Str) -> Response {
  database.write(request, by.caller, (state, tx) => {
    set_choice(edit state, tx, id, none)
    http.empty(204)
  })
}

type Doubts = List<Doubt> where not it.is_empty(), "must name at least one doubt"

data LeaveOutForm is Json { doubts: Doubts }
data LeftOut is Json { left_out: Int }

fn photos_with_doubts(state: State, day: Str, doubts: [Doubt]) -> List<Text> {
  claim succeeds == (state.days.row(day) is not none)
  claim if succeeds {
    every id: Text {
      result.has(id)
        == (state.photos.row(id) is some(photo)
          and photo.day == day
          and facts.doubt_of(state, photo) is some(doubt)
          and doubts.has(doubt))
    }
  }

  // No animal loses a picture, and no card is dropped by accident.
  claim if succeeds {
    every id in result {
      state.photos.row(id) is some(photo)
        and every animal: Text { not facts.is_picture_of(state, photo, animal) }
        and (facts.has_evidence(state, photo.camera) or doubts.has(:no_evidence))
    }
  }

  _ = error.found(state.days.get(day))
  (sorter, named) = (Sorter(state, day), Set.of(doubts))
  state.photos.all_with_key(it => it.day, day).to_list().filter_map(((id, photo)) => {
    if named.has(try sorter.assign(photo).doubt) { copy id } else { none }
  })
}

// Whether the listed pictures that had no choice are now left out by this person, and all else is
// as it was.
spec fn are_left_out(before: State, after: State, ids: [Text], by: Text) -> Bool {
  identical(after, State { ..before, photos: after.photos }) and every id: Text {
    if ids.has(id) and before.photos.row(id) is some(photo) and photo.choice is none {
      after.photos.row(id) == Photo { ..photo, choice: Choice { kind: :review, animals: [], by } }
    } else {
      after.photos.row(id) == before.photos.row(id)
    }
  }
}

// Skips any picture that has a choice or is gone, and returns how many it reviewed.
fn leave_out_unchosen(edit state: State, tx: Tx, ids: [Text]) -> Int {
  claim if access.is_staff(tx) and every id in ids {
    if (old state).photos.row(id) is some(photo) { (old state).days.row(photo.day) is not none }
  } {
    succeeds
  }

  claim if succeeds { are_left_out(old state, state, ids, tx.user_id) }

  // Rule 11. Whichever pictures were picked, nobody's choice is replaced, and no clock changes.
  claim every id: Text {
    if (old state).photos.row(id) is some(photo) and photo.choice is not none {
      state.photos.row(id) == photo
    }
  }

  claim are_clocks_as_before(old state, state)

  var count = 0
  for done, id in ids {
    invariant are_left_out(old state, state, ids[..done], tx.user_id)

    if state.photos.get(id) is some(photo) and photo.choice is none {
      save_review(edit state, tx, id, [])
      count += 1
    }
  }

  count
}

// The day is sorted before the change, so that other writers don't wait for that. One of them may
// therefore choose for a picture, or remove it, after it's picked.
fn leave_out(caller: Staff<Text>, request: Request, id: Str, form: LeaveOutForm) -> Response {
  claim before leave_out_unchosen(_, _, ids) {
    any photos_with_doubts(_, day, doubts) returned found {
      day == id and doubts == form.doubts and ids == found
    }
  }

  picked = database.read(request, state => photos_with_doubts(state, id, form.doubts))
  database.write(request, caller, (state, tx) => {
    http.json_of(200, LeftOut { left_out: leave_out_unchosen(edit state, tx, picked) })
  })
}
