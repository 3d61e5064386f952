// A person's choice of the animals in a picture. An identification is also evidence about the
// camera's clock. A review isn't, so it suits a picture from outside the yard, or one to leave out.
// It keeps the picture's identification, apart from any animals that it disagrees with.
import error
import json { Json }
import server/http { Request, Response, Staff }
import server/saved_state { Tx }
import server/verbs { Verbs }
import ./access { Volunteer }
import ./clock_reports { CameraView }
import ./facts
import ./state { database, AnimalIds, Choice, State }

pub fn add_routes(edit router: http.Router<Text>) {
  router.write("PUT /photos/:id/identification", identify)
  router.write("PUT /photos/:id/review", review)
  router.write("DELETE /photos/:id/choice", withdraw)
}

data ChoiceForm is Json { animals: AnimalIds }

// Sorted, and with each animal once.
fn ChoiceForm.known_animals(self, state: State) -> AnimalIds {
  for animal in @animals { state.check_animal(animal) }
  Set.of(@animals).keys().sorted()
}

fn set_choice(edit state: State, tx: Tx, id: Str, take choice: Choice?) {
  var photo = error.found(state.photos.get(id))
  access.check_may_change_day(state, tx, photo.day)
  access.check_may_replace(tx, photo.choice)
  photo.choice = choice
  state.photos.put(id, photo)
}

// One that contradicts the others is saved too, since it may be they or the log that's wrong. The
// reply is the camera's report, so the conflict is seen at once.
fn identify(by: Volunteer, request: Request, id: Str, form: ChoiceForm) -> CameraView {
  _ = database.write(request, by.caller, (state, tx) => {
    animals = form.known_animals(state)
    if animals.is_empty() {
      fail error.bad_request("name at least one animal", code: "no_animals")
    }

    set_choice(edit state, tx, id, Choice { kind: :identification, animals, by: tx.user_id })
    http.empty(204)
  })

  database.read(
    request,
    state => clock_reports.report(state, error.found(state.photos.get(id)).camera),
  )
}

// Whether the same offsets fit each clock, and every picture but this one is sorted as it was.
spec fn is_rest_as_before(before: State, after: State, id: Str) -> Bool {
  facts.are_clocks_as_before(before, after) and every other: Text, animal: Text {
    if other != id and before.photos.row(other) is some(photo) {
      after.photos.row(other) == photo
        and facts.is_doubtful(after, photo) == facts.is_doubtful(before, photo)
        and facts.is_picture_of(after, photo, animal) == facts.is_picture_of(before, photo, animal)
    }
  }
}

pub fn save_review(edit state: State, tx: Tx, id: Str, animals: AnimalIds) {
  // Rule 8. Leaving a picture out, or confirming it, affects nothing else.
  claim if (old state).photos.row(id) is some(photo)
      and (animals.is_empty()
        or every animal in facts.identified_as(photo) { animals.has(animal) }) {
    is_rest_as_before(old state, state, id)
  }

  identified_as = error.found(state.photos.get(id)).identified_as()
  kept = identified_as.filter(animal => animals.is_empty() or animals.has(animal))
  set_choice(edit state, tx, id, Choice { kind: :review, animals, by: tx.user_id, kept })
}

fn review(caller: Staff<Text>, request: Request, id: Str, form: ChoiceForm) -> Response {
  database.write(request, caller, (state, tx) => {
    save_review(edit state, tx, id, form.known_animals(state))
    http.empty(204)
  })
}

// The picture goes back to being sorted automatically.
fn withdraw(by: Volunteer, request: Request, id: Str) -> Response {
  database.write(request, by.caller, (state, tx) => {
    set_choice(edit state, tx, id, none)
    http.empty(204)
  })
}
