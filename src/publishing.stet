// Staff publish a whole day, which puts its pictures in the galleries. A doubtful picture holds a
// day back, and so does a contradictory camera that has an identified picture.
import error
import json
import server/http { Request, Response, Staff }
import server/saved_state { Tx }
import server/verbs { Verbs }
import ./access
import ./days
import ./facts
import ./sorting { Sorter }
import ./state { database, State }

pub fn add_routes(edit router: http.Router<Text>) {
  router.write("PUT /days/:id/publication", publish)
  router.write("DELETE /days/:id/publication", unpublish)
}

fn set_published(edit state: State, tx: Tx, id: Str, is_published: Bool) -> Response {
  if not access.is_staff(tx) { fail error.forbidden() }
  var day = error.found(state.days.get(id))
  day.is_published = is_published
  state.days.put(id, day)

  // So the pictures are sorted just as they were for the check before publishing.
  prove every other: Text {
    facts.margin_of(state, other) == facts.margin_of(old state, other)
  }

  prove every other: Text, camera: Text, offset: Int {
    facts.offset_fits(state, other, camera, offset)
      == facts.offset_fits(old state, other, camera, offset)
  }

  http.json_of(200, days.view(id, day))
}

// Returns the id of a camera that's contradictory and has an identified picture.
fn camera_holding_back(state: State, sorter: Sorter) -> Text? {
  proved require identical(sorter.state, state)
  claim (result is not none) == facts.is_held_back_by_clock(state, sorter.day)
  claim if result is some(camera) {
    any id: Text {
      state.photos.row(id) is some(photo)
        and photo.day == sorter.day
        and photo.camera == camera
        and facts.rests_on_contradiction(state, photo)
    }
  }

  photos = state.photos.all_with_key(it => it.day, sorter.day).values()
  photos.first_where(photo => sorter.rests_on_contradiction(photo))?.camera
}

// An error's own message is logged, so it can't have a camera's name. That goes in a sentence.
fn clock_refusal(state: State, camera: Str) -> error.Error {
  name = state.cameras.get(camera)?.name else panic("no camera is removed")
  error.with_sentence(
    error.conflict(code: "contradictory_clock"),
    `camera {camera} is contradictory: end its conflict, or review its identified pictures`,
    [("camera", "{name} ({camera})")],
  )
}

// Gives a refusal its sentence as the message. A failure that has none is passed on.
fn sentence_response(failure: error.Error) -> Response {
  (sentence, values) = failure.sentence() else fail failure
  var message = sentence
  for (name, value) in values { message = message.replace("\{{name}}", value) }
  body = json.object().put("error", failure.client_code()).put("message", message)
  http.json(failure.status, body.finish())
}

fn publish_if_ready(edit state: State, tx: Tx, id: Str) -> Response {
  // Nothing else holds a day back.
  claim succeeds
    == (access.is_staff(tx)
      and (old state).days.row(id) is not none
      and not facts.needs_review(old state, id)
      and not facts.is_held_back_by_clock(old state, id))
  claim if succeeds { facts.is_published(state, id) }
  claim if succeeds { not facts.needs_review(state, id) }
  claim if succeeds { not facts.is_held_back_by_clock(state, id) }

  // No picture goes out on evidence that can't all be right, unless staff have looked at it.
  claim if succeeds {
    every photo_id: Text {
      if (old state).photos.row(photo_id) is some(photo) and photo.day == id {
        photo.choice?.kind is some(:review)
          or any offset: Int { facts.offset_fits(old state, id, photo.camera, offset) }
      }
    }
  }

  _ = error.found(state.days.get(id))
  sorter = Sorter(state, id)
  if days.tally(state, sorter).doubtful > 0 {
    fail error.conflict("review the doubtful pictures first", code: "needs_review")
  }

  if camera_holding_back(state, sorter) is some(camera) { fail clock_refusal(state, camera) }
  set_published(edit state, tx, id, true)
}

// The check is in the same change, so no upload or correction can come between.
fn publish(caller: Staff<Text>, request: Request, id: Str) -> Response {
  database.write(request, caller, (state, tx) => publish_if_ready(edit state, tx, id)) catch e {
    sentence_response(e)
  }
}

fn unpublish(caller: Staff<Text>, request: Request, id: Str) -> Response {
  database.write(request, caller, (state, tx) => set_published(edit state, tx, id, false))
}
