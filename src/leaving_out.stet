// Leaves out a day's doubtful pictures in one request, by giving each a review with no animals.
import error
import json { Json }
import server/http { Request, Response, Staff }
import server/saved_state { Tx }
import server/verbs { Verbs }
import ./access
import ./choices
import ./facts
import ./sorting { Sorter }
import ./state { database, Choice, Photo, State }
import ./verdicts { Doubt }

pub fn add_routes(edit router: http.Router<Text>) {
  router.write("POST /days/:id/leave-out", leave_out)
}

type Doubts = List<Doubt> where not it.is_empty(), "must name at least one doubt"

data LeaveOutForm is Json { doubts: Doubts }
data LeftOut is Json { left_out: Int }

fn photos_with_doubts(state: State, day: Str, doubts: [Doubt]) -> List<Text> {
  claim succeeds == (state.days.row(day) is not none)
  claim if succeeds {
    every id: Text {
      result.has(id)
        == (state.photos.row(id) is some(photo)
          and photo.day == day
          and facts.doubt_of(state, photo) is some(doubt)
          and doubts.has(doubt))
    }
  }

  // No animal loses a picture, and no card is dropped by accident.
  claim if succeeds {
    every id in result {
      state.photos.row(id) is some(photo)
        and every animal: Text { not facts.is_picture_of(state, photo, animal) }
        and (facts.has_evidence(state, photo.camera) or doubts.has(:no_evidence))
    }
  }

  _ = error.found(state.days.get(day))
  (sorter, named) = (Sorter(state, day), Set.of(doubts))
  state.photos.all_with_key(it => it.day, day).to_list().filter_map(((id, photo)) => {
    if named.has(try sorter.assign(photo).doubt) { copy id } else { none }
  })
}

// Whether the listed pictures that had no choice are now left out by this person, and all else is
// as it was.
spec fn are_left_out(before: State, after: State, ids: [Text], by: Text) -> Bool {
  identical(after, State { ..before, photos: after.photos }) and every id: Text {
    if ids.has(id) and before.photos.row(id) is some(photo) and photo.choice is none {
      after.photos.row(id) == Photo { ..photo, choice: Choice { kind: :review, animals: [], by } }
    } else {
      after.photos.row(id) == before.photos.row(id)
    }
  }
}

// Skips any picture that has a choice or is gone, and returns how many it reviewed.
fn leave_out_unchosen(edit state: State, tx: Tx, ids: [Text]) -> Int {
  claim if access.is_staff(tx) and every id in ids {
    if (old state).photos.row(id) is some(photo) { (old state).days.row(photo.day) is not none }
  } {
    succeeds
  }

  claim if succeeds { are_left_out(old state, state, ids, tx.user_id) }

  // Rule 11. Whichever pictures were picked, nobody's choice is replaced, and no clock changes.
  claim every id: Text {
    if (old state).photos.row(id) is some(photo) and photo.choice is not none {
      state.photos.row(id) == photo
    }
  }

  claim facts.are_clocks_as_before(old state, state)

  var count = 0
  for done, id in ids {
    invariant are_left_out(old state, state, ids[..done], tx.user_id)

    if state.photos.get(id) is some(photo) and photo.choice is none {
      choices.save_review(edit state, tx, id, [])
      count += 1
    }
  }

  count
}

// The day is sorted before the change, so that other writers don't wait for that. One of them may
// therefore choose for a picture, or remove it, after it's picked.
fn leave_out(caller: Staff<Text>, request: Request, id: Str, form: LeaveOutForm) -> Response {
  claim before leave_out_unchosen(_, _, ids) {
    any photos_with_doubts(_, day, doubts) returned found {
      day == id and doubts == form.doubts and ids == found
    }
  }

  picked = database.read(request, state => photos_with_doubts(state, id, form.doubts))
  database.write(request, caller, (state, tx) => {
    http.json_of(200, LeftOut { left_out: leave_out_unchosen(edit state, tx, picked) })
  })
}
