// Photo days. Each has its own log, cameras and pictures. Staff publish one once it's reviewed.
import error
import json { Json }
import server/http { Created, Reply, Request, Response, Staff }
import server/saved_state { Tx }
import server/verbs { Verbs }
import ./access { Volunteer }
import ./facts
import ./paging { Paging }
import ./sorting { Sorter }
import ./state { database, Day, Name, State }
import ./yard { Margin }

pub fn add_routes(edit router: http.Router<Text>) {
  router.write("POST /days", add)
  router.read("GET /days", list)
  router.read("GET /days/:id", show)
  router.write("PUT /days/:id/margin", set_margin)
  router.write("PUT /days/:id/publication", publish)
  router.write("DELETE /days/:id/publication", unpublish)
}

data NewDay is Json { name: Name }
data DayView is Json { id: Text, name: Text, is_published: Bool, margin_ms: Margin }
data DayList is Json { days: List<DayView>, next: Text? }

fn view(id: Str, day: Day) -> DayView {
  DayView { id, name: day.name, is_published: day.is_published, margin_ms: day.margin }
}

fn add(caller: Staff<Text>, request: Request, form: NewDay) -> Response {
  database.write(request, caller, (state, tx) => {
    (id, day) = (tx.new_id(), Day { name: form.name })
    state.days.insert(id, day)
    Created(view(id, day)).respond()
  })
}

// The newest day comes first.
fn list(_: Volunteer, request: Request, paging: Paging) -> DayList {
  database.read(request, state => {
    page = state.days.all().reversed().page(paging.from, paging.limit, (id, day) => view(id, day))
    DayList { days: page.items, next: page.next }
  })
}

data Tally { identified: Int, reviewed: Int, automatic: Int, doubtful: Int }
data Progress is Json { id: Text, name: Text, is_published: Bool, margin_ms: Margin, photos: Tally }

fn tally(state: State, sorter: Sorter) -> Tally {
  proved require identical(sorter.state, state)
  claim (result.doubtful > 0) == facts.needs_review(state, sorter.day)

  statuses = state.photos
    .all_with_key(it => it.day, sorter.day)
    .values()
    .map(photo => sorter.assign(photo).status)
  Tally {
    identified: statuses.count(status => status is :identified),
    reviewed: statuses.count(status => status is :reviewed),
    automatic: statuses.count(status => status is :automatic),
    doubtful: statuses.count(status => status is :doubtful),
  }
}

fn show(_: Volunteer, request: Request, id: Str) -> Progress {
  database.read(request, state => {
    Day { name, is_published, margin } = error.found(state.days.get(id))
    Progress { id, name, is_published, margin_ms: margin, photos: tally(state, Sorter(state, id)) }
  })
}

data MarginForm is Json { margin_ms: Margin }

fn set_margin(caller: Staff<Text>, request: Request, id: Str, form: MarginForm) -> Response {
  database.write(request, caller, (state, tx) => {
    if not access.is_staff(tx) { fail error.forbidden() }
    day = Day { ..error.found(state.days.get(id)), margin: form.margin_ms }
    state.days.put(id, day)
    http.json_of(200, view(id, day))
  })
}

fn set_published(edit state: State, tx: Tx, id: Str, is_published: Bool) -> Response {
  if not access.is_staff(tx) { fail error.forbidden() }
  var day = error.found(state.days.get(id))
  day.is_published = is_published
  state.days.put(id, day)

  // So the pictures are sorted just as they were for the check before publishing.
  prove every other: Text {
    facts.margin_of(state, other) == facts.margin_of(old state, other)
  }

  prove every other: Text, camera: Text, offset: Int {
    facts.offset_fits(state, other, camera, offset)
      == facts.offset_fits(old state, other, camera, offset)
  }

  http.json_of(200, view(id, day))
}

// Returns the id of a camera that's contradictory and has an identified picture.
fn disputed_camera(state: State, sorter: Sorter) -> Text? {
  proved require identical(sorter.state, state)
  claim (result is not none) == facts.has_dispute(state, sorter.day)
  claim if result is some(camera) {
    any id: Text {
      state.photos.row(id) is some(photo)
        and photo.day == sorter.day
        and photo.camera == camera
        and facts.is_disputed(state, photo)
    }
  }

  photos = state.photos.all_with_key(it => it.day, sorter.day).values()
  photos.first_where(photo => sorter.is_disputed(photo))?.camera
}

fn publish_if_reviewed(edit state: State, tx: Tx, id: Str) -> Response {
  // Nothing else holds a day back.
  claim succeeds
    == (access.is_staff(tx)
      and (old state).days.row(id) is not none
      and not facts.needs_review(old state, id)
      and not facts.has_dispute(old state, id))
  claim if succeeds { facts.is_published(state, id) }
  claim if succeeds { not facts.needs_review(state, id) }
  claim if succeeds { not facts.has_dispute(state, id) }

  // The harm that must never happen. No picture goes out on evidence that can't all be right,
  // unless staff have looked at it.
  claim if succeeds {
    every photo_id: Text {
      if (old state).photos.row(photo_id) is some(photo) and photo.day == id {
        photo.choice?.kind is some(:review)
          or any offset: Int { facts.offset_fits(old state, id, photo.camera, offset) }
      }
    }
  }

  _ = error.found(state.days.get(id))
  sorter = Sorter(state, id)
  if tally(state, sorter).doubtful > 0 {
    fail error.conflict("review the doubtful pictures first", code: "needs_review")
  }

  if disputed_camera(state, sorter) is some(camera) {
    name = state.cameras.get(camera)?.name else panic("no camera is removed")
    fail error.with_sentence(
      error.conflict(code: "contradictory_clock"),
      `camera {camera} is contradictory: end its conflict, or review its identified pictures`,
      [("camera", "{name} ({camera})")],
    )
  }

  set_published(edit state, tx, id, true)
}

// The check is in the same change, so no upload or correction can come between.
fn publish(caller: Staff<Text>, request: Request, id: Str) -> Response {
  database.write(request, caller, (state, tx) => publish_if_reviewed(edit state, tx, id))
}

fn unpublish(caller: Staff<Text>, request: Request, id: Str) -> Response {
  database.write(request, caller, (state, tx) => set_published(edit state, tx, id, false))
}
