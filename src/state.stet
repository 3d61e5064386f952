// The stored data, and the rules that every change to it follows.
import error
import server/attachments
import server/saved_state { Tx }
import server/store
import ./access
import ./facts
import ./yard { Instant, Margin, Stay }

pub type Name = Text where not it.is_blank() and it.size <= 255, "must be 1 to 255 bytes of text"

pub data Animal { name: Name }
pub data Day { name: Name, is_published: Bool = false, margin: Margin = 0 }
pub data Visit { day: Text, stay: Stay }
pub data Camera { day: Text, name: Name }

pub type AnimalIds = List<Text> where it.size <= 20, "can't have more than 20 animals"
pub type ChoiceKind = identification | review

pub data Choice {
  kind: ChoiceKind,
  animals: AnimalIds,    // whose galleries get the picture
  by: Text,              // the id of the account that chose
  kept: AnimalIds = [],  // what a review has left of the picture's identification
} where kind is :review or (not animals.is_empty() and kept.is_empty())

// Only a person's choice is stored. An automatic assignment is worked out whenever it's needed, so
// it can't be out of date, and has no way to overwrite a choice.
pub data Photo {
  day: Text,
  camera: Text,
  filename: Name,
  taken: Instant,  // by the camera's clock
  file: attachments.File,
  media_type: Text,
  choice: Choice? = none,
}

// The animals of its identification, reviewed or not. It's empty if the picture isn't evidence.
pub fn Photo.identified_as(self) -> AnimalIds {
  claim result == facts.identified_as(self)

  choice = @choice else return []
  match choice.kind {
    :identification => choice.animals
    :review => choice.kept
  }
}

pub data VisitIndexes { day: store.Index<Text>, animal: store.Index<Text> }

VisitIndexes is store.Indexes<Text, Visit> {
  fn add_keys(edit self, _id: Text, visit: Visit) {
    @day.add(visit.day)
    @animal.add(visit.stay.animal)
  }
}

pub data CameraIndexes { day: store.Index<Text> }

CameraIndexes is store.Indexes<Text, Camera> {
  fn add_keys(edit self, _id: Text, camera: Camera) { @day.add(camera.day) }
}

pub data PhotoIndexes {
  day: store.Index<Text>,
  order: store.Index<(Text, Text, Int)>,  // by day, camera and timestamp
  contents: store.Index<(Text, Text)>,    // by day and hash
  identified: store.Index<Text>,          // by camera
  chosen: store.Index<Text>,              // by animal
}

PhotoIndexes is store.Indexes<Text, Photo> {
  fn add_keys(edit self, _id: Text, photo: Photo) {
    // A proof can't follow the loop below, so these say which keys each index gets.
    claim every day: Text { @day.has(day) == ((old @day).has(day) or day == photo.day) }
    claim every key: (Text, Text, Int) {
      @order.has(key) == ((old @order).has(key) or key == (photo.day, photo.camera, photo.taken))
    }

    claim every key: (Text, Text) {
      @contents.has(key) == ((old @contents).has(key) or key == (photo.day, photo.file.sha256))
    }

    claim every camera: Text {
      @identified.has(camera) == ((old @identified).has(camera) or facts.is_evidence(photo, camera))
    }

    claim every animal: Text {
      @chosen.has(animal)
        == ((old @chosen).has(animal)
          or (photo.choice is some(choice) and choice.animals.has(animal)))
    }

    @day.add(photo.day)
    @order.add((photo.day, photo.camera, photo.taken))
    @contents.add_unique((photo.day, photo.file.sha256))
    if not photo.identified_as().is_empty() { @identified.add(photo.camera) }
    choice = photo.choice else return
    for animal in choice.animals { @chosen.add(animal) }
  }
}

pub type State {
  pub animals: store.Table<Text, Animal> = store.Table(max_rows: 100_000),
  pub days: store.Table<Text, Day> = store.Table(max_rows: 10_000),
  pub visits: store.Table<Text, Visit, store.InMemory, VisitIndexes> = store.Table(),
  pub cameras: store.Table<Text, Camera, store.InMemory, CameraIndexes> = store.Table(),
  pub photos: store.Table<Text, Photo, store.InMemory, PhotoIndexes> = store.Table(),
}

pub State is store.Tables

pub const database = saved_state.Database<State>.new()

// Fails with 400 unless the animal that a request's body names exists.
pub fn State.check_animal(self, id: Str) {
  if not @animals.has(id) {
    fail error.bad_request("there's no such animal", code: "unknown_animal")
  }
}

pub fn State.is_published(self, day: Str) -> Bool { @days.get(day)?.is_published == true }

// The days are those that a row belonged to before a change and after it.
fn State.are_unpublished(self, old_day: Str?, new_day: Str?) -> Bool {
  not (old_day is some(was) and @is_published(was))
    and not (new_day is some(now) and @is_published(now))
}

pub State is saved_state.Stored {
  keeps_members = true
  keeps_files = true

  fn rules(before: State, after: State, edit tx: Tx) {
    State { animals: _, days, visits, cameras, photos } = after

    log_is_unchanged = visits.all_changes(before.visits, (_, was, now) => was == now)
      and days.all_changes(before.days, (_, was, now) => was?.margin == now?.margin)
    choices_are_unchanged =
      photos.all_changes(before.photos, (_, was, now) => was?.choice == now?.choice)
    kept_choices = tx.keeps_rule(
      "correcting the log never changes a choice",
      log_is_unchanged or choices_are_unchanged,
    )
    proved require kept_choices

    // A longer one that's already saved stays until it's corrected, so this isn't part of Stay.
    all_short = visits.all_changes(before.visits, (_, _, now) => {
      stay = now?.stay else return true
      (stay.left else stay.entered) - stay.entered < 12 * 60 * 60 * 1_000
    })

    kept_short = tx.keeps_rule("a visit that's closed lasts less than 12 hours", all_short)
    proved require kept_short

    by_the_right_person = photos.all_changes(before.photos, (_, was, now) => {
      if was?.choice == now?.choice { return true }
      is_signed = now?.choice is none or now?.choice?.by == tx.user_id
      is_signed and (was?.choice is none or was?.choice?.by == tx.user_id or access.is_staff(tx))
    })

    kept_owners =
      tx.keeps_rule("only staff can overrule someone else's choice", by_the_right_person)
    proved require kept_owners

    only_unpublished = days.all_changes(
      before.days,
      (_, was, now) => was?.is_published != true and now?.is_published != true,
    )
      and visits.all_changes(
        before.visits,
        (_, was, now) => before.are_unpublished(was?.day, now?.day),
      )
      and cameras.all_changes(
        before.cameras,
        (_, was, now) => before.are_unpublished(was?.day, now?.day),
      )
      and photos.all_changes(
        before.photos,
        (_, was, now) => before.are_unpublished(was?.day, now?.day),
      )
    kept_published = tx.keeps_rule(
      "only staff can publish a day, or change one that's published",
      access.is_staff(tx) or only_unpublished,
    )
    proved require kept_published

    // These are only proved. Checking the first would sort the whole day a second time.
    if not tx.skips_proof {
      proved require every day: Text {
        if facts.is_published(after, day) and not facts.is_published(before, day) {
          not facts.needs_review(after, day) and not facts.is_held_back_by_clock(after, day)
        }
      }

      proved require reviews_only_cut(before, after)
    }

    keep_uploads(before, after, edit tx)
    guard_quotas(before, after, edit tx)
  }
}

// A new review takes from an identification just the animals that it disagrees with, and adds none.
spec fn reviews_only_cut(before: State, after: State) -> Bool {
  every id: Text, animal: Text {
    if after.photos.row(id) is some(now)
        and now.choice is some(review)
        and review.kind is :review
        and before.photos.row(id)?.choice != review {
      facts.identified_as(now).has(animal)
        == (before.photos.row(id) is some(was)
          and facts.identified_as(was).has(animal)
          and (review.animals.is_empty() or review.animals.has(animal)))
    }
  }
}

fn keep_uploads(before: State, after: State, edit tx: Tx) {
  State { animals, days, visits, cameras, photos } = after

  as_uploaded = photos.all_changes(before.photos, (_, was, now) => {
    (some(earlier), some(later)) = (was, now) else return true
    (earlier.file.sha256, earlier.media_type) == (later.file.sha256, later.media_type)
      and (earlier.day, earlier.camera, earlier.taken) == (later.day, later.camera, later.taken)
  })

  kept_uploads = tx.keeps_rule("a picture keeps its bytes, day, camera and timestamp", as_uploaded)
  proved require kept_uploads

  // It takes a change of its own, so a picture can't be lost as a side effect of some other work.
  none_removed = photos.all_changes(before.photos, (_, _, now) => now is not none)
  only_removes = photos.all_changes(before.photos, (_, _, now) => now is none)
    and days.all_changes(before.days, (_, _, _) => false)
    and visits.all_changes(before.visits, (_, _, _) => false)
    and cameras.all_changes(before.cameras, (_, _, _) => false)
    and animals.all_changes(before.animals, (_, _, _) => false)
  kept_photos = tx.keeps_rule(
    "only staff can remove a picture, in a change that does nothing else",
    none_removed or (access.is_staff(tx) and only_removes),
  )
  proved require kept_photos

  // Otherwise one day's identifications could be held against another's log.
  cameras_stay =
    cameras.all_changes(before.cameras, (_, was, now) => was is none or was?.day == now?.day)
  from_own_camera = photos.all_changes(before.photos, (_, was, now) => {
    (none, some(added)) = (was, now) else return true
    cameras.get(added.camera)?.day == added.day
  })

  kept_cameras =
    tx.keeps_rule("a picture's camera is one of its day's", cameras_stay and from_own_camera)
  proved require kept_cameras
}

// A request may break these, and then gets 409 with the message.
fn guard_quotas(before: State, after: State, edit tx: Tx) {
  State { visits, cameras, photos, .. } = after

  log_has_room = visits.all_new_values(
    before.visits,
    visit => visit.day,
    day => visits.count_by(it => it.day, day) <= 2_000,
  )
  tx.guard_rule("a day has at most 2,000 visits", log_has_room, message: "That day's log is full.")

  few_cameras = cameras.all_new_values(
    before.cameras,
    camera => camera.day,
    day => cameras.count_by(it => it.day, day) <= 50,
  )
  tx.guard_rule(
    "a day has at most 50 cameras",
    few_cameras,
    message: "That day has too many cameras.",
  )

  few_photos = photos.all_new_values(
    before.photos,
    photo => photo.day,
    day => photos.count_by(it => it.day, day) <= 10_000,
  )
  tx.guard_rule(
    "a day has at most 10,000 pictures",
    few_photos,
    message: "That day has too many pictures.",
  )

  few_identified = photos.all_changes(before.photos, (_, _, now) => {
    photo = now else return true
    photos.count_by(it => it.identified, photo.camera) <= 200
  })

  tx.guard_rule(
    "a camera has at most 200 identified pictures",
    few_identified,
    message: "That camera has too many identified pictures.",
  )
}
