// The rules that every change to the stored data follows. `State.rules` lists them.
// A `keeps_rule` is proved of every route, and is checked again at each change.
import server/saved_state { Tx }
import ./access
import ./facts
import ./state { State }

// Changing a day's margin counts as correcting its log.
pub fn corrections_keep_choices(before: State, after: State, edit tx: Tx) {
  State { days, visits, photos, .. } = after

  log_is_unchanged = visits.all_changes(before.visits, (_, was, now) => was == now)
    and days.all_changes(before.days, (_, was, now) => was?.margin == now?.margin)
  choices_are_unchanged =
    photos.all_changes(before.photos, (_, was, now) => was?.choice == now?.choice)
  kept_choices = tx.keeps_rule(
    "correcting the log never changes a choice",
    log_is_unchanged or choices_are_unchanged,
  )
  proved require kept_choices
}

// A longer one that's already saved stays until it's corrected, so this isn't part of Stay.
pub fn visits_are_short(before: State, after: State, edit tx: Tx) {
  State { visits, .. } = after

  all_short = visits.all_changes(before.visits, (_, _, now) => {
    stay = now?.stay else return true
    (stay.left else stay.entered) - stay.entered < 12 * 60 * 60 * 1_000
  })

  kept_short = tx.keeps_rule("a visit that's closed lasts less than 12 hours", all_short)
  proved require kept_short
}

// This also keeps anyone from choosing in another's name.
pub fn only_staff_overrule(before: State, after: State, edit tx: Tx) {
  State { photos, .. } = after

  by_the_right_person = photos.all_changes(before.photos, (_, was, now) => {
    if was?.choice == now?.choice { return true }
    is_signed = now?.choice is none or now?.choice?.by == tx.user_id
    is_signed and (was?.choice is none or was?.choice?.by == tx.user_id or access.is_staff(tx))
  })

  kept_owners = tx.keeps_rule("only staff can overrule someone else's choice", by_the_right_person)
  proved require kept_owners
}

pub fn only_staff_change_published_days(before: State, after: State, edit tx: Tx) {
  State { animals: _, days, visits, cameras, photos } = after

  only_unpublished = days.all_changes(
    before.days,
    (_, was, now) => was?.is_published != true and now?.is_published != true,
  )
    and visits.all_changes(
      before.visits,
      (_, was, now) => are_unpublished(before, was?.day, now?.day),
    )
    and cameras.all_changes(
      before.cameras,
      (_, was, now) => are_unpublished(before, was?.day, now?.day),
    )
    and photos.all_changes(
      before.photos,
      (_, was, now) => are_unpublished(before, was?.day, now?.day),
    )
  kept_published = tx.keeps_rule(
    "only staff can publish a day, or change one that's published",
    access.is_staff(tx) or only_unpublished,
  )
  proved require kept_published
}

// The days are those that a row belonged to before a change and after it.
fn are_unpublished(state: State, old_day: Str?, new_day: Str?) -> Bool {
  not (old_day is some(was) and state.is_published(was))
    and not (new_day is some(now) and state.is_published(now))
}

// A repeated upload replaces the stored copy, so this compares the hash and not the file.
pub fn pictures_stay_as_uploaded(before: State, after: State, edit tx: Tx) {
  State { photos, .. } = after

  as_uploaded = photos.all_changes(before.photos, (_, was, now) => {
    (some(earlier), some(later)) = (was, now) else return true
    (earlier.file.sha256, earlier.media_type) == (later.file.sha256, later.media_type)
      and (earlier.day, earlier.camera, earlier.taken) == (later.day, later.camera, later.taken)
  })

  kept_uploads = tx.keeps_rule("a picture keeps its bytes, day, camera and timestamp", as_uploaded)
  proved require kept_uploads
}

// It takes a change of its own, so a picture can't be lost as a side effect of some other work.
pub fn only_staff_remove_pictures(before: State, after: State, edit tx: Tx) {
  State { animals, days, visits, cameras, photos } = after

  none_removed = photos.all_changes(before.photos, (_, _, now) => now is not none)
  only_removes = photos.all_changes(before.photos, (_, _, now) => now is none)
    and days.all_changes(before.days, (_, _, _) => false)
    and visits.all_changes(before.visits, (_, _, _) => false)
    and cameras.all_changes(before.cameras, (_, _, _) => false)
    and animals.all_changes(before.animals, (_, _, _) => false)
  kept_photos = tx.keeps_rule(
    "only staff can remove a picture, in a change that does nothing else",
    none_removed or (access.is_staff(tx) and only_removes),
  )
  proved require kept_photos
}

// Otherwise one day's identifications could be held against another's log.
pub fn cameras_stay_with_their_day(before: State, after: State, edit tx: Tx) {
  State { cameras, photos, .. } = after

  cameras_stay =
    cameras.all_changes(before.cameras, (_, was, now) => was is none or was?.day == now?.day)
  from_own_camera = photos.all_changes(before.photos, (_, was, now) => {
    (none, some(added)) = (was, now) else return true
    cameras.get(added.camera)?.day == added.day
  })

  kept_cameras =
    tx.keeps_rule("a picture's camera is one of its day's", cameras_stay and from_own_camera)
  proved require kept_cameras
}

// A request may break these, and then gets 409 with the message.
pub fn guard_quotas(before: State, after: State, edit tx: Tx) {
  State { visits, cameras, photos, .. } = after

  log_has_room = visits.all_new_values(
    before.visits,
    visit => visit.day,
    day => visits.count_by(it => it.day, day) <= 2_000,
  )
  tx.guard_rule("a day has at most 2,000 visits", log_has_room, message: "That day's log is full.")

  few_cameras = cameras.all_new_values(
    before.cameras,
    camera => camera.day,
    day => cameras.count_by(it => it.day, day) <= 50,
  )
  tx.guard_rule(
    "a day has at most 50 cameras",
    few_cameras,
    message: "That day has too many cameras.",
  )

  few_photos = photos.all_new_values(
    before.photos,
    photo => photo.day,
    day => photos.count_by(it => it.day, day) <= 10_000,
  )
  tx.guard_rule(
    "a day has at most 10,000 pictures",
    few_photos,
    message: "That day has too many pictures.",
  )

  few_identified = photos.all_changes(before.photos, (_, _, now) => {
    photo = now else return true
    photos.count_by(it => it.identified, photo.camera) <= 200
  })

  tx.guard_rule(
    "a camera has at most 200 identified pictures",
    few_identified,
    message: "That camera has too many identified pictures.",
  )
}

pub spec fn only_ready_days_are_published(before: State, after: State) -> Bool {
  every day: Text {
    if facts.is_published(after, day) and not facts.is_published(before, day) {
      not facts.needs_review(after, day) and not facts.is_held_back_by_clock(after, day)
    }
  }
}

// A new review takes from an identification just the animals that it disagrees with, and adds none.
pub spec fn reviews_only_cut(before: State, after: State) -> Bool {
  every id: Text, animal: Text {
    if after.photos.row(id) is some(now)
        and now.choice is some(review)
        and review.kind is :review
        and before.photos.row(id)?.choice != review {
      facts.identified_as(now).has(animal)
        == (before.photos.row(id) is some(was)
          and facts.identified_as(was).has(animal)
          and (review.animals.is_empty() or review.animals.has(animal)))
    }
  }
}
