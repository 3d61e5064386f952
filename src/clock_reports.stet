// What's known about a camera's clock: the offsets that fit, or the identifications that conflict.
import error
import json { Json }
import time
import ./calibration { Sighting }
import ./camera_time
import ./conflicts
import ./facts
import ./sorting { Sorter }
import ./state { State }
import ./verdicts { Evidence }
import ./yard { Margin, max_margin }

pub type ClockStatus = unknown | narrowed | contradictory

// Both ends are included. There's no upper one if it rests on a visit that's still open.
data OffsetRange { min_ms: Int, max_ms: Int? }

data ConflictingPhoto { photo: Text, taken_at: Text, animals: List<Text> }

pub data CameraView is Json {
  id: Text,
  name: Text,
  clock: ClockStatus,
  offsets: List<OffsetRange> = [],
  conflict: List<ConflictingPhoto> = [],
  margin_needed_ms: Margin? = none,
}

// Whether it's one of the camera's identifications, as that's stored.
spec fn is_identification(shown: ConflictingPhoto, state: State, camera: Str) -> Bool {
  state.photos.row(shown.photo) is some(photo)
    and facts.is_evidence(photo, camera)
    and shown.taken_at == camera_time.format(photo.taken)
    and shown.animals == facts.identified_as(photo)
}

spec fn allows(shown: ConflictingPhoto, state: State, day: Str, offset: Int) -> Bool {
  state.photos.row(shown.photo) is some(photo) and facts.agrees_with_log(state, day, photo, offset)
}

// No offset fits them all, and without any one of them, some offset does.
spec fn is_conflict(shown: [ConflictingPhoto], state: State, day: Str) -> Bool {
  every offset: Int {
    any one in shown { not allows(one, state, day, offset) }
  }
    and every left_out in 0..shown.size {
      any offset: Int {
        every i in 0..shown.size { i == left_out or allows(shown[i], state, day, offset) }
      }
    }
}

// Whether two of the camera's identifications conflict. They may be the same one.
spec fn has_conflicting_pair(state: State, day: Str, camera: Str) -> Bool {
  any one: Text, other: Text {
    state.photos.row(one) is some(first)
      and facts.is_evidence(first, camera)
      and state.photos.row(other) is some(second)
      and facts.is_evidence(second, camera)
      and every offset: Int {
        not (facts.agrees_with_log(state, day, first, offset)
          and facts.agrees_with_log(state, day, second, offset))
      }
  }
}

spec fn is_within(ranges: [OffsetRange], offset: Int) -> Bool {
  any range in ranges { range.min_ms <= offset <= (range.max_ms else offset) }
}

// Only a contradictory report has one. It and every wider margin would do, and no other would.
spec fn shows_margin_needed(report: CameraView, state: State, day: Str, camera: Str) -> Bool {
  if report.clock is not :contradictory { return report.margin_needed_ms is none }
  every margin: Margin {
    facts.would_fit(state, day, camera, margin)
      == (report.margin_needed_ms is some(least) and least <= margin)
  }
}

// The ranges are exact for any error that a clock can have. Past that, an open visit's has no end.
spec fn is_true_report(report: CameraView, state: State, day: Str, camera: Str) -> Bool {
  report.id == camera and shows_margin_needed(report, state, day, camera) and match report.clock {
    :unknown => not facts.has_evidence(state, camera) and report.conflict.is_empty()
    :narrowed => facts.has_evidence(state, camera)
      and report.conflict.is_empty()
      and any offset: Int { facts.offset_fits(state, day, camera, offset) }
      and every offset: Int {
        if offset <= time.max_millis + max_margin - time.min_millis {
          is_within(report.offsets, offset) == facts.offset_fits(state, day, camera, offset)
        }
      }
    :contradictory => every shown in report.conflict { is_identification(shown, state, camera) }
      and is_conflict(report.conflict, state, day)
      and every offset: Int { not facts.offset_fits(state, day, camera, offset) }
      and (report.conflict.size <= 2 or not has_conflicting_pair(state, day, camera))
  }
}

fn conflicting_photo(sighting: Sighting) -> ConflictingPhoto {
  taken_at = camera_time.format(sighting.taken)
  ConflictingPhoto { photo: sighting.photo, taken_at, animals: sighting.animals }
}

fn margin_needed(id: Str, sorter: Sorter) -> Margin? {
  claim every margin: Margin {
    facts.would_fit(sorter.state, sorter.day, id, margin)
      == (result is some(least) and least <= margin)
  }

  evidence = sorter.evidence(id)
  prove every margin: Margin {
    calibration.is_enough(margin, evidence.yard.log.stays, evidence.sightings)
      == facts.would_fit(sorter.state, sorter.day, id, margin)
  } by {
    sorting.matches_at_any_margin(evidence, sorter.state, sorter.day, id, margin)
  }

  calibration.margin_needed(evidence.yard.log.stays, evidence.sightings)
}

fn view(id: Str, name: Str, sorter: Sorter) -> CameraView {
  claim is_true_report(result, sorter.state, sorter.day, id)

  evidence = sorter.evidence(id)
  proof sorting.matches_the_store(evidence, sorter.state, sorter.day, id)
  if evidence.sightings.is_empty() { return CameraView { id, name, clock: :unknown } }
  if conflicts.find(evidence.yard, evidence.sightings) is some(found) {
    conflict = found.map(conflicting_photo)
    proof shows_the_conflict(conflict, found, evidence, sorter.state, sorter.day, id)
    margin_needed_ms = margin_needed(id, sorter)
    return CameraView { id, name, clock: :contradictory, conflict, margin_needed_ms }
  }

  offsets = evidence.offsets.list.map(span => {
    OffsetRange { min_ms: span.from, max_ms: calibration.last_offset(span) }
  })

  CameraView { id, name, clock: :narrowed, offsets }
}

pub fn report(state: State, id: Str) -> CameraView {
  claim succeeds == (state.cameras.row(id) is not none)
  claim if succeeds {
    state.cameras.row(id) is some(camera) and is_true_report(result, state, camera.day, id)
  }

  camera = error.found(state.cameras.get(id))
  view(id, camera.name, Sorter.for_cameras(state, camera.day, [id]))
}

// The reports of all of a day's cameras.
pub fn reports(state: State, day: Str) -> List<CameraView> {
  claim every shown in result {
    state.cameras.row(shown.id)?.day == day and is_true_report(shown, state, day, shown.id)
  }

  claim every id: Text {
    if state.cameras.row(id)?.day == day {
      any shown in result { shown.id == id }
    }
  }

  sorter = Sorter(state, day)
  state.cameras
    .all_with_key(it => it.day, day)
    .to_list()
    .map(((id, camera)) => view(id, camera.name, sorter))
}

// Rule 10. A log that's within its margins casts no doubt on true identifications.
pub proof fn the_truth_never_conflicts(
  state: State,
  id: Str,
  truth: Map<Text, facts.RealTimes>,
  real_offset: Int,
) {
  require state.cameras.row(id) is some(camera)
    and facts.is_truthful(state, camera.day, id, truth, real_offset)

  claim if report(state, id) returns made { made.clock is not :contradictory }

  prove state.cameras.row(id) is some(camera)
    and facts.offset_fits(state, camera.day, id, real_offset)
}

proof fn shows_the_conflict(
  shown: [ConflictingPhoto],
  found: [Sighting],
  evidence: Evidence,
  state: State,
  day: Str,
  camera: Str,
) {
  require sorting.is_evidence_of(evidence, state, day, camera)
  require conflicts.explains(evidence.yard.log, evidence.sightings, found)
  require shown.size == found.size
  require every i in 0..found.size { shown[i].photo == found[i].photo }

  claim is_conflict(shown, state, day)
  claim shown.size <= 2 or not has_conflicting_pair(state, day, camera)

  log = evidence.yard.log
  prove every sighting in evidence.sightings {
    every offset: Int {
      state.photos.row(sighting.photo) is some(photo)
        and facts.agrees_with_log(state, day, photo, offset)
          == calibration.fits(log, sighting, offset)
    }
  }

  prove every i in 0..found.size {
    every offset: Int {
      allows(shown[i], state, day, offset) == calibration.fits(log, found[i], offset)
    }
  }

  prove every left_out in 0..found.size {
    every offset: Int {
      if calibration.fits_all(log, found.without(left_out), offset) {
        every i in 0..shown.size { i == left_out or allows(shown[i], state, day, offset) }
      }
    }
  }
}
