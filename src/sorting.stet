// Sorts the stored pictures, by giving the stored log and identifications to verdicts.stet.
import json { Json }
import ./calibration { Sighting, fits_all }
import ./facts
import ./state { Photo, State }
import ./verdicts { Doubt, Evidence }
import ./yard {
  DayLog, Margin, Yard, is_in_yard, is_near_changeover, is_unfinished, may_be_in_yard,
}

pub type Status = identified | reviewed | automatic | doubtful
pub Status is Json

// A doubtful picture has no animals.
pub data Assignment { status: Status, animals: List<Text> = [], doubt: Doubt? = none }

// Whether the log has the day's stored margin and all of its visits, and nothing else.
spec fn is_log_of(log: DayLog, state: State, day: Str) -> Bool {
  log.margin == facts.margin_of(state, day)
    and every stay in log.stays {
      any id: Text {
        state.visits.row(id) is some(visit) and visit.day == day and visit.stay == stay
      }
    }
    and every id: Text {
      if state.visits.row(id) is some(visit) and visit.day == day { log.stays.has(visit.stay) }
    }
}

fn yard_of(state: State, day: Str) -> Frozen<Yard> {
  claim is_log_of(result.log, state, day)

  margin = state.days.get(day)?.margin else panic("only a day that exists is sorted")
  stays = state.visits.all_with_key(it => it.day, day).values().map(visit => visit.stay)
  Frozen.of(Yard(DayLog { stays, margin }))
}

pub spec fn is_stored(sighting: Sighting, state: State, camera: Str) -> Bool {
  state.photos.row(sighting.photo) is some(photo)
    and facts.is_evidence(photo, camera)
    and sighting.taken == photo.taken
    and sighting.animals == facts.identified_as(photo)
}

// Whether the sightings are all of the camera's stored identifications, and nothing else.
spec fn are_sightings_of(sightings: [Sighting], state: State, camera: Str) -> Bool {
  every sighting in sightings { is_stored(sighting, state, camera) } and every id: Text {
    if state.photos.row(id) is some(photo) and facts.is_evidence(photo, camera) {
      any sighting in sightings { sighting.photo == id }
    }
  }
}

fn sightings_of(state: State, camera: Str) -> List<Sighting> {
  claim are_sightings_of(result, state, camera)

  state.photos.all_with_key(it => it.identified, camera).to_list().map(((id, photo)) => {
    Sighting { photo: id, taken: photo.taken, animals: photo.identified_as() }
  })
}

pub spec fn is_evidence_of(evidence: Evidence, state: State, day: Str, camera: Str) -> Bool {
  is_log_of(evidence.yard.log, state, day) and are_sightings_of(evidence.sightings, state, camera)
}

// So the claims about such evidence are claims about the stored rows.
pub proof fn matches_the_store(evidence: Evidence, state: State, day: Str, camera: Str) {
  require is_evidence_of(evidence, state, day, camera)

  claim every animal: Text, at: Int {
    is_in_yard(evidence.yard.log.stays, animal, at) == facts.was_in_yard(state, day, animal, at)
  }

  claim every at: Int {
    is_unfinished(evidence.yard.log.stays, at) == facts.was_visit_open(state, day, at)
  }

  claim every margin: Int, animal: Text, at: Int {
    may_be_in_yard(evidence.yard.log.stays, margin, animal, at)
      == facts.may_have_been_in_yard(state, day, margin, animal, at)
  }

  claim every at: Int {
    is_near_changeover(evidence.yard.log.stays, evidence.yard.log.margin, at)
      == facts.was_near_changeover(state, day, at)
  }

  claim evidence.sightings.is_empty() == not facts.has_evidence(state, camera)
  claim every offset: Int {
    fits_all(evidence.yard.log, evidence.sightings, offset)
      == facts.offset_fits(state, day, camera, offset)
  }
}

pub proof fn matches_at_any_margin(
  evidence: Evidence,
  state: State,
  day: Str,
  camera: Str,
  margin: Margin,
) {
  require is_evidence_of(evidence, state, day, camera)

  claim calibration.is_enough(margin, evidence.yard.log.stays, evidence.sightings)
    == facts.would_fit(state, day, camera, margin)

  matches_the_store(evidence, state, day, camera)
  prove every offset: Int {
    fits_all(DayLog { stays: evidence.yard.log.stays, margin }, evidence.sightings, offset)
      == facts.fits_with_margin(state, day, camera, margin, offset)
  }
}

proof fn judges_the_store(evidence: Evidence, state: State, photo: Photo) {
  require is_evidence_of(evidence, state, photo.day, photo.camera)

  claim if evidence.verdict(photo.taken) is :doubtful(_) { not facts.is_settled(state, photo) }
  claim if evidence.verdict(photo.taken) is :certain(_) { facts.is_settled(state, photo) }
  claim if evidence.verdict(photo.taken) is :certain(animals) {
    every offset: Int, animal: Text {
      if facts.offset_fits(state, photo.day, photo.camera, offset) {
        animals.has(animal) == facts.was_in_yard(state, photo.day, animal, photo.taken + offset)
      }
    }
  }

  matches_the_store(evidence, state, photo.day, photo.camera)
  if evidence.verdict(photo.taken) is :certain(animals) {
    prove evidence.offsets.first() is some(offset)
      and facts.offset_fits(state, photo.day, photo.camera, offset)
      and facts.was_in_yard(state, photo.day, animals[0], photo.taken + offset)
  }
}

proof fn gives_the_right_doubt(evidence: Evidence, state: State, photo: Photo) {
  require is_evidence_of(evidence, state, photo.day, photo.camera)
  require photo.choice is none

  claim if evidence.verdict(photo.taken) is :doubtful(doubt) {
    facts.doubt_of(state, photo) == doubt
  }

  matches_the_store(evidence, state, photo.day, photo.camera)
  judges_the_store(evidence, state, photo)
}

// The evidence for a day's cameras, which is gathered once to sort many pictures. Nothing else can
// assign a picture, so none is judged by another camera's evidence or another day's log.
pub type Sorter {
  pub readonly state: ProofOnly<State>,
  pub readonly day: Text,
  by_camera: Map<Text, Evidence>,
}
  claim every camera, evidence in @by_camera { is_evidence_of(evidence, @state, @day, camera) }

pub fn Sorter.new(state: State, day: Str) -> Sorter {
  claim identical(result.state, state) and result.day == day

  Sorter.for_cameras(state, day, state.cameras.all_with_key(it => it.day, day).keys())
}

pub fn Sorter.for_cameras(state: State, day: Str, cameras: [Text]) -> Sorter {
  claim identical(result.state, state) and result.day == day

  shared_yard = yard_of(state, day)
  by_camera = Map.of(cameras, id => (id, Evidence(shared_yard, sightings_of(state, id))))
  Sorter { state: proof_only(state), day, by_camera }
}

pub fn Sorter.evidence(self, camera: Str) -> read Evidence {
  claim is_evidence_of(result, @state, @day, camera)

  @by_camera.get(camera) else panic("a picture's camera is one of its day's")
}

pub fn Sorter.assign(self, photo: Photo) -> Assignment {
  proved require photo.day == @day

  // A person's choice stands, whatever the log says.
  claim if photo.choice is some(choice) {
    result.animals == choice.animals and result.status is :identified | :reviewed
  }

  claim if photo.choice is none {
    match @evidence(photo.camera).verdict(photo.taken) {
      :certain(animals) => result.status is :automatic and result.animals == animals
      :doubtful(_) => result.status is :doubtful and result.animals.is_empty()
    }
  }

  // The same, in terms of the stored rows alone.
  claim (result.status is :doubtful) == facts.is_doubtful(@state, photo)
  claim result.doubt == facts.doubt_of(@state, photo)
  claim every animal: Text {
    result.animals.has(animal) == facts.is_picture_of(@state, photo, animal)
  }

  if photo.choice is some(choice) {
    status: Status = match choice.kind {
      :identification => :identified
      :review => :reviewed
    }

    return Assignment { status, animals: choice.animals }
  }

  evidence = @evidence(photo.camera)
  proof judges_the_store(evidence, @state, photo)
  proof gives_the_right_doubt(evidence, @state, photo)
  match evidence.verdict(photo.taken) {
    :certain(animals) => Assignment { status: :automatic, animals }
    :doubtful(doubt) => Assignment { status: :doubtful, doubt }
  }
}

// Whether the picture is identified and not reviewed, though its camera is contradictory.
pub fn Sorter.rests_on_contradiction(self, photo: Photo) -> Bool {
  proved require photo.day == @day
  claim result == facts.rests_on_contradiction(@state, photo)

  if photo.choice?.kind is not some(:identification) { return false }
  evidence = @evidence(photo.camera)
  proof matches_the_store(evidence, @state, photo.day, photo.camera)
  not evidence.sightings.is_empty() and evidence.offsets.first() is none
}

// Rule 1. Whichever offset that fits is the camera's real one, an automatic picture goes to just
// the animals that the log has in the yard then.
pub proof fn every_fitting_offset_agrees(sorter: Sorter, photo: Photo, real_offset: Int) {
  require photo.day == sorter.day
  require facts.offset_fits(sorter.state, photo.day, photo.camera, real_offset)

  claim if sorter.assign(photo) returns assignment and assignment.status is :automatic {
    every animal: Text {
      assignment.animals.has(animal)
        == facts.was_in_yard(sorter.state, photo.day, animal, photo.taken + real_offset)
    }
  }
}

// Rule 10. If the log is within its margins of the truth, and this camera's identifications are
// true, an automatic picture goes to just the animals that were really in the yard.
pub proof fn assigns_who_was_really_there(
  sorter: Sorter,
  photo: Photo,
  truth: Map<Text, facts.RealTimes>,
  real_offset: Int,
) {
  require photo.day == sorter.day
  require facts.is_truthful(sorter.state, photo.day, photo.camera, truth, real_offset)

  claim if sorter.assign(photo) returns assignment and assignment.status is :automatic {
    every animal: Text {
      assignment.animals.has(animal) == facts.was_really_in_yard(
        sorter.state,
        photo.day,
        truth,
        animal,
        photo.taken + real_offset,
      )
    }
  }

  claim if sorter.assign(photo) returns assignment { assignment.doubt is not some(:contradiction) }

  prove facts.offset_fits(sorter.state, photo.day, photo.camera, real_offset)

  if sorter.by_camera.get(photo.camera) is some(evidence) {
    matches_the_store(evidence, sorter.state, photo.day, photo.camera)
  }
}
