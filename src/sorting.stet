// Sorts the stored pictures, by giving the stored log and identifications to verdicts.stet.
import json { Json }
import ./calibration { Sighting }
import ./state { Photo, State }
import ./verdicts { Doubt, Evidence }
import ./yard { Yard }

pub type Status = identified | reviewed | automatic | doubtful
pub Status is Json

// A doubtful picture has no animals.
pub data Assignment { status: Status, animals: List<Text> = [], doubt: Doubt? = none }

// `evidence` is that of the picture's own camera.
pub fn assign(photo: Photo, evidence: Evidence) -> Assignment {
  // A person's choice stands, whatever the log says.
  claim if photo.choice is some(choice) {
    result.animals == choice.animals and result.status is :identified | :reviewed
  }

  claim if photo.choice is none {
    match evidence.verdict(photo.taken) {
      :certain(animals) => result.status is :automatic and result.animals == animals
      :doubtful(_) => result.status is :doubtful and result.animals.is_empty()
    }
  }

  if photo.choice is some(choice) {
    status: Status = match choice.kind {
      :identification => :identified
      :review => :reviewed
    }

    return Assignment { status, animals: choice.animals }
  }

  match evidence.verdict(photo.taken) {
    :certain(animals) => Assignment { status: :automatic, animals }
    :doubtful(doubt) => Assignment { status: :doubtful, doubt }
  }
}

fn yard_of(state: State, day: Str) -> Frozen<Yard> {
  Frozen.of(Yard(state.visits.all_with_key(it => it.day, day).values().map(visit => visit.stay)))
}

fn sightings_of(state: State, camera: Str) -> List<Sighting> {
  state.photos.all_with_key(it => it.identified, camera).to_list().map(((id, photo)) => {
    choice = photo.choice else panic("only a picture with a choice is indexed as identified")
    Sighting { photo: id, taken: photo.taken, animals: choice.animals }
  })
}

pub fn evidence_of(state: State, day: Str, camera: Str) -> Evidence {
  Evidence(yard_of(state, day), sightings_of(state, camera))
}

// The evidence for all of a day's cameras, which is gathered once to sort many pictures.
pub type Sorter { by_camera: Map<Text, Evidence> }

pub fn Sorter.new(state: State, day: Str) -> Sorter {
  shared_yard = yard_of(state, day)
  cameras = state.cameras.all_with_key(it => it.day, day).keys()
  Sorter { by_camera: Map.of(cameras, id => (id, Evidence(shared_yard, sightings_of(state, id)))) }
}

pub fn Sorter.evidence(self, camera: Str) -> read Evidence {
  @by_camera.get(camera) else panic("a picture's camera is one of its day's")
}

pub fn Sorter.assign(self, photo: Photo) -> Assignment { assign(photo, @evidence(photo.camera)) }
