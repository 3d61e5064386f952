// The cameras in use on a day, and what's known about each one's clock.
import error
import json { Json }
import server/http { Created, Reply, Request, Response }
import server/verbs { Verbs }
import ./access { Volunteer }
import ./calibration { Sighting }
import ./camera_time
import ./conflicts
import ./sorting { Sorter }
import ./state { database, Camera, Name, State }
import ./verdicts { Evidence }

pub fn add_routes(edit router: http.Router<Text>) {
  router.write("POST /days/:id/cameras", add)
  router.read("GET /days/:id/cameras", list)
  router.read("GET /cameras/:id", show)
}

type ClockStatus = unknown | narrowed | contradictory

// Both ends are included. There's no upper one if it rests on a visit that's still open.
data OffsetRange { min_ms: Int, max_ms: Int? }

data ConflictingPhoto { photo: Text, taken_at: Text, animals: List<Text> }

pub data CameraView is Json {
  id: Text,
  name: Text,
  clock: ClockStatus,
  offsets: List<OffsetRange> = [],
  conflict: List<ConflictingPhoto> = [],
}

fn conflicting_photo(sighting: Sighting) -> ConflictingPhoto {
  taken_at = camera_time.format(sighting.taken)
  ConflictingPhoto { photo: sighting.photo, taken_at, animals: sighting.animals }
}

fn view(id: Str, name: Str, evidence: Evidence) -> CameraView {
  if evidence.sightings.is_empty() { return CameraView { id, name, clock: :unknown } }
  if conflicts.find(evidence.yard, evidence.sightings) is some(found) {
    return CameraView { id, name, clock: :contradictory, conflict: found.map(conflicting_photo) }
  }

  offsets = evidence.offsets.list.map(span => {
    OffsetRange { min_ms: span.from, max_ms: calibration.last_offset(span) }
  })

  CameraView { id, name, clock: :narrowed, offsets }
}

pub fn report(state: State, id: Str) -> CameraView {
  camera = error.found(state.cameras.get(id))
  view(id, camera.name, Sorter.for_cameras(state, camera.day, [id]).evidence(id))
}

data NewCamera is Json { name: Name }

fn add(by: Volunteer, request: Request, id: Str, form: NewCamera) -> Response {
  database.write(request, by.caller, (state, tx) => {
    access.check_may_change_day(state, tx, id)
    camera_id = tx.new_id()
    state.cameras.insert(camera_id, Camera { day: id, name: form.name })
    Created(report(state, camera_id)).respond()
  })
}

fn show(_: Volunteer, request: Request, id: Str) -> CameraView {
  database.read(request, state => report(state, id))
}

data CameraList is Json { cameras: List<CameraView> }

fn list(_: Volunteer, request: Request, id: Str) -> CameraList {
  database.read(request, state => {
    _ = error.found(state.days.get(id))
    sorter = Sorter(state, id)
    rows = state.cameras.all_with_key(it => it.day, id).to_list()
    CameraList {
      cameras: rows.map(
        ((camera_id, camera)) => view(camera_id, camera.name, sorter.evidence(camera_id))
      ),
    }
  })
}
