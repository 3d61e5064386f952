// The cameras in use on a day. Each is shown as its clock's report.
import error
import json { Json }
import server/http { Created, Reply, Request, Response }
import server/verbs { Verbs }
import ./access { Volunteer }
import ./clock_reports { CameraView, report, reports }
import ./state { database, Camera, Name }

pub fn add_routes(edit router: http.Router<Text>) {
  router.write("POST /days/:id/cameras", add)
  router.read("GET /days/:id/cameras", list)
  router.read("GET /cameras/:id", show)
}

data NewCamera is Json { name: Name }

fn add(by: Volunteer, request: Request, id: Str, form: NewCamera) -> Response {
  database.write(request, by.caller, (state, tx) => {
    access.check_may_change_day(state, tx, id)
    camera_id = tx.new_id()
    state.cameras.insert(camera_id, Camera { day: id, name: form.name })
    Created(CameraView { id: camera_id, name: form.name, clock: :unknown }).respond()
  })
}

fn show(_: Volunteer, request: Request, id: Str) -> CameraView {
  claim if succeeds {
    any report(_, camera) returned made { camera == id and result == made }
  }

  database.read(request, state => report(state, id))
}

data CameraList is Json { cameras: List<CameraView> }

fn list(_: Volunteer, request: Request, id: Str) -> CameraList {
  claim if succeeds {
    any reports(_, day) returned made { day == id and result.cameras == made }
  }

  database.read(request, state => {
    _ = error.found(state.days.get(id))
    CameraList { cameras: reports(state, id) }
  })
}
