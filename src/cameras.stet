// The cameras in use on a day. Each has its own clock error.
import json { Json }
import server/http { Created, Reply, Request, Response }
import server/verbs { Verbs }
import ./access { Volunteer }
import ./state { database, Camera, Name }

pub fn add_routes(edit router: http.Router<Text>) { router.write("POST /days/:id/cameras", add) }

data NewCamera is Json { name: Name }
data CameraView is Json { id: Text, name: Text }

fn add(by: Volunteer, request: Request, id: Str, form: NewCamera) -> Response {
  database.write(request, by.caller, (state, tx) => {
    access.check_may_change_day(state, tx, id)
    camera_id = tx.new_id()
    state.cameras.insert(camera_id, Camera { day: id, name: form.name })
    Created(CameraView { id: camera_id, name: form.name }).respond()
  })
}
