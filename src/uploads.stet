// The pictures' files. A card is uploaded as one request for each file, so a broken connection
// loses only one, and the whole card can safely be sent again.
import error
import json { Json }
import server/attachments
import server/http { Request, Response, Staff }
import server/rules
import server/saved_state { Tx }
import server/verbs { Verbs }
import ./access { Volunteer }
import ./camera_time
import ./state { database, Name, Photo, State }

const max_file_bytes = 64 << 20

pub fn add_routes(edit router: http.Router<Text>) {
  router.stream("GET /photos/:id/file", show)
  router.write("DELETE /photos/:id", remove)

  large = http.Options { max_body: max_file_bytes, stream_body: true, time_limit: 30m }
  router.with(large, group => group.write_stream("POST /cameras/:id/photos", upload))
}

data Upload is http.Query { filename: Name, taken_at: Text }
data Receipt is Json { id: Text, filename: Text, sha256: Text }

fn upload(by: Volunteer, edit out: http.Stream, request: Request, id: Str, given: Upload) {
  taken = error.check_field(
    "taken_at",
    camera_time.parse(given.taken_at),
    "must be like 2027-03-01T10:00:00, with no time zone",
  )
  attachments.receive_only(
    [:jpeg, :png, :webp],
    request,
    rules.caller(by.caller),
    database.upload_folder(),
    max_file_bytes,
    edit out,
    database,
    (state, tx) => day_to_add_to(state, tx, id),  // Each day has its own quota.
    (state, tx, file, kind) => {
      photo = Photo {
        day: day_to_add_to(state, tx, id),
        camera: id,
        filename: given.filename,
        taken,
        file,
        media_type: kind.media_type,
      }

      save_once(edit state, tx.new_id(), photo)
    },
  )
}

fn day_to_add_to(state: State, tx: Tx, camera: Str) -> Text {
  day = error.found(state.cameras.get(camera)).day
  access.check_may_change_day(state, tx, day)
  day
}

// A picture is known by its bytes, since cameras reuse their filenames.
fn save_once(edit state: State, new_id: Str, take photo: Photo) -> Response {
  if state.photos.find(it => it.contents, (photo.day, photo.file.sha256)) is some((id, earlier)) {
    if earlier.camera != photo.camera or earlier.taken != photo.taken {
      fail error.conflict(
        "that file was uploaded with another camera or timestamp",
        code: "already_uploaded",
      )
    }

    return http.json_of(200, receipt(id, earlier))
  }

  response = http.json_of(201, receipt(new_id, photo))
  state.photos.insert(new_id, photo)
  response
}

fn receipt(id: Str, photo: Photo) -> Receipt {
  Receipt { id, filename: photo.filename, sha256: photo.file.sha256 }
}

fn show(_: Volunteer, edit out: http.Stream, request: Request, id: Str) {
  photo = error.found(database.state().photos.get(id))
  attachments.show(request, database.upload_folder(), photo.file, photo.media_type, edit out)
}

fn remove(caller: Staff<Text>, request: Request, id: Str) -> Response {
  database.write(request, caller, (state, tx) => {
    if not access.is_staff(tx) { fail error.forbidden() }
    if not state.photos.has(id) { fail error.not_found() }
    state.photos.remove(id)
    http.empty(204)
  })
}
