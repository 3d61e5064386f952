// Adding and removing pictures. A card is uploaded as one request for each file, so a broken
// connection loses only one, and the whole card can safely be sent again.
import error
import json { Json }
import server/attachments
import server/http { Request, Response, Staff }
import server/rules
import server/saved_state { Tx }
import server/verbs { Verbs }
import ./access { Volunteer }
import ./camera_time
import ./state { database, Name, Photo, State }

const max_file_bytes = 64 << 20

pub fn add_routes(edit router: http.Router<Text>) {
  router.write("DELETE /photos/:id", remove)

  large = http.Options { max_body: max_file_bytes, stream_body: true, time_limit: 30m }
  router.with(large, group => group.write_stream("POST /cameras/:id/photos", upload))
}

data Upload is http.Query { filename: Name, taken_at: Text }
data Receipt is Json { id: Text, filename: Text, sha256: Text }

fn upload(by: Volunteer, edit out: http.Stream, request: Request, id: Str, given: Upload) {
  claim before save_once(_, _, photo) {
    photo.camera == id and camera_time.parse(given.taken_at) == photo.taken and photo.choice is none
  }

  taken = error.check_field(
    "taken_at",
    camera_time.parse(given.taken_at),
    "must be like 2027-03-01T10:00:00, with no time zone",
  )
  attachments.receive_only(
    [:jpeg, :png, :webp],
    request,
    rules.caller(by.caller).ignore_idempotency_key(),  // A stored receipt may no longer be true.
    database.upload_folder(),
    max_file_bytes,
    edit out,
    database,
    (state, tx) => day_to_add_to(state, tx, id),  // Each day has its own quota.
    (state, tx, file, kind) => {
      claim if succeeds {
        any save_once(_, _, saved) returned response {
          saved.file == file and identical(result, response)
        }
      }

      photo = Photo {
        day: day_to_add_to(state, tx, id),
        camera: id,
        filename: given.filename,
        taken,
        file,
        media_type: kind.media_type,
      }

      save_once(edit state, tx.new_id(), photo)
    },
  )
}

fn day_to_add_to(state: State, tx: Tx, camera: Str) -> Text {
  day = error.found(state.cameras.get(camera)).day
  access.check_may_change_day(state, tx, day)
  day
}

spec fn is_same_file(one: Photo, other: Photo) -> Bool {
  one.day == other.day and one.file.sha256 == other.file.sha256
}

spec fn is_same_upload(one: Photo, other: Photo) -> Bool {
  is_same_file(one, other) and one.camera == other.camera and one.taken == other.taken
}

spec fn has_file(state: State, photo: Photo) -> Bool {
  any id: Text {
    state.photos.row(id) is some(stored) and is_same_file(stored, photo)
  }
}

// A picture is known by its bytes, since cameras reuse their filenames.
fn save_once(edit state: State, new_id: Str, take photo: Photo) -> Response {
  // What's acknowledged is stored under the id in its receipt, in the very file that just arrived.
  claim if succeeds {
    any id: Text {
      state.photos.row(id) is some(stored)
        and is_same_upload(stored, old photo)
        and stored.file == (old photo).file
        and (identical(result, http.json_of(200, receipt(id, stored)))
          or identical(result, http.json_of(201, receipt(id, stored))))
    }
  }

  // A repeat is refused only if it disagrees, and changes nothing but which copy its picture has.
  claim every id: Text {
    if (old state).photos.row(id) is some(earlier) and is_same_file(earlier, old photo) {
      succeeds == is_same_upload(earlier, old photo)
        and if succeeds {
          identical(state, State { ..old state, photos: state.photos })
            and state.photos.differs_only_at((old state).photos, id)
            and state.photos.row(id) == Photo { ..earlier, file: (old photo).file }
        } else {
          identical(state, old state)
        }
    }
  }

  // A new file is accepted.
  claim if not has_file(old state, old photo) { succeeds and state.photos.row(new_id) == old photo }

  if state.photos.find(it => it.contents, (photo.day, photo.file.sha256)) is some((id, earlier)) {
    if earlier.camera != photo.camera or earlier.taken != photo.taken {
      fail error.conflict(
        "that file was uploaded with another camera or timestamp",
        code: "already_uploaded",
      )
    }

    // The earlier copy may have been damaged on the disk, so the new one always takes its place.
    restored = Photo { ..earlier, file: photo.file }
    state.photos.put(id, restored)
    return http.json_of(200, receipt(id, restored))
  }

  response = http.json_of(201, receipt(new_id, photo))
  state.photos.insert(new_id, photo)
  response
}

fn receipt(id: Str, photo: Photo) -> Receipt {
  claim result.id == id and result.sha256 == photo.file.sha256

  Receipt { id, filename: photo.filename, sha256: photo.file.sha256 }
}

fn remove(caller: Staff<Text>, request: Request, id: Str) -> Response {
  database.write(request, caller, (state, tx) => {
    if not access.is_staff(tx) { fail error.forbidden() }
    if not state.photos.has(id) { fail error.not_found() }
    state.photos.remove(id)
    http.empty(204)
  })
}
