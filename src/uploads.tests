import tasks
import server/scenarios { kill, start }
import ./scenes { PhotoDay, created_id, jpeg, named, send_upload, with_server }

with scenarios

test "a picture comes back as it was sent, until staff remove it" {
  with_server(() => {
    day = PhotoDay()
    id = created_id(
      send_upload(day.volunteer, day.add_camera("Canon"), "2027:03:01+10:00:00", jpeg("rex"))
    )
    file = day.volunteer.get("/photos/{id}/file")
    expect file.bytes() == jpeg("rex") and file.header("content-type") == "image/jpeg"
    expect day.volunteer.delete("/photos/{id}").status() == 403
    expect day.staff.delete("/photos/{id}").status() == 204
    expect day.volunteer.get("/photos/{id}/file").status() == 404
  })
}

test "an upload needs a camera, a timestamp and a picture" {
  with_server(() => {
    day = PhotoDay()
    camera = day.add_camera("Canon")
    expect send_upload(day.volunteer, "none", "2027-03-01T10:00:00", jpeg("rex")).status() == 404
    expect send_upload(day.volunteer, camera, "noon", jpeg("rex")).text_at("field") == "taken_at"
    expect send_upload(day.volunteer, camera, "2027-03-01T10:00:00", "<script>alert(1)</script>")
        .status()
      == 415
  })
}

test "a file is kept once in a day, and can't have two timestamps or cameras" {
  with_server(() => {
    day = PhotoDay()
    (canon, nikon, ten) = (day.add_camera("Canon"), day.add_camera("Nikon"), "2027-03-01T10:00:00")
    id = created_id(send_upload(day.volunteer, canon, ten, jpeg("rex")))
    again = send_upload(day.volunteer, canon, ten, jpeg("rex"))
    expect again.status() == 200 and again.text_at("id") == id
    expect send_upload(day.volunteer, nikon, ten, jpeg("rex")).text_at("error")
      == "already_uploaded"
    expect send_upload(day.volunteer, canon, "2027-03-01T11:00:00", jpeg("rex")).status() == 409

    // Another picture may have the same name and time.
    expect created_id(send_upload(day.volunteer, canon, ten, jpeg("bo"))) != id
  })
}

test "an upload ignores its idempotency key" {
  with_server(() => {
    day = PhotoDay()
    (camera, ten) = (day.add_camera("Canon"), "2027-03-01T10:00:00")
    keyed = day.volunteer.with_header("idempotency-key", "the first upload")
    id = created_id(send_upload(keyed, camera, ten, jpeg("rex"), "A.JPG"))
    again = send_upload(keyed, camera, ten, jpeg("rex"), "B.JPG")
    expect again.status() == 200
    expect again.text_at("id") == id and again.text_at("filename") == "A.JPG"

    expect send_upload(keyed, camera, ten, jpeg("bo"), "A.JPG").status() == 201
    expect day.staff.get("/days/{day.id}/photos").int_at("photos.size") == 2
  })
}

test "a file that's in two days outlasts its removal from one" {
  with_server(() => {
    spring = PhotoDay()
    summer = PhotoDay { ..spring, id: created_id(spring.staff.post("/days", named("Summer"))) }
    ids = [spring, summer].map(day => {
      camera = day.add_camera("Canon")
      created_id(send_upload(day.volunteer, camera, "2027-03-01T10:00:00", jpeg("rex")))
    })

    expect ids[0] != ids[1]
    expect spring.staff.delete("/photos/{ids[0]}").status() == 204
    kill()
    start([])
    file = summer.volunteer.get("/photos/{ids[1]}/file")
    expect file.status() == 200 and file.bytes() == jpeg("rex")
  })
}

// This runs many times, with a crash, a power loss or a disk fault at each write and sync in turn.
test "whatever fails, an acknowledged upload is kept, and a repeat doesn't double it" {
  set_time_limit(120s)
  with_server(() => {
    day = PhotoDay()
    camera = day.add_camera("Canon")
    times = ["10:00", "10:00", "10:01"]
    replies = simulate(() => tasks.map_index(3, i => day.upload(camera, times[i])))

    // A repeat would restore a lost file, so these downloads come before any picture is sent again.
    for i, reply in replies {
      if reply.end is :status(200 | 201) {
        file = day.volunteer.get("/photos/{reply.text_at("id")}/file")
        expect file.status() == 200 and file.bytes() == jpeg("{camera} at {times[i]}")
      }
    }

    var ids = List<Text>()
    for i, reply in replies {
      retry = day.upload(camera, times[i])
      id = retry.text_at("id")
      if reply.end is :status(200 | 201) {
        expect retry.status() == 200 and reply.text_at("id") == id
      }

      expect day.volunteer.get("/photos/{id}/file").bytes() == jpeg("{camera} at {times[i]}")
      ids.push(id)
    }

    expect ids[0] == ids[1] and ids[1] != ids[2]
  })
}
