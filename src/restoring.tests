// Sending a picture again, after its stored file was damaged on the disk.
import tasks
import server/scenarios {
  Reply, becomes_true, kill, main_host, read_file_bytes, remove_file, start, write_file,
}
import ./half_hour { HalfHour }
import ./scenes { PhotoDay, jpeg, person, send_upload, with_server }

with scenarios

const nine = "2027-03-01T10:09:00"  // when picture 9 was taken

type Damage = cut_short | deleted | changed

// The paths of the stored files that have these bytes in them.
fn stored_copies(file: [u8]) -> List<Text> {
  main_host().edit_disk(disk => {
    disk.files.filter_map((path, stored) => if path.contains("blobs/") and stored.contains(file) {
      copy path
    } else {
      none
    })
  })
}

fn damage(file: [u8], how: Damage) {
  for path in stored_copies(file) {
    var stored = read_file_bytes(path) else panic("it was just listed")
    at = stored.find_bytes(file) else panic("it has those bytes")
    match how {
      :cut_short => write_file(path, stored[..at + 2])
      :deleted => remove_file(path)
      :changed => {
        for edit byte in stored[at..at + 3] { byte = ~byte }
        write_file(path, stored)
      }
    }
  }
}

fn is_download_of(reply: Reply, file: [u8]) -> Bool {
  reply.end is :status(200) and reply.bytes() == file
}

test "sending a picture again restores its file, and changes nothing else" {
  with_server(() => {
    scene = HalfHour([1, 5, 9, 15, 25])
    (day, site, id, file) = (scene.day, person("site", "site"), scene.photo(9), jpeg("10:09:00"))
    for minute in [1, 9] { scene.identify(minute, [day.rex]) }
    expect day.publish().status() == 200
    listed = day.staff.get("/days/{day.id}/photos").body

    damage(file, each(Damage.all))
    expect send_upload(day.volunteer, scene.camera, nine, file).status() == 403
    moved = send_upload(day.staff, scene.camera, "2027-03-01T10:08:00", file)
    expect moved.status() == 409 and moved.text_at("error") == "already_uploaded"
    expect not is_download_of(day.volunteer.get("/photos/{id}/file"), file)

    again = send_upload(day.staff, scene.camera, nine, file, filename: "another.JPG")
    expect again.status() == 200
      and again.text_at("id") == id
      and again.text_at("filename") == "IMG.JPG"
    for _ in 0..2 {
      expect is_download_of(day.volunteer.get("/photos/{id}/file"), file)
      expect is_download_of(site.get("/animals/{day.rex}/gallery/{id}"), file)
      expect day.staff.get("/days/{day.id}/photos").body == listed
      expect scene.sorted_as(9) == "identified Rex" and scene.clock() == "narrowed -60000 to 59999"
      kill()
      start([])
    }
  })
}

type Shot = first | second

// A client that sends an idempotency key uses the same one each time it sends that picture.
type Step = send(Shot) | send_with_key(Shot) | damage(Shot, Damage) | remove(Shot) | restart
type Steps = List<Step> where it.size <= 12

fn play(steps: [Step]) {
  with_server(() => {
    day = PhotoDay()
    camera = day.add_camera("Canon")
    var ids = Map<Shot, Text>()
    for step in steps {
      match step {
        :send(shot) | :send_with_key(shot) => {
          by = if step is :send(_) {
            copy day.volunteer
          } else {
            day.volunteer.with_header("idempotency-key", "the-{shot.name}-picture")
          }

          id = send_upload(by, camera, "2027-03-01T10:00:00", jpeg(shot.name)).text_at("id")
          expect is_download_of(by.get("/photos/{id}/file"), jpeg(shot.name))
          expect ids.get_or_insert(shot, id) == id
        }
        :damage(shot, how) => damage(jpeg(shot.name), how)
        :remove(shot) => if ids.swap_remove(shot) is some(id) {
          expect day.staff.delete("/photos/{id}").status() == 204
        }
        :restart => {
          kill()
          start([])
        }
      }

      expect day.staff.get("/days/{day.id}/photos").int_at("photos.size") == ids.size
    }
  })
}

test "whatever came before, an acknowledged upload can be downloaded" (steps: Steps) {
  set_time_limit(120s)
  both: List<Step> = [:send(:first), :send_with_key(:second)]
  play(both + steps + both)
}

test "that goes for a repeat of an idempotency key too, after damage or removal" {
  loss: Step = each(Step.damage(:first, :deleted), Step.remove(:first))
  play([:send_with_key(:first), loss, :restart, :send_with_key(:first)])
}

test "a picture can be downloaded while it's sent again" {
  set_time_limit(120s)
  with_server(() => {
    scene = HalfHour([9])
    (day, id, file) = (scene.day, scene.photo(9), jpeg("10:09:00"))
    scene.identify(9, [day.rex])
    expect day.publish().status() == 200
    path = each("/photos/{id}/file", "/animals/{day.rex}/gallery/{id}")
    _ = simulate(only: [], () => tasks.map_index(4, i => {
      for _ in 0..3 {
        if i < 2 {
          expect send_upload(day.staff, scene.camera, nine, file).status() == 200
        } else {
          expect is_download_of(day.staff.get(path), file)
        }
      }
    }))

    expect becomes_true(10m, () => stored_copies(file).size == 1)
  })
}

// This runs many times, with a crash, a power loss or a disk fault at each write and sync in turn.
test "whatever fails, a repeat never costs a picture its good file, and restores a bad one if it's acknowledged" {
  set_time_limit(120s)
  with_server(() => {
    scene = HalfHour([9])
    (by, file, is_damaged) = (scene.day.volunteer, jpeg("10:09:00"), each(false, true))
    if is_damaged { damage(file, :cut_short) }
    reply = simulate(() => send_upload(by, scene.camera, nine, file))
    if reply.end is :status(200) or not is_damaged {
      expect is_download_of(by.get("/photos/{scene.photo(9)}/file"), file)
    }
  })
}
