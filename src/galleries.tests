import codec
import sha256
import server/scenarios { anonymous }
import server/two_worlds
import ./half_hour { HalfHour }
import ./scenes {
  Morning, PhotoDay, created_id, gallery, jpeg, named, person, send_upload, with_server,
}

with scenarios

test "the site downloads each animal's pictures, and no others" {
  with_server(() => {
    Morning { day, camera, seen_rex, seen_bo, of_rex, changeover, of_bo, .. } = Morning.published()
    site = person("site", "site")
    expect gallery(site, day.rex) == [of_rex, seen_rex, changeover]
    expect gallery(site, day.bo) == [changeover, seen_bo, of_bo]

    listed = site.get("/animals/{day.rex}/gallery")
    file = site.get(listed.text_at("photos.0.url")).bytes()
    expect file == jpeg("{camera} at 15:05") and file.size == listed.int_at("photos.0.bytes")

    expect site.get("/animals/{day.rex}/gallery/{of_bo}").status() == 404
    expect site.get("/photos/{of_bo}/file").status() == 403
    expect site.get("/animals/nobody/gallery").status() == 404
    expect anonymous().get("/animals/{day.rex}/gallery/{of_rex}").status() == 401
  })
}

test "nothing is in a gallery while its day is unpublished" {
  with_server(() => {
    Morning { day, seen_rex, .. } = Morning.published()
    expect day.staff.delete("/days/{day.id}/publication").status() == 200
    site = person("site", "site")
    expect gallery(site, day.rex).is_empty()
    expect site.get("/animals/{day.rex}/gallery/{seen_rex}").status() == 404
  })
}

test "asking for part of a picture, or whether it has changed, doesn't go round the check" {
  with_server(() => {
    Morning { day, of_rex, .. } = Morning.published()
    (site, path) = (person("site", "site"), "/animals/{day.rex}/gallery/{of_rex}")
    etag = site.get(path).header("etag")
    for_part = site.with_header("range", "bytes=0-3").with_header("if-range", etag)
    if_changed = site.with_header("if-none-match", etag)
    expect for_part.get(path).status() == 206 and if_changed.get(path).status() == 304

    expect day.staff.delete("/days/{day.id}/publication").status() == 200
    expect for_part.get(path).status() == 404 and if_changed.get(path).status() == 404
  })
}

test "a picture that becomes doubtful leaves the gallery, and people's choices stay" {
  with_server(() => {
    Morning { day, rex_visit, seen_rex, of_rex, changeover, .. } = Morning.published()
    site = person("site", "site")
    expect day.staff.delete("/visits/{rex_visit}").status() == 204
    expect gallery(site, day.rex) == [seen_rex, changeover]
    expect site.get("/animals/{day.rex}/gallery/{of_rex}").status() == 404

    expect day.review(of_rex, [day.rex]).status() == 204
    expect day.review(changeover, []).status() == 204
    expect gallery(site, day.rex) == [of_rex, seen_rex]
  })
}

test "removing an identified picture can empty the galleries, and its file doesn't refill them" {
  with_server(() => {
    scene = HalfHour([1, 5, 9, 15, 25])
    day = scene.day
    for minute in [1, 9] { scene.identify(minute, [day.rex]) }
    expect day.publish().status() == 200
    expect scene.galleries() == [[1, 5, 9], [15], [25]]

    expect day.staff.delete("/photos/{scene.photo(9)}").status() == 204
    expect scene.clock() == "narrowed -60000 to 539999"
    for minute in [5, 15, 25] {
      expect scene.sorted_as(minute).starts_with("doubtful ambiguous")
    }

    expect day.staff.get("/days/{day.id}").json_at("is_published") == "true"
    expect scene.galleries() == [[1], [], []]

    again =
      created_id(send_upload(day.staff, scene.camera, "2027-03-01T10:09:00", jpeg("10:09:00")))
    expect again != scene.photo(9) and day.sorted_as(again) == "doubtful ambiguous Rex Bo"
    expect scene.galleries() == [[1], [], []]
  })
}

test "a PNG and a WebP reach the gallery as what they are, whatever their names, but no GIF does" {
  with_server(() => {
    HalfHour { day, camera, .. } = HalfHour([])
    pictures = [
      ("image/png", concat([[u8(0x89)], "PNG\r\n", [u8(0x1a)], "\nrex"])),
      ("image/webp", concat(["RIFF", [u8(11), 0, 0, 0], "WEBPVP8 rex"])),
    ]
    for minute, (_, file) in pictures {
      reply = send_upload(day.volunteer, camera, "2027-03-01T10:0{minute}:00", file, "A.JPG")
      expect day.review(created_id(reply), [day.rex]).status() == 204
    }

    expect send_upload(day.volunteer, camera, "2027-03-01T10:02:00", "GIF89a rex").status() == 415
    expect day.publish().status() == 200

    site = person("site", "site")
    listed = site.get("/animals/{day.rex}/gallery")
    expect listed.int_at("photos.size") == 2
    for i, (media_type, file) in pictures {
      expect listed.text_at("photos.{i}.media_type") == media_type
      expect listed.text_at("photos.{i}.sha256") == codec.hex(sha256.sha256(file))
      expect site.get(listed.text_at("photos.{i}.url")).bytes() == file
    }
  })
}

test "a gallery gathers every published day, even one where nobody named the animal" {
  with_server(() => {
    Morning { day, seen_bo, changeover, of_bo, .. } = Morning.published()
    later = PhotoDay { ..day, id: created_id(day.staff.post("/days", named("Summer"))) }
    _ = created_id(later.log(day.rex, "10:00", "10:01"))
    _ = created_id(later.log(day.bo, "10:01", "10:30"))
    camera = later.add_camera("Canon")
    expect later.identify(created_id(later.upload(camera, "08:00")), [day.rex]).status() == 200
    summer_bo = created_id(later.upload(camera, "08:15"))
    expect later.publish().status() == 200
    expect gallery(day.staff, day.bo) == [changeover, seen_bo, of_bo, summer_bo]
  })
}

test "the site can't tell that an unpublished day has a picture" {
  set_time_limit(120s)
  two_worlds.run(with_server, worlds => {
    (day, site) = (PhotoDay(), person("site", "site"))
    _ = created_id(day.log(day.rex, "10:00", "10:10"))
    camera = day.add_camera("Canon")
    upload = worlds.secretly(owner: day.staff, outsiders: [site, anonymous()], () => {
      reply = day.upload(camera, "15:00")
      expect day.identify(created_id(reply), [day.rex]).status() == 200
      reply
    })

    worlds.also_get(["/animals/{day.rex}/gallery/{upload.text_at("id")}"])
  })
}

test "the site can't tell when a doubtful picture is added to a published day" {
  set_time_limit(120s)
  two_worlds.run(with_server, worlds => {
    Morning { day, camera, .. } = Morning.published()
    staff_day = PhotoDay { ..day, volunteer: day.staff }
    site = person("site", "site")
    upload = worlds.secretly(
      owner: day.staff,
      outsiders: [site, anonymous()],
      () => staff_day.upload(camera, "15:00"),
    )
    worlds.also_get(["/animals/{day.rex}/gallery/{upload.text_at("id")}"])
  })
}
