import json
import server/scenarios { kill, start }
import ./scenes { Morning, created_id, named, with_server }

with scenarios

test "two identifications sort the pictures, apart from the one at the changeover" {
  with_server(() => {
    Morning { day, seen_rex, of_rex, changeover, of_bo, .. } = Morning()
    kill()
    start([])
    expect day.sorted_as(seen_rex) == "identified Rex"
    expect day.sorted_as(of_rex) == "automatic Rex"
    expect day.sorted_as(of_bo) == "automatic Bo"
    expect day.sorted_as(changeover) == "doubtful ambiguous Rex Bo"

    queue = day.staff.get("/days/{day.id}/photos?status=doubtful")
    expect queue.int_at("photos.size") == 1 and queue.text_at("photos.0.id") == changeover
    expect queue.json_at("photos.0.candidates") == json.encode([day.rex, day.bo])
  })
}

test "pictures are listed in the order they were taken, in pages" {
  with_server(() => {
    Morning { day, of_rex, seen_bo, .. } = Morning()
    first = day.staff.get("/days/{day.id}/photos?limit=3")
    expect first.text_at("photos.0.id") == of_rex
    expect first.text_at("photos.0.taken_at") == "2000-01-01T15:05:00.000"
    rest = day.staff.get("/days/{day.id}/photos?from={first.text_at("next")}")
    expect rest.int_at("photos.size") == 2 and rest.text_at("photos.0.id") == seen_bo
  })
}

test "correcting the log sorts the pictures again, and leaves people's choices alone" {
  with_server(() => {
    Morning { day, rex_visit, bo_visit, seen_bo, of_rex, changeover, of_bo, .. } = Morning()
    expect day.review(changeover, [day.bo, day.bo]).status() == 204

    // Rex stayed on with Bo, so less is known about the clock.
    expect day.correct(rex_visit, day.rex, "10:00", "10:30").status() == 200
    expect day.sorted_as(of_rex) == "doubtful ambiguous Rex Bo"

    // He was there all morning, and Bo only dropped in.
    expect day.correct(rex_visit, day.rex, "09:00", "11:00").status() == 200
    expect day.correct(bo_visit, day.bo, "10:10", "10:12").status() == 200
    expect day.sorted_as(of_bo) == "automatic Rex"

    expect day.staff.delete("/visits/{bo_visit}").status() == 204
    expect day.sorted_as(of_bo) == "doubtful contradiction"
    expect day.sorted_as(seen_bo) == "identified Bo"
    expect day.sorted_as(changeover) == "reviewed Bo"
  })
}

test "a review adds no evidence about the clock" {
  with_server(() => {
    Morning { day, seen_bo, of_rex, of_bo, .. } = Morning()

    // As an identification, this would contradict the others.
    expect day.review(of_rex, [day.bo]).status() == 204
    expect day.sorted_as(of_bo) == "automatic Bo"

    // It does withdraw an identification that it disagrees with.
    expect day.review(seen_bo, [day.rex]).status() == 204
    expect day.sorted_as(of_bo) == "doubtful ambiguous Rex Bo"
  })
}

test "evidence stays with its camera, and a log with its day" {
  with_server(() => {
    Morning { day, of_rex, .. } = Morning()
    other = created_id(day.upload(day.add_camera("Nikon"), "15:05"))
    expect day.sorted_as(other) == "doubtful no_evidence"
    expect day.staff.get("/days/{day.id}/photos").text_at("photos.5.doubt") == "no_evidence"

    other_day = scenes.PhotoDay { ..day, id: created_id(day.staff.post("/days", named("Extra"))) }
    _ = created_id(other_day.log(day.bo, "10:00", "10:20"))
    expect day.sorted_as(of_rex) == "automatic Rex"
    expect day.staff.get("/days/{other_day.id}/photos").int_at("photos.size") == 0
  })
}
