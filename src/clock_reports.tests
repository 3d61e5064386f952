import json
import server/scenarios
import ./scenes { Morning, PhotoDay, created_id, with_server }

with scenarios

const minute = 60_000

// From 2000-01-01 at 15:00 to 2027-03-01 at 10:00.
const real_offset = (9_921 * 24 - 5) * 60 * minute

test "each camera shows what's known of its clock" {
  with_server(() => {
    Morning { day, .. } = Morning()
    _ = day.add_camera("Nikon")
    cameras = day.volunteer.get("/days/{day.id}/cameras")
    expect cameras.text_at("cameras.0.clock") == "narrowed"
    expect cameras.int_at("cameras.0.offsets.size") == 1
    expect cameras.int_at("cameras.0.offsets.0.min_ms") == real_offset - minute
    expect cameras.int_at("cameras.0.offsets.0.max_ms") == real_offset + minute - 1
    expect cameras.text_at("cameras.1.clock") == "unknown"
  })
}

test "an open visit gives the offset no upper end" {
  with_server(() => {
    day = PhotoDay()
    _ = created_id(day.log(day.rex, "10:00", none))
    photo = created_id(day.upload(day.add_camera("Canon"), "15:00"))
    expect day.identify(photo, [day.rex]).json_at("offsets") == "[\{\"min_ms\":{real_offset}}]"
  })
}

test "a contradiction is reported with its pair, and stops sorting until it's withdrawn" {
  with_server(() => {
    Morning { day, camera, seen_bo, of_rex, of_bo, .. } = Morning()

    // Rex can't be in a picture that was taken after one of Bo.
    reply = day.identify(of_bo, [day.rex])
    expect reply.text_at("clock") == "contradictory" and reply.int_at("conflict.size") == 2
    expect reply.text_at("conflict.0.photo") == seen_bo
      and reply.text_at("conflict.1.photo") == of_bo
    expect reply.json_at("conflict.1.animals") == json.encode([day.rex])
    expect day.staff.get("/cameras/{camera}").body == reply.body
    expect day.sorted_as(of_rex) == "doubtful contradiction"

    expect day.volunteer.delete("/photos/{of_bo}/choice").status() == 204
    expect day.staff.get("/cameras/{camera}").text_at("clock") == "narrowed"
    expect day.sorted_as(of_rex) == "automatic Rex"
  })
}

test "a correction of the log can cause a contradiction, and another can end it" {
  with_server(() => {
    Morning { day, camera, bo_visit, .. } = Morning()
    expect day.correct(bo_visit, day.bo, "11:10", "11:20").status() == 200
    expect day.staff.get("/cameras/{camera}").int_at("conflict.size") == 2
    expect day.correct(bo_visit, day.bo, "10:10", "10:20").status() == 200
    expect day.staff.get("/cameras/{camera}").int_at("conflict.size") == 0
  })
}
