import server/scenarios
import ./scenes { PhotoDay, created_id, log_in, margin_form, named, person, with_server }

with scenarios

test "staff start a day, and volunteers see the newest first" {
  with_server(() => {
    (owner, vera) = (log_in("owner"), person("vera", "volunteer"))
    for name in ["Spring", "Summer"] { _ = created_id(owner.post("/days", named(name))) }
    expect vera.post("/days", named("Fall")).status() == 403
    expect vera.get("/days").text_at("days.0.name") == "Summer"
    expect person("site", "site").get("/days").status() == 403
  })
}

test "a day's margin starts at 0, and is shown wherever the day is" {
  with_server(() => {
    day = PhotoDay()
    day.set_margin(600_000)
    expect day.staff.post("/days", named("Summer")).int_at("margin_ms") == 0

    listed = day.volunteer.get("/days")
    expect listed.int_at("days.0.margin_ms") == 0 and listed.int_at("days.1.margin_ms") == 600_000
    expect day.volunteer.get("/days/{day.id}").int_at("margin_ms") == 600_000
    expect day.publish().int_at("margin_ms") == 600_000
    expect day.staff.delete("/days/{day.id}/publication").int_at("margin_ms") == 600_000
  })
}

test "only staff set a day's margin, to a whole number of milliseconds up to ten minutes" {
  with_server(() => {
    day = PhotoDay()
    day.set_margin(5)
    path = "/days/{day.id}/margin"
    for margin in ["-1", "600001", "1.5", `"7"`, "null"] {
      expect day.staff.put(path, `{"margin_ms":N}`.replace("N", margin)).status() == 400
    }

    expect day.staff.put(path, `{}`).status() == 400
    expect day.volunteer.put(path, margin_form(7)).status() == 403
    expect day.staff.put("/days/never/margin", margin_form(7)).status() == 404
    expect day.staff.get("/days/{day.id}").int_at("margin_ms") == 5
  })
}
