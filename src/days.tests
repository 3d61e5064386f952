import server/scenarios
import ./scenes { created_id, log_in, named, person, with_server }

with scenarios

test "staff start a day, and volunteers see the newest first" {
  with_server(() => {
    (admin, vera) = (log_in("admin"), person("vera", "volunteer"))
    for name in ["Spring", "Summer"] { _ = created_id(admin.post("/days", named(name))) }
    expect vera.post("/days", named("Fall")).status() == 403
    expect vera.get("/days").text_at("days.0.name") == "Summer"
    expect person("site", "site").get("/days").status() == 403
  })
}
