// Tests that find every route by themselves, including any that's added later.
import server/access_test { Customer }
import server/request_search
import server/scenarios
import ./scenes { PhotoDay, created_id, log_in, named, person, visit_form, with_server }

with scenarios

// One person in each role, and a day that they've taken as far as its gallery.
fn set_up(name: Str) -> Customer {
  (staff, volunteer) = (person("{name}-staff", "staff"), person("{name}-volunteer", "volunteer"))
  site = person("{name}-site", "site")
  day = PhotoDay {
    staff,
    volunteer,
    id: created_id(staff.post("/days", named("{name}'s day"))),
    rex: created_id(staff.post("/animals", named("{name}'s Rex"))),
    bo: created_id(staff.post("/animals", named("{name}'s Bo"))),
    cy: created_id(staff.post("/animals", named("{name}'s Cy"))),
  }

  visit = created_id(day.log(day.rex, "10:00", none, margin_ms: 2_000))
  expect volunteer.put("/visits/{visit}", visit_form(day.rex, "10:00", "10:10")).status() == 200
  day.set_margin(1_000)
  camera = day.add_camera("{name}'s camera")
  (first, second) =
    (created_id(day.upload(camera, "15:00")), created_id(day.upload(camera, "15:05")))
  expect day.identify(first, [day.rex]).status() == 200
  expect day.review(second, [day.bo]).status() == 204
  _ = created_id(day.upload(camera, "16:00"))
  expect day.leave_out(["empty_yard"]) == 1
  expect day.publish().status() == 200
  expect site.get("/animals/{day.rex}/gallery/{first}").status() == 200
  expect staff.delete("/days/{day.id}/publication").status() == 200

  _ = person("{name}-spare", "site")
  change = `{"old_password":"NAME-spare password","new_password":"another password"}`
  expect log_in("{name}-spare").put("/me/password", change.replace("NAME", name)).status() == 200

  Customer {
    people: [person("{name}-admin", "admin"), staff, volunteer, site],
    refused: [
      (site, "/* except /login /logout /healthz /me/password /animals /animals/:id/gallery/*"),
      (site, "POST /animals"),
      (volunteer, "/accounts/*"),
      (volunteer, "POST PUT /animals/*"),
      (volunteer, "POST /days"),
      (volunteer, "/days/:id/leave-out"),
      (volunteer, "/days/:id/margin"),
      (volunteer, "/days/:id/publication"),
      (volunteer, "/photos/:id/review"),
      (volunteer, "DELETE /photos/:id"),
    ],
  }
}

// Everyone works for one shelter, so there are no customers to keep apart.
test "each route refuses guests, and the roles that it isn't for" {
  set_time_limit(5m)
  access_test.run(with_server, set_up, [:shared("/*")])
}

test "no sequence of requests breaks a rule, panics or gets a 500" (seed: request_search.Seed) {
  set_time_limit(5m)
  request_search.run(with_server, seed, set_up)
}
