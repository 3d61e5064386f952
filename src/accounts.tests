import server/scenarios { anonymous }
import ./scenes { PhotoDay, add_account, animals_form, created_id, person, with_server }

with scenarios

test "only staff add accounts, and never above their own role" {
  with_server(() => {
    sam = person("sam", "staff")
    expect add_account(sam, "vera", "volunteer").status() == 201
    expect add_account(sam, "vera", "site").status() == 409
    expect add_account(sam, "eve", "admin").status() == 403
    expect add_account(scenes.log_in("vera"), "eve", "site").status() == 403
    expect add_account(anonymous(), "eve", "site").status() == 401
    expect sam.get("/accounts").int_at("accounts.size") == 3
  })
}

test "someone who is removed loses access at once, and staff can't remove each other" {
  with_server(() => {
    sam = person("sam", "staff")
    sue_id = created_id(add_account(sam, "sue", "staff"))
    sue = scenes.log_in("sue")
    expect sam.delete("/accounts/{sue_id}").status() == 403
    expect sue.get("/accounts").status() == 200
    expect scenes.log_in("admin").delete("/accounts/{sue_id}").status() == 204
    expect sue.get("/accounts").status() == 401
  })
}

fn account_path(name: Str) -> Text {
  listed = scenes.log_in("admin").get("/accounts")
  for i in 0..listed.int_at("accounts.size") {
    if listed.text_at("accounts.{i}.name") == name {
      return "/accounts/{listed.text_at("accounts.{i}.id")}"
    }
  }

  panic("there's no such account")
}

test "the owner removes an admin who has left, whose reviews stay" {
  with_server(() => {
    (day, owner) = (PhotoDay(), scenes.log_in("admin"))
    (ada, abe) = (person("ada", "admin"), person("abe", "admin"))
    photo = created_id(day.upload(day.add_camera("Canon"), "10:00"))
    expect abe.put("/photos/{photo}/review", animals_form([day.rex])).status() == 204

    expect ada.delete(account_path("abe")).status() == 403
    expect ada.delete(account_path("admin")).status() == 403
    expect owner.delete(account_path("abe")).status() == 204
    expect abe.get("/accounts").status() == 401
    expect anonymous().post("/login", `{"name":"abe","password":"abe password"}`).status() == 401
    expect day.sorted_as(photo) == "reviewed Rex"

    login = anonymous().post("/login", `{"name":"admin","password":"admin password"}`)
    expect login.text_at("role") == "owner"
    expect add_account(owner, "otto", "owner").status() == 403
  })
}

test "a new password replaces the one that staff chose" {
  with_server(() => {
    change = `{"old_password":"vera password","new_password":"only I know this"}`
    expect person("vera", "volunteer").put("/me/password", change).status() == 200
    expect anonymous().post("/login", `{"name":"vera","password":"vera password"}`).status() == 401
    login = anonymous().post("/login", `{"name":"vera","password":"only I know this"}`)
    expect login.text_at("role") == "volunteer"
  })
}
