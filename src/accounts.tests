import tasks
import server/scenarios { TestClient, anonymous, as_user, kill, start, wait }
import ./scenes { PhotoDay, add_account, animals_form, created_id, person, with_server }

with scenarios

test "only staff add accounts, and never above their own role" {
  with_server(() => {
    sam = person("sam", "staff")
    expect add_account(sam, "vera", "volunteer").status() == 201
    expect add_account(sam, "vera", "site").status() == 409
    expect add_account(sam, "eve", "admin").status() == 403
    expect add_account(scenes.log_in("vera"), "eve", "site").status() == 403
    expect add_account(anonymous(), "eve", "site").status() == 401
    expect sam.get("/accounts").int_at("accounts.size") == 3
  })
}

test "someone who is removed loses access at once, and staff can't remove each other" {
  with_server(() => {
    sam = person("sam", "staff")
    sue_id = created_id(add_account(sam, "sue", "staff"))
    sue = scenes.log_in("sue")
    expect sam.delete("/accounts/{sue_id}").status() == 403
    expect sue.get("/accounts").status() == 200
    expect scenes.log_in("owner").delete("/accounts/{sue_id}").status() == 204
    expect sue.get("/accounts").status() == 401
  })
}

fn account_path(name: Str) -> Text {
  listed = scenes.log_in("owner").get("/accounts")
  for i in 0..listed.int_at("accounts.size") {
    if listed.text_at("accounts.{i}.name") == name {
      return "/accounts/{listed.text_at("accounts.{i}.id")}"
    }
  }

  panic("there's no such account")
}

test "the owner removes an admin who has left, whose reviews stay" {
  with_server(() => {
    (day, owner) = (PhotoDay(), scenes.log_in("owner"))
    (ada, abe) = (person("ada", "admin"), person("abe", "admin"))
    photo = created_id(day.upload(day.add_camera("Canon"), "10:00"))
    expect abe.put("/photos/{photo}/review", animals_form([day.rex])).status() == 204

    expect ada.delete(account_path("abe")).status() == 403
    expect ada.delete(account_path("owner")).status() == 403
    expect owner.delete(account_path("abe")).status() == 204
    expect abe.get("/accounts").status() == 401
    expect anonymous().post("/login", `{"name":"abe","password":"abe password"}`).status() == 401
    expect day.sorted_as(photo) == "reviewed Rex"

    login = anonymous().post("/login", `{"name":"owner","password":"owner password"}`)
    expect login.text_at("role") == "owner"
    for by in [owner, ada] { expect add_account(by, "otto", "owner").status() == 403 }
    expect owner.get("/accounts").int_at("accounts.size") == 4
  })
}

// This and the next go through `Role.all`, so they cover any role that's added later.
test "whatever account a request can add, the first account can remove" {
  with_server(() => {
    first = scenes.log_in("owner")
    for role in Role.all {
      reply = add_account(first, "new-{role.name}", role.name)
      if reply.status() == 403 { continue }
      expect first.delete("/accounts/{created_id(reply)}").status() == 204
    }
  })
}

// The highest role is only had by starting the server with a new name.
fn account_with(role: Role, name: Str) -> TestClient {
  if role != Role.all.last() { return person(name, role.name) }
  kill()
  start(["ADMIN_NAME={name}", "ADMIN_PASSWORD={name} password"])
  scenes.log_in(name)
}

test "only staff of a higher role remove an account, which then loses its access" {
  (role, target_role) = (each(Role.all), each(Role.all))
  with_server(() => {
    (remover, target) = (account_with(role, "remy"), account_with(target_role, "tara"))
    expect remover.delete(account_path("remy")).status() == 403

    may_remove = Int(role) >= Int(Role.staff) and Int(role) > Int(target_role)
    expect remover.delete(account_path("tara")).status() == if may_remove { 204 } else { 403 }
    expect target.get("/animals").status() == if may_remove { 401 } else { 200 }
  })
}

test "a new owner neither removes nor demotes the first" {
  with_server(() => {
    expect account_with(:owner, "otto").delete(account_path("owner")).status() == 403
    login = anonymous().post("/login", `{"name":"owner","password":"owner password"}`)
    expect login.text_at("role") == "owner"
  })
}

test "an admin who adds an account while being removed either gets it listed, or adds none" {
  with_server(() => {
    (owner, abe) = (scenes.log_in("owner"), person("abe", "admin"))
    path = account_path("abe")
    (added, (removed, listed)) = simulate(only: [], () => {
      tasks.all(
        () => add_account(abe, "spare", "admin").status(),
        () => (owner.delete(path).status(), owner.get("/accounts").contains("spare")),
      )
    })

    expect removed == 204 and added == if listed { 201 } else { 401 }
    expect owner.get("/accounts").contains("spare") == listed
  })
}

test "a new password replaces the one that staff chose" {
  with_server(() => {
    change = `{"old_password":"vera password","new_password":"only I know this"}`
    vera = person("vera", "volunteer")
    elsewhere = scenes.log_in("vera")
    expect vera.put("/me/password", change).status() == 200
    expect elsewhere.get("/animals").status() == 401
    expect anonymous().post("/login", `{"name":"vera","password":"vera password"}`).status() == 401
    login = anonymous().post("/login", `{"name":"vera","password":"only I know this"}`)
    expect login.text_at("role") == "volunteer"
  })
}

fn is_signed_in(client: TestClient) -> Bool {
  status = client.get("/animals").status()
  expect status is 200 | 401
  status == 200
}

test "a token ends with a new password, with 20 later logins, or with its own logout" {
  with_server(() => {
    first = person("site", "site")
    change = `{"old_password":"site password","new_password":"only I know this"}`
    renewed = as_user("site").with_login(first.put("/me/password", change))
    expect not is_signed_in(first) and is_signed_in(renewed)

    login = `{"name":"site","password":"only I know this"}`
    later = List.filled_by(20, _ => as_user("site").with_login(anonymous().post("/login", login)))
    expect not is_signed_in(renewed) and later.all(client => is_signed_in(client))

    expect later[0].post("/logout", "").status() == 204
    expect not is_signed_in(later[0]) and is_signed_in(later[1])
  })
}

test "a token ends 30 days after its login, even if it's in use" {
  with_server(() => {
    site = person("site", "site")
    wait(30 * 24h - 1m)
    expect is_signed_in(site)
    wait(2m)
    expect not is_signed_in(site)
  })
}
