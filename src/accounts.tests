import server/scenarios { anonymous }
import ./scenes { add_account, created_id, person, with_server }

with scenarios

test "only staff add accounts, and never above their own role" {
  with_server(() => {
    sam = person("sam", "staff")
    expect add_account(sam, "vera", "volunteer").status() == 201
    expect add_account(sam, "vera", "site").status() == 409
    expect add_account(sam, "eve", "admin").status() == 403
    expect add_account(scenes.log_in("vera"), "eve", "site").status() == 403
    expect add_account(anonymous(), "eve", "site").status() == 401
    expect sam.get("/accounts").int_at("accounts.size") == 3
  })
}

test "someone who is removed loses access at once, and staff can't remove each other" {
  with_server(() => {
    sam = person("sam", "staff")
    sue_id = created_id(add_account(sam, "sue", "staff"))
    sue = scenes.log_in("sue")
    expect sam.delete("/accounts/{sue_id}").status() == 403
    expect sue.get("/accounts").status() == 200
    expect scenes.log_in("admin").delete("/accounts/{sue_id}").status() == 204
    expect sue.get("/accounts").status() == 401
  })
}

test "a new password replaces the one that staff chose" {
  with_server(() => {
    change = `{"old_password":"vera password","new_password":"only I know this"}`
    expect person("vera", "volunteer").put("/me/password", change).status() == 200
    expect anonymous().post("/login", `{"name":"vera","password":"vera password"}`).status() == 401
    login = anonymous().post("/login", `{"name":"vera","password":"only I know this"}`)
    expect login.text_at("role") == "volunteer"
  })
}
