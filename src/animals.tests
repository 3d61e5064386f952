import server/scenarios { anonymous }
import ./scenes { created_id, log_in, named, with_server }

with scenarios

test "two animals may share a name, but each needs one" {
  with_server(() => {
    admin = log_in("admin")
    first = created_id(admin.post("/animals", named("Rex")))
    expect created_id(admin.post("/animals", named("Rex"))) != first
    expect admin.post("/animals", named(" ")).status() == 400
    expect anonymous().post("/animals", named("Rex")).status() == 401
  })
}
