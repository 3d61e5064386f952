import server/scenarios { anonymous }
import ./scenes { created_id, log_in, named, with_server }

with scenarios

test "two animals may share a name, but each needs one" {
  with_server(() => {
    owner = log_in("owner")
    first = created_id(owner.post("/animals", named("Rex")))
    expect created_id(owner.post("/animals", named("Rex"))) != first
    expect owner.post("/animals", named(" ")).status() == 400
    expect anonymous().post("/animals", named("Rex")).status() == 401
  })
}

test "staff rename an animal, and the site lists them in pages" {
  with_server(() => {
    (owner, site) = (log_in("owner"), scenes.person("site", "site"))
    rex = created_id(owner.post("/animals", named("Rx")))
    expect site.put("/animals/{rex}", named("Rex")).status() == 403
    expect owner.put("/animals/{rex}", named("Rex")).status() == 200
    expect owner.put("/animals/nobody", named("Rex")).status() == 404
    _ = created_id(owner.post("/animals", named("Bo")))

    first = site.get("/animals?limit=1")
    second = site.get("/animals?limit=1&from={first.text_at("next")}")
    expect [first, second].map(page => page.text_at("animals.0.name")).sorted() == ["Bo", "Rex"]
    expect not second.body.contains("next")
  })
}
