// The shelter's animals. Two may share a name, so everything else refers to one by its id.
import error
import json { Json }
import server/http { Created, Reply, Request, Response, SignedIn, Staff }
import server/verbs { Verbs }
import ./paging { Paging }
import ./state { database, Animal, Name }

pub fn add_routes(edit router: http.Router<Text>) {
  router.write("POST /animals", add)
  router.read("GET /animals", list)
  router.write("PUT /animals/:id", rename)
}

data AnimalForm is Json { name: Name }
data AnimalView is Json { id: Text, name: Text }
data AnimalList is Json { animals: List<AnimalView>, next: Text? }

fn add(caller: Staff<Text>, request: Request, form: AnimalForm) -> Response {
  database.write(request, caller, (state, tx) => {
    id = tx.new_id()
    state.animals.insert(id, Animal { name: form.name })
    Created(AnimalView { id, name: form.name }).respond()
  })
}

fn list(_: SignedIn<Text>, request: Request, paging: Paging) -> AnimalList {
  database.read(request, state => {
    page = state.animals.all()
      .page(paging.from, paging.limit, (id, animal) => { AnimalView { id, name: animal.name } })

    AnimalList { animals: page.items, next: page.next }
  })
}

fn rename(caller: Staff<Text>, request: Request, id: Str, form: AnimalForm) -> Response {
  database.write(request, caller, (state, _) => {
    if not state.animals.update(id, animal => { animal.name = form.name }) {
      fail error.not_found()
    }

    http.json_of(200, AnimalView { id, name: form.name })
  })
}
