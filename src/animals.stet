// The shelter's animals. Two may share a name, so everything else refers to one by its id.
import json { Json }
import server/http { Created, Reply, Request, Response, Staff }
import server/verbs { Verbs }
import ./state { database, Animal, Name }

pub fn add_routes(edit router: http.Router<Text>) { router.write("POST /animals", add) }

data AnimalForm is Json { name: Name }
data AnimalView is Json { id: Text, name: Text }

fn add(caller: Staff<Text>, request: Request, form: AnimalForm) -> Response {
  database.write(request, caller, (state, tx) => {
    id = tx.new_id()
    state.animals.insert(id, Animal { name: form.name })
    Created(AnimalView { id, name: form.name }).respond()
  })
}
