// Photo days. Each has its own log, cameras and pictures.
import json { Json }
import server/http { Created, Reply, Request, Response, Staff }
import server/verbs { Verbs }
import ./access { Volunteer }
import ./paging { Paging }
import ./state { database, Day, Name }

pub fn add_routes(edit router: http.Router<Text>) {
  router.write("POST /days", add)
  router.read("GET /days", list)
}

data NewDay is Json { name: Name }
data DayView is Json { id: Text, name: Text }
data DayList is Json { days: List<DayView>, next: Text? }

fn view(id: Str, day: Day) -> DayView { DayView { id, name: day.name } }

fn add(caller: Staff<Text>, request: Request, form: NewDay) -> Response {
  database.write(request, caller, (state, tx) => {
    (id, day) = (tx.new_id(), Day { name: form.name })
    state.days.insert(id, day)
    Created(view(id, day)).respond()
  })
}

// The newest day comes first.
fn list(_: Volunteer, request: Request, paging: Paging) -> DayList {
  database.read(request, state => {
    page = state.days.all().reversed().page(paging.from, paging.limit, (id, day) => view(id, day))
    DayList { days: page.items, next: page.next }
  })
}
