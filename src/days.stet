// Photo days. Each has its own log, cameras and pictures.
import error
import format { Flat }
import json { Json }
import server/http { Created, Reply, Request, Response, Staff }
import server/verbs { Verbs }
import ./access { Volunteer }
import ./facts
import ./paging { Paging }
import ./sorting { Sorter }
import ./state { database, Day, Name, State }
import ./yard { Margin }

pub fn add_routes(edit router: http.Router<Text>) {
  router.write("POST /days", add)
  router.read("GET /days", list)
  router.read("GET /days/:id", show)
  router.write("PUT /days/:id/margin", set_margin)
}

data NewDay is Json { name: Name }
pub data DayView is Json { id: Text, name: Text, is_published: Bool, margin_ms: Margin }
data DayList is Json { days: List<DayView>, next: Text? }

pub fn view(id: Str, day: Day) -> DayView {
  DayView { id, name: day.name, is_published: day.is_published, margin_ms: day.margin }
}

fn add(caller: Staff<Text>, request: Request, form: NewDay) -> Response {
  database.write(request, caller, (state, tx) => {
    (id, day) = (tx.new_id(), Day { name: form.name })
    state.days.insert(id, day)
    Created(view(id, day)).respond()
  })
}

// The newest day comes first.
fn list(_: Volunteer, request: Request, paging: Paging) -> DayList {
  database.read(request, state => {
    page = state.days.all().reversed().page(paging.from, paging.limit, (id, day) => view(id, day))
    DayList { days: page.items, next: page.next }
  })
}

pub data Tally { identified: Int, reviewed: Int, automatic: Int, doubtful: Int }
data Progress is Json { day: Flat<DayView>, photos: Tally }

pub fn tally(state: State, sorter: Sorter) -> Tally {
  proved require identical(sorter.state, state)
  claim (result.doubtful > 0) == facts.needs_review(state, sorter.day)

  statuses = state.photos
    .all_with_key(it => it.day, sorter.day)
    .values()
    .map(photo => sorter.assign(photo).status)
  Tally {
    identified: statuses.count(status => status is :identified),
    reviewed: statuses.count(status => status is :reviewed),
    automatic: statuses.count(status => status is :automatic),
    doubtful: statuses.count(status => status is :doubtful),
  }
}

fn show(_: Volunteer, request: Request, id: Str) -> Progress {
  database.read(request, state => {
    day = error.found(state.days.get(id))
    Progress { day: Flat(view(id, day)), photos: tally(state, Sorter(state, id)) }
  })
}

data MarginForm is Json { margin_ms: Margin }

fn set_margin(caller: Staff<Text>, request: Request, id: Str, form: MarginForm) -> Response {
  database.write(request, caller, (state, tx) => {
    if not access.is_staff(tx) { fail error.forbidden() }
    day = Day { ..error.found(state.days.get(id)), margin: form.margin_ms }
    state.days.put(id, day)
    http.json_of(200, view(id, day))
  })
}
