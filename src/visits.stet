// The handlers' log. A visit is one animal's stay in the yard on one day.
import error
import json { Json }
import server/http { Created, Reply, Request, Response }
import server/verbs { Verbs }
import ./access { Volunteer }
import ./state { database, State, Visit }
import ./yard { Instant, Margin, Stay }

pub fn add_routes(edit router: http.Router<Text>) {
  router.write("POST /days/:id/visits", add)
  router.read("GET /days/:id/visits", list)
  router.write("PUT /visits/:id", correct)
  router.write("DELETE /visits/:id", remove)
}

data VisitForm is Json { animal: Text, entered_at: Moment, left_at: Moment?, margin_ms: Margin? }

data VisitView is Json {
  id: Text,
  animal: Text,
  entered_at: Moment,
  left_at: Moment?,
  margin_ms: Margin?,
}

data VisitList is Json { visits: List<VisitView> }

fn view(id: Str, stay: Stay) -> VisitView {
  VisitView {
    id,
    animal: stay.animal,
    entered_at: Moment.from_ms(stay.entered),
    left_at: stay.left.map(ms => Moment.from_ms(ms)),
    margin_ms: stay.margin,
  }
}

fn instant(moment: Moment) -> Instant {
  Instant.of(moment.ms()) else fail error.bad_request("a time must be in the years 0 to 9999")
}

fn VisitForm.stay(self) -> Stay {
  entered = instant(@entered_at)
  left: Instant? = if @left_at is some(moment) { instant(moment) } else { none }
  if left is some(end) and end <= entered {
    fail error.bad_request("left_at must be after entered_at", code: "backward_visit")
  }

  Stay { animal: @animal, entered, left, margin: @margin_ms }
}

// A visit this long is taken for a typo, which would put its animal in all the later pictures.
const too_long = 12h

fn check_fits_log(state: State, id: Str, visit: Visit) {
  state.check_animal(visit.stay.animal)
  if visit.stay.left is some(left) and left - visit.stay.entered >= too_long.ms() {
    fail error.bad_request("a visit must last less than 12 hours", code: "long_visit")
  }

  for row in state.visits.all_with_key(it => it.day, visit.day) {
    if row.key() != id and row.value().stay.clashes_with(visit.stay) {
      fail error.conflict("that animal has another visit at that time", code: "overlapping_visit")
    }
  }
}

fn add(by: Volunteer, request: Request, id: Str, form: VisitForm) -> Response {
  stay = form.stay()
  database.write(request, by.caller, (state, tx) => {
    access.check_may_change_day(state, tx, id)
    (visit_id, visit) = (tx.new_id(), Visit { day: id, stay })
    check_fits_log(state, visit_id, visit)
    state.visits.insert(visit_id, visit)
    Created(view(visit_id, stay)).respond()
  })
}

fn list(_: Volunteer, request: Request, id: Str) -> VisitList {
  database.read(request, state => {
    _ = error.found(state.days.get(id))
    rows = state.visits.all_with_key(it => it.day, id).to_list()
    visits = rows.map(((visit_id, visit)) => view(visit_id, visit.stay))
    VisitList { visits: visits.sorted_by(visit => visit.entered_at) }
  })
}

// This is also how an open visit gets its end.
fn correct(by: Volunteer, request: Request, id: Str, form: VisitForm) -> Response {
  stay = form.stay()
  database.write(request, by.caller, (state, tx) => {
    visit = Visit { day: error.found(state.visits.get(id)).day, stay }
    access.check_may_change_day(state, tx, visit.day)
    check_fits_log(state, id, visit)
    state.visits.put(id, visit)
    http.json_of(200, view(id, stay))
  })
}

fn remove(by: Volunteer, request: Request, id: Str) -> Response {
  database.write(request, by.caller, (state, tx) => {
    access.check_may_change_day(state, tx, error.found(state.visits.get(id)).day)
    state.visits.remove(id)
    http.empty(204)
  })
}
