// The routes that schedule turnarounds and show them.
import error
import json { Json }
import server/http { Created, Reply, Request, Response }
import server/saved_state { Tx }
import server/verbs { Verbs }
import ./access { Coordinator, Employee }
import ./history
import ./paging { Listing, listing, Wanted }
import ./registration { Registration }
import ./state { About, Action, database, Label, State, Status, Turnaround }
import ./times

pub fn add_routes(edit router: http.Router<Text>) {
  router.read("GET /turnarounds", list)
  router.read("GET /turnarounds/:id", show)
  router.read("GET /aircraft/:registration/turnarounds", list_of_aircraft)
  router.write("POST /turnarounds", add)
  router.write("PATCH /turnarounds/:id", change)
}

// Returns a turnaround that may still be changed.
pub fn find_open(state: State, id: Str) -> Turnaround {
  turnaround = error.found(state.turnarounds.get(id))
  if turnaround.status.is_closed {
    fail error.conflict("the turnaround is {turnaround.status}", code: "closed")
  }

  turnaround
}

fn is_on_ground(state: State, aircraft: Str) -> Bool {
  claim if not result {
    every id: Text {
      if state.turnarounds.row(id) is some(other) and other.status is :under_way | :cleared {
        other.aircraft != aircraft
      }
    }
  }

  state.turnarounds.find(it => it.on_ground, aircraft) is not none
}

// An aircraft has only one turnaround that's under way, so that it can't be cleared by one while
// there's work on it in another.
pub fn check_not_busy(state: State, aircraft: Str) {
  if is_on_ground(state, aircraft) {
    fail error.conflict("another turnaround of this aircraft is under way", code: "aircraft_busy")
  }
}

// Saves a turnaround, and records why.
pub fn save(
  edit state: State,
  edit tx: Tx,
  id: Str,
  turnaround: Turnaround,
  action: Action,
  detail: Str = "",
) {
  state.turnarounds.put(id, turnaround)
  about = About { aircraft: turnaround.aircraft, turnaround: id }
  history.record(edit state, edit tx, action, about, detail)
}

// Does nothing unless the turnaround is cleared.
pub fn withdraw_clearance(edit state: State, edit tx: Tx, id: Str, why: Str) {
  turnaround = state.turnarounds.get(id) else panic("a turnaround is never removed")
  if turnaround.status is :cleared {
    save(
      edit state,
      edit tx,
      id,
      Turnaround { ..turnaround, status: :under_way },
      :clearance_withdrawn,
      why,
    )
  }
}

pub data TurnaroundView is Json {
  id: Text,
  aircraft: Text,
  flight: Text,
  stand: Text,
  arrival: Moment,
  departure: Moment,
  status: Status,
}

pub fn view(id: Str, turnaround: Turnaround) -> TurnaroundView {
  Turnaround { aircraft, flight, stand, arrival, departure, status } = turnaround
  TurnaroundView { id, aircraft, flight, stand, arrival, departure, status }
}

fn summary(turnaround: Turnaround) -> Text {
  Turnaround { flight, stand, arrival, departure, .. } = turnaround
  "flight {flight} at stand {stand}, from {arrival} until {departure}"
}

data Filter is http.Query { status: Status? }

// The earliest departure comes first.
fn list(_: Employee, request: Request, filter: Filter, wanted: Wanted) -> Listing<TurnaroundView> {
  database.read(request, state => {
    if filter.status is some(status) {
      rows = state.turnarounds.all_by(it => it.status).under(status.name)
      return listing(rows.page(wanted.cursor, wanted.limit, (id, row) => view(id, row)))
    }

    rows = state.turnarounds.all_by(it => it.departure)
    listing(rows.page(wanted.cursor, wanted.limit, (id, row) => view(id, row)))
  })
}

// The last to be planned comes first.
fn list_of_aircraft(
  _: Employee,
  request: Request,
  registration: Registration,
  wanted: Wanted,
) -> Listing<TurnaroundView> {
  database.read(request, state => {
    rows = state.turnarounds.all_with_key(it => it.aircraft, registration.text).reversed()
    listing(rows.page(wanted.cursor, wanted.limit, (id, row) => view(id, row)))
  })
}

fn show(_: Employee, request: Request, id: Str) -> TurnaroundView {
  database.read(request, state => view(id, error.found(state.turnarounds.get(id))))
}

data Schedule is Json { flight: Label, stand: Label, arrival: Moment, departure: Moment }

fn scheduled(aircraft: Str, schedule: Schedule, status: Status) -> Turnaround {
  Schedule { flight, stand, arrival, departure } = schedule
  times.check_writable("arrival", arrival)
  times.check_writable("departure", departure)
  if departure <= arrival {
    fail error.with_field(error.bad_request("must be after the arrival"), "departure")
  }

  Turnaround { aircraft, flight, stand, arrival, departure, status }
}

data NewTurnaround is Json {
  aircraft: Registration,
  flight: Label,
  stand: Label,
  arrival: Moment,
  departure: Moment,
}

fn add(coordinator: Coordinator, request: Request, new: NewTurnaround) -> Response {
  NewTurnaround { aircraft, flight, stand, arrival, departure } = new
  turnaround = scheduled(aircraft.text, Schedule { flight, stand, arrival, departure }, :planned)
  database.write(request, coordinator.caller, (state, tx) => {
    id = tx.new_id()
    state.turnarounds.insert(id, turnaround)
    about = About { aircraft: turnaround.aircraft, turnaround: id }
    history.record(edit state, edit tx, :turnaround_planned, about, summary(turnaround))
    Created(view(id, turnaround)).respond()
  })
}

// The aircraft can't be changed, since that would leave its holds behind.
fn change(
  coordinator: Coordinator,
  request: Request,
  id: Str,
  patch: http.Patch<Schedule>,
) -> Response {
  database.write(request, coordinator.caller, (state, tx) => {
    Turnaround { aircraft, flight, stand, arrival, departure, status } = find_open(state, id)
    schedule = patch.applied_to(Schedule { flight, stand, arrival, departure })
    turnaround = scheduled(aircraft, schedule, status)
    save(edit state, edit tx, id, turnaround, :turnaround_changed, summary(turnaround))
    http.json_of(200, view(id, turnaround))
  })
}
