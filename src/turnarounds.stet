// The routes that schedule turnarounds and show them.
import error
import json { Json }
import server/http { Created, Reply, Request, Response }
import server/saved_state { Tx }
import server/verbs { Verbs }
import ./access { Coordinator, Employee }
import ./history
import ./paging { Listing, listing, Wanted }
import ./registration { Registration }
import ./state { About, Action, database, Label, State, Status, Turnaround }
import ./times

pub fn add_routes(edit router: http.Router<Text>) {
  router.read("GET /turnarounds", list)
  router.read("GET /turnarounds/:id", show)
  router.read("GET /aircraft/:registration/turnarounds", list_of_aircraft)
  router.write("POST /turnarounds", add)
  router.write("PATCH /turnarounds/:id", change)
}

// Returns a turnaround that may still be changed.
pub fn find_open(state: State, id: Str) -> Turnaround {
  turnaround = error.found(state.turnarounds.get(id))
  if turnaround.status.is_closed {
    fail error.conflict("the turnaround is {turnaround.status}", code: "closed")
  }

  turnaround
}

// Returns an aircraft's turnaround that's under way or cleared, with its id.
pub fn on_ground(state: State, aircraft: Str) -> (Text, Turnaround)? {
  claim if result is some((id, found)) {
    state.turnarounds.row(id) == found
      and found.aircraft == aircraft
      and found.status is :under_way | :cleared
  }

  claim every id: Text {
    if state.turnarounds.row(id) is some(other)
        and other.status is :under_way | :cleared
        and other.aircraft == aircraft {
      result?.0 == id
    }
  }

  state.turnarounds.find(it => it.on_ground, aircraft)
}

// An aircraft has only one turnaround that's under way, so that it can't be cleared by one while
// there's work on it in another.
pub fn check_not_busy(state: State, aircraft: Str) {
  if on_ground(state, aircraft) is not none {
    fail error.conflict("another turnaround of this aircraft is under way", code: "aircraft_busy")
  }
}

// Adds an event to the history of a turnaround, and of its aircraft.
fn record(edit state: State, edit tx: Tx, id: Str, aircraft: Str, action: Action, detail: Str) {
  history.record(edit state, edit tx, action, About { aircraft, turnaround: id }, detail)
}

// Saves a turnaround, and records why.
pub fn save(
  edit state: State,
  edit tx: Tx,
  id: Str,
  turnaround: Turnaround,
  action: Action,
  detail: Str = "",
) {
  state.turnarounds.put(id, turnaround)
  record(edit state, edit tx, id, turnaround.aircraft, action, detail)
}

// Does nothing unless the turnaround is cleared.
pub fn withdraw_clearance(edit state: State, edit tx: Tx, id: Str, why: Str) {
  turnaround = state.turnarounds.get(id) else panic("a turnaround is never removed")
  if turnaround.status is :cleared {
    save(
      edit state,
      edit tx,
      id,
      Turnaround { ..turnaround, status: :under_way },
      :clearance_withdrawn,
      why,
    )
  }
}

pub data TurnaroundView is Json {
  id: Text,
  aircraft: Text,
  flight: Text,
  stand: Text,
  arrival: Moment,
  departure: Moment,
  status: Status,
}

pub fn view(id: Str, turnaround: Turnaround) -> TurnaroundView {
  Turnaround { aircraft, flight, stand, arrival, departure, status } = turnaround
  TurnaroundView { id, aircraft, flight, stand, arrival, departure, status }
}

fn summary(turnaround: Turnaround) -> Text {
  Turnaround { flight, stand, arrival, departure, .. } = turnaround
  "flight {flight} at stand {stand}, from {arrival} until {departure}"
}

data Filter is http.Query { status: Status? }

// The earliest departure comes first.
fn list(_: Employee, request: Request, filter: Filter, wanted: Wanted) -> Listing<TurnaroundView> {
  database.read(request, state => {
    if filter.status is some(status) {
      rows = state.turnarounds.all_by(it => it.status).under(status.name)
      return listing(rows.page(wanted.cursor, wanted.limit, (id, row) => view(id, row)))
    }

    rows = state.turnarounds.all_by(it => it.departure)
    listing(rows.page(wanted.cursor, wanted.limit, (id, row) => view(id, row)))
  })
}

// The last to be planned comes first.
fn list_of_aircraft(
  _: Employee,
  request: Request,
  registration: Registration,
  wanted: Wanted,
) -> Listing<TurnaroundView> {
  database.read(request, state => {
    rows = state.turnarounds.all_with_key(it => it.aircraft, registration.text).reversed()
    listing(rows.page(wanted.cursor, wanted.limit, (id, row) => view(id, row)))
  })
}

fn show(_: Employee, request: Request, id: Str) -> TurnaroundView {
  database.read(request, state => view(id, error.found(state.turnarounds.get(id))))
}

data Schedule is Json {
  aircraft: Registration,
  flight: Label,
  stand: Label,
  arrival: Moment,
  departure: Moment,
}

fn schedule_of(turnaround: Turnaround) -> Schedule {
  Turnaround { flight, stand, arrival, departure, .. } = turnaround
  aircraft = Registration.read(turnaround.aircraft) else panic("it was saved from a Registration")
  Schedule { aircraft, flight, stand, arrival, departure }
}

fn scheduled(schedule: Schedule, status: Status) -> Turnaround {
  Schedule { aircraft, flight, stand, arrival, departure } = schedule
  times.check_writable("arrival", arrival)
  times.check_writable("departure", departure)
  if departure <= arrival {
    fail error.with_field(error.bad_request("must be after the arrival"), "departure")
  }

  Turnaround { aircraft: aircraft.text, flight, stand, arrival, departure, status }
}

fn add(coordinator: Coordinator, request: Request, new: Schedule) -> Response {
  turnaround = scheduled(new, :planned)
  database.write(request, coordinator.caller, (state, tx) => {
    id = tx.new_id()
    state.turnarounds.insert(id, turnaround)
    record(edit state, edit tx, id, turnaround.aircraft, :turnaround_planned, summary(turnaround))
    Created(view(id, turnaround)).respond()
  })
}

fn is_held(state: State, aircraft: Str) -> Bool {
  state.holds.count_by(it => it.open_on, aircraft) > 0
}

// Once work has begun, a hold on the wrong registration may be about the aircraft that's really at
// the stand. Only its issuer can say, so the turnaround can't leave it behind.
fn check_correction(state: State, was: Turnaround, aircraft: Str) {
  if was.status is :planned { return }
  if is_held(state, was.aircraft) {
    fail error.conflict(
      "work has begun, so the present aircraft's holds have to be released first",
      code: "aircraft_held",
    )
  }

  check_not_busy(state, aircraft)
}

// Saves a turnaround that has another aircraft than it had, and maybe other changes too.
fn save_correction(edit state: State, edit tx: Tx, id: Str, was: Turnaround, new: Turnaround) {
  state.turnarounds.put(id, new)
  about = About { aircraft: new.aircraft, former_aircraft: was.aircraft, turnaround: id }
  detail = "from {was.aircraft} to {new.aircraft}"
  history.record(edit state, edit tx, :aircraft_changed, about, detail)
  if new != (Turnaround { ..was, aircraft: new.aircraft }) {
    record(edit state, edit tx, id, new.aircraft, :turnaround_changed, summary(new))
  }

  if is_held(state, new.aircraft) {
    withdraw_clearance(edit state, edit tx, id, "the new aircraft has an open hold")
  }
}

fn change(
  coordinator: Coordinator,
  request: Request,
  id: Str,
  patch: http.Patch<Schedule>,
) -> Response {
  database.write(request, coordinator.caller, (state, tx) => {
    was = find_open(state, id)
    new = scheduled(patch.applied_to(schedule_of(was)), was.status)
    if new.aircraft == was.aircraft {
      save(edit state, edit tx, id, new, :turnaround_changed, summary(new))
    } else {
      check_correction(state, was, new.aircraft)
      save_correction(edit state, edit tx, id, was, new)
    }

    http.json_of(200, view(id, find_open(state, id)))  // It may have lost its clearance.
  })
}
