// The routes for hazard holds. A hold is on an aircraft and not on a turnaround, so that planning a
// new turnaround isn't a way round it.
import error
import json { Json }
import server/http { Created, Reply, Request, Response }
import server/saved_state { Tx }
import server/verbs { Verbs }
import ./access { Employee }
import ./history
import ./paging { Listing, listing, Wanted }
import ./registration { Registration }
import ./state { About, Action, database, Hold, Reason, State }
import ./turnarounds

// Open holds by one person on one aircraft. Refusing more is safe, since it's held already.
const max_holds = 100

// Holds placed by one person in 24 hours. Each stays in memory, so without this one person could
// leave no room for anyone else's. It's enough to hold a large airport's aircraft several times.
const max_holds_a_day = 2000

pub fn add_routes(edit router: http.Router<Text>) {
  router.read("GET /holds", list_open)
  router.read("GET /holds/:id", show)
  router.read("GET /aircraft/:registration/holds", list_of_aircraft)
  router.write("POST /aircraft/:registration/holds", place)
  router.write("POST /holds/:id/release", release)
}

// A registration that's mistyped shows as having no `open_turnarounds`.
data HoldView is Json {
  id: Text,
  aircraft: Text,
  issuer: Text,
  reason: Text,
  placed_at: Moment,
  released_at: Moment?,
  open_turnarounds: Int,
}

fn view(state: State, id: Str, hold: Hold) -> HoldView {
  Hold { aircraft, issuer, reason, placed_at, released_at } = hold
  open_turnarounds = state.turnarounds.count_by(it => it.open, aircraft)
  HoldView { id, aircraft, issuer, reason, placed_at, released_at, open_turnarounds }
}

// By aircraft.
fn list_open(_: Employee, request: Request, wanted: Wanted) -> Listing<HoldView> {
  database.read(request, state => {
    rows = state.holds.all_by(it => it.open_on)
    listing(rows.page(wanted.cursor, wanted.limit, (id, hold) => view(state, id, hold)))
  })
}

// The newest comes first, and released ones are included.
fn list_of_aircraft(
  _: Employee,
  request: Request,
  registration: Registration,
  wanted: Wanted,
) -> Listing<HoldView> {
  database.read(request, state => {
    rows = state.holds.all_with_key(it => it.aircraft, registration.text).reversed()
    listing(rows.page(wanted.cursor, wanted.limit, (id, hold) => view(state, id, hold)))
  })
}

fn show(_: Employee, request: Request, id: Str) -> HoldView {
  database.read(request, state => view(state, id, error.found(state.holds.get(id))))
}

// The event is also in the history of the aircraft's turnaround, if one is under way.
fn record(edit state: State, edit tx: Tx, id: Str, hold: Hold, action: Action) {
  turnaround = turnarounds.on_ground(state, hold.aircraft)?.0
  about = About { aircraft: hold.aircraft, turnaround, hold: id }
  history.record(edit state, edit tx, action, about, hold.reason)
}

fn check_limits(state: State, issuer: Str, aircraft: Str, now: Moment) {
  if state.holds.count_by(it => it.open_by_on, (issuer, aircraft)) >= max_holds {
    fail error.conflict(
      "you already have {max_holds} open holds on this aircraft",
      code: "too_many",
    )
  }

  recent = state.holds.all_by(it => it.placed_by).under(issuer).after((issuer, now - 24h))
  if recent.count() >= max_holds_a_day {
    fail error.conflict(
      "you have placed {max_holds_a_day} holds in 24 hours, so have someone else place this one",
      code: "too_many",
    )
  }
}

data NewHold is Json { reason: Reason }

fn place(
  employee: Employee,
  request: Request,
  registration: Registration,
  new: NewHold,
) -> Response {
  aircraft = registration.text
  database.write(request, employee.caller, (state, tx) => {
    tx.allow_when_full()  // A danger has to be reported even if the server is short of room.
    check_limits(state, tx.user_id, aircraft, tx.now)

    id = tx.new_id()
    hold = Hold { aircraft, issuer: tx.user_id, reason: new.reason, placed_at: tx.now }
    state.holds.insert(id, hold)
    record(edit state, edit tx, id, hold, :hold_placed)
    if turnarounds.on_ground(state, aircraft) is some((turnaround_id, _)) {
      turnarounds.withdraw_clearance(edit state, edit tx, turnaround_id, "a hold was placed")
    }

    Created(view(state, id, hold)).respond()
  })
}

fn release(employee: Employee, request: Request, id: Str) -> Response {
  database.write(request, employee.caller, (state, tx) => {
    hold = error.found(state.holds.get(id))
    if hold.issuer != tx.user_id {
      fail error.forbidden("only the person who placed a hold can release it", code: "not_issuer")
    }

    if hold.released_at is not none {
      fail error.conflict("the hold is released", code: "released")
    }

    released = Hold { ..hold, released_at: tx.now }
    state.holds.put(id, released)
    record(edit state, edit tx, id, released, :hold_released)
    http.json_of(200, view(state, id, released))
  })
}
