// The routes by which crew claim a task, which books them and their equipment for a span of time.
import error
import json { Json }
import server/http { Created, Reply, Request, Response }
import server/saved_state { Tx }
import server/verbs { Verbs }
import ./access { Crew, Employee }
import ./calendar { Overlap }
import ./certifications { is_certified }
import ./history
import ./state { Booking, database, Name, Names, Role, shares_anything, State, Task, TaskKey }
import ./task_steps { find_task, wrong_status }
import ./task_views { status_of }
import ./times

const max_equipment = 10

pub fn add_routes(edit router: http.Router<Text>) {
  router.write("POST /turnarounds/:id/tasks/:name/claim", claim_task)
  router.write("PATCH /turnarounds/:id/tasks/:name/claim", change_claim)
  router.write("DELETE /turnarounds/:id/tasks/:name/claim", release_claim)
}

fn reserve(edit state: State, key: TaskKey, booking: Booking) {
  calendar.reserve(edit state.calendar, key, booking) catch overlap {
    Overlap { resource, from, until } = overlap
    if resource == calendar.person(booking.person) {
      fail error.conflict("the claimant is booked from {from} until {until}", code: "person_booked")
    }

    at = booking.equipment.find_where(item => calendar.equipment(item) == resource)
      else panic("it's in the booking")
    booked = error.conflict("is booked from {from} until {until}", code: "equipment_booked")
    fail error.with_field(booked, "equipment[{at}]")
  }
}

// Takes away a task's booking, if it has one, and returns the task.
pub fn unbook(edit state: State, key: TaskKey, task: Task) -> Task {
  booking = task.booking() else return task
  calendar.vacate(edit state.calendar, booking)
  unbooked = Task { ..task, progress: :open }
  state.tasks.put(key, unbooked)
  unbooked
}

// A task that runs past its booking still has its person and its equipment.
pub fn check_idle(state: State, key: TaskKey, booking: Booking) {
  claim if succeeds {
    every other: TaskKey {
      if other != key and state.tasks.row(other)?.progress is some(:started(busy, _)) {
        not shares_anything(booking, busy)
      }
    }
  }

  if state.tasks.find(it => it.person_at_work, booking.person) is some((other, _))
      and other != key {
    fail error.conflict("the claimant hasn't finished another task", code: "person_at_work")
  }

  for at, item in booking.equipment {
    invariant every other: TaskKey {
      if other != key and state.tasks.row(other)?.progress is some(:started(busy, _)) {
        every i in 0..at { not busy.equipment.has(booking.equipment[i]) }
      }
    }

    if state.tasks.find(it => it.equipment_in_use, item) is some((other, _)) and other != key {
      in_use = error.conflict("is still in use for another task", code: "equipment_in_use")
      fail error.with_field(in_use, "equipment[{at}]")
    }
  }
}

pub fn check_claimant(booking: Booking, tx: Tx) {
  if booking.person != tx.user_id {
    fail error.forbidden("someone else has claimed this task", code: "not_claimant")
  }
}

pub fn check_certified(state: State, person_id: Str, task: Task, at: Moment) {
  person = state.people.get(person_id) else panic("a claimant is a stored person")
  if not is_certified(person, task.certification, at) {
    fail error.conflict("the claimant isn't certified for this task at {at}", code: "not_certified")
  }
}

pub fn check_in_service(state: State, equipment: [Name], except: [Name] = []) {
  claim succeeds == every id in equipment {
    except.has(id) or state.equipment.row(id)?.is_in_service == true
  }

  for at, id in equipment {
    if except.has(id) { continue }
    item = state.equipment.get(id) else {
      unknown = error.bad_request("isn't known equipment", code: "unknown_equipment")
      fail error.with_field(unknown, "equipment[{at}]")
    }

    if not item.is_in_service {
      fail error.with_field(
        error.conflict("is out of service", code: "out_of_service"),
        "equipment[{at}]",
      )
    }
  }
}

// Books an open task, and returns it. If this fails, it has changed nothing.
pub fn book(edit state: State, key: TaskKey, task: Task, booking: Booking) -> Task {
  check_certified(state, booking.person, task, booking.from)
  check_in_service(state, booking.equipment)
  reserve(edit state, key, booking)
  booked = Task { ..task, progress: :claimed(booking) }
  state.tasks.put(key, booked)
  booked
}

type EquipmentList = Names where it.size <= max_equipment, "can have at most 10 items"

// A `from` that's missing or past means now.
data Claim is Json { from: Moment?, until: Moment, equipment: EquipmentList = [] }

// Nothing is booked in the past, where it could overlap work that's finished.
fn Claim.booking(self, person: Str, now: Moment) -> Booking {
  times.check_writable("until", @until)
  from = max(@from else now, now)
  if @until <= from {
    fail error.with_field(error.bad_request("must be in the future, and after from"), "until")
  }

  Booking { person, equipment: @equipment, from, until: @until }
}

fn Claim.only_gives_up_equipment(self, held: Booking) -> Bool {
  @from == held.from and @until == held.until and @equipment.all(item => held.equipment.has(item))
}

pub fn summary(booking: Booking) -> Text { "from {booking.from} until {booking.until}" }

fn claim_task(crew: Crew, request: Request, id: Str, name: Name, wanted: Claim) -> Response {
  key: TaskKey = (id, name)
  database.write(request, crew.caller, (state, tx) => {
    task = find_task(state, key)
    if task.progress is not :open { fail wrong_status(task) }
    booking = wanted.booking(tx.user_id, tx.now)
    claimed = book(edit state, key, task, booking)
    task_steps.record(edit state, edit tx, key, claimed, :task_claimed, summary(booking))
    Created(task_views.view(state, key, claimed)).respond()
  })
}

// Books a task that hasn't started for other times or equipment, as if it were claimed afresh.
fn move_claim(edit state: State, tx: Tx, key: TaskKey, task: Task, wanted: Claim) -> Task {
  booking = wanted.booking(tx.user_id, tx.now)
  unbooked = unbook(edit state, key, task)
  book(edit state, key, unbooked, booking)
}

// Gives a started task more time, or other equipment, from now on.
fn extend(edit state: State, tx: Tx, key: TaskKey, task: Task, wanted: Claim) -> Task {
  :started(held, started_at) = task.progress else panic("only a started task is extended")
  booking = wanted.booking(tx.user_id, tx.now)
  if booking.from > tx.now { fail wrong_status(task) }
  check_in_service(state, booking.equipment, except: held.equipment)
  calendar.vacate(edit state.calendar, held)
  reserve(edit state, key, booking)
  check_idle(state, key, booking)
  extended = Task { ..task, progress: :started(booking, started_at) }
  state.tasks.put(key, extended)
  extended
}

// Leaves a late task with just `kept` of its equipment. It may be unable to book more time, so this
// takes none, and its booking's times stay as they were.
fn hand_back(edit state: State, key: TaskKey, task: Task, kept: List<Name>) -> Task {
  :started(held, started_at) = task.progress else panic("only a started task is late")
  booking = Booking { ..held, equipment: kept }
  calendar.vacate(edit state.calendar, held)
  reserve(edit state, key, booking)
  changed = Task { ..task, progress: :started(booking, started_at) }
  state.tasks.put(key, changed)
  changed
}

// The event is also in the history of any equipment that was given up.
fn record_change(edit state: State, edit tx: Tx, key: TaskKey, changed: Task, was: Booking) {
  new = changed.booking() else panic("a change leaves the task booked")
  given_up = was.equipment.filter(item => not new.equipment.has(item))
  var about = task_steps.about_task(state, key, changed), detail = summary(new)
  about.equipment += given_up
  if not given_up.is_empty() { detail += ", no longer with {given_up.join(", ")}" }
  history.record(edit state, edit tx, :claim_changed, about, detail)
}

// If the new booking is refused, the old one is kept.
fn change_claim(
  crew: Crew,
  request: Request,
  id: Str,
  name: Name,
  patch: http.Patch<Claim>,
) -> Response {
  key: TaskKey = (id, name)
  database.write(request, crew.caller, (state, tx) => {
    task = find_task(state, key)
    was = task.booking() else fail wrong_status(task)
    check_claimant(was, tx)
    wanted = patch.applied_to(Claim { from: was.from, until: was.until, equipment: was.equipment })
    changed = if task.progress is :claimed(_) {
      move_claim(edit state, tx, key, task, wanted)
    } else if was.until <= tx.now and wanted.only_gives_up_equipment(was) {
      hand_back(edit state, key, task, wanted.equipment)
    } else {
      extend(edit state, tx, key, task, wanted)
    }

    record_change(edit state, edit tx, key, changed, was)
    http.json_of(200, task_views.view(state, key, changed))
  })
}

// Puts a claimed or started task back for someone to claim.
pub fn release(edit state: State, edit tx: Tx, key: TaskKey, task: Task, reason: Str) {
  task_steps.record(edit state, edit tx, key, task, :claim_released, reason)
  _ = unbook(edit state, key, task)
}

// A coordinator may do this too, for a claimant who doesn't turn up or has to leave.
fn release_claim(employee: Employee, request: Request, id: Str, name: Name) -> Response {
  key: TaskKey = (id, name)
  database.write(request, employee.caller, (state, tx) => {
    task = find_task(state, key)
    booking = task.booking() else fail wrong_status(task)
    if tx.role != Role.coordinator.code { check_claimant(booking, tx) }
    release(edit state, edit tx, key, task, "it was {status_of(task)}")
    http.empty(204)
  })
}
