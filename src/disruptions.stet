// The routes for a turnaround that's delayed or canceled, which also see to its claims.
import error
import json { Json }
import server/http { Request, Response }
import server/saved_state { Tx }
import server/verbs { Verbs }
import ./access { Coordinator }
import ./bookings
import ./state { Booking, database, Reason, State, Task, TaskKey, Turnaround }
import ./task_steps { must_be_finished }
import ./times
import ./turnarounds { TurnaroundView }

pub fn add_routes(edit router: http.Router<Text>) {
  router.write("POST /turnarounds/:id/delay", delay)
  router.write("POST /turnarounds/:id/cancellation", cancel)
}

type Minutes = Int where 1 <= it <= 525_600
data Delay is Json { minutes: Minutes, reason: Reason }

// `why` is the code that a claim for the later time would have been refused with.
data LostClaim { task: Text, person: Text, why: Text }
data Delayed is Json { turnaround: TurnaroundView, moved: List<Text>, released: List<LostClaim> }

// Returns why the task can't be booked that much later, or none if it now is.
fn book_later(
  edit state: State,
  key: TaskKey,
  task: Task,
  was: Booking,
  by: Duration,
  now: Moment,
) -> Text? {
  (from, until) = (max(was.from + by, now), was.until + by)
  if until <= from or not times.is_writable(until) { return "bad_time" }
  _ = bookings.book(edit state, key, task, Booking { ..was, from, until }) catch e {
    return e.code.utf8_lossy()
  }

  none
}

// Moves the claims of tasks that haven't started, and releases those that can't move. Another
// turnaround's bookings are never displaced.
fn move_claims(
  edit state: State,
  edit tx: Tx,
  id: Str,
  by: Duration,
) -> (List<Text>, List<LostClaim>) {
  // The latest moves first, so that none runs into one that has yet to move.
  claims = state.tasks.all().under(id).to_list().filter_map(((key, task)) => {
    if task.progress is :claimed(booking) { (booking.from, key) } else { none }
  })

  var moved = List<Text>(), released = List<LostClaim>()
  for (_, key) in reverse claims.sorted() {
    // Without this, the proof of the rule about equipment takes too long a search.
    invariant identical(state.equipment, (old state).equipment) and every other: TaskKey {
      if state.tasks.row(other) is some(row) and row != (old state).tasks.row(other) {
        row.progress is :open
          or (row.progress is :claimed(later)
            and every item in later.equipment { state.equipment.row(item)?.is_in_service == true })
      }
    }

    task = state.tasks.get(key) else panic("it has just been listed")
    :claimed(booking) = task.progress else panic("it was claimed, and is listed once")
    unbooked = bookings.unbook(edit state, key, task)
    if book_later(edit state, key, unbooked, booking, by, tx.now) is some(why) {
      task_steps.record(edit state, edit tx, key, task, :claim_released, "by a delay: {why}")
      released.push(LostClaim { task: key.1, person: booking.person, why })
    } else {
      task_steps.record(edit state, edit tx, key, task, :claim_changed, "delayed by {by}")
      moved.push(key.1)
    }
  }

  (moved.reversed(), released.reversed())
}

// The arrival moves too, unless work has started.
fn delay(coordinator: Coordinator, request: Request, id: Str, new: Delay) -> Response {
  by = 1m * new.minutes
  database.write(request, coordinator.caller, (state, tx) => {
    var turnaround = turnarounds.find_open(state, id)
    if turnaround.status is :planned { turnaround.arrival += by }
    turnaround.departure += by
    if not times.is_writable(turnaround.departure) {
      fail error.with_field(error.bad_request("would pass the year 9999"), "minutes")
    }

    turnarounds.save(
      edit state,
      edit tx,
      id,
      turnaround,
      :turnaround_delayed,
      "by {by}: {new.reason}",
    )
    (moved, released) = move_claims(edit state, edit tx, id, by)
    http.json_of(200, Delayed { turnaround: turnarounds.view(id, turnaround), moved, released })
  })
}

spec fn is_settled(task: Task) -> Bool {
  task.progress is :done(_) or (task.progress is :open and task.starts is :not_yet)
}

// Whoever is at work on a task's only start can still take it back, so that refusal doesn't say
// that the work has to be finished. A start that's uncounted is taken to be the only one.
fn half_done(task: Task) -> error.Error {
  if task.progress is :started(_, _) and task.starts is :once(_) | :uncounted {
    error.conflict("a task is being worked on", code: "task_started")
  } else {
    must_be_finished()
  }
}

// Fails if a task is half done, since the aircraft's next turnaround could be cleared without it.
fn release_claims(edit state: State, edit tx: Tx, id: Str) {
  claim if succeeds {
    every name: Text {
      if state.tasks.row((id, name)) is some(task) { is_settled(task) }
    }
  }

  keys = state.tasks.all().under(id).keys()
  for at, key in keys {
    invariant state.history.count_in(:all) >= (old state).history.count_in(:all)
    invariant every other: TaskKey {
      if state.tasks.row(other) is some(row) and other.0 == id {
        is_settled(row) or keys[at..].has(other)
      }
    }

    task = state.tasks.get(key) else panic("it has just been listed")
    if task.has_begun() and task.progress is not :done(_) { fail half_done(task) }
    if task.progress is :claimed(_) {
      bookings.release(edit state, edit tx, key, task, "the turnaround was canceled")
    }
  }
}

data Cancellation is Json { reason: Reason }

// The aircraft's holds stay open.
fn cancel(coordinator: Coordinator, request: Request, id: Str, new: Cancellation) -> Response {
  database.write(request, coordinator.caller, (state, tx) => {
    canceled = Turnaround { ..turnarounds.find_open(state, id), status: :canceled }
    release_claims(edit state, edit tx, id)
    turnarounds.save(edit state, edit tx, id, canceled, :turnaround_canceled, new.reason)
    http.json_of(200, turnarounds.view(id, canceled))
  })
}
