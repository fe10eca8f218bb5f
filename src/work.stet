// The routes by which crew report that they've started and finished a task, or take a start back.
import error
import server/http { Request, Response }
import server/saved_state { Tx }
import server/verbs { Verbs }
import ./access { Crew }
import ./bookings
import ./calendar
import ./state {
  Booking, database, Name, other_turnarounds_keep_work, Starts, State, Status, Task, TaskKey,
  Turnaround, Work,
}
import ./task_steps { find_task, must_be_finished, wrong_status }
import ./task_views { waiting_for }
import ./turnarounds

pub fn add_routes(edit router: http.Router<Text>) {
  router.write("POST /turnarounds/:id/tasks/:name/start", start)
  router.write("DELETE /turnarounds/:id/tasks/:name/start", take_back_start)
  router.write("POST /turnarounds/:id/tasks/:name/finish", finish)
}

fn check_prerequisites_done(state: State, key: TaskKey, task: Task) {
  if not waiting_for(state, key, task).is_empty() {
    fail error.conflict("a prerequisite isn't finished", code: "prerequisites_unfinished")
  }
}

// Outside its booking, a task would take time that's somebody else's to book.
fn check_within(booking: Booking, now: Moment) {
  if now < booking.from or booking.until <= now {
    fail error.conflict(
      "the task is booked from {booking.from} until {booking.until}, so change the claim first",
      code: "outside_booking",
    )
  }
}

// Saves a task as started. A turnaround gets under way with its first.
fn save_start(edit state: State, edit tx: Tx, key: TaskKey, started: Task) {
  require started.has_begun()
  claim if succeeds and (old state).blocks_only_for_work() { state.blocks_only_for_work() }

  turnaround = turnarounds.find_open(state, key.0)
  if turnaround.status is :planned {
    turnarounds.check_not_busy(state, turnaround.aircraft)
    under_way = Turnaround { ..turnaround, status: :under_way }
    turnarounds.save(edit state, edit tx, key.0, under_way, :turnaround_under_way)
  }

  state.tasks.put(key, started)
  proof other_turnarounds_keep_work(old state, state, key)
}

fn start(crew: Crew, request: Request, id: Str, name: Name) -> Response {
  key: TaskKey = (id, name)
  database.write(request, crew.caller, (state, tx) => {
    task = find_task(state, key)
    :claimed(booking) = task.progress else fail wrong_status(task)
    bookings.check_claimant(booking, tx)
    check_prerequisites_done(state, key, task)
    bookings.check_certified(state, booking.person, task, tx.now)
    check_within(booking, tx.now)
    bookings.check_in_service(state, booking.equipment)
    bookings.check_idle(state, key, booking)

    starts: Starts = if task.has_begun() { :several } else { :once(tx.user_id) }
    started = Task { ..task, progress: :started(booking, tx.now), starts }
    save_start(edit state, edit tx, key, started)
    task_steps.record(edit state, edit tx, key, task, :task_started)
    http.json_of(200, task_views.view(state, key, started))
  })
}

fn check_only_starter(task: Task, user: Str) {
  if task.progress is :done(_) { fail wrong_status(task) }
  match task.starts {
    :not_yet => fail error.conflict("the task hasn't been started", code: "not_started")
    :several | :uncounted => fail must_be_finished()
    :once(starter) => if starter != user {
      fail error.forbidden("someone else started this task", code: "not_starter")
    }
  }
}

fn has_work(state: State, id: Str) -> Bool {
  claim result == state.has_work(id)

  (key, _) = state.tasks.all().under(id).to_list().first_where(((_, task)) => task.has_begun())
    else return false
  prove state.tasks.row((id, key.1))?.has_begun() == true
  true
}

// A turnaround is planned again if that leaves it no work. Returns its status.
fn save_as_never_started(edit state: State, key: TaskKey, task: Task) -> Status {
  claim if succeeds and (old state).blocks_only_for_work() { state.blocks_only_for_work() }

  state.tasks.put(key, Task { ..task, starts: :not_yet })
  turnaround = turnarounds.find_open(state, key.0)
  status = if has_work(state, key.0) { turnaround.status } else { Status.planned }
  state.turnarounds.put(key.0, Turnaround { ..turnaround, status })
  proof other_turnarounds_keep_work(old state, state, key)
  status
}

// For a start that was a mistake. The task then counts as never started.
fn take_back_start(crew: Crew, request: Request, id: Str, name: Name) -> Response {
  key: TaskKey = (id, name)
  database.write(request, crew.caller, (state, tx) => {
    task = find_task(state, key)
    check_only_starter(task, tx.user_id)
    var left = copy task
    if task.booking()?.person == tx.user_id {
      bookings.release(edit state, edit tx, key, task, "its start was taken back")
      left.progress = :open
    }

    status = save_as_never_started(edit state, key, left)
    detail = "the turnaround is {status}"
    task_steps.record(edit state, edit tx, key, task, :start_taken_back, detail)
    http.empty(204)
  })
}

// This frees whatever is left of the booking.
fn finish(crew: Crew, request: Request, id: Str, name: Name) -> Response {
  key: TaskKey = (id, name)
  database.write(request, crew.caller, (state, tx) => {
    task = find_task(state, key)
    :started(booking, started_at) = task.progress else fail wrong_status(task)
    bookings.check_claimant(booking, tx)
    task_steps.record(edit state, edit tx, key, task, :task_finished)
    calendar.vacate(edit state.calendar, booking)

    work = Work {
      person: booking.person,
      equipment: booking.equipment,
      started_at,
      finished_at: tx.now,
    }

    done = Task { ..task, progress: :done(work) }
    state.tasks.put(key, done)
    http.json_of(200, task_views.view(state, key, done))
  })
}
