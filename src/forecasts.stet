// The routes that say when each aircraft will be ready, and what threatens that.
import error
import format
import json { Json }
import semaphore
import system
import tasks as std_tasks
import server/http { Request }
import server/verbs { Verbs }
import ./access { Employee }
import ./calendar { Resource }
import ./certifications { is_certified }
import ./critical_path
import ./dispatch
import ./paging { Listing, listing, Wanted }
import ./state { Booking, database, State, Task, TaskKey, Turnaround, Work }
import ./task_views { status_of, TaskStatus }
import ./times
import ./timetable { Job, Pending, Span, Timetable, Timing }
import ./turnarounds

const default_minutes = 15

// A forecast's memory grows with all that's planned, so only a few are worked out at once.
pub locked port Turns = semaphore.Semaphore

pub fn add_routes(edit router: http.Router<Text>) {
  // Nothing limits how much is planned, so the usual limits on a request would refuse a fair one.
  // With a `time_limit`, `cpu` isn't a total, and only limits a stretch without a pause.
  router.with(http.Options { memory: system.no_limit, time_limit: forever, cpu: 60s }, group => {
    group.read("GET /forecasts", list)
    group.read("GET /turnarounds/:id/forecast", show)
  })
}

// ## Times

// It covers all open turnarounds, since they wait for each other's people and equipment.
// `positions` says which of the timetable's jobs each task is.
data Forecast { now: Moment, timetable: Timetable, positions: Map<TaskKey, Size> }

fn length_of(task: Task) -> Duration { 1m * (task.minutes else default_minutes) }

fn timing_of(task: Task, turnaround: Turnaround, now: Moment) -> Timing {
  length = length_of(task)
  opens = if turnaround.status is :planned { max(now, turnaround.arrival) } else { now }
  match task.progress {
    :done(work) => :done(Span { start: work.started_at, finish: work.finished_at })
    :started(_, start) => :started(Span { start, finish: max(start + length, now) })
    :claimed(Booking { from, .. }) =>
      :pending(Pending { not_before: max(opens, from), length, from })
    :open => :pending(Pending { not_before: opens, length, from: none })
  }
}

fn resources_of(task: Task) -> List<Resource> {
  match task.progress {
    :open => []
    :claimed(booking) | :started(booking, _) => calendar.resources(booking)
    :done(Work { person, equipment, .. }) =>
      [calendar.person(person)] + equipment.map(id => calendar.equipment(id))
  }
}

fn Forecast.new(state: State, now: Moment) -> Forecast {
  var jobs = List<Job>(), positions = Map<TaskKey, Size>()
  for (id, turnaround) in state.turnarounds.all_by(it => it.open_departure).to_list() {
    tasks = state.tasks.all().under(id).to_list()
    for at, (key, _) in tasks { positions[key] = jobs.size + at }
    for (key, task) in tasks {
      jobs.push(Job {
        task: key,
        timing: timing_of(task, turnaround, now),
        prerequisites: task.prerequisites.map(name => positions[(id, name)]),
        resources: resources_of(task),
      })
    }
  }

  Forecast { now, timetable: dispatch.plan(jobs), positions }
}

// ## Warnings

// They're shown in this order.
type Warning = unclaimed | no_estimate | overdue | outside_booking | cannot_start | interrupted
Warning is Json

fn has_crew_and_equipment(state: State, booking: Booking) -> Bool {
  is_on_crew = state.people.read(
    booking.person,
    person => person.is_active and person.role is :crew,
  ) else panic("a claimant is a stored person")

  is_on_crew and booking.equipment.all(id => {
    state.equipment.read(id, item => item.is_in_service) else panic("equipment is never removed")
  })
}

fn can_start(state: State, task: Task, booking: Booking, start: Moment) -> Bool {
  has_certification = state.people.read(
    booking.person,
    person => is_certified(person, task.certification, start),
  ) else panic("a claimant is a stored person")

  has_certification and has_crew_and_equipment(state, booking)
}

// If another turnaround has this one's aircraft, it keeps it until its departure, or now at least.
fn aircraft_taken_until(state: State, id: Str, aircraft: Str, now: Moment) -> Moment? {
  (holder_id, holder) = try turnarounds.on_ground(state, aircraft)
  if holder_id == id { none } else { max(holder.departure, now) }
}

fn warnings_of(
  state: State,
  task: Task,
  span: Span,
  taken_until: Moment?,
  now: Moment,
) -> List<Warning> {
  if task.progress is :done(_) { return [] }
  is_taken = taken_until is some(time) and span.start <= time
  Warning.all.filter(warning => match warning {
    :unclaimed => task.progress is :open
    :no_estimate => task.minutes is none
    :overdue => task.progress is :started(_, started_at) and now - started_at > length_of(task)
    :outside_booking => task.booking() is some(booking) and span.finish > booking.until
    :cannot_start => task.progress is :claimed(booking)
      and (is_taken or not can_start(state, task, booking, span.start))
    :interrupted =>
      task.progress is :started(booking, _) and not has_crew_and_equipment(state, booking)
  })
}

// Its times are the true ones, even if they're past the year 9999.
data TaskForecast { name: Text, status: TaskStatus, span: Span, warnings: List<Warning> }

// By name.
fn Forecast.tasks_of(self, state: State, id: Str, aircraft: Str) -> List<TaskForecast> {
  taken_until = aircraft_taken_until(state, id, aircraft, @now)
  state.tasks.all().under(id).to_list().map(((key, task)) => {
    span = @timetable.span(@positions[key])
    warnings = warnings_of(state, task, span, taken_until, @now)
    TaskForecast { name: key.1, status: status_of(task), span, warnings }
  })
}

// ## Replies

type Outlook = held | late | at_risk | on_time
Outlook is Json

spec fn is_held(state: State, aircraft: Str) -> Bool {
  any id: Text {
    state.holds.row(id) is some(hold) and hold.aircraft == aircraft and hold.released_at is none
  }
}

fn outlook_of(state: State, aircraft: Str, late_minutes: Int, tasks: [TaskForecast]) -> Outlook {
  claim (result is :held) == is_held(state, aircraft)

  if state.holds.count_by(it => it.open_on, aircraft) > 0 { return :held }
  if late_minutes > 0 { return :late }
  if tasks.is_empty() or tasks.any(task => not task.warnings.is_empty()) { return :at_risk }
  :on_time
}

data Summary {
  turnaround: Text,
  aircraft: Text,
  flight: Text,
  stand: Text,
  departure: Moment,
  as_of: Moment,
  ready_at: Moment?,
  late_minutes: Int,
  outlook: Outlook,
}

Summary is Json { writes_null = true }

fn summary_of(
  state: State,
  id: Str,
  turnaround: Turnaround,
  tasks: [TaskForecast],
  now: Moment,
) -> Summary {
  claim result.aircraft == turnaround.aircraft
  claim (result.outlook is :held) == is_held(state, result.aircraft)

  // An aircraft is never said to be on time if one of its tasks finishes after the departure.
  claim if result.outlook is :on_time | :at_risk {
    every task in tasks { task.span.finish <= turnaround.departure }
  }

  Turnaround { aircraft, flight, stand, departure, .. } = turnaround
  ready_at = tasks.map(task => task.span.finish).max()
  late_minutes = if ready_at is some(time) and time > departure {
    (time - departure).round_up(1m) / 1m
  } else {
    0
  }

  Summary {
    turnaround: id,
    aircraft,
    flight,
    stand,
    departure: times.shown(departure),
    as_of: now,
    ready_at: ready_at.map(time => times.shown(time)),
    late_minutes,
    outlook: outlook_of(state, aircraft, late_minutes, tasks),
  }
}

data TaskView is Json {
  name: Text,
  status: TaskStatus,
  start: Moment,
  finish: Moment,
  warnings: List<Warning>,
}

fn task_view(task: TaskForecast) -> TaskView {
  TaskForecast { name, status, span, warnings } = task
  TaskView {
    name,
    status,
    start: times.shown(span.start),
    finish: times.shown(span.finish),
    warnings,
  }
}

data Step is Json { turnaround: Text, task: Text }

data Details is Json {
  summary: format.Flat<Summary>,
  tasks: List<TaskView>,
  critical_path: List<Step>,
}

// Waits for a turn, and then gives `read` the state and the time.
fn read_in_turn<T: Copy + Owned>(
  request: Request,
  read: pure fn(State, Moment) -> T fails error.Error,
) -> T {
  semaphore.with_permit(Turns, () => {
    now = Clock.now()
    database.read(request, state => read(state, now))
  }) catch std_tasks.CancelReason(_) {
    fail error.stopped("the forecast was waiting for its turn")
  }
}

fn show(_: Employee, request: Request, id: Str) -> Details {
  read_in_turn(request, (state, now) => {
    turnaround = turnarounds.find_open(state, id)
    forecast = Forecast(state, now)
    tasks = forecast.tasks_of(state, id, turnaround.aircraft)
    path = critical_path.of_turnaround(forecast.timetable, id)
    Details {
      summary: format.Flat(summary_of(state, id, turnaround, tasks, now)),
      tasks: tasks.sorted_by(task => (task.span.start, task.name[..])).map(task => task_view(task)),
      critical_path: path.map(key => Step { turnaround: key.0, task: key.1 }),
    }
  })
}

data Filter is http.Query { outlook: Outlook? }

// By departure, and then by id.
fn list(_: Employee, request: Request, filter: Filter, wanted: Wanted) -> Listing<Summary> {
  read_in_turn(request, (state, now) => {
    forecast = Forecast(state, now)
    rows = state.turnarounds.all_by(it => it.open_departure)
    listing(rows.page<Summary>(wanted.cursor, wanted.limit, (id, turnaround) => {
      tasks = forecast.tasks_of(state, id, turnaround.aircraft)
      summary = summary_of(state, id, turnaround, tasks, now)
      if filter.outlook is none or filter.outlook == summary.outlook { summary } else { none }
    }))
  })
}
