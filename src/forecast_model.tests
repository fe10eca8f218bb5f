// A plain forecast, for model.tests to compare the server's with. It follows the rules in README.md
// and NOTES.md, and calls none of the server's code. Ties turn on exact times, so it reads those
// from the other routes.
import json { Json }
import server/scenarios { TestClient }

data Items<T> { items: List<T> }
Items<T: Json> is Json

data Turnaround is Json {
  id: Text,
  aircraft: Text,
  arrival: Moment,
  departure: Moment,
  status: Text,
}

data Booking is Json { person: Text, equipment: List<Text>, from: Moment, until: Moment }
data Work is Json { started_at: Moment, finished_at: Moment? }
data Hold is Json { aircraft: Text }

data Task is Json {
  turnaround: Text,
  name: Text,
  status: Text,
  certification: Text,
  prerequisites: List<Text>,
  minutes: Int?,
  booking: Booking?,
  work: Work?,
}

data Run { task: Task, start: Moment, finish: Moment }

fn Task.length(self) -> Duration { 1m * (@minutes else 15) }

fn Task.needs(self, other: Task) -> Bool {
  @turnaround == other.turnaround and @prerequisites.has(other.name)
}

fn Task.shares_with(self, other: Task) -> Bool {
  @booking is some(mine)
    and other.booking is some(theirs)
    and (mine.person == theirs.person or mine.equipment.any(item => theirs.equipment.has(item)))
}

// How soon a task could run after `runs`, or none if they don't include its prerequisites.
fn soonest(task: Task, turnaround: Turnaround, runs: [Run], now: Moment) -> Run? {
  if runs.count(run => task.needs(run.task)) < task.prerequisites.size { return none }
  var start = max(now, task.booking?.from else now)
  if turnaround.status == "planned" { start = max(start, turnaround.arrival) }
  for run in runs {
    if task.needs(run.task) or task.shares_with(run.task) { start = max(start, run.finish) }
  }

  Run { task, start, finish: start + task.length() }
}

fn runs_of(turnarounds: [Turnaround], tasks: [Task], now: Moment) -> List<Run> {
  var runs = tasks.filter_map(task => {
    Work { started_at, finished_at } = try task.work
    Run { task, start: started_at, finish: finished_at else max(started_at + task.length(), now) }
  })

  while runs.size < tasks.size {
    choices = tasks.filter(task => not runs.any(run => run.task == task)).filter_map(task => {
      soonest(
        task,
        try turnarounds.first_where(turnaround => turnaround.id == task.turnaround),
        runs,
        now,
      )
    })

    next = choices.min_by(run => (run.start, run.task.booking?.from else now))
    runs.push(next else panic("a plan has no cycles"))
  }

  runs
}

pub data Step is Json { turnaround: Text, task: Text }

fn path_of(id: Str, runs: [Run]) -> List<Step> {
  unfinished = runs
    .filter(run => run.task.status != "done")
    .sorted_by(run => (run.task.turnaround[..], run.task.name[..]))
  own = unfinished.filter(run => run.task.turnaround == id)
  var path = List<Step>()
  var next: Run? = own.first_where(run => own.all(other => other.finish <= run.finish))
  while copy next is some(run) {
    path.insert(0, Step { turnaround: run.task.turnaround, task: run.task.name })
    next = unfinished.first_where(other => {
      other.finish == run.start and (run.task.needs(other.task) or run.task.shares_with(other.task))
    })
  }

  path
}

// `expiries` is by person and certification. Everyone but `off_crew` is an active crew member.
pub data Fitness {
  expiries: Map<(Text, Text), Moment>,
  out_of_service: List<Text>,
  off_crew: Text?,
}

// `others` are the other turnarounds of the task's aircraft.
fn warnings_of(run: Run, others: [Turnaround], fitness: Fitness, now: Moment) -> List<Text> {
  task = run.task
  var warnings = List<Text>()
  if task.status == "done" { return warnings }
  if task.status == "open" { warnings.push("unclaimed") }
  if task.minutes is none { warnings.push("no_estimate") }
  if task.status == "started" and run.start + task.length() < now { warnings.push("overdue") }
  booking = task.booking else return warnings
  if booking.until < run.finish { warnings.push("outside_booking") }
  is_short = fitness.off_crew == booking.person
    or booking.equipment.any(item => fitness.out_of_service.has(item))
  is_certified = fitness.expiries.get((booking.person, task.certification)) is some(expiry)
    and run.start < expiry
  has_aircraft = others.all(other => {
    other.status == "planned" or (run.start > other.departure and run.start > now)
  })

  if task.status == "claimed" and (is_short or not is_certified or not has_aircraft) {
    warnings.push("cannot_start")
  }

  if task.status == "started" and is_short { warnings.push("interrupted") }
  warnings
}

pub data Line is Json {
  name: Text,
  status: Text,
  start: Moment,
  finish: Moment,
  warnings: List<Text>,
}

pub data Forecast is Json {
  turnaround: Text,
  as_of: Moment,
  ready_at: Moment?,
  late_minutes: Int,
  outlook: Text,
  tasks: List<Line> = [],
  critical_path: List<Step> = [],
}

data Airport {
  turnarounds: List<Turnaround>,
  tasks: List<Task>,
  holds: List<Hold>,
  fitness: Fitness,
}

fn Airport.forecast(self, turnaround: Turnaround, now: Moment) -> Forecast {
  runs = runs_of(@turnarounds, @tasks, now)
  others = @turnarounds.filter(
    other => other.aircraft == turnaround.aircraft and other.id != turnaround.id
  )
  tasks = runs
    .filter(run => run.task.turnaround == turnaround.id)
    .map(run => Line {
      name: run.task.name,
      status: run.task.status,
      start: run.start,
      finish: run.finish,
      warnings: warnings_of(run, others, @fitness, now),
    })
    .sorted_by(line => (line.start, line.name[..]))

  var late_minutes = 0
  while tasks.any(line => line.finish > turnaround.departure + 1m * late_minutes) {
    late_minutes += 1
  }

  outlook = if @holds.any(hold => hold.aircraft == turnaround.aircraft) {
    "held"
  } else if late_minutes > 0 {
    "late"
  } else if tasks.is_empty() or tasks.any(line => line.warnings.size > 0) {
    "at_risk"
  } else {
    "on_time"
  }

  ready_at = tasks.map(line => line.finish).max()
  critical_path = path_of(turnaround.id, runs)
  Forecast {
    turnaround: turnaround.id,
    as_of: now,
    ready_at,
    late_minutes,
    outlook,
    tasks,
    critical_path,
  }
}

fn items_at<T: Json + Owned>(client: TestClient, path: Str) -> List<T> {
  json.decode<Items<T>>(client.get("{path}?limit=200").body).items
}

// Checks both routes, given the paths of the open turnarounds. Returns the forecast of each.
pub fn check_forecasts(client: TestClient, paths: [Text], fitness: Fitness) -> List<Forecast> {
  turnarounds = paths
    .map(path => json.decode<Turnaround>(client.get(path).body))
    .sorted_by(turnaround => (turnaround.departure, turnaround.id[..]))
  tasks = paths.flat_map(path => items_at<Task>(client, "{path}/tasks"))
  airport = Airport { turnarounds, tasks, holds: items_at<Hold>(client, "/holds"), fitness }
  listed = items_at<Forecast>(client, "/forecasts")
  expect listed.size == turnarounds.size

  var seen = List<Forecast>()
  for i, turnaround in turnarounds {
    expect listed[i]
      == Forecast { ..airport.forecast(turnaround, listed[i].as_of), tasks: [], critical_path: [] }
    shown = json.decode<Forecast>(client.get("/turnarounds/{turnaround.id}/forecast").body)
    expect shown == airport.forecast(turnaround, shown.as_of)
    seen.push(shown)
  }

  seen
}
