// What a forecast says of one turnaround: its outlook, and for its own route the tasks behind that.
import format
import json { Json }
import ./critical_path
import ./forecast_jobs { Forecast }
import ./forecast_warnings { aircraft_taken_until, Warning, warnings_of }
import ./state { State, Turnaround }
import ./task_views { status_of, TaskStatus }
import ./times
import ./timetable { Span }

// Its times are the true ones, even if they're past the year 9999.
data TaskForecast { name: Text, status: TaskStatus, span: Span, warnings: List<Warning> }

// By name.
fn tasks_of(state: State, forecast: Forecast, id: Str, aircraft: Str) -> List<TaskForecast> {
  taken_until = aircraft_taken_until(state, id, aircraft, forecast.now)
  state.tasks.all().under(id).to_list().map(((key, task)) => {
    span = forecast.span(key)
    warnings = warnings_of(state, task, span, taken_until, forecast.now)
    TaskForecast { name: key.1, status: status_of(task), span, warnings }
  })
}

pub type Outlook = held | late | at_risk | on_time
pub Outlook is Json

spec fn is_held(state: State, aircraft: Str) -> Bool {
  any id: Text {
    state.holds.row(id) is some(hold) and hold.aircraft == aircraft and hold.released_at is none
  }
}

fn outlook_of(state: State, aircraft: Str, late_minutes: Int, tasks: [TaskForecast]) -> Outlook {
  claim (result is :held) == is_held(state, aircraft)

  if state.holds.count_by(it => it.open_on, aircraft) > 0 { return :held }
  if late_minutes > 0 { return :late }
  if tasks.is_empty() or tasks.any(task => not task.warnings.is_empty()) { return :at_risk }
  :on_time
}

pub data Summary {
  turnaround: Text,
  aircraft: Text,
  flight: Text,
  stand: Text,
  departure: Moment,
  as_of: Moment,
  ready_at: Moment?,
  late_minutes: Int,
  outlook: Outlook,
}

pub Summary is Json { writes_null = true }

fn summary_of(
  state: State,
  id: Str,
  turnaround: Turnaround,
  tasks: [TaskForecast],
  now: Moment,
) -> Summary {
  claim result.aircraft == turnaround.aircraft
  claim (result.outlook is :held) == is_held(state, result.aircraft)

  // An aircraft is never said to be on time if one of its tasks finishes after the departure.
  claim if result.outlook is :on_time | :at_risk {
    every task in tasks { task.span.finish <= turnaround.departure }
  }

  Turnaround { aircraft, flight, stand, departure, .. } = turnaround
  ready_at = tasks.map(task => task.span.finish).max()
  late_minutes = if ready_at is some(time) and time > departure {
    (time - departure).round_up(1m) / 1m
  } else {
    0
  }

  Summary {
    turnaround: id,
    aircraft,
    flight,
    stand,
    departure: times.shown(departure),
    as_of: now,
    ready_at: ready_at.map(time => times.shown(time)),
    late_minutes,
    outlook: outlook_of(state, aircraft, late_minutes, tasks),
  }
}

pub fn summary(state: State, forecast: Forecast, id: Str, turnaround: Turnaround) -> Summary {
  tasks = tasks_of(state, forecast, id, turnaround.aircraft)
  summary_of(state, id, turnaround, tasks, forecast.now)
}

pub data TaskView is Json {
  name: Text,
  status: TaskStatus,
  start: Moment,
  finish: Moment,
  warnings: List<Warning>,
}

fn task_view(task: TaskForecast) -> TaskView {
  TaskForecast { name, status, span, warnings } = task
  TaskView {
    name,
    status,
    start: times.shown(span.start),
    finish: times.shown(span.finish),
    warnings,
  }
}

pub data Step is Json { turnaround: Text, task: Text }

pub data Details is Json {
  summary: format.Flat<Summary>,
  tasks: List<TaskView>,
  critical_path: List<Step>,
}

pub fn details(state: State, forecast: Forecast, id: Str, turnaround: Turnaround) -> Details {
  tasks = tasks_of(state, forecast, id, turnaround.aircraft)
  path = critical_path.of_turnaround(forecast.timetable, id)
  Details {
    summary: format.Flat(summary_of(state, id, turnaround, tasks, forecast.now)),
    tasks: tasks.sorted_by(task => (task.span.start, task.name[..])).map(task => task_view(task)),
    critical_path: path.map(key => Step { turnaround: key.0, task: key.1 }),
  }
}
