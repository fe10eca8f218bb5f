// Turns the stored tasks into jobs, and has dispatch.stet work out when each will run.
import ./calendar { Resource }
import ./dispatch
import ./state { Booking, State, Task, TaskKey, Turnaround, Work }
import ./timetable { Job, Pending, Span, Timetable, Timing }

const default_minutes = 15

// It covers all open turnarounds, since they wait for each other's people and equipment.
// `positions` says which of the timetable's jobs each task is.
pub type Forecast {
  pub readonly now: Moment,
  pub readonly timetable: Timetable,
  positions: Map<TaskKey, Size>,
}

pub fn length_of(task: Task) -> Duration { 1m * (task.minutes else default_minutes) }

fn timing_of(task: Task, turnaround: Turnaround, now: Moment) -> Timing {
  length = length_of(task)
  opens = if turnaround.status is :planned { max(now, turnaround.arrival) } else { now }
  match task.progress {
    :done(work) => :done(Span { start: work.started_at, finish: work.finished_at })
    :started(_, start) => :started(Span { start, finish: max(start + length, now) })
    :claimed(Booking { from, .. }) =>
      :pending(Pending { not_before: max(opens, from), length, from })
    :open => :pending(Pending { not_before: opens, length, from: none })
  }
}

fn resources_of(task: Task) -> List<Resource> {
  match task.progress {
    :open => []
    :claimed(booking) | :started(booking, _) => calendar.resources(booking)
    :done(Work { person, equipment, .. }) =>
      [calendar.person(person)] + equipment.map(id => calendar.equipment(id))
  }
}

pub fn Forecast.new(state: State, now: Moment) -> Forecast {
  var jobs = List<Job>(), positions = Map<TaskKey, Size>()
  for (id, turnaround) in state.turnarounds.all_by(it => it.open_departure).to_list() {
    tasks = state.tasks.all().under(id).to_list()
    for at, (key, _) in tasks { positions[key] = jobs.size + at }
    for (key, task) in tasks {
      jobs.push(Job {
        task: key,
        timing: timing_of(task, turnaround, now),
        prerequisites: task.prerequisites.map(name => positions[(id, name)]),
        resources: resources_of(task),
      })
    }
  }

  Forecast { now, timetable: dispatch.plan(jobs), positions }
}

pub fn Forecast.span(self, task: TaskKey) -> Span { @timetable.span(@positions[task]) }
