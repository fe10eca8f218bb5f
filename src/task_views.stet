// How a task, and its status, booking and work, are shown in replies.
import json { Json }
import ./state { Booking, Name, State, Task, TaskKey, Work }

pub type TaskStatus = open | claimed | started | done
pub TaskStatus is Json

pub fn status_of(task: Task) -> TaskStatus {
  match task.progress {
    :open => :open
    :claimed(_) => :claimed
    :started(_, _) => :started
    :done(_) => :done
  }
}

// The names of a task's prerequisites that aren't finished.
pub fn waiting_for(state: State, key: TaskKey, task: Task) -> List<Name> {
  task.prerequisites.filter(name => {
    prerequisite = state.tasks.get((key.0, name)) else panic("a prerequisite is never removed")
    prerequisite.progress is not :done(_)
  })
}

pub data BookingView is Json { person: Text, equipment: List<Text>, from: Moment, until: Moment }

pub fn booking_view(booking: Booking) -> BookingView {
  Booking { person, equipment, from, until } = booking
  BookingView { person, equipment, from, until }
}

pub data WorkView is Json {
  person: Text,
  equipment: List<Name>,
  started_at: Moment,
  finished_at: Moment?,
}

fn work_view(task: Task) -> WorkView? {
  match task.progress {
    :open | :claimed(_) => none
    :started(Booking { person, equipment, .. }, started_at) => WorkView {
      person,
      equipment,
      started_at,
      finished_at: none,
    }
    :done(Work { person, equipment, started_at, finished_at }) => WorkView {
      person,
      equipment,
      started_at,
      finished_at,
    }
  }
}

pub data TaskView is Json {
  turnaround: Text,
  name: Text,
  description: Text,
  certification: Text,
  prerequisites: List<Text>,
  minutes: Int?,
  waiting_for: List<Name>,
  status: TaskStatus,
  booking: BookingView?,
  work: WorkView?,
}

pub fn view(state: State, key: TaskKey, task: Task) -> TaskView {
  TaskView {
    turnaround: key.0,
    name: key.1,
    description: task.description,
    certification: task.certification,
    prerequisites: task.prerequisites,
    minutes: task.minutes,
    waiting_for: waiting_for(state, key, task),
    status: status_of(task),
    booking: task.booking().map(booking => booking_view(booking)),
    work: work_view(task),
  }
}
