// The routes that plan a turnaround as tasks that depend on other tasks, and that show them.
import error
import graph
import json { Json }
import server/http { Created, Reply, Request, Response }
import server/saved_state { Tx }
import server/verbs { Verbs }
import ./access { Coordinator, Employee }
import ./calendar
import ./history
import ./state {
  About, Action, Booking, database, Name, Note, State, Task, TaskKey, TaskMinutes, Work,
}
import ./turnarounds

const max_tasks = 200

pub fn add_routes(edit router: http.Router<Text>) {
  router.read("GET /turnarounds/:id/tasks", list)
  router.read("GET /turnarounds/:id/tasks/:name", show)
  router.write("POST /turnarounds/:id/tasks", add)
  router.write("PATCH /turnarounds/:id/tasks/:name", change)
  router.write("DELETE /turnarounds/:id/tasks/:name", remove)
}

// Returns a task of a turnaround that may still be changed.
pub fn find_task(state: State, key: TaskKey) -> Task {
  _ = turnarounds.find_open(state, key.0)
  error.found(state.tasks.get(key))
}

pub fn about_task(state: State, key: TaskKey, task: Task) -> About {
  booking = task.booking()
  turnaround = state.turnarounds.get(key.0) else panic("a turnaround is never removed")
  About {
    aircraft: turnaround.aircraft,
    turnaround: key.0,
    task: key.1,
    person: booking?.person,
    equipment: booking?.equipment else [],
  }
}

// Adds an event to the history of a task's turnaround, and of whom and what the task has booked.
pub fn record(
  edit state: State,
  edit tx: Tx,
  key: TaskKey,
  task: Task,
  action: Action,
  detail: Str = "",
) {
  history.record(edit state, edit tx, action, about_task(state, key, task), detail)
}

pub type TaskStatus = open | claimed | started | done
pub TaskStatus is Json

pub fn status_of(task: Task) -> TaskStatus {
  match task.progress {
    :open => :open
    :claimed(_) => :claimed
    :started(_, _) => :started
    :done(_) => :done
  }
}

// The refusal of a step that doesn't fit how far the task has come.
pub fn wrong_status(task: Task) -> error.Error {
  error.conflict("the task is {status_of(task)}", code: "task_{status_of(task)}")
}

// The refusal of a step that would drop a task once it has begun.
pub fn must_be_finished() -> error.Error {
  error.conflict("work that was begun has to be finished", code: "task_begun")
}

// The names of a task's prerequisites that aren't finished.
pub fn waiting_for(state: State, key: TaskKey, task: Task) -> List<Name> {
  task.prerequisites.filter(name => {
    prerequisite = state.tasks.get((key.0, name)) else panic("a prerequisite is never removed")
    prerequisite.progress is not :done(_)
  })
}

pub data BookingView is Json { person: Text, equipment: List<Text>, from: Moment, until: Moment }

pub fn booking_view(booking: Booking) -> BookingView {
  Booking { person, equipment, from, until } = booking
  BookingView { person, equipment, from, until }
}

pub data WorkView is Json {
  person: Text,
  equipment: List<Name>,
  started_at: Moment,
  finished_at: Moment?,
}

fn work_view(task: Task) -> WorkView? {
  match task.progress {
    :open | :claimed(_) => none
    :started(Booking { person, equipment, .. }, started_at) => WorkView {
      person,
      equipment,
      started_at,
      finished_at: none,
    }
    :done(Work { person, equipment, started_at, finished_at }) => WorkView {
      person,
      equipment,
      started_at,
      finished_at,
    }
  }
}

pub data TaskView is Json {
  turnaround: Text,
  name: Text,
  description: Text,
  certification: Text,
  prerequisites: List<Text>,
  minutes: Int?,
  waiting_for: List<Name>,
  status: TaskStatus,
  booking: BookingView?,
  work: WorkView?,
}

pub fn view(state: State, key: TaskKey, task: Task) -> TaskView {
  TaskView {
    turnaround: key.0,
    name: key.1,
    description: task.description,
    certification: task.certification,
    prerequisites: task.prerequisites,
    minutes: task.minutes,
    waiting_for: waiting_for(state, key, task),
    status: status_of(task),
    booking: task.booking().map(booking => booking_view(booking)),
    work: work_view(task),
  }
}

data Tasks is Json { items: List<TaskView> }

fn list(_: Employee, request: Request, id: Str) -> Tasks {
  database.read(request, state => {
    _ = error.found(state.turnarounds.get(id))
    Tasks { items: state.tasks.all().under(id).map(row => view(state, row.key(), row.value())) }
  })
}

fn show(_: Employee, request: Request, id: Str, name: Name) -> TaskView {
  database.read(request, state => view(state, (id, name), error.found(state.tasks.get((id, name)))))
}

pub type Names = List<Name> where Set.of(it).size == it.size, "can't have the same name twice"

// Refuses prerequisites that the task could wait for forever.
fn check_prerequisites(state: State, key: TaskKey, prerequisites: [Name]) {
  (id, name) = key
  for at, other in prerequisites {
    if not state.tasks.has((id, other)) {
      unknown = error.bad_request("isn't a task of this turnaround", code: "unknown_task")
      fail error.with_field(unknown, "prerequisites[{at}]")
    }
  }

  awaited = graph.reachable(prerequisites, other => {
    task = state.tasks.get((id, other)) else panic("a prerequisite is never removed")
    task.prerequisites
  })

  if awaited.has(name) {
    fail error.conflict("the task would wait for itself", code: "cycle")
  }
}

fn summary(task: Task) -> Text {
  var text = "needs {task.certification}"
  if task.minutes is some(minutes) { text += ", takes {minutes.with_noun("minute", "minutes")}" }
  if not task.prerequisites.is_empty() { text += ", after {task.prerequisites.join(", ")}" }
  text
}

data NewTask is Json {
  name: Name,
  certification: Name,
  prerequisites: Names = [],
  description: Note = "",
  minutes: TaskMinutes?,
}

fn add(coordinator: Coordinator, request: Request, id: Str, new: NewTask) -> Response {
  key: TaskKey = (id, new.name)
  database.write(request, coordinator.caller, (state, tx) => {
    _ = turnarounds.find_open(state, id)
    if state.tasks.has(key) {
      fail error.conflict("that name is in use", code: "name_taken")
    }

    if state.tasks.count_under(id) >= max_tasks {
      fail error.conflict("a turnaround has at most {max_tasks} tasks", code: "too_many")
    }

    check_prerequisites(state, key, new.prerequisites)
    NewTask { certification, prerequisites, description, minutes, .. } = new
    task = Task { certification, prerequisites, description, minutes }
    state.tasks.insert(key, task)
    record(edit state, edit tx, key, task, :task_added, summary(task))
    turnarounds.withdraw_clearance(edit state, edit tx, id, "a task was added")
    Created(view(state, key, task)).respond()
  })
}

data Plan is Json {
  certification: Name,
  prerequisites: Names,
  description: Note,
  minutes: TaskMinutes?,
}

fn change(
  coordinator: Coordinator,
  request: Request,
  id: Str,
  name: Name,
  patch: http.Patch<Plan>,
) -> Response {
  key: TaskKey = (id, name)
  database.write(request, coordinator.caller, (state, tx) => {
    was = find_task(state, key)
    if was.progress is :started(_, _) | :done(_) { fail wrong_status(was) }
    Plan { certification, prerequisites, description, minutes } = patch.applied_to(Plan {
      certification: was.certification,
      prerequisites: was.prerequisites,
      description: was.description,
      minutes: was.minutes,
    })

    check_prerequisites(state, key, prerequisites)
    task = Task { ..was, certification, prerequisites, description, minutes }
    state.tasks.put(key, task)
    record(edit state, edit tx, key, task, :task_changed, summary(task))
    http.json_of(200, view(state, key, task))
  })
}

fn is_prerequisite(state: State, id: Str, name: Name) -> Bool {
  claim if not result {
    every other: Text {
      if state.tasks.row((id, other)) is some(task) { not task.prerequisites.has(name) }
    }
  }

  state.tasks.all().under(id).to_list().any(((_, task)) => task.prerequisites.has(name))
}

fn remove(coordinator: Coordinator, request: Request, id: Str, name: Name) -> Response {
  key: TaskKey = (id, name)
  database.write(request, coordinator.caller, (state, tx) => {
    task = find_task(state, key)
    if task.has_begun() { fail must_be_finished() }
    if is_prerequisite(state, id, name) {
      fail error.conflict("another task depends on this one", code: "is_prerequisite")
    }

    record(edit state, edit tx, key, task, :task_removed)
    if task.booking() is some(booking) { calendar.vacate(edit state.calendar, booking) }
    state.tasks.remove(key)
    http.empty(204)
  })
}
