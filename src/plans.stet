// The routes that plan a turnaround as tasks that depend on other tasks, and that show them.
import error
import graph
import json { Json }
import server/http { Created, Reply, Request, Response }
import server/verbs { Verbs }
import ./access { Coordinator, Employee }
import ./calendar
import ./state { database, Name, Names, Note, State, Task, TaskKey, TaskMinutes }
import ./task_steps { find_task, must_be_finished, wrong_status }
import ./task_views { TaskView }
import ./turnarounds

const max_tasks = 200

pub fn add_routes(edit router: http.Router<Text>) {
  router.read("GET /turnarounds/:id/tasks", list)
  router.read("GET /turnarounds/:id/tasks/:name", show)
  router.write("POST /turnarounds/:id/tasks", add)
  router.write("PATCH /turnarounds/:id/tasks/:name", change)
  router.write("DELETE /turnarounds/:id/tasks/:name", remove)
}

data Tasks is Json { items: List<TaskView> }

fn list(_: Employee, request: Request, id: Str) -> Tasks {
  database.read(request, state => {
    _ = error.found(state.turnarounds.get(id))
    rows = state.tasks.all().under(id)
    Tasks { items: rows.map(row => task_views.view(state, row.key(), row.value())) }
  })
}

fn show(_: Employee, request: Request, id: Str, name: Name) -> TaskView {
  key: TaskKey = (id, name)
  database.read(request, state => task_views.view(state, key, error.found(state.tasks.get(key))))
}

// Refuses prerequisites that the task could wait for forever.
fn check_prerequisites(state: State, key: TaskKey, prerequisites: [Name]) {
  (id, name) = key
  for at, other in prerequisites {
    if not state.tasks.has((id, other)) {
      unknown = error.bad_request("isn't a task of this turnaround", code: "unknown_task")
      fail error.with_field(unknown, "prerequisites[{at}]")
    }
  }

  awaited = graph.reachable(prerequisites, other => {
    task = state.tasks.get((id, other)) else panic("a prerequisite is never removed")
    task.prerequisites
  })

  if awaited.has(name) {
    fail error.conflict("the task would wait for itself", code: "cycle")
  }
}

fn summary(task: Task) -> Text {
  var text = "needs {task.certification}"
  if task.minutes is some(minutes) { text += ", takes {minutes.with_noun("minute", "minutes")}" }
  if not task.prerequisites.is_empty() { text += ", after {task.prerequisites.join(", ")}" }
  text
}

data NewTask is Json {
  name: Name,
  certification: Name,
  prerequisites: Names = [],
  description: Note = "",
  minutes: TaskMinutes?,
}

fn add(coordinator: Coordinator, request: Request, id: Str, new: NewTask) -> Response {
  key: TaskKey = (id, new.name)
  database.write(request, coordinator.caller, (state, tx) => {
    _ = turnarounds.find_open(state, id)
    if state.tasks.has(key) {
      fail error.conflict("that name is in use", code: "name_taken")
    }

    if state.tasks.count_under(id) >= max_tasks {
      fail error.conflict("a turnaround has at most {max_tasks} tasks", code: "too_many")
    }

    check_prerequisites(state, key, new.prerequisites)
    NewTask { certification, prerequisites, description, minutes, .. } = new
    task = Task { certification, prerequisites, description, minutes }
    state.tasks.insert(key, task)
    task_steps.record(edit state, edit tx, key, task, :task_added, summary(task))
    turnarounds.withdraw_clearance(edit state, edit tx, id, "a task was added")
    Created(task_views.view(state, key, task)).respond()
  })
}

data Plan is Json {
  certification: Name,
  prerequisites: Names,
  description: Note,
  minutes: TaskMinutes?,
}

fn change(
  coordinator: Coordinator,
  request: Request,
  id: Str,
  name: Name,
  patch: http.Patch<Plan>,
) -> Response {
  key: TaskKey = (id, name)
  database.write(request, coordinator.caller, (state, tx) => {
    was = find_task(state, key)
    if was.progress is :started(_, _) | :done(_) { fail wrong_status(was) }
    Plan { certification, prerequisites, description, minutes } = patch.applied_to(Plan {
      certification: was.certification,
      prerequisites: was.prerequisites,
      description: was.description,
      minutes: was.minutes,
    })

    check_prerequisites(state, key, prerequisites)
    task = Task { ..was, certification, prerequisites, description, minutes }
    state.tasks.put(key, task)
    task_steps.record(edit state, edit tx, key, task, :task_changed, summary(task))
    http.json_of(200, task_views.view(state, key, task))
  })
}

fn is_prerequisite(state: State, id: Str, name: Name) -> Bool {
  claim if not result {
    every other: Text {
      if state.tasks.row((id, other)) is some(task) { not task.prerequisites.has(name) }
    }
  }

  state.tasks.all().under(id).to_list().any(((_, task)) => task.prerequisites.has(name))
}

fn remove(coordinator: Coordinator, request: Request, id: Str, name: Name) -> Response {
  key: TaskKey = (id, name)
  database.write(request, coordinator.caller, (state, tx) => {
    task = find_task(state, key)
    if task.has_begun() { fail must_be_finished() }
    if is_prerequisite(state, id, name) {
      fail error.conflict("another task depends on this one", code: "is_prerequisite")
    }

    task_steps.record(edit state, edit tx, key, task, :task_removed)
    if task.booking() is some(booking) { calendar.vacate(edit state.calendar, booking) }
    state.tasks.remove(key)
    http.empty(204)
  })
}
