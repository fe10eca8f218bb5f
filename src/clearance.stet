// The routes that say what's blocking a departure, clear it, and record that it happened.
import error
import json { Json }
import server/http { Request, Response }
import server/verbs { Verbs }
import ./access { Coordinator, Employee }
import ./state { database, Name, State, Status, Turnaround }
import ./task_views { status_of, TaskStatus, waiting_for }
import ./turnarounds

// If more are open, GET /aircraft/:registration/holds has the rest.
const max_holds_shown = 200

pub fn add_routes(edit router: http.Router<Text>) {
  router.read("GET /turnarounds/:id/clearance", show)
  router.write("POST /turnarounds/:id/clearance", grant)
  router.write("DELETE /turnarounds/:id/clearance", withdraw)
  router.write("POST /turnarounds/:id/departure", depart)
}

data UnfinishedTask { name: Text, status: TaskStatus, claimant: Text?, waiting_for: List<Name> }
data OpenHold { id: Text, issuer: Text, reason: Text, placed_at: Moment }

// A turnaround with no tasks hasn't been planned yet, so it isn't taken to be finished.
type Blocker = hold(OpenHold) | task(UnfinishedTask) | no_tasks
Blocker is Json { tag = :member("kind") }

fn blockers_of(state: State, id: Str, turnaround: Turnaround) -> List<Blocker> {
  claim if result.is_empty() {
    every name: Text {
      state.tasks.row((id, name))?.progress is none | some(:done(_))
    }
  }

  claim if result.is_empty() {
    any name: Text { state.tasks.row((id, name)) is not none }
  }

  var blockers = List<Blocker>()
  holds = state.holds.all_with_key(it => it.open_on, turnaround.aircraft).limit(max_holds_shown)
  for (hold_id, hold) in holds.to_list() {
    blockers.push(:hold(OpenHold {
      id: hold_id,
      issuer: hold.issuer,
      reason: hold.reason,
      placed_at: hold.placed_at,
    }))
  }

  tasks = state.tasks.all().under(id).to_list()
  if tasks.is_empty() { blockers.push(:no_tasks) }
  prove if not tasks.is_empty() { state.tasks.row((id, tasks[0].0.1)) is not none }
  for at, (key, task) in tasks {
    invariant if blockers.is_empty() {
      not tasks.is_empty() and every i in 0..at { tasks[i].1.progress is :done(_) }
    }

    if task.progress is :done(_) { continue }
    blockers.push(:task(UnfinishedTask {
      name: key.1,
      status: status_of(task),
      claimant: task.booking()?.person,
      waiting_for: waiting_for(state, key, task),
    }))
  }

  blockers
}

data ClearanceView is Json { status: Status, blockers: List<Blocker> }

fn show(_: Employee, request: Request, id: Str) -> ClearanceView {
  database.read(request, state => {
    turnaround = error.found(state.turnarounds.get(id))
    blockers = if turnaround.status.is_closed { [] } else { blockers_of(state, id, turnaround) }
    ClearanceView { status: turnaround.status, blockers }
  })
}

// This has the fields of any other error, and the reasons too.
data Blocked is Json { error: Text, message: Text, blockers: List<Blocker> }

fn grant(coordinator: Coordinator, request: Request, id: Str) -> Response {
  database.write(request, coordinator.caller, (state, tx) => {
    turnaround = turnarounds.find_open(state, id)
    if turnaround.status is :cleared {
      fail error.conflict("it's cleared already", code: "cleared")
    }

    blockers = blockers_of(state, id, turnaround)
    if not blockers.is_empty() {
      blocked = Blocked { error: "blocked", message: "it can't be cleared yet", blockers }
      return http.json(409, json.encode(blocked))
    }

    cleared = Turnaround { ..turnaround, status: :cleared }
    turnarounds.save(edit state, edit tx, id, cleared, :clearance_granted)
    http.json_of(200, turnarounds.view(id, cleared))
  })
}

fn find_cleared(state: State, id: Str) -> Turnaround {
  turnaround = turnarounds.find_open(state, id)
  if turnaround.status is not :cleared {
    fail error.conflict("it isn't cleared", code: "not_cleared")
  }

  turnaround
}

fn withdraw(coordinator: Coordinator, request: Request, id: Str) -> Response {
  database.write(request, coordinator.caller, (state, tx) => {
    _ = find_cleared(state, id)
    turnarounds.withdraw_clearance(edit state, edit tx, id, "by a coordinator")
    http.empty(204)
  })
}

fn depart(coordinator: Coordinator, request: Request, id: Str) -> Response {
  database.write(request, coordinator.caller, (state, tx) => {
    departed = Turnaround { ..find_cleared(state, id), status: :departed }
    turnarounds.save(edit state, edit tx, id, departed, :turnaround_departed)
    http.json_of(200, turnarounds.view(id, departed))
  })
}
