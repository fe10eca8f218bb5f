// What the routes that change a task have in common: finding it, refusing a step, and recording
// one.
import error
import server/saved_state { Tx }
import ./history
import ./state { About, Action, State, Task, TaskKey }
import ./task_views { status_of }
import ./turnarounds

// Returns a task of a turnaround that may still be changed.
pub fn find_task(state: State, key: TaskKey) -> Task {
  _ = turnarounds.find_open(state, key.0)
  error.found(state.tasks.get(key))
}

pub fn about_task(state: State, key: TaskKey, task: Task) -> About {
  booking = task.booking()
  turnaround = state.turnarounds.get(key.0) else panic("a turnaround is never removed")
  About {
    aircraft: turnaround.aircraft,
    turnaround: key.0,
    task: key.1,
    person: booking?.person,
    equipment: booking?.equipment else [],
  }
}

// Adds an event to the history of a task's turnaround, and of whom and what the task has booked.
pub fn record(
  edit state: State,
  edit tx: Tx,
  key: TaskKey,
  task: Task,
  action: Action,
  detail: Str = "",
) {
  history.record(edit state, edit tx, action, about_task(state, key, task), detail)
}

// The refusal of a step that doesn't fit how far the task has come.
pub fn wrong_status(task: Task) -> error.Error {
  error.conflict("the task is {status_of(task)}", code: "task_{status_of(task)}")
}

// The refusal of a step that would drop a task once it has begun.
pub fn must_be_finished() -> error.Error {
  error.conflict("work that was begun has to be finished", code: "task_begun")
}
