// A forecast's memory grows with all that's planned, so only a few are worked out at once.
import error
import semaphore
import tasks
import server/http { Request }
import ./state { database, State }

// main.stet gives it a permit for each core that it serves on, which is at most `max_cores`.
pub locked port Turns = semaphore.Semaphore

// Waits for a turn, and then gives `read` the state and the time.
pub fn read_in_turn<T: Copy + Owned>(
  request: Request,
  read: pure fn(State, Moment) -> T fails error.Error,
) -> T {
  semaphore.with_permit(Turns, () => {
    now = Clock.now()
    database.read(request, state => read(state, now))
  }) catch tasks.CancelReason(_) {
    fail error.stopped("the forecast was waiting for its turn")
  }
}
