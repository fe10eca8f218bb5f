// Decides which of a forecast's tasks goes next.
import ./timetable { Job, Timetable }

// Places every job. The one that can start soonest goes first, or in a tie the one that's booked
// from the earliest.
pub fn plan(take jobs: List<Job>) -> Timetable {
  var table = Timetable(jobs)
  loop {
    choices = List.filled_by(table.jobs.size, at => at).filter_map(at => {
      :pending(pending) = table.jobs[at].timing else return none
      if table.spans[at] is not none { return none }
      (try table.soonest_start(at), pending.from else pending.not_before, at)
    })

    (_, _, next) = choices.min() else return table
    _ = table.place(next)
  }
}
