// The chain of tasks that decides when a turnaround is ready. It may pass through other
// turnarounds.
import ./state { TaskKey }
import ./timetable { Job, Timetable }

fn depends_on(job: Job, at: Size, other: Job) -> Bool {
  job.prerequisites.has(at) or job.resources.any(resource => other.resources.has(resource))
}

// The earliest comes first. Ties go to the least turnaround id, and then the least name.
pub fn of_turnaround(table: Timetable, id: Str) -> List<TaskKey> {
  jobs = table.jobs
  unfinished = List.filled_by(jobs.size, at => at).filter(at => jobs[at].timing is not :done(_))
  var by_finish = unfinished.group_by(at => table.span(at).finish)
  own = unfinished.filter(at => jobs[at].task.0 == id)
  ready_at = own.map(at => table.span(at).finish).max() else return []

  var path = List<TaskKey>(), tied = own.filter(at => table.span(at).finish == ready_at)
  while tied.min_by(at => jobs[at].task) is some(at) {
    path.push(jobs[at].task)
    just_before = by_finish.swap_remove(table.span(at).start) else []
    tied = just_before.filter(other => depends_on(jobs[at], other, jobs[other]))
  }

  path.reversed()
}
