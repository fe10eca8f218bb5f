// Decides which of a forecast's tasks goes next, by playing the day through from event to event.
import graph { Graph }
import ./backlog { Backlog }
import ./timetable { Job, Timetable }

// A job is due once it has nothing to wait for but other pending jobs' people and equipment.
type Change = becomes_due | finishes
data Event { time: Moment, change: Change, job: Size }

fn is_sooner(a: Event, b: Event) -> Bool { a.time < b.time }

fn is_pending(job: Job) -> Bool { job.timing is :pending(_) }

// The pending jobs' positions, in the order that they go in a tie. One that isn't booked wants
// nothing that another does, so it may be anywhere.
fn by_rank(jobs: [Job]) -> List<Size> {
  var pending = List<(Moment, Size)>()
  for at, job in jobs {
    if job.timing is :pending(it) { pending.push((it.from else it.not_before, at)) }
  }

  pending.sorted().map(((_, at)) => at)
}

fn becomes_due(table: Timetable, job: Size) -> Event {
  time = table.soonest_start(job) else panic("its prerequisites have been placed")
  Event { time, change: :becomes_due, job }
}

// Places every job. The one that can start soonest goes first, or in a tie the one that's booked
// from the earliest.
pub fn plan(jobs: List<Job>) -> Timetable {
  claim result.jobs == jobs

  var table = Timetable(jobs), backlog = Backlog(jobs.size), events = Heap<Event>()
  dependents =
    Graph.of(jobs, (edges, job) => for first in job.prerequisites { edges.add(first) }).reversed()
  var unmet = jobs.map(job => job.prerequisites.count(first => is_pending(jobs[first])))
  var ranks = List.filled(jobs.size, Size(0))
  ranked = by_rank(jobs)
  for rank, job in ranked {
    ranks[job] = rank
    if unmet[job] == 0 { events.push(becomes_due(table, job), is_sooner) }
  }

  while events.pop(is_sooner) is some(Event { time, change, job }) {
    match change {
      :becomes_due => backlog.add(ranks[job], jobs[job].resources)
      :finishes => {
        backlog.release(jobs[job].resources)
        for next in dependents.successors(job) {
          unmet[next] -= 1
          if unmet[next] == 0 and is_pending(jobs[next]) {
            events.push(becomes_due(table, next), is_sooner)
          }
        }
      }
    }

    // Nothing starts until all that happens at this time is known, or a tie could be missed.
    if events.peek()?.time == time { continue }
    while backlog.first_able() is some(rank) {
      next = ranked[rank]
      backlog.start(rank, jobs[next].resources)
      events.push(Event { time: table.place(next).finish, change: :finishes, job: next }, is_sooner)
    }
  }

  table
}
