// When each task of a forecast runs. A Timetable gives a job the first time that's open to it, so
// whatever order the jobs are placed in, none is ahead of a prerequisite or overlaps another.
import ./calendar { Resource }
import ./state { TaskKey }

// It lasts up to `finish` and doesn't include it, so the next job can start then.
pub data Span { start: Moment, finish: Moment }

// A task that has yet to start. `from` is its booking's, if it has one.
pub data Pending { not_before: Moment, length: Duration, from: Moment? } where length > 0s

pub type Timing = done(Span) | started(Span) | pending(Pending)

// A task, as a forecast sees it. `prerequisites` are positions in the list of jobs.
pub data Job { task: TaskKey, timing: Timing, prerequisites: List<Size>, resources: List<Resource> }

fn Job.known_span(self) -> Span? {
  match @timing {
    :done(span) | :started(span) => span
    :pending(_) => none
  }
}

pub type Timetable {
  pub readonly jobs: List<Job>,
  pub readonly spans: List<Span?>,  // each job's, or none until it's placed
  free_at: Map<Resource, Moment>,   // when the last job that has each resource finishes
}

// The jobs that are done or started are placed already. One that's done keeps its resources until
// it finishes too, since that's in the future if the clock has been set back.
pub fn Timetable.new(take jobs: List<Job>) -> Timetable {
  var free_at = Map<Resource, Moment>()
  for job in jobs {
    if job.known_span() is some(span) { occupy(edit free_at, job.resources, span.finish) }
  }

  spans = jobs.map(job => job.known_span())
  Timetable { jobs, spans, free_at }
}

fn occupy(edit free_at: Map<Resource, Moment>, resources: [Resource], until: Moment) {
  for resource in resources {
    edit time = free_at.get_or_insert(resource, until)
    time = max(time, until)
  }
}

// When a pending job would start if it were placed next, or none if a prerequisite isn't placed.
pub fn Timetable.soonest_start(self, at: Size) -> Moment? {
  job = @jobs[at]
  :pending(pending) = job.timing else panic("only a pending job has yet to start")
  var start = pending.not_before
  for first in job.prerequisites { start = max(start, (try @spans[first]).finish) }
  for resource in job.resources {
    if @free_at.get(resource) is some(time) { start = max(start, time) }
  }

  start
}

pub fn Timetable.place(edit self, at: Size) -> Span {
  require @spans[at] is none

  :pending(Pending { length, .. }) = @jobs[at].timing else panic("the others are placed already")
  start = @soonest_start(at) else panic("a job is placed after its prerequisites")
  span = Span { start, finish: start + length }
  occupy(edit @free_at, @jobs[at].resources, span.finish)
  @spans[at] = span
  span
}

pub fn Timetable.span(self, at: Size) -> Span {
  @spans[at] else panic("every job is placed, since a plan has no cycles")
}
