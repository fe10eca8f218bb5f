// When each task of a forecast runs. A Timetable gives a job the first time that's open to it, so
// whatever order the jobs are placed in, none is ahead of a prerequisite or overlaps another.
import ./calendar { Resource }
import ./state { TaskKey }

// It lasts up to `finish` and doesn't include it, so the next job can start then.
pub data Span { start: Moment, finish: Moment }

// A task that has yet to start. `from` is its booking's, if it has one.
pub data Pending { not_before: Moment, length: Duration, from: Moment? } where length > 0s

pub type Timing = done(Span) | started(Span) | pending(Pending)

// A task, as a forecast sees it. `prerequisites` are positions in the list of jobs.
pub data Job { task: TaskKey, timing: Timing, prerequisites: List<Size>, resources: List<Resource> }

fn Job.known_span(self) -> Span? {
  match @timing {
    :done(span) | :started(span) => span
    :pending(_) => none
  }
}

pub type Timetable {
  pub readonly jobs: List<Job>,
  pub readonly spans: List<Span?>,  // each job's, or none until it's placed
  free_at: Map<Resource, Moment>,   // when the last job that has each resource finishes
}
  claim @spans.size == @jobs.size
  claim every at, job in @jobs {
    match job.timing {
      :done(span) | :started(span) => @spans[at] == span
      :pending(pending) => if @spans[at] is some(span) {
        span.start >= pending.not_before and span.finish == span.start + pending.length
      }
    }
  }

  // No job that has yet to start is ahead of a prerequisite.
  claim every at, job in @jobs {
    if job.timing is :pending(_) and @spans[at] is some(span) {
      are_finished_by(@spans, job.prerequisites, span.start)
    }
  }

  // Nor does it have a person or equipment while any other job does.
  claim every at in 0..@jobs.size, other in 0..@jobs.size {
    if at != other
        and @jobs[at].timing is :pending(_)
        and shares_anything(@jobs[at], @jobs[other])
        and @spans[at] is some(a)
        and @spans[other] is some(b) {
      a.finish <= b.start or b.finish <= a.start
    }
  }

  claim every at, job in @jobs {
    if @spans[at] is some(span) { are_taken_until(@free_at, job.resources, span.finish) }
  }

spec fn shares_anything(a: Job, b: Job) -> Bool {
  any resource in a.resources { b.resources.has(resource) }
}

spec fn are_finished_by(spans: [Span?], positions: [Size], time: Moment) -> Bool {
  every at in positions {
    at < spans.size and spans[at] is some(span) and span.finish <= time
  }
}

spec fn are_free_by(free_at: Map<Resource, Moment>, resources: [Resource], time: Moment) -> Bool {
  every resource in resources {
    if free_at.get(resource) is some(freed) { freed <= time }
  }
}

spec fn are_taken_until(
  free_at: Map<Resource, Moment>,
  resources: [Resource],
  until: Moment,
) -> Bool {
  every resource in resources { free_at.get(resource) is some(time) and time >= until }
}

// The jobs that are done or started are placed already. One that's done keeps its resources until
// it finishes too, since that's in the future if the clock has been set back.
pub fn Timetable.new(take jobs: List<Job>) -> Timetable {
  claim result.jobs == jobs

  var free_at = Map<Resource, Moment>()
  for job in jobs {
    if job.known_span() is some(span) { occupy(edit free_at, job.resources, span.finish) }
  }

  spans = jobs.map(job => job.known_span())
  Timetable { jobs, spans, free_at }
}

fn occupy(edit free_at: Map<Resource, Moment>, resources: [Resource], until: Moment) {
  claim are_taken_until(free_at, resources, until)
  claim every resource, was in old free_at { free_at.get(resource) is some(time) and time >= was }

  for resource in resources {
    edit time = free_at.get_or_insert(resource, until)
    time = max(time, until)
  }
}

// When a pending job would start if it were placed next, or none if a prerequisite isn't placed.
pub fn Timetable.soonest_start(self, at: Size) -> Moment? {
  claim if result is some(start) {
    @jobs[at].timing is :pending(pending)
      and pending.not_before <= start
      and are_finished_by(@spans, @jobs[at].prerequisites, start)
      and are_free_by(@free_at, @jobs[at].resources, start)
  }

  job = @jobs[at]
  :pending(pending) = job.timing else panic("only a pending job has yet to start")
  var start = pending.not_before
  for first in job.prerequisites { start = max(start, (try @spans[first]).finish) }

  spec ready = start
  for i, resource in job.resources {
    invariant ready <= start and are_free_by(@free_at, job.resources[..i], start)

    if @free_at.get(resource) is some(time) { start = max(start, time) }
  }

  start
}

pub fn Timetable.place(edit self, at: Size) -> Span {
  require @spans[at] is none
  claim @jobs == old @jobs

  :pending(Pending { length, .. }) = @jobs[at].timing else panic("the others are placed already")
  start = @soonest_start(at) else panic("a job is placed after its prerequisites")
  span = Span { start, finish: start + length }
  occupy(edit @free_at, @jobs[at].resources, span.finish)
  @spans[at] = span
  span
}

pub fn Timetable.span(self, at: Size) -> Span {
  @spans[at] else panic("every job is placed, since a plan has no cycles")
}
