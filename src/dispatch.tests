import random { Rng }
import ./calendar { Resource }
import ./timetable { Pending, Span, Timing }

fn minute(n: Int) -> Moment { Moment.epoch() + 1m * n }

fn between(start: Int, finish: Int) -> Span {
  Span { start: minute(start), finish: minute(finish) }
}

fn booked(from: Int, minutes: Int) -> Timing {
  :pending(Pending { not_before: minute(from), length: 1m * minutes, from: minute(from) })
}

fn job(timing: Timing, resources: List<Resource> = [], after: List<Size> = []) -> Job {
  Job { task: ("t", "a"), timing, prerequisites: after, resources }
}

// When each job starts, in minutes.
fn starts(jobs: List<Job>) -> List<Int> {
  table = plan(jobs)
  List.filled_by(jobs.size, at => (table.span(at).start - minute(0)) / 1m)
}

test "a job waits for the last of its prerequisites" {
  expect starts([]) == []
  expect starts([job(booked(0, 5), after: [1, 2]), job(booked(0, 20)), job(booked(3, 10))])
    == [20, 0, 3]
}

test "of two jobs that want a truck, the one that can start sooner goes first" {
  for (wait, expected) in [(14, [0, 14, 29]), (15, [0, 15, 30]), (16, [0, 30, 15])] {
    (first, second) = (job(booked(0, 15), ["truck"], [0]), job(booked(15, 15), ["truck"]))
    expect starts([job(booked(0, wait)), first, second]) == expected
  }
}

test "in a tie the earlier booking goes first, even if it was ready later" {
  expect starts([
    job(:started(between(0, 30)), ["truck"]),
    job(booked(10, 5), ["truck"]),
    job(booked(5, 5), ["truck"], [3]),
    job(booked(0, 20)),
  ]) == [0, 35, 30, 0]
}

test "a job that's waiting for one thing doesn't keep another from being used" {
  expect starts([
    job(:started(between(0, 10)), ["ann"]),
    job(booked(0, 5), ["ann", "truck"]),
    job(booked(5, 20), ["bo", "truck"]),
  ]) == [0, 25, 5]
}

test "a job waits for a finish that's in the future because the clock was set back" {
  expect starts([
    job(:done(between(20, 30)), ["ann"]),
    job(:done(between(0, 10)), ["ann"]),
    job(booked(0, 5), ["ann"]),
    job(booked(0, 5), ["bo"], [0]),
  ]) == [20, 0, 30, 30]
}

// ## A plain version

// Tries every job for each turn.
fn plain_plan(jobs: List<Job>) -> Timetable {
  var table = Timetable(jobs)
  loop {
    choices = List.filled_by(table.jobs.size, at => at).filter_map(at => {
      :pending(pending) = table.jobs[at].timing else return none
      if table.spans[at] is not none { return none }
      (try table.soonest_start(at), pending.from else pending.not_before, at)
    })

    (_, _, next) = choices.min() else return table
    _ = table.place(next)
  }
}

// The times are close together, so that there are many ties.
fn random_jobs(edit rng: Rng) -> List<Job> {
  (count, pool, most, spread) =
    (rng.below(300), 1 + rng.below(30), 1 + rng.below(11), 1 + rng.below(200))
  var names = List.filled_by(pool, i => "{i}"), jobs = List<Job>()
  for at in 0..count {
    rng.shuffle(edit names)
    resources = copy names.first_items(if rng.below(2) == 0 { most } else { rng.below(most) })
    (from, minutes) = (rng.below(spread), 1 + rng.below(5))
    after = List.filled_by(min(at, rng.below(3)), _ => Size(rng.below(at)))
    not_before = minute(max(from, rng.below(10)))
    jobs.push(match rng.below(30) {
      0 => job(:done(between(-10, rng.below(6) - 3)), resources)
      1 => job(:started(between(-5, minutes)), resources)
      else => job(
        :pending(Pending { not_before, length: 1m * minutes, from: minute(from) }),
        resources,
        after,
      )
    })
  }

  jobs
}

test "the plan is the same as when every job is tried for each turn" (seed: u16) {
  var rng = random.new(seed)
  jobs = random_jobs(edit rng)
  expect plan(jobs).spans == plain_plan(jobs).spans
}
