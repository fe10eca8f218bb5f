import ./calendar { Resource }
import ./timetable { Pending, Span, Timing }

fn minute(n: Int) -> Moment { Moment.epoch() + 1m * n }

fn between(start: Int, finish: Int) -> Span {
  Span { start: minute(start), finish: minute(finish) }
}

fn booked(from: Int, minutes: Int) -> Timing {
  :pending(Pending { not_before: minute(from), length: 1m * minutes, from: minute(from) })
}

fn job(timing: Timing, resources: List<Resource> = [], after: List<Size> = []) -> Job {
  Job { task: ("t", "a"), timing, prerequisites: after, resources }
}

// When each job starts, in minutes.
fn starts(jobs: List<Job>) -> List<Int> {
  table = plan(jobs)
  List.filled_by(jobs.size, at => (table.span(at).start - minute(0)) / 1m)
}

test "a job waits for the last of its prerequisites" {
  expect starts([]) == []
  expect starts([job(booked(0, 5), after: [1, 2]), job(booked(0, 20)), job(booked(3, 10))])
    == [20, 0, 3]
}

test "of two jobs that want a truck, the one that can start sooner goes first" {
  for (wait, expected) in [(14, [0, 14, 29]), (15, [0, 15, 30]), (16, [0, 30, 15])] {
    (first, second) = (job(booked(0, 15), ["truck"], [0]), job(booked(15, 15), ["truck"]))
    expect starts([job(booked(0, wait)), first, second]) == expected
  }
}

test "in a tie the earlier booking goes first, even if it was ready later" {
  expect starts([
    job(:started(between(0, 30)), ["truck"]),
    job(booked(10, 5), ["truck"]),
    job(booked(5, 5), ["truck"], [3]),
    job(booked(0, 20)),
  ]) == [0, 35, 30, 0]
}

test "a job that's waiting for one thing doesn't keep another from being used" {
  expect starts([
    job(:started(between(0, 10)), ["ann"]),
    job(booked(0, 5), ["ann", "truck"]),
    job(booked(5, 20), ["bo", "truck"]),
  ]) == [0, 25, 5]
}

test "a job waits for a finish that's in the future because the clock was set back" {
  expect starts([
    job(:done(between(20, 30)), ["ann"]),
    job(:done(between(0, 10)), ["ann"]),
    job(booked(0, 5), ["ann"]),
    job(booked(0, 5), ["bo"], [0]),
  ]) == [20, 0, 30, 30]
}
