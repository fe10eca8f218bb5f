// Random steps are sent to the server and taken in a plain model, and the two have to agree on
// which are allowed. The model follows SPEC.md and README.md, and calls none of the server's code.
// Its times are whole minutes after 09:00.
import json
import random
import server/scenarios { move_clock }
import ./desk { add_task, at, certify, claim_for, each_of, place_hold, Ramp, schedule, with_ramp }

type Stage = open | claimed | started | done

// `flight` and `person` are 0 or 1, and `after` is the position of a prerequisite.
data Job {
  path: Text,
  flight: Int,
  after: Int?,
  stage: Stage = :open,
  person: Int = 0,
  has_tug: Bool = false,
  from: Int = 0,
  until: Int = 0,
}

data OpenHold { path: Text, flight: Int, issuer: Int }

data Model {
  flights: List<Text>,
  jobs: List<Job> = [],
  holds: List<OpenHold> = [],
  expiries: List<Int> = [900, 900],
  is_cleared: List<Bool> = [false, false],
  now: Int = 0,
}

fn Job.shares_with(self, other: Job) -> Bool {
  @person == other.person or (@has_tug and other.has_tug)
}

fn Model.can_book(self, job: Job) -> Bool {
  job.from < job.until and job.from < @expiries[job.person] and @jobs.all(other => {
    other.path == job.path
      or other.stage is :open | :done
      or not job.shares_with(other)
      or other.until <= job.from
      or job.until <= other.from
  })
}

fn Model.can_start(self, job: Job) -> Bool {
  job.stage is :claimed
    and job.from <= @now < job.until
    and @now < @expiries[job.person]
    and (job.after is not some(first) or @jobs[first].stage is :done)
    and not @jobs.any(other => other.stage is :started and job.shares_with(other))
}

fn Model.can_clear(self, flight: Int) -> Bool {
  @jobs.all(job => job.flight != flight or job.stage is :done)
    and @holds.all(hold => hold.flight != flight)
}

// Adds a task, which depends on the one that was added before it if `is_dependent`.
fn Model.plan(edit self, ramp: Ramp, flight: Int, is_dependent: Bool) {
  after = if is_dependent { @jobs.find_last_where(job => job.flight == flight) } else { none }
  prerequisites: List<Text> = if after is some(first) { [first.zero_pad(3)] } else { [] }
  path = add_task(ramp.cora, @flights[flight], @jobs.size.zero_pad(3), prerequisites)
  @jobs.push(Job { path, flight, after })
  @is_cleared[flight] = false
}

fn Model.delay(edit self, flight: Int, minutes: Int) {
  before = copy @jobs
  for edit job in @jobs {
    if job.flight == flight and job.stage is :claimed { job.stage = :open }
  }

  for i, was in before {
    if was.flight != flight or was.stage is not :claimed { continue }
    later = Job { ..was, from: max(was.from + minutes, @now), until: was.until + minutes }
    if @can_book(later) { @jobs[i] = later }
  }
}

// Has someone act on one of the latest tasks, usually its claimant and in the way that's next.
fn Model.work(edit self, ramp: Ramp, edit rng: random.Rng) {
  i = @jobs.size - 1 - rng.below(min(@jobs.size, 6))
  job = copy @jobs[i]
  person = if job.stage is :open or rng.below(8) == 0 { rng.below(2) } else { job.person }
  client = if person == 0 { ramp.ann } else { ramp.bo }
  is_own = job.person == person
  match if rng.below(4) == 0 { rng.below(4) } else { Int(job.stage) } {
    0 => {
      from = @now + rng.below(3) - 1
      (until, has_tug) = (from + 1 + rng.below(8), rng.below(2) == 0)
      new = Job { ..job, stage: :claimed, person, has_tug, from: max(from, @now), until }
      reply = claim_for(client, job.path, from, until, if has_tug { ["tug"] } else { [] })
      if agree(reply.status(), job.stage is :open and @can_book(new)) { @jobs[i] = new }
    }
    1 => if agree(client.post("{job.path}/start", "").status(), is_own and @can_start(job)) {
      @jobs[i].stage = :started
    }
    2 => if agree(client.post("{job.path}/finish", "").status(), is_own and job.stage is :started) {
      @jobs[i].stage = :done
    }
    else => {
      is_booked = job.stage is :claimed | :started
      if agree(client.delete("{job.path}/claim").status(), is_own and is_booked) {
        @jobs[i].stage = :open
      }
    }
  }
}

fn agree(status: Int, is_allowed: Bool) -> Bool {
  expect if is_allowed { 200 <= status < 300 } else { 400 <= status < 500 }
  is_allowed
}

fn Model.take_step(edit self, ramp: Ramp, edit rng: random.Rng) {
  (flight, person) = (rng.below(2), rng.below(2))
  client = if person == 0 { ramp.ann } else { ramp.bo }
  match rng.below(50) {
    0 => @plan(ramp, flight, rng.below(2) == 0)
    1 => {
      @holds.push(OpenHold { path: place_hold(client, "N{flight}"), flight, issuer: person })
      @is_cleared[flight] = false
    }
    2..=5 => if @holds.first() is some(hold) {
      if agree(client.post("{hold.path}/release", "").status(), hold.issuer == person) {
        _ = @holds.remove(0)
      }
    }
    6 => {
      @expiries[person] = @now + if rng.below(3) == 0 { 2 } else { 900 }
      certify(client.name, "ramp", at(@expiries[person]))
    }
    7 => {
      minutes = 1 + rng.below(3)
      body = json.object().put("minutes", minutes).put("reason", "Fog").finish()
      expect ramp.cora.post("{@flights[flight]}/delay", body).status() == 200
      @delay(flight, minutes)
    }
    8..=11 => {
      move_clock(1m)
      @now += 1
    }
    12..=15 => {
      status = ramp.cora.post("{@flights[flight]}/clearance", "").status()
      if agree(status, @can_clear(flight) and not @is_cleared[flight]) {
        @is_cleared[flight] = true
      }
    }
    else => @work(ramp, edit rng)
  }
}

type Seed = u8 where it < 32

test "the server agrees with a plain model" (seed: Seed) with scenarios {
  set_time_limit(5m)
  with_ramp(ramp => {
    var rng = random.new(seed)
    var model = Model { flights: [schedule(ramp.cora, "N0"), schedule(ramp.cora, "N1")] }
    for flight in [0, 1, 0, 1] { model.plan(ramp, flight, true) }
    for count in 1..=300 {
      model.take_step(ramp, edit rng)
      if count % 20 != 0 { continue }
      for flight, path in model.flights {
        stages = model.jobs.filter(job => job.flight == flight).map(job => "{job.stage}")
        expect each_of(ramp.cora.get("{path}/tasks"), "items", "status") == stages
        expect (ramp.cora.get(path).text_at("status") == "cleared") == model.is_cleared[flight]
      }
    }

    expect model.jobs.any(job => job.stage is :done)  // The run got somewhere.
  })
}
