// Random steps are sent to the server and taken in a plain model, and the two have to agree on
// which are allowed, and on what they leave behind. The model follows SPEC.md and NOTES.md, and
// calls none of the server's code. Its times are whole minutes after 09:00.
import json
import random { Rng }
import server/scenarios { move_clock, Reply, TestClient }
import ./desk {
  add_equipment, add_task, admin, at, certify, claim_for, each_of, hire, place_hold, Ramp, schedule,
  with_ramp,
}

const all_equipment: List<Text> = ["tug", "belt", "van"]

type Stage = open | claimed | started | done

// `flight`, `person` and `after` are positions in the model's lists.
data Job {
  path: Text,
  flight: Int,
  after: Int?,
  stage: Stage = :open,
  person: Int = 0,
  equipment: List<Text> = [],
  from: Int = 0,
  until: Int = 0,
}

data OpenHold { path: Text, flight: Int, issuer: Int }

data Model {
  cora: TestClient,
  crew: List<TestClient>,
  flights: List<Text>,
  jobs: List<Job> = [],
  holds: List<OpenHold> = [],
  expiries: List<Int> = [900, 900, 900],
  out_of_service: List<Text> = [],
  is_cleared: List<Bool> = [false, false],
  now: Int = 0,
  seen: Set<(Text, Bool)> = Set(),  // each kind of step that was taken, and whether it was allowed
}

// ## What's allowed

fn Job.is_booked(self) -> Bool { @stage is :claimed | :started }

fn Job.shares_with(self, other: Job) -> Bool {
  @path != other.path
    and (@person == other.person or @equipment.any(item => other.equipment.has(item)))
}

fn Model.is_free(self, job: Job) -> Bool {
  job.from < job.until and not @jobs.any(other => {
    other.is_booked()
      and job.shares_with(other)
      and other.from < job.until
      and job.from < other.until
  })
}

fn Model.is_idle(self, job: Job) -> Bool {
  not @jobs.any(other => other.stage is :started and job.shares_with(other))
}

fn Model.is_fit(self, job: Job, time: Int) -> Bool {
  time < @expiries[job.person] and not job.equipment.any(item => @out_of_service.has(item))
}

fn Model.can_book(self, job: Job) -> Bool { @is_free(job) and @is_fit(job, job.from) }

fn Model.can_extend(self, was: Job, job: Job) -> Bool {
  job.from == @now
    and @is_free(job)
    and @is_idle(job)
    and job.equipment.all(item => was.equipment.has(item) or not @out_of_service.has(item))
}

fn Model.can_start(self, job: Job) -> Bool {
  job.stage is :claimed
    and job.from <= @now < job.until
    and @is_fit(job, @now)
    and (job.after is not some(first) or @jobs[first].stage is :done)
    and @is_idle(job)
}

fn Model.can_clear(self, flight: Int) -> Bool {
  @jobs.all(job => job.flight != flight or job.stage is :done)
    and @holds.all(hold => hold.flight != flight)
}

fn Model.agree(edit self, kind: Str, reply: Reply, is_allowed: Bool) -> Bool {
  expect if is_allowed { 200 <= reply.status() < 300 } else { reply.status() is 400 | 403 | 409 }
  @seen.add((kind, is_allowed))
  is_allowed
}

// ## The crew's steps

fn some_equipment(edit rng: Rng) -> List<Text> { all_equipment.filter(_ => rng.below(3) == 0) }

fn Model.claim_job(edit self, i: Int, person: Int, edit rng: Rng) {
  job = copy @jobs[i]
  from = @now + rng.below(3) - 1
  (until, equipment) = (from + 1 + rng.below(8), some_equipment(edit rng))
  new = Job { ..job, stage: :claimed, person, equipment, from: max(from, @now), until }
  reply = claim_for(@crew[person], job.path, from, until, equipment)
  if @agree("claim", reply, job.stage is :open and @can_book(new)) { @jobs[i] = new }
}

// What the body leaves out stays as it was.
fn Model.change_claim(edit self, i: Int, person: Int, edit rng: Rng) {
  job = copy @jobs[i]
  var new = copy job, body = json.object()
  if rng.below(2) == 0 {
    new.from = @now + rng.below(3) - 1
    body = body.put("from", at(new.from))
  }

  if rng.below(2) == 0 {
    new.until = @now + rng.below(8)
    body = body.put("until", at(new.until))
  }

  if rng.below(2) == 0 {
    new.equipment = some_equipment(edit rng)
    body = body.put("equipment", new.equipment)
  }

  new.from = max(new.from, @now)
  reply = @crew[person].patch("{job.path}/claim", body.finish())
  is_own = job.is_booked() and job.person == person
  is_changed = if job.stage is :started {
    @agree("extend", reply, is_own and @can_extend(job, new))
  } else {
    @agree("change claim", reply, is_own and @can_book(new))
  }

  if is_changed { @jobs[i] = new }
}

fn Model.start_job(edit self, i: Int, person: Int) {
  job = copy @jobs[i]
  reply = @crew[person].post("{job.path}/start", "")
  if @agree("start", reply, job.person == person and @can_start(job)) { @jobs[i].stage = :started }
}

fn Model.finish_job(edit self, i: Int, person: Int) {
  job = copy @jobs[i]
  reply = @crew[person].post("{job.path}/finish", "")
  if @agree("finish", reply, job.person == person and job.stage is :started) {
    @jobs[i].stage = :done
  }
}

fn Model.release_claim(edit self, i: Int, client: TestClient) {
  job = copy @jobs[i]
  has_right = client.name == @cora.name or client.name == @crew[job.person].name
  if @agree("release claim", client.delete("{job.path}/claim"), job.is_booked() and has_right) {
    @jobs[i].stage = :open
  }
}

// It's usually one of the first few that are unfinished, so that flights get to be cleared.
fn Model.some_job(self, edit rng: Rng) -> Int {
  waiting = List.filled_by(@jobs.size, i => i).filter(i => @jobs[i].stage is not :done)
  if waiting.is_empty() or rng.below(10) == 0 { return rng.below(@jobs.size) }
  waiting[rng.below(min(waiting.size, 6))]
}

// Has someone act on a task, usually its claimant and in the way that's next.
fn Model.work(edit self, edit rng: Rng) {
  i = @some_job(edit rng)
  job = copy @jobs[i]
  person = if job.stage is :open or rng.below(8) == 0 { rng.below(@crew.size) } else { job.person }
  match if rng.below(3) == 0 { rng.below(8) } else { Int(job.stage) } {
    0 => @claim_job(i, person, edit rng)
    1 => @start_job(i, person)
    2 => @finish_job(i, person)
    3 => @release_claim(i, copy @crew[person])
    4 => @release_claim(i, copy @cora)
    else => @change_claim(i, person, edit rng)
  }
}

fn Model.hold(edit self, flight: Int, issuer: Int) {
  @holds.push(OpenHold { path: place_hold(@crew[issuer], "N{flight}"), flight, issuer })
  @is_cleared[flight] = false
}

fn Model.release_hold(edit self, person: Int) {
  hold = @holds.first() else return
  if @agree("release hold", @crew[person].post("{hold.path}/release", ""), hold.issuer == person) {
    _ = @holds.remove(0)
  }
}

// ## The coordinator's steps

// Adds a task, which depends on the one that was added before it if `is_dependent`.
fn Model.plan(edit self, flight: Int, is_dependent: Bool) {
  after = if is_dependent { @jobs.find_last_where(job => job.flight == flight) } else { none }
  prerequisites: List<Text> = if after is some(first) { [first.zero_pad(3)] } else { [] }
  path = add_task(@cora, @flights[flight], @jobs.size.zero_pad(3), prerequisites)
  @jobs.push(Job { path, flight, after })
  @is_cleared[flight] = false
}

fn Model.delay(edit self, flight: Int, minutes: Int) {
  body = json.object().put("minutes", minutes).put("reason", "Fog").finish()
  expect @cora.post("{@flights[flight]}/delay", body).status() == 200
  before = copy @jobs
  for edit job in @jobs {
    if job.flight == flight and job.stage is :claimed { job.stage = :open }
  }

  for i, was in before {
    if was.flight != flight or was.stage is not :claimed { continue }
    later = Job { ..was, from: max(was.from + minutes, @now), until: was.until + minutes }
    if @can_book(later) { @jobs[i] = later }
  }
}

fn Model.clear(edit self, flight: Int) {
  reply = @cora.post("{@flights[flight]}/clearance", "")
  if @agree("clear", reply, @can_clear(flight) and not @is_cleared[flight]) {
    @is_cleared[flight] = true
  }
}

// ## The administrator's steps

// A certification is revoked, or else it's about to expire, or it lasts all day.
fn Model.recertify(edit self, person: Int, edit rng: Rng) {
  id = copy @crew[person].name
  @expiries[person] = @now + if rng.below(4) == 0 { 2 } else { 900 }
  certify(id, "ramp", at(@expiries[person]))
  if rng.below(8) == 0 {
    expect admin().delete("/people/{id}/certifications/ramp").status() == 204
    @expiries[person] = 0
  }
}

fn Model.set_in_service(edit self, id: Str, is_in_service: Bool) {
  body = json.object().put("is_in_service", is_in_service).finish()
  expect admin().patch("/equipment/{id}", body).status() == 200
  @out_of_service.retain(item => item != id)
  if not is_in_service { @out_of_service.push(id) }
}

// ## A run

fn Model.take_step(edit self, edit rng: Rng) {
  (flight, person) = (rng.below(2), rng.below(@crew.size))
  match rng.below(50) {
    0..=1 => @plan(flight, rng.below(2) == 0)
    2 => @hold(flight, person)
    3..=7 => @release_hold(person)
    8 => @recertify(person, edit rng)
    9 => @set_in_service(all_equipment[rng.below(all_equipment.size)], rng.below(3) > 0)
    10 => @delay(flight, 1 + rng.below(3))
    11..=14 => {
      move_clock(1m)
      @now += 1
    }
    15..=17 => @clear(flight)
    else => @work(edit rng)
  }
}

// The server's clock is a few seconds ahead of the model's.
fn to_the_minute(time: Str) -> Str { time.first_bytes(16) }

fn Model.check_bookings(self, resource: Str, has_it: fn(Job) -> Bool) {
  shown = @cora.get("{resource}/bookings")
  booked = @jobs.filter(job => job.is_booked() and has_it(job)).sorted_by(job => job.until)
  expect shown.int_at("items.size") == booked.size
  for i, job in booked {
    item = "items.{i}"
    expect "/turnarounds/{shown.text_at("{item}.turnaround")}/tasks/{shown.text_at("{item}.task")}"
      == job.path
    expect shown.text_at("{item}.booking.person") == @crew[job.person].name
    expect shown.json_at("{item}.booking.equipment") == json.encode(job.equipment)
    expect to_the_minute(shown.text_at("{item}.booking.from")) == to_the_minute("{at(job.from)}")
    expect shown.text_at("{item}.booking.until") == "{at(job.until)}"
  }
}

fn Model.check_server(self) {
  for flight, path in @flights {
    stages = @jobs.filter(job => job.flight == flight).map(job => "{job.stage}")
    expect each_of(@cora.get("{path}/tasks"), "items", "status") == stages
    expect (@cora.get(path).text_at("status") == "cleared") == @is_cleared[flight]
  }

  for person, client in @crew {
    @check_bookings("/people/{client.name}", job => job.person == person)
  }

  for id in all_equipment {
    @check_bookings("/equipment/{id}", job => job.equipment.has(id))
  }
}

fn run_model(ramp: Ramp, seed: u8, steps: Int) -> Model {
  crew = [ramp.ann, ramp.bo, hire("cy", "crew")]
  certify("cy", "ramp", at(900))
  add_equipment("van")
  var rng = random.new(seed)
  var model = Model {
    cora: ramp.cora,
    crew,
    flights: ["N0", "N1"].map(it => schedule(ramp.cora, it)),
  }

  for flight in [0, 1, 0, 1] { model.plan(flight, true) }
  for count in 1..=steps {
    model.take_step(edit rng)
    if count % 20 == 0 { model.check_server() }
  }

  model
}

type Seed = u8 where it < 32

test "the server agrees with a plain model" (seed: Seed) with scenarios {
  set_time_limit(5m)
  with_ramp(ramp => {
    expect run_model(ramp, seed, 300).seen.has(("finish", true))  // The run got somewhere.
  })
}

// If this fails after a change to the steps, their odds need another look.
test "a long run has each kind of step both allowed and refused" with scenarios {
  set_time_limit(5m)
  with_ramp(ramp => {
    seen = run_model(ramp, 32, 2000).seen
    for kind in [
      "claim", "change claim", "extend", "start", "finish", "release claim", "release hold",
      "clear",
    ] {
      expect seen.has((kind, true)) and seen.has((kind, false))
    }
  })
}
