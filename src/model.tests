// Random steps are sent to the server and taken in a plain model, and the two have to agree on
// which are allowed, and on what they leave behind. The model follows SPEC.md and NOTES.md, and
// calls none of the server's code. Its times are whole minutes after 09:00.
import json
import random { Rng }
import server/scenarios { move_clock, power_loss, Reply, start, TestClient }
import ./desk {
  add_equipment, admin, at, cancel_turnaround, certify, claim_for, correct, delay_by, each_of, hire,
  place_hold, schedule, Staff, with_staff,
}
import ./forecast_model { check_forecasts, Fitness, Forecast }

const all_equipment: List<Text> = ["tug", "belt", "van"]

type Stage = open | claimed | started | done
type Phase = planned | under_way | cleared | departed | canceled

data Turnaround { path: Text, aircraft: Text, phase: Phase = :planned }

// `turnaround` and `person` are positions in the model's lists. No two jobs have the same name.
data Job {
  name: Text,
  path: Text,
  turnaround: Int,
  after: List<Text>,
  certification: Text = "ramp",
  stage: Stage = :open,
  starters: List<Int> = [],  // who made each start that wasn't taken back
  person: Int = 0,
  equipment: List<Text> = [],
  from: Int = 0,
  until: Int = 0,
}

data OpenHold { path: Text, aircraft: Text, issuer: Int }

data Model {
  cora: TestClient,
  crew: List<TestClient>,
  turnarounds: List<Turnaround> = [],
  jobs: List<Job> = [],
  names_used: Int = 0,
  holds: List<OpenHold> = [],
  expiries: Map<(Int, Text), Int> = Map(),  // by person and certification
  out_of_service: List<Text> = [],
  last_events: Map<Text, Text> = Map(),  // the id last seen in each person's or equipment's history
  now: Int = 0,
  seen: Set<(Text, Bool)> = Set(),  // each kind of step that was taken, and whether it was allowed
  forecast_words: Set<Text> = Set(),  // each outlook and warning that was shown
  has_forecast_no_tasks: Bool = false,
}

// ## What's allowed

fn Job.is_booked(self) -> Bool { @stage is :claimed | :started }
fn Job.has_begun(self) -> Bool { not @starters.is_empty() }

fn Job.shares_with(self, other: Job) -> Bool {
  @path != other.path
    and (@person == other.person or @equipment.any(item => other.equipment.has(item)))
}

fn Model.is_free(self, job: Job) -> Bool {
  job.from < job.until and not @jobs.any(other => {
    other.is_booked()
      and job.shares_with(other)
      and other.from < job.until
      and job.from < other.until
  })
}

fn Model.is_idle(self, job: Job) -> Bool {
  not @jobs.any(other => other.stage is :started and job.shares_with(other))
}

fn Model.is_open(self, turnaround: Int) -> Bool {
  @turnarounds[turnaround].phase is not :departed | :canceled
}

fn Model.is_held(self, aircraft: Str) -> Bool { @holds.any(hold => hold.aircraft == aircraft) }

fn Model.is_fit(self, job: Job, time: Int) -> Bool {
  @is_open(job.turnaround)
    and @expiries.get((job.person, job.certification)) is some(expiry)
    and time < expiry
    and not job.equipment.any(item => @out_of_service.has(item))
}

fn Model.can_book(self, job: Job) -> Bool { @is_free(job) and @is_fit(job, job.from) }

fn Model.can_extend(self, was: Job, job: Job) -> Bool {
  job.from == @now
    and @is_free(job)
    and @is_idle(job)
    and job.equipment.all(item => was.equipment.has(item) or not @out_of_service.has(item))
}

fn Model.can_start(self, job: Job) -> Bool {
  job.stage is :claimed
    and job.from <= @now < job.until
    and @is_fit(job, @now)
    and @jobs.all(other => other.stage is :done or not job.after.has(other.name))
    and @is_idle(job)
    and not @turnarounds.any(other => {
      other.path != @turnarounds[job.turnaround].path
        and other.aircraft == @turnarounds[job.turnaround].aircraft
        and other.phase is :under_way | :cleared
    })
}

fn Model.jobs_of(self, turnaround: Int) -> List<Job> {
  @jobs.filter(job => job.turnaround == turnaround)
}

fn Model.blocker_count(self, turnaround: Int) -> Int {
  jobs = @jobs_of(turnaround)
  of_jobs = if jobs.is_empty() { 1 } else { jobs.count(job => job.stage is not :done) }
  of_jobs + @holds.count(hold => hold.aircraft == @turnarounds[turnaround].aircraft)
}

// Whether one of these jobs is `name`, or waits for it however indirectly.
fn Model.leads_to(self, names: [Text], name: Str) -> Bool {
  names.has(name) or @jobs.any(job => names.has(job.name) and @leads_to(job.after, name))
}

fn Model.agree(edit self, kind: Str, reply: Reply, is_allowed: Bool) -> Bool {
  expect if is_allowed { 200 <= reply.status() < 300 } else { reply.status() is 400 | 403 | 409 }
  @seen.add((kind, is_allowed))
  is_allowed
}

// ## The crew's steps

fn some_equipment(edit rng: Rng) -> List<Text> { all_equipment.filter(_ => rng.below(3) == 0) }

fn Model.claim_job(edit self, i: Int, person: Int, edit rng: Rng) {
  job = copy @jobs[i]
  from = @now + rng.below(3) - 1
  (until, equipment) = (from + 1 + rng.below(8), some_equipment(edit rng))
  new = Job { ..job, stage: :claimed, person, equipment, from: max(from, @now), until }
  reply = claim_for(@crew[person], job.path, from, until, equipment)
  if @agree("claim", reply, job.stage is :open and @can_book(new)) { @jobs[i] = new }
}

fn Model.is_late(self, job: Job) -> Bool { job.stage is :started and job.until <= @now }

// What the body leaves out stays as it was.
fn Model.change_claim(edit self, i: Int, person: Int, edit rng: Rng) {
  job = copy @jobs[i]
  var new = copy job, body = json.object()
  var keeps_from = true
  if rng.below(2) == 0 {
    new.from = @now + rng.below(3) - 1

    // The model doesn't have the seconds of a booking that began when it was made.
    keeps_from = @is_late(job) and @cora.get(job.path).text_at("booking.from") == "{at(new.from)}"
    body = body.put("from", at(new.from))
  }

  if rng.below(2) == 0 {
    new.until = @now + rng.below(8)
    body = body.put("until", at(new.until))
  }

  if rng.below(2) == 0 {
    new.equipment = some_equipment(edit rng)
    body = body.put("equipment", new.equipment)
  }

  only_gives_up =
    keeps_from and new.until == job.until and new.equipment.all(item => job.equipment.has(item))
  is_late_return = @is_late(job) and only_gives_up
  if not is_late_return { new.from = max(new.from, @now) }
  reply = @crew[person].patch("{job.path}/claim", body.finish())
  is_own = job.is_booked() and job.person == person
  is_changed = if job.stage is :started {
    @agree("extend", reply, is_own and (is_late_return or @can_extend(job, new)))
  } else {
    @agree("change claim", reply, is_own and @can_book(new))
  }

  if is_changed { @jobs[i] = new }
}

// Whoever is at work can always hand back equipment, whatever the time and the other bookings.
fn Model.hand_back(edit self, i: Int, edit rng: Rng) {
  job = copy @jobs[i]
  kept = job.equipment.filter(_ => rng.below(2) == 0)
  body = json.object().put("equipment", kept).finish()
  kind = if @is_late(job) { "hand back late" } else { "hand back" }
  _ = @agree(kind, @crew[job.person].patch("{job.path}/claim", body), true)
  @jobs[i] = Job { ..job, equipment: kept, from: if @is_late(job) { job.from } else { @now } }
}

fn Model.start_job(edit self, i: Int, person: Int) {
  job = copy @jobs[i]
  reply = @crew[person].post("{job.path}/start", "")
  if @agree("start", reply, job.person == person and @can_start(job)) {
    @jobs[i] = Job { ..job, stage: :started, starters: job.starters + [person] }
    @turnarounds[job.turnaround].phase = :under_way
  }
}

fn Model.take_back(edit self, i: Int, person: Int) {
  job = copy @jobs[i]
  reply = @crew[person].delete("{job.path}/start")
  is_possible = job.stage is not :done and job.starters.size == 1
  if not @agree("take back", reply, is_possible and job.starters[0] == person) {
    expect reply.status() == if is_possible { 403 } else { 409 }
    return
  }

  @jobs[i].starters = []
  if job.person == person { @jobs[i].stage = :open }
  if not @jobs_of(job.turnaround).any(other => other.has_begun()) {
    @turnarounds[job.turnaround].phase = :planned
  }

  @check_turnaround(job.turnaround)
}

fn Model.finish_job(edit self, i: Int, person: Int) {
  job = copy @jobs[i]
  reply = @crew[person].post("{job.path}/finish", "")
  if @agree("finish", reply, job.person == person and job.stage is :started) {
    @jobs[i].stage = :done
  }
}

fn Model.release_claim(edit self, i: Int, client: TestClient) {
  job = copy @jobs[i]
  has_right = client.name == @cora.name or client.name == @crew[job.person].name
  if @agree("release claim", client.delete("{job.path}/claim"), job.is_booked() and has_right) {
    @jobs[i].stage = :open
  }
}

// It's usually one of the first few that are unfinished, so that turnarounds get to be cleared.
fn Model.some_job(self, edit rng: Rng) -> Int {
  waiting = List
    .filled_by(@jobs.size, i => i)
    .filter(i => @jobs[i].stage is not :done and @is_open(@jobs[i].turnaround))
  if waiting.is_empty() or rng.below(10) == 0 { return rng.below(@jobs.size) }
  waiting[rng.below(min(waiting.size, 4))]
}

// Has someone act on a task, usually its claimant and in the way that's next.
fn Model.work(edit self, edit rng: Rng) {
  i = @some_job(edit rng)
  job = copy @jobs[i]
  person = if job.stage is :open or rng.below(8) == 0 { rng.below(@crew.size) } else { job.person }
  match if rng.below(3) == 0 { rng.below(9) } else { Int(job.stage) } {
    0 => @claim_job(i, person, edit rng)
    1..=2 if rng.below(3) == 0 => @change_claim(i, person, edit rng)
    1 => @start_job(i, person)
    2 => @finish_job(i, person)
    3 => @release_claim(i, copy @crew[person])
    4 => @release_claim(i, copy @cora)
    5 if job.has_begun() => @cancel(job.turnaround)
    6 => @take_back(i, job.starters.first() else person)
    7 => @take_back(i, rng.below(@crew.size))
    else => @change_claim(i, person, edit rng)
  }
}

fn Model.hold(edit self, aircraft: Str, issuer: Int) {
  @holds.push(OpenHold { path: place_hold(@crew[issuer], aircraft), aircraft, issuer })
  for edit turnaround in @turnarounds {
    if turnaround.aircraft == aircraft and turnaround.phase is :cleared {
      turnaround.phase = :under_way
    }
  }
}

fn Model.release_hold(edit self, person: Int) {
  hold = @holds.first() else return
  if @agree("release hold", @crew[person].post("{hold.path}/release", ""), hold.issuer == person) {
    _ = @holds.remove(0)
  }
}

// ## The coordinator's steps

// Picks from a turnaround's jobs, and now and then from another's.
fn Model.some_names(self, turnaround: Int, edit rng: Rng) -> List<Text> {
  @jobs
    .filter(job => rng.below(if job.turnaround == turnaround { 3 } else { 10 * @jobs.size }) == 0)
    .map(job => job.name)
}

fn Model.are_in(self, turnaround: Int, names: [Text]) -> Bool {
  names.all(name => @jobs_of(turnaround).any(job => job.name == name))
}

// The model doesn't keep a task's minutes, since they never decide what's allowed.
fn minutes_for(count: Int) -> Int? {
  match count % 8 {
    0 => none
    1 => 70
    2 => 3
    else => 1  // Few tasks stay started for long enough to overrun any more.
  }
}

fn Model.plan(edit self, turnaround: Int, after: List<Text>) {
  @names_used += 1
  (name, tasks) = (@names_used.zero_pad(3), "{@turnarounds[turnaround].path}/tasks")
  body = json.object()
    .put("name", name)
    .put("certification", "ramp")
    .put("prerequisites", after)
    .put("minutes", minutes_for(@names_used))
  is_allowed = @is_open(turnaround) and @are_in(turnaround, after)
  if @agree("plan", @cora.post(tasks, body.finish()), is_allowed) {
    @jobs.push(Job { name, path: "{tasks}/{name}", turnaround, after })
    if @turnarounds[turnaround].phase is :cleared { @turnarounds[turnaround].phase = :under_way }
  }
}

fn Model.add_turnaround(edit self, aircraft: Str) {
  @turnarounds.push(Turnaround { path: schedule(@cora, aircraft), aircraft })
  @plan(@turnarounds.size - 1, [])
}

fn Model.replan(edit self, i: Int, edit rng: Rng) {
  job = copy @jobs[i]
  (after, certification) = (@some_names(job.turnaround, edit rng), some_certification(edit rng))
  body = json.object()
    .put("certification", certification)
    .put("prerequisites", after)
    .put("minutes", minutes_for(@now + i))
    .finish()
  is_allowed = @is_open(job.turnaround)
    and job.stage is :open | :claimed
    and @are_in(job.turnaround, after)
    and not @leads_to(after, job.name)
  if @agree("replan", @cora.patch(job.path, body), is_allowed) {
    @jobs[i] = Job { ..job, after, certification }
  }
}

// Work that has begun can't leave a held aircraft, or join one that has work of its own.
fn Model.correct_aircraft(edit self, turnaround: Int, edit rng: Rng) {
  (was, aircraft) = (copy @turnarounds[turnaround], "N{rng.below(3)}")
  is_busy =
    @turnarounds.any(other => other.aircraft == aircraft and other.phase is :under_way | :cleared)
  is_safe =
    aircraft == was.aircraft or was.phase is :planned or not (@is_held(was.aircraft) or is_busy)
  reply = correct(@cora, was.path, aircraft)
  if not @agree("correct", reply, @is_open(turnaround) and is_safe) { return }
  @turnarounds[turnaround].aircraft = aircraft
  if was.phase is :cleared and @is_held(aircraft) { @turnarounds[turnaround].phase = :under_way }
  expect reply.text_at("aircraft") == aircraft
  expect reply.text_at("status") == "{@turnarounds[turnaround].phase}"
}

fn Model.remove_job(edit self, i: Int) {
  job = copy @jobs[i]
  is_needed = job.has_begun() or @jobs.any(other => other.after.has(job.name))
  if @agree("remove", @cora.delete(job.path), @is_open(job.turnaround) and not is_needed) {
    _ = @jobs.remove(i)
  }
}

fn Model.delay(edit self, turnaround: Int, minutes: Int) {
  reply = delay_by(@cora, @turnarounds[turnaround].path, minutes)
  if not @agree("delay", reply, @is_open(turnaround)) { return }
  before = copy @jobs
  for edit job in @jobs {
    if job.turnaround == turnaround and job.stage is :claimed { job.stage = :open }
  }

  for i, was in before {
    if was.turnaround != turnaround or was.stage is not :claimed { continue }
    later = Job { ..was, from: max(was.from + minutes, @now), until: was.until + minutes }
    if @can_book(later) { @jobs[i] = later }
  }
}

fn Model.clear(edit self, turnaround: Int) {
  Turnaround { path, phase, .. } = copy @turnarounds[turnaround]
  is_allowed = phase is :planned | :under_way and @blocker_count(turnaround) == 0
  if @agree("clear", @cora.post("{path}/clearance", ""), is_allowed) {
    @turnarounds[turnaround].phase = :cleared
  }
}

fn Model.withdraw(edit self, turnaround: Int) {
  Turnaround { path, phase, .. } = copy @turnarounds[turnaround]
  if @agree("withdraw", @cora.delete("{path}/clearance"), phase is :cleared) {
    @turnarounds[turnaround].phase = :under_way
  }
}

// When a turnaround is over, its aircraft gets another.
fn Model.close(edit self, turnaround: Int, phase: Phase) {
  @turnarounds[turnaround].phase = phase
  @add_turnaround(copy @turnarounds[turnaround].aircraft)
}

fn Model.depart(edit self, turnaround: Int) {
  Turnaround { path, phase, .. } = copy @turnarounds[turnaround]
  if @agree("depart", @cora.post("{path}/departure", ""), phase is :cleared) {
    @close(turnaround, :departed)
  }
}

fn Model.cancel(edit self, turnaround: Int) {
  reply = cancel_turnaround(@cora, @turnarounds[turnaround].path)
  is_busy = @jobs_of(turnaround).any(job => job.has_begun() and job.stage is not :done)
  if not @agree("cancel", reply, @is_open(turnaround) and not is_busy) { return }
  for edit job in @jobs {
    if job.turnaround == turnaround and job.stage is :claimed { job.stage = :open }
  }

  @close(turnaround, :canceled)
}

// ## The administrator's steps

fn some_certification(edit rng: Rng) -> Text {
  if rng.below(3) == 0 { "fuel" } else { "ramp" }
}

fn Model.certify_until(edit self, person: Int, name: Str, expiry: Int) {
  certify(@crew[person].name, name, at(expiry))
  @expiries[(person, name)] = expiry
}

// A certification is revoked, or else it's about to expire, or it lasts all day.
fn Model.recertify(edit self, person: Int, edit rng: Rng) {
  name = some_certification(edit rng)
  @certify_until(person, name, @now + if rng.below(4) == 0 { 2 } else { 900 })
  if rng.below(8) == 0 {
    expect admin().delete("/people/{@crew[person].name}/certifications/{name}").status() == 204
    _ = @expiries.swap_remove((person, name))
  }
}

fn Model.set_in_service(edit self, id: Str, is_in_service: Bool) {
  body = json.object().put("is_in_service", is_in_service).finish()
  expect admin().patch("/equipment/{id}", body).status() == 200
  @out_of_service.retain(item => item != id)
  if not is_in_service { @out_of_service.push(id) }
}

// ## A run

// It's usually one that's open.
fn Model.some_turnaround(self, edit rng: Rng) -> Int {
  is_any = rng.below(8) == 0
  choices = List.filled_by(@turnarounds.size, i => i).filter(i => is_any or @is_open(i))
  choices[rng.below(choices.size)]
}

// Few turnarounds are ready at any time, so chance alone would seldom act on one that's cleared.
fn Model.see_off(edit self, edit rng: Rng) {
  turnaround = List
      .filled_by(@turnarounds.size, i => i)
      .first_where(i => @is_open(i) and @blocker_count(i) == 0)
    else return
  match if @turnarounds[turnaround].phase is :cleared { rng.below(6) } else { -1 } {
    -1 => @clear(turnaround)
    0 => @withdraw(turnaround)
    1 => @hold(copy @turnarounds[turnaround].aircraft, rng.below(@crew.size))
    2 => @plan(turnaround, [])
    3 => @correct_aircraft(turnaround, edit rng)
    else => @depart(turnaround)
  }
}

fn Model.wait(edit self, minutes: Int) {
  move_clock(1m * minutes)
  @now += minutes
}

// Few tasks would stay started until their booking ends, so the wait is sometimes for that.
fn Model.pass_time(edit self, edit rng: Rng) {
  i = @jobs.find_where(job => job.stage is :started) else return @wait(1)
  @wait(if rng.below(2) == 0 { max(@jobs[i].until - @now, 1) } else { 1 })
  @hand_back(i, edit rng)
}

fn Model.take_step(edit self, edit rng: Rng) {
  (turnaround, person) = (@some_turnaround(edit rng), rng.below(@crew.size))
  match if @jobs.is_empty() { 0 } else { rng.below(100) } {
    0..=1 => @plan(turnaround, @some_names(turnaround, edit rng))
    2..=5 => @replan(@some_job(edit rng), edit rng)
    6 => @remove_job(@some_job(edit rng))
    7..=8 => @delay(turnaround, 1 + rng.below(3))
    9..=11 => @clear(turnaround)
    12 => @withdraw(turnaround)
    13 => @depart(turnaround)
    14..=23 => @see_off(edit rng)
    24 => @cancel(turnaround)
    25 => @hold(copy @turnarounds[turnaround].aircraft, person)
    26..=33 => @release_hold(person)
    34..=35 => @recertify(person, edit rng)
    36..=37 => @set_in_service(all_equipment[rng.below(all_equipment.size)], rng.below(4) > 0)
    38..=42 => @pass_time(edit rng)
    43..=45 => @correct_aircraft(turnaround, edit rng)
    else => @work(edit rng)
  }
}

// Requests take time, so the server's clock gets ahead of the model's. A run has to end before
// that's a whole minute, and 2,000 steps take about 50 seconds.
fn to_the_minute(time: Str) -> Str { time.first_bytes(16) }

fn Model.check_bookings(self, resource: Str, has_it: fn(Job) -> Bool) {
  shown = @cora.get("{resource}/bookings")
  booked = @jobs.filter(job => job.is_booked() and has_it(job)).sorted_by(job => job.until)
  expect shown.int_at("items.size") == booked.size
  for i, job in booked {
    item = "items.{i}"
    expect "/turnarounds/{shown.text_at("{item}.turnaround")}/tasks/{shown.text_at("{item}.task")}"
      == job.path
    expect shown.text_at("{item}.booking.person") == @crew[job.person].name
    expect shown.json_at("{item}.booking.equipment") == json.encode(job.equipment)
    expect to_the_minute(shown.text_at("{item}.booking.from")) == to_the_minute("{at(job.from)}")
    expect shown.text_at("{item}.booking.until") == "{at(job.until)}"
  }
}

// The paths of the person and the equipment that a job has booked.
fn Model.resources_of(self, job: Job) -> List<Text> {
  if not job.is_booked() { return [] }
  job.equipment.map(id => "/equipment/{id}") + ["/people/{@crew[job.person].name}"]
}

// Whatever a step does to a booking is in the history of all that it had before, or has now.
fn Model.check_histories(edit self, before: [Job]) {
  changed = before.filter(job => not @jobs.has(job)) + @jobs.filter(job => not before.has(job))
  for resource in Set.of(changed.flat_map(job => @resources_of(job))).keys() {
    latest = @cora.get("{resource}/history?limit=1")
    expect changed.any(job => job.name == latest.text_at("items.0.about.task"))
    expect @last_events.get(resource) != latest.text_at("items.0.id")
    @last_events[resource] = latest.text_at("items.0.id")
  }
}

fn Model.check_turnaround(self, turnaround: Int) {
  (path, jobs) = (@turnarounds[turnaround].path, @jobs_of(turnaround))
  shown = @cora.get("{path}/tasks")
  expect each_of(shown, "items", "status") == jobs.map(job => "{job.stage}")
  for i, job in jobs {
    expect shown.json_at("items.{i}.prerequisites") == json.encode(job.after)
  }

  clearance = @cora.get("{path}/clearance")
  expect clearance.text_at("status") == "{@turnarounds[turnaround].phase}"
  expect clearance.int_at("blockers.size")
    == if @is_open(turnaround) { @blocker_count(turnaround) } else { 0 }
}

// A task that's forecast to start now, with no warning, really can. But an overdue one is forecast
// to finish now, so a task may still be waiting for that.
fn Model.check_nothing_is_stuck(self, forecasts: [Forecast]) {
  if forecasts.any(shown => shown.tasks.any(line => line.warnings.has("overdue"))) { return }
  for shown in forecasts {
    for line in shown.tasks {
      if line.start == shown.as_of and line.warnings.is_empty() {
        expect @jobs.any(job => job.name == line.name and @can_start(job))
      }
    }
  }
}

// Every other minute, someone is off the crew while the forecasts are read. Few tasks are started
// at any time, so it's someone who is at work if there is anyone.
fn Model.check_forecasts(edit self) {
  if @now % 2 == 0 { return @compare_forecasts(none) }
  person = @jobs.first_where(job => job.stage is :started)?.person else (@now % @crew.size)
  id = copy @crew[person].name
  loss = if @now % 4 == 1 { `{"is_active":false}` } else { `{"role":"coordinator"}` }
  expect admin().patch("/people/{id}", loss).status() == 200
  @compare_forecasts(id)
  expect admin().patch("/people/{id}", `{"is_active":true,"role":"crew"}`).status() == 200
}

fn Model.compare_forecasts(edit self, off_crew: Text?) {
  paths = @turnarounds
    .filter(turnaround => turnaround.phase is not :departed | :canceled)
    .map(turnaround => turnaround.path)
  expiries = @expiries.map((key, expiry) => ((copy @crew[key.0].name, copy key.1), at(expiry)))
  fitness = Fitness { expiries: Map.of_pairs(expiries), out_of_service: @out_of_service, off_crew }
  forecasts = check_forecasts(@cora, paths, fitness)
  @check_nothing_is_stuck(forecasts)
  for shown in forecasts {
    @forecast_words.extend([shown.outlook] + shown.tasks.flat_map(line => line.warnings))
    if shown.tasks.is_empty() { @has_forecast_no_tasks = true }
  }
}

fn Model.check_server(self) {
  for turnaround in 0..@turnarounds.size { @check_turnaround(turnaround) }
  for person, client in @crew {
    @check_bookings("/people/{client.name}", job => job.person == person)
  }

  for id in all_equipment {
    @check_bookings("/equipment/{id}", job => job.equipment.has(id))
  }
}

fn run_model(staff: Staff, seed: u8, steps: Int) -> Model {
  add_equipment("van")
  var rng = random.new(seed)
  var model = Model { cora: staff.cora, crew: [staff.ann, staff.bo, hire("cy", "crew")] }
  for person in 0..3 { model.certify_until(person, "ramp", 900) }
  for person in 0..2 { model.certify_until(person, "fuel", 900) }
  for aircraft in ["N0", "N0", "N1"] { model.add_turnaround(aircraft) }
  for count in 1..=steps {
    (before, minute) = (copy model.jobs, model.now)
    model.take_step(edit rng)
    model.check_histories(before)
    if count % 200 == 0 {
      power_loss()
      start([])
    }

    if model.now > minute { model.check_forecasts() }
    if count % 20 == 0 { model.check_server() }
  }

  model
}

type Seed = u8 where it < 32

test "the server agrees with a plain model" (seed: Seed) with scenarios {
  set_time_limit(5m)
  with_staff(staff => {
    expect run_model(staff, seed, 300).seen.has(("finish", true))  // The run got somewhere.
  })
}

// If this fails after a change to the steps, their odds need another look.
test "a long run has each kind of step both allowed and refused" with scenarios {
  set_time_limit(5m)
  with_staff(staff => {
    Model { seen, forecast_words, has_forecast_no_tasks, .. } =
      run_model(staff, each(32, 33, 34), 2000)
    expect forecast_words.keys().sorted() == [
      "at_risk", "cannot_start", "held", "interrupted", "late", "no_estimate", "on_time",
      "outside_booking", "overdue", "unclaimed",
    ]
    expect has_forecast_no_tasks
    expect seen.has(("hand back", true)) and seen.has(("hand back late", true))
    for kind in [
      "claim", "change claim", "extend", "start", "finish", "release claim", "release hold", "plan",
      "replan", "remove", "delay", "clear", "withdraw", "depart", "cancel", "correct", "take back",
    ] {
      expect seen.has((kind, true)) and seen.has((kind, false))
    }
  })
}
