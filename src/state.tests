// These tests break each rule on purpose. The routes never do, so nothing else would notice if a
// rule were weakened or removed.

// ## Rows

fn minute(n: Int) -> Moment { Moment.epoch() + 1m * n }

fn person(role: Role, hash: Str) -> Person {
  Person {
    name: "Someone",
    role,
    credential: tokens.fake_credential(hash),
    certifications: Map.of_pairs([("ramp", minute(60)), ("fuel", minute(0))]),
  }
}

fn invited_by(id: Str) -> Person {
  Person { ..person(:crew, ""), credential: tokens.fake_invitation(id) }
}

fn turnaround(aircraft: Str, status: Status) -> Turnaround {
  Turnaround {
    aircraft,
    flight: "XY1",
    stand: "A1",
    arrival: minute(0),
    departure: minute(60),
    status,
  }
}

fn booking(id: Str, from: Int, until: Int, equipment: List<Name> = []) -> Booking {
  Booking { person: id, equipment, from: minute(from), until: minute(until) }
}

fn claimed_by(id: Str, from: Int = 0, until: Int = 10, equipment: List<Name> = []) -> Progress {
  :claimed(booking(id, from, until, equipment))
}

fn started_by(id: Str) -> Progress { :started(booking(id, 0, 10), minute(0)) }

fn done_by(id: Str) -> Progress {
  :done(Work { person: id, equipment: [], started_at: minute(0), finished_at: minute(0) })
}

fn never_begun(progress: Progress = :open) -> Task {
  Task { certification: "ramp", prerequisites: [], description: "", progress }
}

// It has had a start that nobody can take back.
fn begun(progress: Progress) -> Task { Task { ..never_begun(), progress, starts: :uncounted } }

// It has had just one start.
fn begun_by(id: Str, progress: Progress) -> Task { Task { ..begun(progress), starts: :once(id) } }

// The task with each part of its plan changed.
fn replanned(was: Task) -> List<Task> {
  [
    Task { ..was, certification: "tow" },
    Task { ..was, prerequisites: ["first"] },
    Task { ..was, description: "Something else" },
    Task { ..was, minutes: 20 },
  ]
}

fn hold_by(issuer: Str) -> Hold {
  Hold { aircraft: "N1", issuer, reason: "Fuel", placed_at: minute(0) }
}

fn event_by(id: Str) -> Event {
  Event { at: Moment.epoch(), by: id, action: :person_added, about: About {}, detail: "" }
}

// ## Changes

// Ann and Bo are crew, the van is out of service, and the turnaround "t" is under way.
fn sample() -> State {
  var airport = State {}
  for id in ["ann", "bo"] { airport.people.put(id, person(:crew, id)) }
  for id in ["tug", "belt", "van"] {
    airport.equipment.put(id, Equipment { name: id, is_in_service: id != "van" })
  }

  airport.turnarounds.put("t", turnaround("N1", :under_way))
  airport
}

// Saves a task of "t" and the slots for its booking, with none of the routes' checks.
fn force(edit airport: State, name: Str, new: Task) {
  if airport.tasks.get(("t", name))?.booking() is some(replaced) {
    calendar.vacate(edit airport.calendar, replaced)
  }

  airport.tasks.put(("t", name), new)
  booked = new.booking() else return
  for resource in resources(booked) {
    airport.calendar.put((resource, booked.until), Slot { from: booked.from, task: ("t", name) })
  }
}

fn set_status(edit airport: State, status: Status) {
  airport.turnarounds.put("t", turnaround("N1", status))
}

// Makes "t" a turnaround of N2.
fn correct(edit airport: State, status: Status) {
  airport.turnarounds.put("t", turnaround("N2", status))
}

// Returns the name of the rule that an edit breaks, or "" if it breaks none.
fn broken_as_is(before: State, user_id: Str, role: Role, make_edit: fn(edit State)) -> Text {
  var after = copy before, tx = saved_state.fake_tx(user_id, Moment.epoch(), role: role.code)
  make_edit(edit after)
  saved_state.run_rules(before, after, edit tx)
  if tx.broken_rule is some(rule) { rule.text() } else { "" }
}

// The same, with an event added to the history.
fn broken(before: State, user_id: Str, role: Role, make_edit: fn(edit State)) -> Text {
  broken_as_is(before, user_id, role, it => {
    make_edit(edit it)
    it.history.put("latest", event_by(user_id))
  })
}

// Like `broken`, for a change that takes a task that has begun from `was` to `now`.
fn broken_by_step(user_id: Str, role: Role, was: Progress, now: Progress) -> Text {
  var before = sample()
  force(edit before, "a", begun(was))
  broken(before, user_id, role, it => force(edit it, "a", begun(now)))
}

// ## 1. Work

test "a task can't be started early, uncertified or by someone else" {
  rule = "a task is started by its certified claimant, after its prerequisites"
  claimed = Task { ..begun(claimed_by("ann")), prerequisites: ["first"] }
  for (expected, user_id, first, second) in [
    ("", "ann", done_by("bo"), claimed),
    (rule, "bo", done_by("bo"), claimed),
    (rule, "ann", started_by("bo"), claimed),
    // It expires just now.
    (rule, "ann", done_by("bo"), Task { ..claimed, certification: "fuel" }),
    (rule, "ann", done_by("bo"), Task { ..claimed, certification: "tow" }),
    (rule, "ann", done_by("bo"), Task { ..claimed, progress: :open }),
  ] {
    var before = sample()
    force(edit before, "first", begun(first))
    force(edit before, "second", second)
    started = Task { ..second, progress: started_by("ann") }
    expect broken(before, user_id, :crew, it => force(edit it, "second", started)) == expected
  }
}

test "a task can't lose a prerequisite or change its certification as it starts" {
  claimed = begun(:claimed(booking("ann", 0, 10)))
  var before = sample()
  force(edit before, "first", begun(:open))
  for was in replanned(claimed) {
    force(edit before, "a", was)
    expect broken(before, "ann", :coordinator, it => force(edit it, "a", begun(started_by("ann"))))
      == "a task is started by its certified claimant, after its prerequisites"
  }
}

test "a task can't be started outside its booking, or at another time than it says" {
  rule = "a task starts within its booking"
  for (expected, from, until, said) in [
    ("", 0, 1, 0),
    (rule, 1, 9, 0),
    (rule, -9, 0, 0),
    (rule, 0, 9, 1),
  ] {
    booked = booking("ann", from, until)
    expect broken_by_step("ann", :crew, :claimed(booked), :started(booked, minute(said)))
      == expected
  }
}

test "a started task can't be handed over, replanned or backdated" {
  rule = "a started task keeps its plan, its claimant and its starting time"
  started = begun(started_by("ann"))
  var before = sample()
  force(edit before, "first", begun(done_by("bo")))
  force(edit before, "a", started)
  for edited in replanned(started) + replanned(begun(done_by("ann"))) {
    expect broken(before, "ann", :coordinator, it => force(edit it, "a", edited)) == rule
  }

  backdated = Work { person: "ann", equipment: [], started_at: minute(-5), finished_at: minute(0) }
  for (expected, progress) in [
    ("", Progress.started(booking("ann", 0, 20, ["tug"]), minute(0))),
    ("", Progress.open),
    (rule, started_by("bo")),
    (rule, done_by("bo")),
    (rule, Progress.started(booking("ann", 0, 10), minute(-5))),
    (rule, Progress.done(backdated)),
  ] {
    expect broken(before, "ann", :crew, it => force(edit it, "a", begun(progress))) == expected
  }
}

test "a task can't be finished unstarted or by someone else, or be undone" {
  rule = "a task is finished by whoever started it, and stays finished"
  for (expected, was, now) in [
    ("", started_by("ann"), done_by("ann")),
    (rule, started_by("bo"), done_by("bo")),
    (rule, Progress.claimed(booking("ann", 0, 10)), done_by("ann")),
    (rule, done_by("ann"), Progress.open),
  ] {
    var before = sample()
    force(edit before, "a", begun(was))
    expect broken(before, "ann", :crew, it => force(edit it, "a", begun(now))) == expected
  }
}

test "a prerequisite can't be removed, made up or taken from another turnaround" {
  rule = "every prerequisite is a task of the same turnaround"
  fresh = never_begun()
  var before = sample()
  before.tasks.put(("u", "elsewhere"), fresh)
  force(edit before, "first", fresh)
  force(edit before, "second", Task { ..fresh, prerequisites: ["first"] })
  expect broken(before, "cora", :coordinator, it => it.tasks.remove(("t", "second"))) == ""
  expect broken(before, "cora", :coordinator, it => it.tasks.remove(("t", "first")))
    == "a task that another depends on is never removed"

  name = each("second", "third")
  for (expected, other) in [("", "first"), (rule, "nothing"), (rule, "elsewhere")] {
    planned = Task { ..fresh, prerequisites: [other] }
    expect broken(before, "cora", :coordinator, it => force(edit it, name, planned)) == expected
  }
}

// ## 2. Bookings

test "bookings can't overlap" {
  rule = "no person or equipment is booked for overlapping times"
  var before = sample()
  force(edit before, "a", begun(:claimed(booking("ann", 10, 20, ["tug"]))))
  force(edit before, "b", begun(:open))
  for (expected, new) in [
    (rule, booking("ann", 19, 30)),
    (rule, booking("bo", 0, 11, ["belt", "tug"])),
    ("", booking("ann", 20, 30, ["tug"])),
    ("", booking("bo", 10, 20, ["belt"])),
  ] {
    expect broken(before, new.person, :crew, it => force(edit it, "b", begun(:claimed(new))))
      == expected
  }
}

test "a booking can't be without its slots" {
  rule = "every booking is in the calendar"
  claimed = begun(:claimed(booking("ann", 10, 20, ["tug"])))
  var before = sample()
  force(edit before, "a", begun(:open))
  expect broken(before, "ann", :crew, it => it.tasks.put(("t", "a"), claimed)) == rule

  force(edit before, "a", claimed)
  tug = calendar.equipment("tug")
  expect broken(before, "bo", :crew, it => it.calendar.remove((tug, minute(20)))) == rule
}

test "a claim can't begin in the past, or once its certification has expired" {
  rule = "a claim is for a time to come, when its claimant is certified"
  was = each(Progress.open, claimed_by("ann"))
  expect broken_by_step("ann", :crew, was, claimed_by("ann", 59, 70)) == ""
  expect broken_by_step("ann", :crew, was, claimed_by("ann", 60, 70)) == rule
  expect broken_by_step("ann", :crew, was, claimed_by("ann", -1, 10)) == rule
}

test "equipment that's unknown or out of service can't be booked or put to work" {
  rule = "equipment is in service when it's booked or put to work"
  with_van = Progress.started(booking("ann", 0, 10, ["van"]), minute(0))
  for (expected, was, now) in [
    (rule, Progress.open, claimed_by("ann", equipment: ["tug", "van"])),
    (rule, Progress.open, claimed_by("ann", equipment: ["crane"])),
    (rule, claimed_by("ann", equipment: ["van"]), with_van),
    (rule, started_by("ann"), with_van),
    ("", with_van, Progress.started(booking("ann", 0, 20, ["van"]), minute(0))),
  ] {
    expect broken_by_step("ann", :crew, was, now) == expected
  }
}

// ## 3. Late work

test "the store refuses to have a person or equipment on two started tasks" {
  var airport = sample()
  force(edit airport, "late", begun(:started(booking("ann", -20, -10, ["tug"]), minute(-20))))
  for (is_refused, next) in [
    (true, booking("ann", 0, 10)),
    (true, booking("bo", 0, 10, ["belt", "tug"])),
    (false, booking("bo", 0, 10, ["belt"])),
  ] {
    expect airport.tasks.has_conflict(("u", "a"), begun(:started(next, minute(0)))) == is_refused
    expect not airport.tasks.has_conflict(("u", "a"), begun(:claimed(next)))
  }
}

// ## 4. Clearance

test "a turnaround can't be removed, or be changed once it's closed" {
  rule = "a turnaround is never removed, and is final once it's closed"
  var before = sample()
  swapped = turnaround("N2", :under_way)
  expect broken(before, "cora", :coordinator, it => it.turnarounds.put("t", swapped)) == ""
  expect broken(before, "cora", :coordinator, it => it.turnarounds.remove("t")) == rule

  closed = each(Status.canceled, Status.departed)
  before.turnarounds.put("t", turnaround("N2", closed))
  for edited in [swapped, turnaround("N1", closed)] {
    expect broken(before, "cora", :coordinator, it => it.turnarounds.put("t", edited)) == rule
  }
}

test "a clearance can't be given past an unfinished task or an open hold" {
  rule = "nothing is cleared or departs with an open hold or an unfinished task"
  var before = sample()
  force(edit before, "a", begun(done_by("ann")))
  expect broken(before, "cora", :coordinator, it => set_status(edit it, :cleared)) == ""
  expect broken(before, "cora", :coordinator, it => set_status(edit it, :departed))
    == "only a cleared aircraft departs"

  if each(true, false) {
    force(edit before, "b", begun(started_by("bo")))
  } else {
    before.holds.put("h", hold_by("bo"))
  }

  expect broken(before, "cora", :coordinator, it => set_status(edit it, :cleared)) == rule
}

test "a clearance can't outlast a new task or a new hold" {
  var before = sample()
  set_status(edit before, :cleared)
  expect broken(before, "cora", :coordinator, it => force(edit it, "a", begun(:open)))
    == "a cleared turnaround's tasks don't change"
  expect broken(before, "ann", :crew, it => it.holds.put("h", hold_by("ann")))
    == "an aircraft doesn't stay cleared once it's held"
}

test "a turnaround with no tasks can't be cleared" {
  expect broken(sample(), "cora", :coordinator, it => set_status(edit it, :cleared))
    == "nothing is cleared before it has a task"
}

test "a claim or work in hand can't be left in a turnaround that's over, or not under way" {
  rule = "a task is claimed only in an open turnaround, and worked on only in one that's under way"
  for (expected, progress, status) in [
    ("", done_by("ann"), Status.canceled),
    (rule, claimed_by("ann"), Status.canceled),
    (rule, started_by("ann"), Status.canceled),
    (rule, started_by("ann"), Status.planned),
    (rule, done_by("ann"), Status.planned),
  ] {
    var before = sample()
    force(edit before, "a", begun(progress))
    expect broken(before, "cora", :coordinator, it => set_status(edit it, status)) == expected
  }

  for (expected, status, was, now) in [
    ("", Status.planned, Progress.open, claimed_by("ann")),
    (rule, Status.canceled, Progress.open, claimed_by("ann")),
    (rule, Status.planned, claimed_by("ann"), started_by("ann")),
  ] {
    var before = sample()
    set_status(edit before, status)
    force(edit before, "a", begun(was))
    expect broken(before, "ann", :crew, it => force(edit it, "a", begun(now))) == expected
  }
}

// ## 5. Taking back a start

test "nobody is named as a task's only starter unless they are" {
  rule = "a task's only start is in the name of whoever made it"
  (claimed, started) = (claimed_by("ann"), started_by("ann"))
  for (expected, was, now) in [
    ("", never_begun(claimed), begun_by("ann", started)),
    ("", begun_by("ann", started), begun_by("ann", :open)),
    (rule, never_begun(claimed), begun_by("bo", started)),
    (rule, begun(claimed), begun_by("ann", started)),
    (rule, begun_by("ann", claimed), begun_by("ann", started)),
    (rule, begun_by("bo", claimed), begun_by("bo", started)),
    (rule, begun_by("bo", :open), begun_by("ann", :open)),
  ] {
    var before = sample()
    force(edit before, "a", was)
    expect broken(before, "ann", :crew, it => force(edit it, "a", now)) == expected
  }
}

test "a task that has begun can't be removed, or be passed off as new by a coordinator" {
  rule = "a task that has begun is never removed, and only its one starter undoes that"
  var before = sample()
  force(edit before, "a", never_begun())
  expect broken(before, "cora", :coordinator, it => it.tasks.remove(("t", "a"))) == ""

  force(edit before, "a", begun(each(started_by("ann"), Progress.open)))
  expect broken(before, "cora", :coordinator, it => it.tasks.remove(("t", "a"))) == rule
  expect broken(before, "cora", :coordinator, it => force(edit it, "a", never_begun())) == rule
}

test "a start is taken back only by the crew member who made the only one, and not once done" {
  rule = "a task that has begun is never removed, and only its one starter undoes that"
  for (expected, role, was, now) in [
    ("", Role.crew, begun_by("ann", started_by("ann")), Progress.open),
    ("", Role.crew, begun_by("ann", claimed_by("bo")), claimed_by("bo")),
    (rule, Role.crew, begun_by("bo", :open), Progress.open),
    (rule, Role.crew, begun(started_by("ann")), Progress.open),
    (rule, Role.crew, Task { ..begun(started_by("ann")), starts: :several }, Progress.open),
    (
      "only crew claim, start, take back and finish tasks",
      Role.coordinator,
      begun_by("ann", :open),
      Progress.open,
    ),
    (
      "only its claimant or a coordinator changes or releases a claim",
      Role.crew,
      begun_by("ann", claimed_by("bo")),
      Progress.open,
    ),
    (
      "a task is finished by whoever started it, and stays finished",
      Role.crew,
      begun_by("ann", done_by("ann")),
      Progress.open,
    ),
  ] {
    var before = sample()
    force(edit before, "other", begun(:open))
    force(edit before, "a", was)
    expect broken(before, "ann", role, it => force(edit it, "a", never_begun(now))) == expected
  }
}

test "a turnaround can't be planned with work begun, or stay under way with none" {
  rule = "a turnaround is planned again just when its last start is taken back"
  for (expected, other, status) in [
    ("", never_begun(), Status.planned),
    ("", begun(:open), Status.under_way),
    (rule, never_begun(), Status.under_way),
    (rule, begun(:open), Status.planned),
  ] {
    var before = sample()
    force(edit before, "other", other)
    force(edit before, "a", begun_by("ann", :open))
    expect broken(before, "ann", :crew, it => set_status(edit it, :planned)) == rule
    found = broken(before, "ann", :crew, it => {
      force(edit it, "a", never_begun())
      set_status(edit it, status)
    })

    expect found == expected
  }
}

// ## 6. Holds

test "a hold can't be released by anyone else, taken over, moved or removed" {
  rule = "a hold is never changed, except to be released by its issuer"
  var before = sample()
  before.holds.put("h", hold_by("ann"))
  released = Hold { ..hold_by("ann"), released_at: minute(1) }
  role = each(Role.all)
  expect broken(before, "ann", role, it => it.holds.put("h", released)) == ""
  expect broken(before, "bo", role, it => it.holds.put("h", released)) == rule
  expect broken(before, "bo", role, it => it.holds.put("h", hold_by("bo"))) == rule
  expect broken(before, "ann", role, it => it.holds.put("h", Hold { ..released, aircraft: "N2" }))
    == rule
  expect broken(before, "ann", role, it => it.holds.remove("h")) == rule
}

test "a hold can't be saved as released already, which would block nothing" {
  released = Hold { ..hold_by("ann"), released_at: minute(0) }
  expect broken(sample(), "ann", :crew, it => it.holds.put("h", released))
    == "a hold is open when it's placed"
}

test "the issuer of an open hold can't be invited again" {
  var before = sample()
  invited = invited_by("al")
  expect broken(before, "al", :administrator, it => it.people.put("ann", invited)) == ""
  before.holds.put("h", hold_by("ann"))
  expect broken(before, "al", :administrator, it => it.people.put("ann", invited))
    == "nobody replaces the token of someone who has an open hold"
}

test "one person's holds in a day are limited, wherever they are and even once released" {
  for (expected, issuer, count, placed_at) in [
    ("nobody places more than 2,000 holds in a day", "ann", 2000, minute(-1439)),
    ("", "ann", 1999, minute(-1439)),
    ("", "ann", 2000, minute(-1440)),
    ("", "bo", 2000, minute(0)),
  ] {
    var before = sample()
    for i in 0..count {
      earlier = Hold { ..hold_by(issuer), aircraft: "X{i}", placed_at, released_at: placed_at }
      before.holds.put("{i}", earlier)
    }

    expect broken(before, "ann", :crew, it => it.holds.put("h", hold_by("ann"))) == expected
  }
}

// ## 7. Roles

test "a claim can't be made for someone else, or be given to them" {
  rule = "nobody claims a task in another's name"
  expect broken_by_step("ann", :crew, :open, claimed_by("ann")) == ""
  role = each(Role.all)
  expect broken_by_step("ann", role, :open, claimed_by("bo")) == rule
  expect broken_by_step("ann", role, claimed_by("ann"), claimed_by("bo")) == rule
}

test "a person can change only their own token" {
  rule = "only an administrator changes more than their own token"
  expect broken(sample(), "ann", :crew, it => it.people.put("ann", person(:crew, "new"))) == ""
  expect broken(sample(), "ann", :crew, it => it.people.put("bo", person(:crew, "new"))) == rule
  expect broken(sample(), "ann", :crew, it => it.people.put("ann", person(:coordinator, "ann")))
    == rule
}

test "only an administrator changes equipment" {
  tug = Equipment { name: "Tug", is_in_service: true }
  expect broken(sample(), "al", :administrator, it => it.equipment.put("tug", tug)) == ""
  expect broken(sample(), "ann", :crew, it => it.equipment.put("tug", tug))
    == "only an administrator changes equipment"
}

test "only a coordinator schedules" {
  new = turnaround("N2", :planned)
  expect broken(sample(), "cora", :coordinator, it => it.turnarounds.put("u", new)) == ""
  expect broken(sample(), "ann", :crew, it => it.turnarounds.put("u", new))
    == "only a coordinator schedules, clears or closes a turnaround"
}

test "only a coordinator plans a task" {
  rule = "only a coordinator plans a task"
  new = never_begun()
  expect broken(sample(), "cora", :coordinator, it => force(edit it, "new", new)) == ""
  expect broken(sample(), "ann", :crew, it => force(edit it, "new", new)) == rule

  var before = sample()
  force(edit before, "first", new)
  force(edit before, "a", new)
  for edited in replanned(new) {
    expect broken(before, "cora", :coordinator, it => force(edit it, "a", edited)) == ""
    expect broken(before, "ann", :crew, it => force(edit it, "a", edited)) == rule
  }
}

test "someone else's claim can't be taken, moved or released, except by a coordinator" {
  rule = "only its claimant or a coordinator changes or releases a claim"
  for (was, now) in [
    (claimed_by("ann"), claimed_by("ann", 5, 15)),
    (claimed_by("ann"), Progress.open),
    (started_by("ann"), Progress.open),
  ] {
    expect broken_by_step("ann", :crew, was, now) == ""
    expect broken_by_step("cora", :coordinator, was, now) == ""
    expect broken_by_step("bo", :crew, was, now) == rule
    expect broken_by_step("al", :administrator, was, now) == rule
  }

  expect broken_by_step("bo", :crew, claimed_by("ann"), claimed_by("bo")) == rule
}

test "someone who has left the crew can only release or delay their claim" {
  for (was, now) in [
    (Progress.open, claimed_by("ann")),
    (claimed_by("ann"), claimed_by("ann", equipment: ["tug"])),
    (claimed_by("ann", 5), claimed_by("ann")),
    (claimed_by("ann"), started_by("ann")),
    (started_by("ann"), done_by("ann")),
  ] {
    expect broken_by_step("ann", :crew, was, now) == ""
    for role in [Role.coordinator, :administrator] {
      expect broken_by_step("ann", role, was, now)
        == "only crew claim, start, take back and finish tasks"
    }
  }
}

// ## 8. Tokens

test "an administrator can't make someone's token, or remove them" {
  rule = "a person is never removed, and only they make their token"
  expect broken(sample(), "al", :administrator, it => it.people.put("bo", person(:crew, "new")))
    == rule
  expect broken(sample(), "al", :administrator, it => it.people.remove("bo")) == rule
}

test "an invitation can't be made in another's name, or in nobody's" {
  expect broken(sample(), "al", :administrator, it => it.people.put("bo", invited_by("al"))) == ""
  forged = invited_by(each("ADMIN_TOKEN", ""))
  expect broken(sample(), "al", :administrator, it => it.people.put("bo", forged))
    == "an invitation says who made it"
}

// ## 9. Corrections

test "a correction can't add, release or remove a task, or book anything" {
  var before = sample()
  force(edit before, "a", begun(claimed_by("ann")))
  force(edit before, "b", never_begun())
  expect broken(before, "cora", :coordinator, it => correct(edit it, :under_way)) == ""

  slip = each("add", "release", "remove", "book")
  rule = broken(before, "cora", :coordinator, it => {
    correct(edit it, :under_way)
    match slip {
      "add" => force(edit it, "c", never_begun())
      "release" => force(edit it, "a", begun(:open))
      "remove" => it.tasks.remove(("t", "b"))
      else => {
        slot = Slot { from: minute(0), task: ("t", "a") }
        it.calendar.put((calendar.person("bo"), minute(10)), slot)
      }
    }
  })

  expect rule == "a correction changes no task, claim or work"
}

test "a correction can't change the status, except to withdraw a held aircraft's clearance" {
  rule = "a correction keeps the status, unless that would clear a held aircraft"
  for (expected, is_held, was, now) in [
    ("", false, Status.cleared, Status.cleared),
    ("", true, Status.cleared, Status.under_way),
    (rule, false, Status.cleared, Status.under_way),
    (rule, false, Status.cleared, Status.departed),
    (rule, false, Status.under_way, Status.cleared),
    (rule, true, Status.under_way, Status.canceled),
  ] {
    var before = sample()
    force(edit before, "a", begun(done_by("ann")))
    set_status(edit before, was)
    if is_held {
      before.holds.put("h", Hold { ..hold_by("bo"), aircraft: "N2" })
    }

    expect broken(before, "cora", :coordinator, it => correct(edit it, now)) == expected
  }
}

test "a correction can leave an open hold behind only before work has begun" {
  var before = sample()
  before.holds.put("h", hold_by("bo"))
  expect broken(before, "cora", :coordinator, it => correct(edit it, :under_way))
    == "once work has begun, a correction leaves no open hold behind"

  set_status(edit before, :planned)
  expect broken(before, "cora", :coordinator, it => correct(edit it, :planned)) == ""
}

// ## 10. History

test "history can't be forged, edited or removed" {
  rule = "history is only added to, in the name of whoever acts"
  var before = sample()
  before.history.put("1", event_by("ann"))
  expect broken(before, "bo", :crew, it => it.history.put("2", event_by("bo"))) == ""
  expect broken(before, "bo", :crew, it => it.history.put("2", event_by("ann"))) == rule
  expect broken(before, "bo", :crew, it => it.history.put("1", event_by("bo"))) == rule
  expect broken(before, "ann", :crew, it => it.history.remove("1")) == rule

  backdated = Event { ..event_by("bo"), at: minute(-1) }
  expect broken(before, "bo", :crew, it => it.history.put("2", backdated)) == rule
}

test "nothing is changed without a trace" {
  rule = "every change adds to the history"
  before = sample()
  expect broken_as_is(before, "ann", :crew, _ => {}) == ""
  expect broken_as_is(before, "ann", :crew, it => it.people.put("ann", person(:crew, "new")))
    == rule
  expect broken_as_is(before, "al", :administrator, it => it.equipment.remove("van")) == rule
  expect broken_as_is(before, "cora", :coordinator, it => set_status(edit it, :canceled)) == rule
  expect broken_as_is(before, "cora", :coordinator, it => force(edit it, "a", begun(:open))) == rule
  expect broken_as_is(before, "ann", :crew, it => it.holds.put("h", hold_by("ann"))) == rule
}

// ## Rows that earlier builds saved

test "a task keeps its plan, its progress and all that was known of its starts" {
  for (has_begun, was, starts) in [
    (false, StartsV1.unrecorded, Starts.not_yet),
    (true, StartsV1.unrecorded, Starts.uncounted),
    (true, StartsV1.one("bo"), Starts.once("bo")),
    (true, StartsV1.several, Starts.several),
  ] {
    progress = claimed_by("ann")
    saved = TaskV1 {
      certification: "tow",
      prerequisites: ["first"],
      description: "Push back",
      minutes: 20,
      progress,
      has_begun,
      starts: was,
    }

    expect Task.upgrade(saved) == Task {
      certification: "tow",
      prerequisites: ["first"],
      description: "Push back",
      minutes: 20,
      progress,
      starts,
    }
  }
}
