// The rules that every change has to pass, whichever route makes it. If one is broken, nothing is
// saved. The routes make their own checks first, so that they can say why they refuse. These are
// written apart from those, so that one slip can't be in both.
//
// There's a section for each numbered rule in NOTES.md, which also has the finer checks on the same
// subject. A change that fails several checks is logged under the first.
part of state

pub State is saved_state.Stored {
  fn rules(before: State, after: State, edit tx: Tx) {
    // A new table won't compile until it's listed here.
    State { people: _, equipment: _, turnarounds: _, tasks: _, calendar: _, holds: _, history: _ } =
      after

    work_rules(before, after, edit tx)
    booking_rules(before, after, edit tx)
    clearance_rules(before, after, edit tx)
    taking_back_rules(before, after, edit tx)
    hold_rules(before, after, edit tx)
    role_rules(before, after, edit tx)
    token_rules(before, after, edit tx)
    correction_rules(before, after, edit tx)
    history_rules(before, after, edit tx)

    // What promises.stet says of the whole state is proved, and never run. The tests that break a
    // rule on purpose skip it. No route may (package.stet).
    if not tx.skips_proof {
      // 1. Work
      proved require if before.has_every_prerequisite() { after.has_every_prerequisite() }
      proved require if before.works_in_order() { after.works_in_order() }

      // 2. Bookings
      proved require if before.has_sound_calendar() { after.has_sound_calendar() }
      proved require if before.has_sound_calendar() and before.has_no_stale_slot() {
        after.has_no_stale_slot()
      }

      // 3. Late work
      proved require if before.has_no_double_work() { after.has_no_double_work() }

      // 4. Clearance
      proved require if before.has_sound_stages() and before.clears_only_finished_work() {
        after.has_sound_stages()
      }

      proved require if before.clears_only_finished_work() { after.clears_only_finished_work() }
      proved require if before.clears_no_held_aircraft() { after.clears_no_held_aircraft() }

      // 5. Taking back a start
      proved require if before.blocks_only_for_work() { after.blocks_only_for_work() }

      // 6. Holds
      proved require escapes_no_hold(before, after)
      proved require takes_over_no_issuer(before, after, tx.user_id)
    }
  }

  // A person's role or token may have been taken away since their request began. The secret that
  // made an invitation was checked then, and can't have changed without a restart.
  fn check_caller(self, user: saved_state.AppUser, _now: Moment) {
    hash = user.key_hash else return  // ADMIN_TOKEN has none.
    is_current = tokens.holder(@people, hash, _ => true) is some((id, role))
      and id == user.id
      and role == user.role
    if not is_current { fail error.new(401, code: "access_changed") }
  }
}

// ## 1. Work

inline fn work_rules(before: State, after: State, edit tx: Tx) {
  kept_starts = tx.keeps_rule(
    "a task is started by its certified claimant, after its prerequisites",
    starts_are_allowed(before, after, tx.user_id, tx.now),
  )
  proved require kept_starts
  kept_times =
    tx.keeps_rule("a task starts within its booking", starts_are_on_time(before, after, tx.now))
  proved require kept_times
  kept_started = tx.keeps_rule(
    "a started task keeps its plan, its claimant and its starting time",
    keeps_started_tasks(before, after),
  )
  proved require kept_started
  kept_finishes = tx.keeps_rule(
    "a task is finished by whoever started it, and stays finished",
    finishes_are_allowed(before, after, tx.user_id),
  )
  proved require kept_finishes
  kept_prerequisites = tx.keeps_rule(
    "every prerequisite is a task of the same turnaround",
    prerequisites_exist(before, after),
  )
  proved require kept_prerequisites
}

fn starts_are_allowed(before: State, after: State, user: Str, now: Moment) -> Bool {
  after.tasks.all_changes(before.tasks, ((id, _), was, new) => {
    task = new else return true
    if task.progress is not :started(_, _) or was?.progress is some(:started(_, _)) { return true }
    was is some(old_row)
      and has_same_plan(old_row, task)
      and old_row.progress is :claimed(claimed)
      and claimed.person == user
      and task.booking() == claimed
      and task.prerequisites.all(name => before.tasks.get((id, name))?.progress is some(:done(_)))
      and may_do(before, user, task, now)
  })
}

fn may_do(airport: State, id: Str, task: Task, at: Moment) -> Bool {
  airport.people.get(id) is some(person)
    and person.certifications.get(task.certification) is some(expires_at)
    and at < expires_at
}

fn starts_are_on_time(before: State, after: State, now: Moment) -> Bool {
  after.tasks.all_changes(before.tasks, (_, was, new) => {
    some(:started(booking, started_at)) = new?.progress else return true
    was?.progress is some(:started(_, _))
      or (started_at == now and booking.from <= now < booking.until)
  })
}

// What was checked at the start has to stay true until the finish. Whoever takes over a task that
// was released has to start it again.
fn keeps_started_tasks(before: State, after: State) -> Bool {
  after.tasks.all_changes(before.tasks, (_, was, new) => {
    old_row = was else return true
    task = new else return true
    :started(held, since) = old_row.progress else return true
    has_same_plan(old_row, task) and match task.progress {
      :started(booking, started_at) => booking.person == held.person and started_at == since
      :done(work) => work.person == held.person and work.started_at == since
      :open | :claimed(_) => true
    }
  })
}

fn has_same_plan(a: Task, b: Task) -> Bool {
  a.certification == b.certification
    and a.prerequisites == b.prerequisites
    and a.description == b.description
    and a.minutes == b.minutes
}

fn finishes_are_allowed(before: State, after: State, user: Str) -> Bool {
  after.tasks.all_changes(before.tasks, (_, was, new) => {
    if was?.progress is some(:done(_)) { return false }
    if new?.progress is not some(:done(_)) { return true }
    was?.progress is some(:started(booking, _)) and booking.person == user
  })
}

fn prerequisites_exist(before: State, after: State) -> Bool {
  after.tasks.all_changes(before.tasks, ((id, _), was, new) => {
    task = new else return true
    was?.prerequisites == task.prerequisites
      or task.prerequisites.all(name => after.tasks.has((id, name)))
  })
}

// ## 2. Bookings

inline fn booking_rules(before: State, after: State, edit tx: Tx) {
  tx.guard_rule(
    "no person or equipment is booked for overlapping times",
    slots_are_apart(before, after),
  )
  tx.guard_rule("every booking is in the calendar", bookings_have_slots(before, after))
  kept_claims = tx.keeps_rule(
    "a claim is for a time to come, when its claimant is certified",
    claims_are_certified(before, after, tx.now),
  )
  proved require kept_claims
  kept_service = tx.keeps_rule(
    "equipment is in service when it's booked or put to work",
    equipment_is_in_service(before, after),
  )
  proved require kept_service
}

// A new slot is the first to end after it begins, and the next one doesn't begin until it ends.
fn slots_are_apart(before: State, after: State) -> Bool {
  after.calendar.all_changes(before.calendar, ((resource, end), _, new) => {
    slot = new else return true
    nearest = after.calendar.all().under(resource).after((resource, slot.from)).limit(2).to_list()
    nearest.all(((key, other)) => key.1 == end or other.from >= end)
  })
}

fn bookings_have_slots(before: State, after: State) -> Bool {
  after.tasks.all_changes(before.tasks, (key, _, _) => has_slots(after, key))
    and after.calendar.all_old_rows(before.calendar, slot => has_slots(after, slot.task))
}

fn has_slots(after: State, task: TaskKey) -> Bool {
  booking = after.tasks.get(task)?.booking() else return true
  resources(booking).all(resource => {
    after.calendar.get((resource, booking.until)) == Slot { from: booking.from, task }
  })
}

fn claims_are_certified(before: State, after: State, now: Moment) -> Bool {
  after.tasks.all_changes(before.tasks, (_, was, new) => {
    task = new else return true
    :claimed(booking) = task.progress else return true
    was?.progress == task.progress
      or (now <= booking.from and may_do(before, booking.person, task, booking.from))
  })
}

// A started task may keep what has been taken out of service since it started.
fn equipment_is_in_service(before: State, after: State) -> Bool {
  after.tasks.all_changes(before.tasks, (_, was, new) => {
    booking = new?.booking() else return true
    was?.progress == new?.progress or booking.equipment.all(item => {
      before.equipment.get(item)?.is_in_service == true
        or (was?.progress is some(:started(held, _)) and held.equipment.has(item))
    })
  })
}

// ## 3. Late work

// The store enforces this, by the unique indexes in state.stet's TaskIndexes.

// ## 4. Clearance

// Rule 5's `keeps_begun_tasks` is what keeps a task that has begun from being removed.
inline fn clearance_rules(before: State, after: State, edit tx: Tx) {
  kept_turnarounds = tx.keeps_rule(
    "a turnaround is never removed, and is final once it's closed",
    keeps_turnarounds(before, after),
  )
  proved require kept_turnarounds

  // A clearance can be made wrong from three sides: by the turnaround, by a task or by a hold.
  tx.guard_rule(
    "nothing is cleared or departs with an open hold or an unfinished task",
    nothing_blocks(before, after),
  )
  tx.guard_rule("a cleared turnaround's tasks don't change", keeps_cleared_tasks(before, after))
  tx.guard_rule("an aircraft doesn't stay cleared once it's held", holds_withdraw(before, after))

  // These close the ways round a clearance.
  tx.guard_rule("nothing is cleared before it has a task", clears_only_plans(before, after))
  kept_departures =
    tx.keeps_rule("only a cleared aircraft departs", departures_are_cleared(before, after))
  proved require kept_departures
  tx.guard_rule(
    "a task that another depends on is never removed",
    keeps_prerequisites(before, after),
  )
  tx.guard_rule(
    "a task is claimed only in an open turnaround, and worked on only in one that's under way",
    tasks_suit_turnarounds(before, after),
  )
}

fn keeps_turnarounds(before: State, after: State) -> Bool {
  after.turnarounds.all_changes(before.turnarounds, (_, was, new) => {
    old_row = was else return true
    old_row.status is not :departed | :canceled and new is not none
  })
}

fn nothing_blocks(before: State, after: State) -> Bool {
  after.turnarounds.all_changes(before.turnarounds, (id, _, new) => {
    turnaround = new else return true
    turnaround.status is not :cleared | :departed
      or (after.holds.count_by(it => it.open_on, turnaround.aircraft) == 0
        and after.tasks.all().under(id).values().all(task => task.progress is :done(_)))
  })
}

fn keeps_cleared_tasks(before: State, after: State) -> Bool {
  after.tasks.all_changes(before.tasks, ((id, _), _, _) => {
    after.turnarounds.get(id)?.status is not some(:cleared | :departed)
  })
}

fn holds_withdraw(before: State, after: State) -> Bool {
  after.holds.all_changes(before.holds, (_, _, new) => {
    hold = new else return true
    on_ground = after.turnarounds.all_with_key(it => it.on_ground, hold.aircraft).values()
    hold.released_at is not none or on_ground.all(turnaround => turnaround.status is not :cleared)
  })
}

fn clears_only_plans(before: State, after: State) -> Bool {
  after.turnarounds.all_changes(before.turnarounds, (id, _, new) => {
    new?.status is not some(:cleared) or after.tasks.count_under(id) > 0
  })
}

fn departures_are_cleared(before: State, after: State) -> Bool {
  after.turnarounds.all_changes(before.turnarounds, (_, was, new) => {
    new?.status is not some(:departed) or was?.status is some(:cleared)
  })
}

fn keeps_prerequisites(before: State, after: State) -> Bool {
  after.tasks.all_changes(before.tasks, ((id, name), _, new) => {
    if new is not none { return true }
    after.tasks.all().under(id).values().all(task => task.prerequisites.all(first => first != name))
  })
}

// This can be broken by changing a task, or its turnaround's status.
fn tasks_suit_turnarounds(before: State, after: State) -> Bool {
  after.tasks.all_changes(before.tasks, ((id, _), _, new) => {
    task = new else return true
    after.turnarounds.get(id) is some(turnaround) and suits(task.progress, turnaround.status)
  })
    and after.turnarounds.all_changes(before.turnarounds, (id, was, new) => {
      turnaround = new else return true
      was?.status == turnaround.status
        or after.tasks.all().under(id).values().all(task => suits(task.progress, turnaround.status))
    })
}

fn suits(progress: Progress, status: Status) -> Bool {
  match progress {
    :open => true
    :claimed(_) => status is not :departed | :canceled
    :started(_, _) => status is :under_way
    :done(_) => status is not :planned
  }
}

// ## 5. Taking back a start

inline fn taking_back_rules(before: State, after: State, edit tx: Tx) {
  kept_starters = tx.keeps_rule(
    "a task's only start is in the name of whoever made it",
    names_starters(before, after, tx.user_id),
  )
  proved require kept_starters
  kept_begun = tx.keeps_rule(
    "a task that has begun is never removed, and only its one starter undoes that",
    keeps_begun_tasks(before, after, tx.user_id),
  )
  proved require kept_begun
  tx.guard_rule(
    "a turnaround is planned again just when its last start is taken back",
    replans_with_last_start(before, after),
  )
}

// Whoever is named can take the start back, so any later start has to end that.
fn names_starters(before: State, after: State, user: Str) -> Bool {
  after.tasks.all_changes(before.tasks, (_, was, new) => {
    some(:once(starter)) = new?.starts else return true
    if new?.progress is some(:started(_, _)) and was?.progress is not some(:started(_, _)) {
      starter == user and was?.starts is some(:not_yet)
    } else {
      was?.starts == new?.starts
    }
  })
}

// Only its starter can mark it as never begun, or anyone could have it removed by a later change.
fn keeps_begun_tasks(before: State, after: State, user: Str) -> Bool {
  after.tasks.all_changes(before.tasks, (_, was, new) => {
    if was?.starts is none | some(:not_yet) { return true }
    task = new else return false
    task.starts is not :not_yet or (was?.starts is some(:once(starter)) and starter == user)
  })
}

// This can be broken by changing a task, or its turnaround's status.
fn replans_with_last_start(before: State, after: State) -> Bool {
  after.tasks.all_changes(before.tasks, ((id, _), was, new) => {
    not is_taken_back(was, new)
      or (after.turnarounds.get(id)?.status is some(:planned)) == has_no_work(after, id)
  })
    and after.turnarounds.all_changes(before.turnarounds, (id, was, new) => {
      was?.status is none | some(:planned)
        or new?.status is not some(:planned)
        or has_no_work(after, id)
    })
}

fn is_taken_back(was: Task?, new: Task?) -> Bool {
  was?.starts is not none | some(:not_yet) and new?.starts is some(:not_yet)
}

fn has_no_work(airport: State, id: Str) -> Bool {
  airport.tasks.all().under(id).values().all(task => task.starts is :not_yet)
}

// ## 6. Holds

inline fn hold_rules(before: State, after: State, edit tx: Tx) {
  kept_holds = tx.keeps_rule(
    "a hold is never changed, except to be released by its issuer",
    holds_are_own(before, after, tx.user_id),
  )
  proved require kept_holds
  kept_open = tx.keeps_rule("a hold is open when it's placed", new_holds_are_open(before, after))
  proved require kept_open
  kept_issuers = tx.keeps_rule(
    "nobody replaces the token of someone who has an open hold",
    keeps_issuers(before, after, tx.user_id),
  )
  proved require kept_issuers
  tx.guard_rule("nobody places more than 2,000 holds in a day", holds_are_few(before, after))
}

fn holds_are_own(before: State, after: State, user: Str) -> Bool {
  after.holds.all_changes(before.holds, (_, was, new) => {
    hold = new else return false
    hold.issuer == user and (was is none or was == Hold { ..hold, released_at: none })
  })
}

fn new_holds_are_open(before: State, after: State) -> Bool {
  after.holds.all_changes(before.holds, (_, was, new) => {
    hold = new else return true
    was is not none or hold.released_at is none
  })
}

fn keeps_issuers(before: State, after: State, user: Str) -> Bool {
  after.people.all_changes(before.people, (id, was, new) => {
    old_row = was else return true
    id == user
      or new?.credential == old_row.credential
      or after.holds.count_by(it => it.open_by, id) == 0
  })
}

// Holds are the only rows in memory that anyone on the staff can keep adding.
fn holds_are_few(before: State, after: State) -> Bool {
  after.holds.all_changes(before.holds, (_, was, new) => {
    hold = new else return true
    if was is not none { return true }
    theirs = after.holds.all_by(it => it.placed_by).under(hold.issuer)
    theirs.after((hold.issuer, hold.placed_at - 24h)).count() <= 2000
  })
}

// ## 7. Roles

inline fn role_rules(before: State, after: State, edit tx: Tx) {
  kept_names = tx.keeps_rule(
    "nobody claims a task in another's name",
    claims_are_own(before, after, tx.user_id),
  )
  proved require kept_names

  if tx.role != Role.administrator.code {
    tx.guard_rule(
      "only an administrator changes more than their own token",
      keeps_people(before, after, tx.user_id),
    )
    tx.guard_rule("only an administrator changes equipment", keeps_equipment(before, after))
  }

  if tx.role != Role.coordinator.code {
    tx.guard_rule(
      "only a coordinator schedules, clears or closes a turnaround",
      keeps_schedules(before, after),
    )
    tx.guard_rule("only a coordinator plans a task", keeps_plans(before, after))
    tx.guard_rule(
      "only its claimant or a coordinator changes or releases a claim",
      keeps_others_claims(before, after, tx.user_id),
    )
  }

  if tx.role != Role.crew.code {
    tx.guard_rule(
      "only crew claim, start, take back and finish tasks",
      only_releases_or_delays(before, after),
    )
  }
}

fn claims_are_own(before: State, after: State, user: Str) -> Bool {
  after.tasks.all_changes(before.tasks, (_, was, new) => {
    booking = new?.booking() else return true
    booking.person == user or was?.booking()?.person == booking.person
  })
}

fn keeps_people(before: State, after: State, user: Str) -> Bool {
  after.people.all_changes(before.people, (id, was, new) => {
    id == user
      and was is some(old_row)
      and new is some(new_row)
      and new_row == Person { ..old_row, credential: new_row.credential }
  })
}

fn keeps_equipment(before: State, after: State) -> Bool {
  after.equipment.all_changes(before.equipment, (_, _, _) => false)
}

// Starting a task gets a turnaround under way, a hold puts it back there, and taking back a start
// may make it planned again.
fn keeps_schedules(before: State, after: State) -> Bool {
  after.turnarounds.all_changes(before.turnarounds, (_, was, new) => {
    old_row = was else return false
    new == (Turnaround { ..old_row, status: :under_way })
      or (old_row.status is :under_way and new == Turnaround { ..old_row, status: :planned })
  })
}

fn keeps_plans(before: State, after: State) -> Bool {
  after.tasks.all_changes(before.tasks, (_, was, new) => {
    was is some(old_row) and new is some(new_row) and has_same_plan(old_row, new_row)
  })
}

fn keeps_others_claims(before: State, after: State, user: Str) -> Bool {
  after.tasks.all_changes(before.tasks, (_, was, new) => {
    booking = was?.booking() else return true
    booking.person == user or (is_taken_back(was, new) and new?.progress == was?.progress)
  })
}

fn only_releases_or_delays(before: State, after: State) -> Bool {
  after.tasks.all_changes(before.tasks, (_, was, new) => {
    task = new else return true
    if is_taken_back(was, new) { return false }
    if task.progress is :open or was?.progress == task.progress { return true }
    was?.progress is some(:claimed(held))
      and task.progress is :claimed(moved)
      and moved.equipment == held.equipment
      and moved.from >= held.from
  })
}

// ## 8. Tokens

// tokens.stet keeps them secret, and decides whether an invitation's maker is still in authority.
inline fn token_rules(before: State, after: State, edit tx: Tx) {
  kept_tokens = tx.keeps_rule(
    "a person is never removed, and only they make their token",
    tokens_are_own(before, after, tx.user_id),
  )
  proved require kept_tokens
  kept_inviters =
    tx.keeps_rule("an invitation says who made it", names_inviters(before, after, tx.user_id))
  proved require kept_inviters
}

fn tokens_are_own(before: State, after: State, user: Str) -> Bool {
  after.people.all_changes(before.people, (id, was, new) => {
    person = new else return false
    id == user or person.credential.is_invitation or was?.credential == person.credential
  })
}

fn names_inviters(before: State, after: State, user: Str) -> Bool {
  after.people.all_changes(before.people, (_, was, new) => {
    credential = new?.credential else return true
    was?.credential == credential or not credential.is_invitation or credential.made_by == user
  })
}

// ## 9. Corrections

inline fn correction_rules(before: State, after: State, edit tx: Tx) {
  kept_work = tx.keeps_rule(
    "a correction changes no task, claim or work",
    corrections_keep_work(before, after),
  )
  proved require kept_work
  kept_status = tx.keeps_rule(
    "a correction keeps the status, unless that would clear a held aircraft",
    corrections_keep_status(before, after),
  )
  proved require kept_status
  tx.guard_rule(
    "once work has begun, a correction leaves no open hold behind",
    corrections_leave_no_hold(before, after),
  )
}

fn corrections_keep_work(before: State, after: State) -> Bool {
  all_corrections(before, after, (_, _) => {
    after.tasks.all_changes(before.tasks, (_, _, _) => false)
      and after.calendar.all_changes(before.calendar, (_, _, _) => false)
  })
}

fn corrections_keep_status(before: State, after: State) -> Bool {
  all_corrections(before, after, (was, new) => {
    is_held = after.holds.count_by(it => it.open_on, new.aircraft) > 0
    new.status == if was.status is :cleared and is_held { :under_way } else { was.status }
  })
}

fn corrections_leave_no_hold(before: State, after: State) -> Bool {
  all_corrections(before, after, (was, _) => {
    was.status is :planned or after.holds.count_by(it => it.open_on, was.aircraft) == 0
  })
}

// Whether each turnaround whose aircraft changed passes a test of its old row and its new one.
fn all_corrections(
  before: State,
  after: State,
  passes: fn(Turnaround, Turnaround) -> Bool,
) -> Bool {
  after.turnarounds.all_changes(before.turnarounds, (_, was, new) => {
    old_row = was else return true
    new_row = new else return true
    new_row.aircraft == old_row.aircraft or passes(old_row, new_row)
  })
}

// ## 10. History

inline fn history_rules(before: State, after: State, edit tx: Tx) {
  kept_history = tx.keeps_rule(
    "history is only added to, in the name of whoever acts",
    keeps_history(before, after, tx.user_id, tx.now),
  )
  proved require kept_history
  kept_records = tx.keeps_rule("every change adds to the history", is_recorded(before, after))
  proved require kept_records
}

fn keeps_history(before: State, after: State, user: Str, now: Moment) -> Bool {
  after.history.all_changes(before.history, (_, was, new) => {
    was is none and new is some(event) and event.by == user and event.at == now
  })
}

fn is_recorded(before: State, after: State) -> Bool {
  after.history.size() > before.history.size()
    or (after.people.all_changes(before.people, (_, _, _) => false)
      and after.equipment.all_changes(before.equipment, (_, _, _) => false)
      and after.turnarounds.all_changes(before.turnarounds, (_, _, _) => false)
      and after.tasks.all_changes(before.tasks, (_, _, _) => false)
      and after.holds.all_changes(before.holds, (_, _, _) => false))
}

// ## 11. Refusals

// The store drops all of a `database.write` that fails or answers with an error.

// ## 12. Forecasts

// A forecast saves nothing, so it has no check here. timetable.stet and forecast_replies.stet have
// its claims, and package.stet keeps the other routes from using one.
