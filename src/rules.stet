// The rules that every change has to pass, whichever route makes it. If one is broken, nothing is
// saved. The routes make their own checks first, so that they can say why they refuse. These are
// written apart from those, so that one slip can't be in both.
import server/saved_state { Tx }
import ./state { Booking, Hold, Person, Role, State, Task, TaskKey, Turnaround }

pub fn check_change(before: State, after: State, edit tx: Tx) {
  // A new table won't compile until it's listed here.
  State { people: _, equipment: _, turnarounds: _, tasks: _, holds: _, history: _ } = after

  check_people(before, after, edit tx)
  check_equipment(before, after, edit tx)
  check_turnarounds(before, after, edit tx)
  check_plans(before, after, edit tx)
  check_bookings(before, after, edit tx)
  check_work(before, after, edit tx)
  check_holds(before, after, edit tx)
  check_clearance(before, after, edit tx)
  check_history(before, after, edit tx)
}

fn check_people(before: State, after: State, edit tx: Tx) {
  is_administrator = tx.role == Role.administrator.code
  by_administrator = after.people.all_changes(before.people, (id, was, now) => {
    is_administrator
      or (id == tx.user_id
        and was is some(old_row)
        and now is some(new_row)
        and new_row == Person { ..old_row, credential: new_row.credential })
  })

  tx.guard_rule("only an administrator changes more than their own token", by_administrator)

  own_token = after.people.all_changes(before.people, (id, was, now) => {
    person = now else return false
    id == tx.user_id or person.credential.is_invitation or was?.credential == person.credential
  })

  tx.guard_rule("a person is never removed, and only they make their token", own_token)
}

fn check_equipment(before: State, after: State, edit tx: Tx) {
  is_administrator = tx.role == Role.administrator.code
  by_administrator = after.equipment.all_changes(before.equipment, (_, _, _) => is_administrator)
  tx.guard_rule("only an administrator changes equipment", by_administrator)
}

fn check_turnarounds(before: State, after: State, edit tx: Tx) {
  is_coordinator = tx.role == Role.coordinator.code
  by_coordinator = after.turnarounds.all_changes(before.turnarounds, (_, was, now) => {
    is_coordinator or (was is some(old_row) and now == Turnaround { ..old_row, status: :under_way })
  })

  tx.guard_rule("only a coordinator schedules, clears or closes a turnaround", by_coordinator)

  same_aircraft = after.turnarounds.all_changes(before.turnarounds, (_, was, now) => {
    old_row = was else return true
    not old_row.status.is_closed and now?.aircraft == old_row.aircraft
  })

  tx.guard_rule("a turnaround keeps its aircraft, and is final once it's closed", same_aircraft)
}

fn check_plans(before: State, after: State, edit tx: Tx) {
  is_coordinator = tx.role == Role.coordinator.code
  by_coordinator = after.tasks.all_changes(before.tasks, (_, was, now) => {
    is_coordinator
      or (was is some(old_row)
        and now is some(new_row)
        and new_row.certification == old_row.certification
        and new_row.prerequisites == old_row.prerequisites)
  })

  tx.guard_rule("only a coordinator plans a task", by_coordinator)
}

fn check_bookings(before: State, after: State, edit tx: Tx) {
  no_overlaps = after.tasks.all_changes(before.tasks, (key, _, now) => {
    booking = now?.booking() else return true
    is_alone(after, key, booking, after.tasks.all_with_key(it => it.person, booking.person).keys())
      and booking.equipment.all(item => {
        is_alone(after, key, booking, after.tasks.all_with_key(it => it.equipment, item).keys())
      })
  })

  tx.guard_rule("no person or equipment is booked for overlapping times", no_overlaps)
}

fn is_alone(after: State, key: TaskKey, booking: Booking, rivals: [TaskKey]) -> Bool {
  rivals.all(rival => {
    other = after.tasks.get(rival)?.booking() else return true
    rival == key or max(booking.from, other.from) >= min(booking.until, other.until)
  })
}

fn check_work(before: State, after: State, edit tx: Tx) {
  may_start = after.tasks.all_changes(before.tasks, ((id, _), was, now) => {
    task = now else return true
    if task.progress is not :started(_, _) or was?.progress is some(:started(_, _)) { return true }
    was?.progress is some(:claimed(claimed))
      and claimed.person == tx.user_id
      and task.booking() == claimed
      and task.prerequisites.all(name => before.tasks.get((id, name))?.progress is some(:done(_)))
      and before.people.get(tx.user_id) is some(person)
      and person.certifications.get(task.certification) is some(expires_at)
      and tx.now < expires_at
  })

  tx.guard_rule("a task is started by its certified claimant, after its prerequisites", may_start)

  may_finish = after.tasks.all_changes(before.tasks, (_, was, now) => {
    if was?.progress is some(:done(_)) { return false }
    if now?.progress is not some(:done(_)) { return true }
    was?.progress is some(:started(booking, _)) and booking.person == tx.user_id
  })

  tx.guard_rule("a task is finished by whoever started it, and stays finished", may_finish)
}

fn check_holds(before: State, after: State, edit tx: Tx) {
  by_issuer = after.holds.all_changes(before.holds, (_, was, now) => {
    hold = now else return false
    hold.issuer == tx.user_id and (was is none or was == Hold { ..hold, released_at: none })
  })

  tx.guard_rule("a hold is never changed, except to be released by its issuer", by_issuer)

  same_issuer = after.people.all_changes(before.people, (id, was, now) => {
    old_row = was else return true
    id == tx.user_id
      or now?.credential == old_row.credential
      or after.holds.count_by(it => it.open_by, id) == 0
  })

  tx.guard_rule("nobody replaces the token of someone who has an open hold", same_issuer)
}

// The rule can be broken from three sides: by a clearance, by a task or by a hold.
fn check_clearance(before: State, after: State, edit tx: Tx) {
  nothing_blocks = after.turnarounds.all_changes(before.turnarounds, (id, _, now) => {
    turnaround = now else return true
    turnaround.status is not :cleared | :departed
      or (after.holds.count_by(it => it.open_on, turnaround.aircraft) == 0
        and after.tasks.all().under(id).values().all(task => task.progress is :done(_)))
  })

  tx.guard_rule(
    "nothing is cleared or departs with an open hold or an unfinished task",
    nothing_blocks,
  )

  no_new_work = after.tasks.all_changes(before.tasks, ((id, _), _, _) => {
    after.turnarounds.get(id)?.status is not some(:cleared | :departed)
  })

  tx.guard_rule("a cleared turnaround's tasks don't change", no_new_work)

  no_new_hold = after.holds.all_changes(before.holds, (_, _, now) => {
    hold = now else return true
    on_ground = after.turnarounds.all_with_key(it => it.on_ground, hold.aircraft).values()
    hold.released_at is not none or on_ground.all(turnaround => turnaround.status is not :cleared)
  })

  tx.guard_rule("an aircraft doesn't stay cleared once it's held", no_new_hold)

  cleared_first = after.turnarounds.all_changes(before.turnarounds, (_, was, now) => {
    now?.status is not some(:departed) or was?.status is some(:cleared)
  })

  tx.guard_rule("only a cleared aircraft departs", cleared_first)
}

fn check_history(before: State, after: State, edit tx: Tx) {
  only_added = after.history.all_changes(before.history, (_, was, now) => {
    was is none and now is some(event) and event.by == tx.user_id
  })

  tx.guard_rule("history is only added to, in the name of whoever acts", only_added)
}
