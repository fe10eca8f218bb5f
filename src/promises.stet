// What's proved of the whole state, and not only of the rows that one change edits. A new server
// starts out with each of these, and rules.stet has every change keep them. They're worded from
// the harm that must never happen, and use none of the indexes that the routes rely on.
part of state

pub spec fn shares_anything(a: Booking, b: Booking) -> Bool {
  a.person == b.person or any item in a.equipment { b.equipment.has(item) }
}

spec fn clash(a: Booking, b: Booking) -> Bool {
  shares_anything(a, b) and a.from < b.until and b.from < a.until
}

spec fn State.booking_at(self, key: TaskKey) -> Booking? {
  match @tasks.row(key)?.progress {
    some(:claimed(booking) | :started(booking, _)) => booking
    else => none
  }
}

spec fn State.has_no_double_booking(self) -> Bool {
  every first: TaskKey, second: TaskKey {
    if first != second and @booking_at(first) is some(a) and @booking_at(second) is some(b) {
      not clash(a, b)
    }
  }
}

// This is what each change keeps, and it rules out a double booking.
spec fn State.has_sound_calendar(self) -> Bool {
  is_in_order(@calendar) and every task: TaskKey, resource: Resource {
    if @booking_at(task) is some(booking) and books(booking, resource) {
      @calendar.row((resource, booking.until)) is some(slot)
        and slot.from == booking.from
        and slot.task == task
    }
  }
}

pub proof fn sound_calendar_has_no_double_booking(airport: State) {
  require airport.has_sound_calendar()
  claim airport.has_no_double_booking()

  prove every first: TaskKey, second: TaskKey {
    if first != second
        and airport.booking_at(first) is some(a)
        and airport.booking_at(second) is some(b) {
      not clash(a, b)
    }
  } by {
    never_clash(airport, first, second)
  }
}

proof fn never_clash(airport: State, first: TaskKey, second: TaskKey) {
  require airport.has_sound_calendar()
  claim if first != second
      and airport.booking_at(first) is some(a)
      and airport.booking_at(second) is some(b) {
    not clash(a, b)
  }

  if airport.booking_at(first) is some(a) and airport.booking_at(second) is some(b) {
    if a.person == b.person {
      take_turns(airport, first, second, calendar.person(a.person))
    }

    if a.equipment.first_where(item => b.equipment.has(item)) is some(item) {
      take_turns(airport, first, second, calendar.equipment(item))
    }
  }
}

proof fn take_turns(airport: State, first: TaskKey, second: TaskKey, resource: Resource) {
  require airport.has_sound_calendar()
  claim if first != second
      and airport.booking_at(first) is some(a)
      and airport.booking_at(second) is some(b)
      and books(a, resource)
      and books(b, resource) {
    a.until <= b.from or b.until <= a.from
  }
}

// A slot that was left behind would keep a person or equipment from being booked, for nothing.
spec fn State.has_no_stale_slot(self) -> Bool {
  every resource: Resource, end: Moment {
    if @calendar.row((resource, end)) is some(slot) {
      @booking_at(slot.task) is some(booking)
        and books(booking, resource)
        and booking.from == slot.from
        and booking.until == end
    }
  }
}

// A server that refused every claim would never double-book either. With `calendar.reserve`'s
// claim, this says that one is only refused as booked if it clashes with another task's.
pub proof fn calendar_is_free_unless_bookings_clash(
  airport: State,
  wanted: Booking,
  resource: Resource,
) {
  require airport.has_no_stale_slot() and books(wanted, resource)
  require every key: TaskKey {
    if airport.booking_at(key) is some(other) { not clash(wanted, other) }
  }

  claim calendar.is_free(airport.calendar, resource, wanted)
}

// This ignores the times that were booked, since a task can run past them.
spec fn State.has_no_double_work(self) -> Bool {
  every first: TaskKey, second: TaskKey {
    if first != second
        and @tasks.row(first)?.progress is some(:started(a, _))
        and @tasks.row(second)?.progress is some(:started(b, _)) {
      not shares_anything(a, b)
    }
  }
}

spec fn State.has_every_prerequisite(self) -> Bool {
  every id: Text, name: Text {
    if @tasks.row((id, name)) is some(task) {
      every first in task.prerequisites { @tasks.row((id, first)) is not none }
    }
  }
}

// Whatever was edited or removed since, no work is ahead of what it has to wait for.
spec fn State.works_in_order(self) -> Bool {
  every id: Text, name: Text {
    if @tasks.row((id, name)) is some(task) and task.progress is :started(_, _) | :done(_) {
      every first in task.prerequisites { @tasks.row((id, first))?.progress is some(:done(_)) }
    }
  }
}

spec fn State.clears_only_finished_work(self) -> Bool {
  every key: TaskKey {
    if @tasks.row(key) is some(task)
        and @turnarounds.row(key.0) is some(turnaround)
        and turnaround.status is :cleared | :departed {
      task.progress is :done(_)
    }
  }
}

spec fn State.clears_no_held_aircraft(self) -> Bool {
  every turnaround_id: Text, hold_id: Text {
    if @turnarounds.row(turnaround_id) is some(turnaround)
        and turnaround.status is :cleared
        and @holds.row(hold_id) is some(hold)
        and hold.aircraft == turnaround.aircraft {
      hold.released_at is not none
    }
  }
}

// This one is about a change. The route and the stored rule find a person's holds by the same
// index, so a slip in that would get past both.
spec fn takes_over_no_issuer(before: State, after: State, user: Str) -> Bool {
  every id: Text {
    if after.holds.row(id) is some(hold)
        and hold.released_at is none
        and hold.issuer != user
        and before.people.row(hold.issuer) is some(issuer) {
      after.people.row(hold.issuer)?.credential == issuer.credential
    }
  }
}

// So is this. Once work has begun, a hold that blocks a turnaround does so until it's released.
spec fn escapes_no_hold(before: State, after: State) -> Bool {
  every turnaround_id: Text, hold_id: Text {
    if before.turnarounds.row(turnaround_id) is some(turnaround)
        and turnaround.status is not :planned
        and after.holds.row(hold_id) is some(hold)
        and hold.released_at is none
        and hold.aircraft == turnaround.aircraft {
      after.turnarounds.row(turnaround_id)?.aircraft == hold.aircraft
    }
  }
}

// An aircraft may have several turnarounds, and a clearance only looks at one of them. Work is half
// done from its first start to its finish, even while nobody is at it.
spec fn State.clears_no_aircraft_with_half_done_work(self) -> Bool {
  every cleared_id: Text, key: TaskKey {
    if @turnarounds.row(cleared_id) is some(cleared)
        and cleared.status is :cleared
        and @tasks.row(key) is some(task)
        and task.starts is not :not_yet
        and task.progress is not :done(_) {
      @turnarounds.row(key.0) is some(busy) and busy.aircraft != cleared.aircraft
    }
  }
}

spec fn State.has_one_turnaround_on_ground(self) -> Bool {
  every first: Text, second: Text {
    if first != second
        and @turnarounds.row(first) is some(a)
        and a.status is :under_way | :cleared
        and @turnarounds.row(second) is some(b)
        and b.status is :under_way | :cleared {
      a.aircraft != b.aircraft
    }
  }
}

// This is what each change keeps, and it rules out half-done work on a cleared aircraft.
spec fn State.has_sound_stages(self) -> Bool {
  @has_one_turnaround_on_ground() and every key: TaskKey {
    if @tasks.row(key) is some(task) {
      @turnarounds.row(key.0) is some(turnaround) and match task.progress {
        :open | :claimed(_) if task.starts is not :not_yet => turnaround.status is :under_way
        :open => true
        :claimed(_) => turnaround.status is :planned | :under_way
        :started(_, _) => turnaround.status is :under_way
        :done(_) => turnaround.status is not :planned
      }
    }
  }
}

pub proof fn sound_stages_keep_work_off_cleared_aircraft(airport: State) {
  require airport.has_sound_stages()
  claim airport.clears_no_aircraft_with_half_done_work()
}

pub spec fn State.has_work(self, id: Str) -> Bool {
  any name: Text {
    @tasks.row((id, name)) is some(task) and task.starts is not :not_yet
  }
}

// A turnaround on the ground keeps its aircraft's others from starting, so it has to have work.
pub spec fn State.blocks_only_for_work(self) -> Bool {
  every id: Text {
    if @turnarounds.row(id)?.status is some(:under_way | :cleared) { @has_work(id) }
  }
}

// A change to one task and its turnaround only has to answer for that turnaround.
pub proof fn other_turnarounds_keep_work(before: State, after: State, key: TaskKey) {
  require every id: Text {
    id == key.0 or after.turnarounds.row(id) == before.turnarounds.row(id)
  }

  require every other: TaskKey {
    other == key or after.tasks.row(other) == before.tasks.row(other)
  }

  require after.has_work(key.0) or after.turnarounds.row(key.0)?.status is some(:planned)
  claim if before.blocks_only_for_work() { after.blocks_only_for_work() }
}

pub proof fn new_state_keeps_promises() {
  claim State {}.has_sound_calendar()
  claim State {}.has_no_stale_slot()
  claim State {}.has_no_double_work()
  claim State {}.has_every_prerequisite()
  claim State {}.works_in_order()
  claim State {}.has_sound_stages()
  claim State {}.blocks_only_for_work()
  claim State {}.clears_only_finished_work()
  claim State {}.clears_no_held_aircraft()
}
