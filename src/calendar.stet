// When each person and piece of equipment is reserved. A resource's slots never overlap, and are
// kept in order, so one lookup says whether it's free, however many it has.
import server/store
import ./state { Booking, TaskKey }

// A person or a piece of equipment. It begins with which it is, since they may have the same id.
pub type Resource = Text

pub fn person(id: Str) -> Resource { "person:" + id }
pub fn equipment(id: Str) -> Resource { "equipment:" + id }

// Its key is its resource and the time that it ends.
pub data Slot { from: Moment, task: TaskKey }
pub type SlotKey = (Resource, Moment)
pub type Calendar = store.Table<SlotKey, Slot>

// `resource` is already reserved between these times.
pub data Overlap { resource: Resource, from: Moment, until: Moment }

pub spec fn books(booking: Booking, resource: Resource) -> Bool {
  resource == "person:" + booking.person
    or any item in booking.equipment { resource == "equipment:" + item }
}

pub spec fn is_in_order(calendar: Calendar) -> Bool {
  every resource: Resource, end: Moment {
    if calendar.row((resource, end)) is some(slot) {
      slot.from < end and every earlier: Moment {
        if earlier < end and calendar.row((resource, earlier)) is not none { earlier <= slot.from }
      }
    }
  }
}

pub spec fn is_free(calendar: Calendar, resource: Resource, booking: Booking) -> Bool {
  every end: Moment {
    if calendar.row((resource, end)) is some(slot) {
      end <= booking.from or booking.until <= slot.from
    }
  }
}

pub fn resources(booking: Booking) -> List<Resource> {
  claim every resource: Resource { result.has(resource) == books(booking, resource) }

  [person(booking.person)] + booking.equipment.map(id => equipment(id))
}

fn next_slot(calendar: Calendar, resource: Resource, time: Moment) -> (SlotKey, Slot)? {
  claim if result is some((key, slot)) {
    key.0 == resource and key.1 > time and calendar.row(key) == slot
  }

  claim every end: Moment {
    if end > time and calendar.row((resource, end)) is not none {
      result is some((key, _)) and key.1 <= end
    }
  }

  calendar.all().under(resource).after((resource, time)).limit(1).to_list().first()
}

fn check_free(calendar: Calendar, resource: Resource, booking: Booking) {
  claim if is_in_order(calendar) { succeeds == is_free(calendar, resource, booking) }

  if next_slot(calendar, resource, booking.from) is some((key, slot))
      and slot.from < booking.until {
    fail Overlap { resource, from: slot.from, until: key.1 }
  }
}

// Reserves all that a booking names, or fails and reserves none of it.
pub fn reserve(edit calendar: Calendar, task: TaskKey, booking: Booking) {
  claim if fails { identical(calendar, old calendar) }
  claim if succeeds and is_in_order(old calendar) {
    every resource: Resource {
      if books(booking, resource) { is_free(old calendar, resource, booking) }
    }
  }

  claim if fails and is_in_order(old calendar) {
    any resource: Resource {
      books(booking, resource) and not is_free(old calendar, resource, booking)
    }
  }

  claim if succeeds {
    every resource: Resource, end: Moment {
      calendar.row((resource, end))
        == if books(booking, resource) and end == booking.until {
          some(Slot { from: booking.from, task })
        } else {
          (old calendar).row((resource, end))
        }
    }
  }

  wanted = resources(booking)
  for resource in wanted { check_free(calendar, resource, booking) }
  for at, resource in wanted {
    invariant every other: Resource, end: Moment {
      calendar.row((other, end))
        == if wanted[..at].has(other) and end == booking.until {
          some(Slot { from: booking.from, task })
        } else {
          (old calendar).row((other, end))
        }
    }

    calendar.put((resource, booking.until), Slot { from: booking.from, task })
  }
}

pub fn vacate(edit calendar: Calendar, booking: Booking) {
  claim every resource: Resource, end: Moment {
    calendar.row((resource, end))
      == if books(booking, resource) and end == booking.until {
        none
      } else {
        (old calendar).row((resource, end))
      }
  }

  held = resources(booking)
  for at, resource in held {
    invariant every other: Resource, end: Moment {
      calendar.row((other, end))
        == if held[..at].has(other) and end == booking.until {
          none
        } else {
          (old calendar).row((other, end))
        }
    }

    calendar.remove((resource, booking.until))
  }
}
