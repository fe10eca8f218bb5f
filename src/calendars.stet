// The routes that show when a person or a piece of equipment is booked.
import error
import json { Json }
import server/http { Request }
import server/verbs { Verbs }
import ./access { Employee }
import ./plans { BookingView, TaskStatus }
import ./state { database, Name, State, TaskKey }

pub fn add_routes(edit router: http.Router<Text>) {
  router.read("GET /people/:id/bookings", of_person)
  router.read("GET /equipment/:id/bookings", of_equipment)
}

data Entry is Json { turnaround: Text, task: Text, status: TaskStatus, booking: BookingView }
data Calendar is Json { items: List<Entry> }

// The earliest comes first.
fn calendar(state: State, booked: [TaskKey]) -> Calendar {
  entries = booked.map(key => {
    task = state.tasks.get(key) else panic("an index has only the keys of rows")
    booking = task.booking() else panic("only a task with a booking is in these indexes")
    Entry {
      turnaround: key.0,
      task: key.1,
      status: plans.status_of(task),
      booking: plans.booking_view(booking),
    }
  })

  Calendar { items: entries.sorted_by(entry => entry.booking.from) }
}

fn of_person(_: Employee, request: Request, id: Name) -> Calendar {
  database.read(request, state => {
    _ = error.found(state.people.get(id))
    calendar(state, state.tasks.all_with_key(it => it.person, id).keys())
  })
}

fn of_equipment(_: Employee, request: Request, id: Name) -> Calendar {
  database.read(request, state => {
    _ = error.found(state.equipment.get(id))
    calendar(state, state.tasks.all_with_key(it => it.equipment, id).keys())
  })
}
