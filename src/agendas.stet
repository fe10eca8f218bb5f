// The routes that show when a person or a piece of equipment is booked, earliest first.
import error
import json { Json }
import server/http { Request }
import server/verbs { Verbs }
import ./access { Employee }
import ./calendar { Resource }
import ./paging { Listing, listing, Wanted }
import ./state { database, Name, State }
import ./task_views { booking_view, BookingView, status_of, TaskStatus }

pub fn add_routes(edit router: http.Router<Text>) {
  router.read("GET /people/:id/bookings", of_person)
  router.read("GET /equipment/:id/bookings", of_equipment)
}

data Entry is Json { turnaround: Text, task: Text, status: TaskStatus, booking: BookingView }

fn entries(state: State, resource: Resource, wanted: Wanted) -> Listing<Entry> {
  listing(state.calendar.all().under(resource).page(wanted.cursor, wanted.limit, (_, slot) => {
    task = state.tasks.get(slot.task) else panic("a slot goes when its task does")
    booking = task.booking() else panic("a slot goes when its booking does")
    Entry {
      turnaround: slot.task.0,
      task: slot.task.1,
      status: status_of(task),
      booking: booking_view(booking),
    }
  }))
}

fn of_person(_: Employee, request: Request, id: Name, wanted: Wanted) -> Listing<Entry> {
  database.read(request, state => {
    _ = error.found(state.people.get(id))
    entries(state, calendar.person(id), wanted)
  })
}

fn of_equipment(_: Employee, request: Request, id: Name, wanted: Wanted) -> Listing<Entry> {
  database.read(request, state => {
    _ = error.found(state.equipment.get(id))
    entries(state, calendar.equipment(id), wanted)
  })
}
