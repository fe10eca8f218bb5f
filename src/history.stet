// The record of who did what. Each list is newest first.
import error
import json { Json }
import server/http { Request }
import server/saved_state { Tx }
import server/verbs { Verbs }
import ./access { Employee }
import ./paging { Listing, listing, Wanted }
import ./registration { Registration }
import ./state { About, Action, database, Event, Name, State, Subject }

pub fn add_routes(edit router: http.Router<Text>) {
  router.read("GET /history", everything)
  router.read("GET /people/:id/history", of_person)
  router.read("GET /equipment/:id/history", of_equipment)
  router.read("GET /aircraft/:registration/history", of_aircraft)
  router.read("GET /turnarounds/:id/history", of_turnaround)
}

// Call this in the change that it describes, so that neither is saved without the other.
pub fn record(edit state: State, edit tx: Tx, action: Action, take about: About, detail: Str = "") {
  state.history.insert(tx.new_id(), Event { at: tx.now, by: tx.user_id, action, about, detail })
}

data EventView is Json {
  id: Text,
  at: Moment,
  by: Text,
  action: Action,
  about: About,
  detail: Text,
}

fn view(id: Str, event: Event) -> EventView {
  Event { at, by, action, about, detail } = event
  EventView { id, at, by, action, about, detail }
}

fn events_about(state: State, subject: Subject, id: Str, wanted: Wanted) -> Listing<EventView> {
  events = state.history.all_with_key(it => it.subject, (subject.name, id)).reversed()
  listing(events.page(wanted.cursor, wanted.limit, (key, event) => view(key, event)))
}

fn everything(_: Employee, request: Request, wanted: Wanted) -> Listing<EventView> {
  database.read(request, state => {
    events = state.history.all().reversed()
    listing(events.page(wanted.cursor, wanted.limit, (id, event) => view(id, event)))
  })
}

fn of_person(_: Employee, request: Request, id: Name, wanted: Wanted) -> Listing<EventView> {
  database.read(request, state => {
    _ = error.found(state.people.get(id))
    events_about(state, :person, id, wanted)
  })
}

fn of_equipment(_: Employee, request: Request, id: Name, wanted: Wanted) -> Listing<EventView> {
  database.read(request, state => {
    _ = error.found(state.equipment.get(id))
    events_about(state, :equipment, id, wanted)
  })
}

fn of_aircraft(
  _: Employee,
  request: Request,
  registration: Registration,
  wanted: Wanted,
) -> Listing<EventView> {
  database.read(request, state => events_about(state, :aircraft, registration.text, wanted))
}

fn of_turnaround(_: Employee, request: Request, id: Str, wanted: Wanted) -> Listing<EventView> {
  database.read(request, state => {
    _ = error.found(state.turnarounds.get(id))
    events_about(state, :turnaround, id, wanted)
  })
}
