// The stored data. rules.stet has the rules that every change to it has to pass.
part rules, promises, upgrades

import error
import json { Json }
import server/saved_state { Tx }
import server/store
import ./calendar { books, Calendar, is_in_order, Resource, resources, Slot }
import ./tokens { Credential, People }

// The name of something that appears in a path, such as a person or a task. It has only one
// spelling, so two names that differ never mean the same thing.
pub type Name = Text where is_name(it), "must be 1 to 40 lower-case letters, digits, - or _"

fn is_name(text: Str) -> Bool {
  1 <= text.size <= 40 and text.bytes.all(byte => byte is 'a'..='z' | '0'..='9' | '-' | '_')
}

pub type Names = List<Name> where Set.of(it).size == it.size, "can't have the same name twice"

// Words for people to read.
pub type Label = Text
  where not it.is_blank() and it.char_count() <= 100, "must be 1 to 100 characters"

pub type Note = Text where it.char_count() <= 1000, "must be at most 1,000 characters"

pub type Reason = Note where not it.is_blank(), "can't be blank"

// ## People

// `code` is the role as the server library knows it. It isn't a rank: each role has its own work.
pub table Role  | code: Int {
  crew          | 1
  coordinator   | 2
  administrator | 3
}

pub Role is Json

// The role code of someone who has signed in with an invitation.
pub const invited_code = 0

pub data Person {
  name: Label,
  role: Role,
  credential: Credential,
  is_active: Bool = true,
  certifications: Map<Text, Moment> = Map(),  // when each expires
}

// ## Equipment

pub data Equipment { name: Label, is_in_service: Bool }

// ## Turnarounds

// A turnaround is under way once one of its tasks has begun.
pub table Status | is_closed: Bool {
  planned        | false
  under_way      | false
  cleared        | false
  departed       | true
  canceled       | true
}

pub Status is Json

// `aircraft` is the text of a Registration.
pub data Turnaround {
  aircraft: Text,
  flight: Label,
  stand: Label,
  arrival: Moment,
  departure: Moment,
  status: Status,
}

pub data TurnaroundIndexes {
  departure: store.Index<Moment>,
  open_departure: store.Index<Moment>,  // until it has departed or been canceled
  status: store.Index<(Text, Moment)>,
  aircraft: store.Index<Text>,
  open: store.Index<Text>,       // the aircraft, until it has departed or been canceled
  on_ground: store.Index<Text>,  // the aircraft, from when work starts until then
}

pub TurnaroundIndexes is store.Indexes<Text, Turnaround> {
  fn add_keys(edit self, _id: Text, turnaround: Turnaround) {
    @departure.add(turnaround.departure)
    @status.add((turnaround.status.name, turnaround.departure))
    @aircraft.add(turnaround.aircraft)
    if not turnaround.status.is_closed {
      @open.add(turnaround.aircraft)
      @open_departure.add(turnaround.departure)
    }

    if turnaround.status is :under_way | :cleared { @on_ground.add_unique(turnaround.aircraft) }
  }
}

// ## Tasks

// A turnaround's id, and a task's name.
pub type TaskKey = (Text, Text)

// It lasts up to `until` and doesn't include it, so the next booking can begin then.
pub data Booking { person: Name, equipment: List<Name>, from: Moment, until: Moment }
  where from < until

pub data Work { person: Text, equipment: List<Name>, started_at: Moment, finished_at: Moment }

pub type Progress = open | claimed(Booking) | started(Booking, Moment) | done(Work)

// How often a task has been started, not counting a start that was taken back.
pub type Starts =
  | not_yet
  | once(Text)  // by this person, who alone can take it back
  | several
  | uncounted  // at least once, by an earlier build that didn't record how often or by whom

pub type TaskMinutes = Int where 1 <= it <= 1440

// `prerequisites` are the names of other tasks in the same turnaround.
pub data Task {
  certification: Name,
  prerequisites: List<Name>,
  description: Note,
  minutes: TaskMinutes? = none,  // how long it's expected to take
  progress: Progress = :open,
  starts: Starts = :not_yet,
} where starts is not :not_yet or progress is :open | :claimed(_)

// A task that has begun stays so when its claim is released.
pub fn Task.has_begun(self) -> Bool { @starts is not :not_yet }

pub fn Task.booking(self) -> Booking? {
  match @progress {
    :claimed(booking) | :started(booking, _) => booking
    :open | :done(_) => none
  }
}

// These are unique, so the store itself refuses to have anyone on two tasks at once.
pub data TaskIndexes { person_at_work: store.Index<Text>, equipment_in_use: store.Index<Text> }

pub TaskIndexes is store.Indexes<TaskKey, Task> {
  fn add_keys(edit self, _key: TaskKey, task: Task) {
    claim every id: Text {
      @person_at_work.has(id)
        == ((old @person_at_work).has(id)
          or (task.progress is :started(booking, _) and booking.person == id))
    }

    claim every id: Text {
      @equipment_in_use.has(id)
        == ((old @equipment_in_use).has(id)
          or (task.progress is :started(booking, _)
            and any item in booking.equipment { item == id }))
    }

    :started(booking, _) = task.progress else return
    @person_at_work.add_unique(booking.person)
    for item in booking.equipment { @equipment_in_use.add_unique(item) }
  }
}

// ## Holds

// `aircraft` is the text of a Registration.
pub data Hold {
  aircraft: Text,
  issuer: Text,
  reason: Reason,
  placed_at: Moment,
  released_at: Moment? = none,
}

pub data HoldIndexes {
  aircraft: store.Index<Text>,
  open_on: store.Index<Text>,              // the aircraft
  open_by: store.Index<Text>,              // the issuer
  open_by_on: store.Index<(Text, Text)>,   // both
  placed_by: store.Index<(Text, Moment)>,  // the issuer, and when
}

pub HoldIndexes is store.Indexes<Text, Hold> {
  fn add_keys(edit self, _id: Text, hold: Hold) {
    @aircraft.add(hold.aircraft)
    @placed_by.add((hold.issuer, hold.placed_at))
    if hold.released_at is none {
      @open_on.add(hold.aircraft)
      @open_by.add(hold.issuer)
      @open_by_on.add((hold.issuer, hold.aircraft))
    }
  }
}

// ## History

pub type Action =
  | person_added
  | person_changed
  | person_invited_again
  | invitation_accepted
  | certification_granted
  | certification_revoked
  | equipment_added
  | equipment_changed
  | turnaround_planned
  | turnaround_changed
  | turnaround_delayed
  | turnaround_canceled
  | turnaround_under_way
  | turnaround_departed
  | aircraft_changed
  | clearance_granted
  | clearance_withdrawn
  | task_added
  | task_changed
  | task_removed
  | task_claimed
  | claim_changed
  | claim_released
  | task_started
  | start_taken_back
  | task_finished
  | hold_placed
  | hold_released

pub Action is Json

// What an event concerns.
pub data About {
  aircraft: Text? = none,
  former_aircraft: Text? = none,  // the one that `aircraft` replaces
  turnaround: Text? = none,
  task: Text? = none,
  hold: Text? = none,
  person: Text? = none,
  equipment: List<Name> = [],
}

pub About is Json { omits_defaults = true }

pub data Event { at: Moment, by: Text, action: Action, about: About, detail: Text }

// The kinds of thing that have a history of their own.
pub type Subject = person | equipment | aircraft | turnaround

pub data EventIndexes { subject: store.Index<(Text, Text)> }

pub EventIndexes is store.Indexes<Text, Event> {
  fn add_keys(edit self, _id: Text, event: Event) {
    @subject.add((Subject.person.name, event.by))
    if event.about.person is some(id) { @subject.add((Subject.person.name, id)) }
    for id in event.about.equipment { @subject.add((Subject.equipment.name, id)) }
    if event.about.aircraft is some(id) { @subject.add((Subject.aircraft.name, id)) }
    if event.about.former_aircraft is some(id) { @subject.add((Subject.aircraft.name, id)) }
    if event.about.turnaround is some(id) { @subject.add((Subject.turnaround.name, id)) }
  }
}

// ## The whole state

pub type State {
  pub people: People = store.Table(),
  pub equipment: store.Table<Text, Equipment> = store.Table(),
  pub turnarounds: store.Table<Text, Turnaround, store.InMemory, TurnaroundIndexes> = store.Table(),
  pub tasks: store.Table<TaskKey, Task, store.InMemory, TaskIndexes> = store.Table(),
  pub calendar: Calendar = store.Table(),  // a slot for each resource of each task's booking
  pub holds: store.Table<Text, Hold, store.InMemory, HoldIndexes> = store.Table(),
  pub history: store.Table<Text, Event, store.OnDisk, EventIndexes> = store.Table(),
}

pub State is store.Tables

pub const database = saved_state.Database<State>.new()
