// What threatens each task of a forecast. A warning never moves a time.
import json { Json }
import ./certifications { is_certified }
import ./forecast_jobs { length_of }
import ./state { Booking, State, Task }
import ./timetable { Span }
import ./turnarounds

// They're shown in this order.
pub type Warning = unclaimed | no_estimate | overdue | outside_booking | cannot_start | interrupted
pub Warning is Json

fn has_crew_and_equipment(state: State, booking: Booking) -> Bool {
  is_on_crew = state.people.read(
    booking.person,
    person => person.is_active and person.role is :crew,
  ) else panic("a claimant is a stored person")

  is_on_crew and booking.equipment.all(id => {
    state.equipment.read(id, item => item.is_in_service) else panic("equipment is never removed")
  })
}

// If another turnaround has this one's aircraft, it keeps it until its departure, or now at least.
pub fn aircraft_taken_until(state: State, id: Str, aircraft: Str, now: Moment) -> Moment? {
  (holder_id, holder) = try turnarounds.on_ground(state, aircraft)
  if holder_id == id { none } else { max(holder.departure, now) }
}

fn cannot_start(state: State, task: Task, start: Moment, taken_until: Moment?) -> Bool {
  :claimed(booking) = task.progress else return false
  if taken_until is some(time) and start <= time { return true }
  has_certification = state.people.read(
    booking.person,
    person => is_certified(person, task.certification, start),
  ) else panic("a claimant is a stored person")

  not has_certification or not has_crew_and_equipment(state, booking)
}

// `taken_until` is what `aircraft_taken_until` says of the task's turnaround.
pub fn warnings_of(
  state: State,
  task: Task,
  span: Span,
  taken_until: Moment?,
  now: Moment,
) -> List<Warning> {
  if task.progress is :done(_) { return [] }
  Warning.all.filter(warning => match warning {
    :unclaimed => task.progress is :open
    :no_estimate => task.minutes is none
    :overdue => task.progress is :started(_, started_at) and now - started_at > length_of(task)
    :outside_booking => task.booking() is some(booking) and span.finish > booking.until
    :cannot_start => cannot_start(state, task, span.start, taken_until)
    :interrupted =>
      task.progress is :started(booking, _) and not has_crew_and_equipment(state, booking)
  })
}
