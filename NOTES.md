# Notes

## Open questions
None.

## Rules that must always hold
src/rules.stet has a section for each, with the same number and name.

1. **Work.** A task starts only when its prerequisites are finished, and only by its claimant, who
   holds a current certification for it. Only they finish it, and its plan doesn't change meanwhile.
2. **Bookings.** No person or piece of equipment is booked for overlapping times, even when claims
   arrive together.
3. **Late work.** No person or piece of equipment is at work on two tasks at once. So a task that runs
   late keeps its person, and any equipment that it hasn't given up, until it's finished or released.
4. **Clearance.** An aircraft is never cleared while one of its tasks is unfinished or one of its holds
   is open. Removing a task that has begun, or that another depends on, is no way round that. Nor is
   canceling a turnaround whose work is half done.
5. **Taking back a start.** Only the person who started a task can take that back, and the start then
   counts as never made. Finished work is never undone.
6. **Holds.** Only the person who placed a hold can release it. Nobody can overrule them, or sign in
   as them.
7. **Roles.** Only administrators change people, certifications and equipment. Only coordinators plan
   and clear. Only crew claim, for themselves, and only a coordinator delays or releases another's claim.
8. **Tokens.** A token or an invitation is shown once, to whoever asked for it, and its hash never. An
   invitation works only while the administrator or the secret that made it is still in authority. The
   secret itself is never saved.
9. **Corrections.** Correcting a turnaround's aircraft never loses or changes a task, a claim or
   reported work.
10. **History.** Whatever was acknowledged is kept, and the history of who did it is never rewritten.
11. **Refusals.** A request that's refused changes nothing, not even the other fields that it sent.
12. **Forecasts.** A forecast never starts a task before its prerequisites finish, or has a person or
    piece of equipment on two tasks at once, even across turnarounds. It always shows an aircraft with
    an open hold as held. It's only advice, so it changes nothing, and never decides whether a claim, a
    start or a clearance is accepted.

## Other rules
README.md has those for tokens and invitations, taking back a start and correcting the aircraft.

People
- A person has one role, and no role includes another. An administrator can't plan or claim.
- A person is deactivated, and never removed. They can't sign in then, even to release a hold. Their
  holds stay open, and their claims stay until a coordinator releases them, as after a change of role.
- If a hold's issuer loses their token or leaves for good, its aircraft can't be cleared here again.
- A certification stops being current at the moment that it expires. It needn't last to a task's end,
  so a started task can be extended and finished after it expires or is revoked.

Turnarounds and tasks
- A registration is the same in either case, and with or without hyphens and spaces.
- An aircraft may have several turnarounds planned. The next can't start until the one that's under
  way has departed, been canceled or had all its starts taken back.
- Every task names a certification. Its prerequisites are in the same turnaround, with no cycles.
- A task's `minutes` are part of its plan. A task that has none is shown without that field.
- The history keeps no task descriptions, old or new.
- Canceling a turnaround releases its claims, and drops the tasks that never began. While a task is
  half done, even one whose claim was released, the refusal is `task_started` if someone is at its
  first start, and otherwise `task_begun`.

Claims
- A booking runs up to its `until`, so the next may begin then. A `from` in the past means now. It
  has no longest span, and needn't lie between the arrival and the departure.
- To start a task before or after its booking, change the claim first.
- A claim that's never started stays until it's changed or released, even when its time has passed.
- A started task's claim can get another `until` or other equipment, but can't move to later.
- Others can book a late task's person and equipment, but can't start with them.
- Once a started task has reached its `until`, a PATCH that adds no equipment and changes neither time
  is accepted, and leaves the booking's times as they were. So is a repeat, which gives up nothing.
  Any other change needs a future `until`.
- Finishing frees the rest of the booking. Releasing a started task makes it open again.
- A task's `work` shows the equipment that it had last. What it gave up is in the history.

Delays
- A delay moves the departure, the claims of tasks that haven't started, and the arrival if the
  turnaround is `planned`. However long it is, it withdraws no clearance.
- A claim that can't move is released, and the reply says why. Another turnaround's bookings are never
  displaced, so the order of two delays can matter. If Ann's claims on A and then B are back to back,
  delaying A first releases her claim on it, and delaying B first keeps both.
- Changing a turnaround's times by PATCH moves no claims.

Holds and clearance
- A hold is on the aircraft, so it blocks all its turnarounds, even one that's planned later. It stops
  clearance and departure, and doesn't stop work.
- Any registration can be held. The reply's `open_turnarounds` is 0 if none is expected, as for a typo.
- A new hold or a new task withdraws a clearance, which a coordinator then has to grant again.
- A hold's events are in its aircraft's history, and in a turnaround's only while that's under way
  or cleared.
- The blockers include the first 200 open holds.

Forecasts
- One forecast covers every turnaround that hasn't departed or been canceled.
- A done task has its real times. A started one has its real start, and finishes its minutes after
  that, or now if that's later.
- Any other task lasts its minutes, even if it was once started and released. It starts as soon as
  it can: not before now, its booking's `from`, its prerequisites' finishes or, while its turnaround
  is `planned`, the arrival, and not while its person or any of its equipment is on another task.
  Nothing else moves a time: not a hold, a warning, or another turnaround of the same aircraft.
- Of tasks that want the same person or equipment, the one that can start soonest goes first. In a
  tie, the one with the earlier `from` does.
- A time past 9999 shows as that year's last second. Lateness, warnings, the order of tasks and the
  critical path go by the true times.
- Only the server's memory limits how much a forecast covers, and it has no time limit. A caller may
  have to wait for a turn, and `as_of` is when that came. Each page of `GET /forecasts` is a new
  forecast, with its own `as_of`.

Requests
- The machine's clock is trusted. Setting it back can revive a certification, or have work finish
  before it started. A forecast doesn't adjust real times, so a task that's yet to start still waits
  for a real finish that's now in the future.
- A repeat with the same `Idempotency-Key` gets the first reply for a day, and after that is carried
  out again. So a clearance's may say `cleared` after a hold has withdrawn it. The departure is still
  refused.
- An unknown cursor gives the first page.

Limits
- An id, or a task's or a certification's name, has up to 40 lower-case letters, digits, `-` and `_`.
  Other names have up to 100 characters, and a reason or a description up to 1,000.
- A turnaround has up to 200 tasks, a claim 10 pieces of equipment, and a person 200 certifications
  and 100 open holds on one aircraft. One delay is up to a year.
- Released holds count toward a person's 2,000 in any 24 hours.
- A time that's saved has to be in the years 0 to 9999 once it's turned into UTC.
- Nothing is purged. History is on disk, and everything else is in memory too. A server with no room
  left refuses a hold with 507, and may still record that aircraft's departure.
