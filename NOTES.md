# Notes

## Open questions
None.

## Rules that must always hold
1. A task starts only when its prerequisites are finished, and only by its claimant, who holds a
   current certification for it. Only they finish it, and its plan doesn't change meanwhile.
2. No person or piece of equipment is booked for overlapping times, even when claims arrive together.
3. No person or piece of equipment is at work on two tasks at once, even when one runs late.
4. An aircraft is never cleared while one of its tasks is unfinished or one of its holds is open.
   Removing a task that was begun, or that another depends on, is no way round that. Nor is canceling
   a turnaround whose work is half done. A start that was taken back counts as never made.
5. Only the person who placed a hold can release it. Nobody can overrule them, or sign in as them.
   A token or an invitation is shown once, to whoever asked for it, and its hash never.
6. Only administrators change people, certifications and equipment. Only coordinators plan and clear.
   Only crew claim, for themselves, and only a coordinator delays or releases another's claim.
7. Whatever was acknowledged is kept, and the history of who did it is never rewritten.
8. A forecast never starts a task before its prerequisites finish, or has a person or piece of
   equipment on two tasks at once, even across turnarounds.
9. An aircraft with an open hold is always shown as held.
10. A forecast is only advice. It changes nothing, and never decides whether a claim, a start or a
    clearance is accepted.
11. Correcting a turnaround's aircraft never loses or changes a task, a claim or reported work.
12. A request that's refused changes nothing, not even the other fields that it sent.
13. Only the person who started a task can take that back. Finished work, and anyone else's start, is
    never undone.
14. An invitation works only while the administrator or the secret that made it is still in
    authority. The secret itself is never saved.
15. A task that runs late keeps its person, and any equipment that it hasn't given up, until it's
    finished or released.

## Other rules
People
- A person has one role, and no role includes another. An administrator can't plan or claim.
- A person is deactivated, and never removed. They can't sign in then, even to release a hold. Their
  holds stay open, and their claims stay until a coordinator releases them, as after a change of role.
- An invitation works once, and doesn't expire. If the reply with a token is lost, invite them again.
- An invitation works while whoever made it is an active administrator, or while `ADMIN_TOKEN` is the
  secret that made it. So it works again if either is put back. One that was saved with no record of
  its maker, or of which secret made it, gets 401, and that person can be invited again.
- Replacing an administrator's token doesn't end their invitations. If it leaked, invite those people
  again too.
- Administrators are trusted with invitations. One who exchanges an invitation can act as that
  person, even after being dismissed. So accept only an invitation, and never a token, from anyone.
- People don't replace their own tokens. One that leaks while its person has an open hold can be
  stopped only by deactivating them.
- `ADMIN_TOKEN` acts under that name, so whoever has it can release the holds that it placed.
- A certification stops being current at the moment that it expires.
- A certification needn't last to a task's end. A started task can be extended and finished after
  it expires or is revoked.

Turnarounds and tasks
- A registration is the same in either case, and with or without hyphens and spaces.
- An aircraft may have several turnarounds planned. The next can't start until the one that's under
  way has departed, been canceled or had all its starts taken back. The first two endings are final.
- Every task names a certification. Its prerequisites are in the same turnaround, with no cycles.
- A task's `minutes` are part of its plan, and only the forecast uses them. A task that has none is
  shown without that field.
- The history keeps no task descriptions, old or new.
- A task can't be edited while it's started or done. It can't be removed once it has begun,
  or while another depends on it.
- A turnaround can't be canceled until every task that has begun is finished, even one whose claim
  was released. The refusal is `task_started` while someone is at a task's first start, and otherwise
  `task_begun`. Canceling it releases its claims, and drops the tasks that never began.

Taking back a start
- There's no time limit, and it takes no certification. A start that was taken back isn't counted, so
  the next is the task's only one.
- It's one `start_taken_back` entry, whose `detail` gives the turnaround's status. If the starter had
  the claim, a `claim_released` comes before that.
- A turnaround that's `planned` again is like any other. A delay moves its arrival, and a correction
  may take it off a held aircraft.

Correcting the aircraft
- A coordinator can correct it until the turnaround has departed or been canceled. Another spelling
  of the present registration is no change of aircraft.
- The turnaround keeps its id and its status, and is then listed and forecast as the new aircraft's
  alone.
- If it's cleared and the new aircraft has an open hold, it's corrected and its clearance is withdrawn.
  A refusal would leave it free to depart.
- One that's under way or cleared is refused with 409 `aircraft_held` while its present aircraft has
  an open hold, which may be about the aircraft that's really at the stand. Otherwise it's refused
  with `aircraft_busy` while the new one has a turnaround that's under way or cleared.
- A `planned` one may leave a held aircraft. If that hold was meant for the new aircraft, someone has
  to place it there.
- Holds never move. Each stays on the registration that it named. Half-done work does move, so it
  then blocks the new aircraft and not the old one.
- A correction is one `aircraft_changed` entry, in the histories of the turnaround and both aircraft,
  with both registrations in its `detail`. Its `about` has the new `aircraft` and the `former_aircraft`.
  Earlier entries stay under the aircraft that they named, and later ones go under the new one.
- If the same request changes another field, a `turnaround_changed` entry follows that one.

Claims
- A booking runs up to its `until`, so the next may begin then. A `from` in the past means now. It
  needn't lie between the arrival and the departure.
- A claim has no longest span.
- A claim needs a certification that's current at its `from`, and equipment that's in service. Both
  are checked again at the start.
- A task starts only within its booking. To start early or late, change the claim first.
- A claim that's never started stays until it's changed or released, even when its time has passed.
- Others can book a late task's person and equipment, but can't start with them.
- Once a started task has reached its `until`, a PATCH that adds no equipment and changes neither time
  is accepted, and leaves the booking's times as they were. So is a repeat, which gives up nothing.
  Any other change needs a future `until`.
- Finishing frees the rest of the booking. Releasing a started task makes it open again.
- A started task's claim can get another `until` or other equipment, but can't move to later.
- A task's `work` shows the equipment that it had last. What it gave up is in the history.

Delays
- A delay moves the departure, the claims of tasks that haven't started, and the arrival if no work
  has started. A claim that can't move is released, and the reply says why. Another turnaround's
  bookings are never displaced.
- The order of two delays can matter. If Ann's claims on A and then B are back to back, delaying A
  first releases her claim on it, and delaying B first keeps both.
- A clearance outlasts a delay, however long.
- Changing a turnaround's times by PATCH moves no claims.

Holds and clearance
- A hold is on the aircraft, so it blocks all its turnarounds, even one that's planned later. Any
  registration can be held. The reply's `open_turnarounds` is 0 if none is expected, as for a typo.
- A hold has no override. If its issuer loses their token or leaves for good, the aircraft can't be
  cleared here again.
- A hold stops clearance and departure, and doesn't stop work.
- A turnaround with no tasks can't be cleared.
- A new hold or a new task withdraws a clearance, which a coordinator then has to grant again.
- A hold's events are in its aircraft's history, and in a turnaround's only while that's under way
  or cleared.
- A repeat with the same `Idempotency-Key` gets the first reply, so a clearance's may say `cleared`
  after a hold has withdrawn it. The departure is still refused.
- The blockers include the first 200 open holds.

Forecasts
- One forecast covers every turnaround that hasn't departed or been canceled. A task without
  `minutes` counts as 15.
- A done task has its real times. A started one has its real start, and finishes its minutes after
  that, or now if that's later.
- Any other task lasts its minutes, even if it was once started and released. It starts as soon as
  it can: not before now, its booking's `from`, its prerequisites' finishes or, while its turnaround
  is `planned`, the arrival, and not while its person or any of its equipment is on another task.
- Of tasks that want the same person or equipment, the one that can start soonest goes first. In a
  tie, the one with the earlier `from` does.
- Nothing else moves a time: not a hold, a warning, or another turnaround of the same aircraft.
- A time past 9999 shows as that year's last second. Lateness, warnings, the order of tasks and the
  critical path go by the true times.
- Real times are never adjusted. If the clock was set back, a task that's yet to start still waits
  for a real finish that's now in the future.
- Each page of `GET /forecasts` is a new forecast, with its own `as_of`.
- With 1,000 turnarounds of 20 claimed tasks, either route answers within a second.
- Only the server's memory limits how much a forecast covers, and it has no time limit. One is worked
  out at a time for each core, up to four. Other callers wait their turn, and `as_of` is when it came.

Requests
- The machine's clock is trusted. Setting it back can revive a certification, or have work finish
  before it started.
- An `Idempotency-Key` lasts a day. A repeat after that is carried out again.
- An unknown cursor gives the first page.

Limits
- An id, or a task's or a certification's name, has up to 40 lower-case letters, digits, `-` and `_`.
  Other names have up to 100 characters, and a reason or a description up to 1,000.
- A turnaround has up to 200 tasks, a claim 10 pieces of equipment, and a person 200 certifications
  and 100 open holds on one aircraft. One delay is up to a year.
- A person places up to 2,000 holds in any 24 hours, counting those that they've released.
- A time that's saved has to be in the years 0 to 9999 once it's turned into UTC.
- Nothing is purged. History is on disk, and everything else is in memory too. A server with no room
  left refuses a hold with 507, and may still record that aircraft's departure.
