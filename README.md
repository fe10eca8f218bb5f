# Turnaround desk

A turnaround is the work that's done on an aircraft between its arrival and its departure, such as
unloading, fueling and boarding. This HTTP service lets an airport's ground staff coordinate that work.

Coordinators plan each turnaround as tasks, some of which have to wait for others. Crew members claim
a task for a span of time, which books them and their equipment, and they report when they start and
finish it. Administrators record the people, their certifications and the equipment. Anyone who sees
a danger can place a hold on the aircraft, and only they can release it. A departure is cleared only
when every task is done and every hold is released. Meanwhile, a forecast says when the aircraft will
be ready.

## One turnaround, from start to finish

Build the server and start it. It keeps its data in the folder data, which should be new for this
example. `ADMIN_TOKEN` is the secret that signs in the first administrator.

    stet build
    ADMIN_TOKEN=change-me-to-a-long-secret tmp/main

Run the rest in another terminal, in bash. Each `#>` line shows what comes back, with `…` for what's
left out.

First the administrator adds a coordinator and two crew members, who each exchange an invitation for
a token of their own. Ann is certified for baggage and Bo for fueling, and there's one fuel truck.

```sh
call() { curl -s "127.0.0.1:8080$3" -X "$2" -H "Authorization: Bearer $1" ${4:+--json "$4"}; echo; }
field() { sed "s/.*\"$1\":\"\([^\"]*\)\".*/\1/"; }
ADMIN=change-me-to-a-long-secret
hire() {
  invitation=$(call $ADMIN POST /people "{\"id\":\"$1\",\"name\":\"$1\",\"role\":\"$2\"}" | field invitation)
  call "$invitation" POST /token | field token
}

CORA=$(hire cora coordinator)
ANN=$(hire ann crew)
BO=$(hire bo crew)
call $ADMIN PUT /people/ann/certifications/baggage '{"expires_at":"2099-01-01T00:00:00Z"}'
#> {"items":[{"name":"baggage","expires_at":"2099-01-01T00:00:00.000Z","is_current":true}]}
call $ADMIN PUT /people/bo/certifications/fueling '{"expires_at":"2099-01-01T00:00:00Z"}'
#> {"items":[{"name":"fueling",…}]}
call $ADMIN POST /equipment '{"id":"truck-1","name":"Fuel truck 1"}'
#> {"id":"truck-1","name":"Fuel truck 1","is_in_service":true}
```

Cora plans a turnaround of half an hour, in which fueling has to wait for unloading. Ann and Bo each
claim a task. Their claims last from now until that day, so that you can start the work without waiting.

```sh
T=/turnarounds/$(call $CORA POST /turnarounds '{"aircraft":"G-ABCD","flight":"XY12","stand":"A1",
  "arrival":"2090-05-01T09:00:00Z","departure":"2090-05-01T09:30:00Z"}' | field id)
call $CORA POST $T/tasks '{"name":"unload","certification":"baggage","minutes":20}'
#> {…"name":"unload",…"waiting_for":[],"status":"open"}
call $CORA POST $T/tasks '{"name":"fuel","certification":"fueling","minutes":15,"prerequisites":["unload"]}'
#> {…"name":"fuel",…"waiting_for":["unload"],"status":"open"}
call $ANN POST $T/tasks/unload/claim '{"until":"2090-05-01T10:00:00Z"}'
#> {…"status":"claimed","booking":{"person":"ann","equipment":[],…}}
call $BO POST $T/tasks/fuel/claim '{"until":"2090-05-01T10:00:00Z","equipment":["truck-1"]}'
#> {…"status":"claimed","booking":{"person":"bo","equipment":["truck-1"],…}}
```

The forecast shows that this plan makes the aircraft five minutes late.

```sh
call $CORA GET $T/forecast
#> {…"ready_at":"2090-05-01T09:35:00.000Z","late_minutes":5,"outlook":"late","tasks":[
#>   {"name":"unload","status":"claimed","start":"2090-05-01T09:00:00.000Z",…"warnings":[]},
#>   {"name":"fuel","status":"claimed","start":"2090-05-01T09:20:00.000Z",…"warnings":[]}],
#>   "critical_path":[{…"task":"unload"},{…"task":"fuel"}]}
```

Bo can't start until Ann has finished. While he's fueling, she sees a spill and places a hold.

```sh
call $BO POST $T/tasks/fuel/start
#> {"error":"prerequisites_unfinished","message":"a prerequisite isn't finished"}
call $ANN POST $T/tasks/unload/start
#> {…"status":"started",…}
call $ANN POST $T/tasks/unload/finish
#> {…"status":"done",…}
call $BO POST $T/tasks/fuel/start
#> {…"status":"started",…}
HOLD=$(call $ANN POST /aircraft/G-ABCD/holds '{"reason":"Spilled fuel"}' | field id)
call $BO POST $T/tasks/fuel/finish
#> {…"status":"done",…}
```

The work is done, but Cora can't clear the aircraft until Ann herself releases the hold.

```sh
call $CORA POST $T/clearance
#> {"error":"blocked",…"blockers":[{"kind":"hold",…"issuer":"ann","reason":"Spilled fuel",…}]}
call $CORA POST /holds/$HOLD/release
#> {"error":"not_issuer","message":"only the person who placed a hold can release it"}
call $ANN POST /holds/$HOLD/release
#> {…"reason":"Spilled fuel",…"released_at":…}
call $CORA POST $T/clearance
#> {…"aircraft":"GABCD",…"status":"cleared"}
call $CORA POST $T/departure
#> {…"aircraft":"GABCD",…"status":"departed"}
```

## What's proved

The compiler proves the desk's main promises: nobody and nothing is double-booked, a task starts only
after its prerequisites and with a certification, no aircraft is cleared with an unfinished task or an
open hold, and only its issuer releases a hold. That fair requests are accepted, that the replies say
the right things and that data outlasts a crash are only tested.

The list below says just where each proof stops. It holds for every route, on a server that started
empty, and takes the store library's word for how its tables work. Data from an earlier build can have
one exception: a turnaround that was canceled with work half done blocks nothing.

An aircraft here means a registration. Nothing proves that it's the one that's really at the stand.

Bookings
- No two claimed or started tasks have the same person or equipment booked at overlapping times.
- No person or equipment is on two started tasks, however late one runs.
- The calendar refuses a booking only if it overlaps another task's. That a route books the times
  that were asked for, and refuses nothing else unfairly, is only tested.
- Nobody claims a task in another's name, or gives them a claim. A claim that's made or changed
  before the start doesn't begin in the past, and its claimant is certified for the time that it
  begins. The claim stays if that certification is later revoked, or the task comes to need another.
- Equipment is in service when it's booked, and when its task starts. A started task may keep, and
  book more time with, what has been taken out of service since.

Work
- A task is started only by its claimant, within its booking, with its prerequisites done and a
  certification for it that hasn't expired.
- Until it's finished or its claim is released, a started task keeps its claimant, its starting time
  and its plan. It's finished only by whoever last started it, and then never changes.
- A task that has begun isn't removed, and nor is one that another depends on. Every prerequisite of
  a started or done task is done.
- A task goes back to never started only at the request of whoever made its only start, and never
  once it's done. That a fair request is accepted, and releases their own claim, is only tested.
- A turnaround that's under way or cleared has a task that has begun, and a planned one has none.

Clearance
- A turnaround that's cleared or departed has no unfinished task. A cleared one's aircraft has no
  open hold, and no task that was begun and not finished in any of its turnarounds.
- An aircraft has at most one turnaround that's under way or cleared.
- Only a cleared turnaround departs. One that has departed or been canceled keeps its status, aircraft,
  flight, stand and times for good, and has no task that's claimed or half done. A canceled one's plan
  can't be edited either, but that isn't proved.

Correcting the aircraft
- A correction adds, changes and removes no task, claim or reported work. Half-done work goes with
  the turnaround, so it no longer stops the old aircraft from being cleared.
- It keeps the turnaround's status, except that a clearance is withdrawn just when the new aircraft
  has an open hold.
- A turnaround that's under way or cleared never leaves an aircraft that has an open hold. A planned
  one may, even if it's planned because a start was taken back, and that hold then no longer blocks it.
- That a fair correction is accepted and saves the registration that was sent, and that a refused
  one saves nothing, is only tested.

Holds and tokens
- A hold is open when it's placed, and only its issuer releases it. It's never otherwise edited, or
  removed. That it's put on the aircraft that was named, however that's spelled, is only tested.
- Only a person can make their own token, and nobody else can replace it while they have an open
  hold. But whoever has a person's invitation counts as them, even the administrator who made it.
- A token or an invitation signs in only its own person, and only while they're active. An invitation
  gives no role, and works just while its maker is an active administrator, or the `ADMIN_TOKEN` that
  made it is in force. What's proved is looking the person up by the token's hash. The rest of signing
  in is only tested, and so is telling one secret from another by its fingerprint.
- A person's record, in a reply or the history, gives away nothing of their token. The compiler lets
  only src/tokens.stet read a stored hash. That nothing leaks from there, or from sign-in, which sees
  the caller's own token and its hash, is only tested.

Forecasts
- In a forecast's timetable, a task that has yet to start doesn't start before its prerequisites
  finish, or have a person or equipment while another task does, in any turnaround. Done and started
  tasks keep the times that they're given.
- A forecast's outlook is `held` just when its aircraft has an open hold. It's not `on_time` or
  `at_risk` if a task that it lists finishes after the departure.
- Those two are proved of the calculation. That it's given the right tasks, that the reply shows its
  answers, and that a list leaves out no turnaround, is only tested.
- The compiler checks that the forecast routes save nothing, and that no other route works out a
  forecast. That a task's `minutes` decide nothing else is only tested.

History
- A request that changes a person, equipment, a turnaround, a task or a hold adds at least one entry,
  with who made it and when. No entry is edited or removed.
- That each thing it changed gets an entry, as each claim does in a delay, is only tested. So is what
  else an entry says, and whose histories show it.

## What's checked as it runs

These aren't proved, but a change that breaks one isn't saved:

- Only administrators change people and equipment, and only coordinators plan, clear and close.
- Only crew claim, start, take back and finish. Only its claimant or a coordinator changes or releases
  a claim, and a coordinator can't make it begin earlier or change its equipment.
- Taking back a start leaves another's claim as it was.
- A turnaround with no tasks isn't cleared.
- Nobody places more than 2,000 holds in 24 hours.
- The caller's token and role are still good when their change is made.

src/rules.stet also checks each change against most of the proved rules.

## What's only tested

- Tests check that fair requests are accepted, what the replies and the history say, that a plan has
  no cycles, and how a delay moves claims. Long random runs of planning, claiming, working, taking
  back, handing back late equipment, holding, delaying, clearing, departing, canceling and correcting
  the aircraft are compared with a plain model.
- They check a forecast's times, warnings and critical path, including which task goes first and that
  none waits needlessly. The same runs compare both routes with a plain forecast, and check that a
  task that's forecast to start now with no warning really could, unless some task is overdue.
- They check that acknowledged changes outlast crashes and disk faults, how requests that race end,
  and how a task that an earlier build saved is converted.
- They check that a token or an invitation is only in the reply that hands it out, and never in the
  log or on disk, and that its hash is in no reply. Every route is tried, by each kind of caller.
  Timing isn't. The server library's audit log names some callers by the first 16 digits of that hash,
  which can't be used to sign in.

test/largest.py takes the built server to each of its limits, and floods a small one with holds.
test/busiest.py checks that both forecast routes answer within a second, with 1,000 turnarounds of 20
claimed tasks that all wait for the same person and equipment. slow/weeks_ahead.py, which the gate
doesn't run, asks for the forecasts of 22,000 and 40,000 turnarounds, and for a hundred at once.

## Routes

Bodies are JSON, and times are RFC 3339. A `?` marks a field that may be left out, and a PATCH takes
any of its fields. `T` stands for `/turnarounds/:id`. NOTES.md has the finer rules and the limits.

| Who | Route | Body |
|-|-|-|
| Administrator | `POST /people` returns an `invitation` | `id`, `name`, `role`: `crew`, `coordinator` or `administrator` |
| | `PATCH /people/:id` | `name`, `role`, `is_active` |
| | `POST /people/:id/invitation` replaces a lost token | |
| | `PUT`, `DELETE /people/:id/certifications/:name` | `expires_at` |
| | `POST /equipment` | `id`, `name` |
| | `PATCH /equipment/:id` | `name`, `is_in_service` |
| Invitee | `POST /token` returns their `token` | |
| Coordinator | `POST /turnarounds` | `aircraft`, `flight`, `stand`, `arrival`, `departure` |
| | `PATCH T` | `aircraft` (below), `flight`, `stand`, `arrival`, `departure` |
| | `POST T/tasks` | `name`, `certification`, `prerequisites?` (names of tasks), `description?`, `minutes?` (1 to 1,440) |
| | `PATCH`, `DELETE T/tasks/:name` | `certification`, `prerequisites`, `description`, `minutes` (null removes it) |
| | `POST T/delay` moves the claims too | `minutes`, `reason` |
| | `POST T/cancellation` | `reason` |
| | `POST`, `DELETE T/clearance` | |
| | `POST T/departure` | |
| Crew | `POST T/tasks/:name/claim` | `from?` (now), `until`, `equipment?` (ids) |
| Its claimant | `PATCH T/tasks/:name/claim` | `from`, `until`, `equipment` |
| | `POST T/tasks/:name/start`, `POST T/tasks/:name/finish` | |
| Whoever started it | `DELETE T/tasks/:name/start` (below) | |
| Its claimant or a coordinator | `DELETE T/tasks/:name/claim` | |
| Anyone on the staff | `POST /aircraft/:registration/holds` | `reason` |
| Its issuer | `POST /holds/:id/release` | |

Anyone on the staff may `GET` one thing at `/people/:id`, `/equipment/:id`, `T`, `T/tasks/:name`,
`T/forecast` or `/holds/:id`, and `/healthz` needs no token. They may also `GET` these lists:

| List | Order |
|-|-|
| `/people`, `/equipment` | By id |
| `/people/:id/certifications` | As first granted, except that revoking one moves the last into its place |
| `/people/:id/bookings`, `/equipment/:id/bookings` | Earliest first |
| `/turnarounds?status=`, `/forecasts?outlook=` | By departure, earliest first, and then by id |
| `/aircraft/:registration/turnarounds` | The last to be planned comes first |
| `T/tasks` | By name |
| The `blockers` of `T/clearance` | Open holds, oldest first, and then unfinished tasks by name |
| `/holds`, which has the open ones | By aircraft, and then oldest first |
| `/aircraft/:registration/holds`, which has released ones too | Newest first |
| `/history`, and `/history` under `/people/:id`, `/equipment/:id`, `/aircraft/:registration` or `T` | Newest first |

A delay's reply lists the claims that it `moved` and `released`, earliest first.

A turnaround is `planned`, `under_way`, `cleared`, `departed` or `canceled`. A task is `open`,
`claimed`, `started` or `done`.

A list is `{"items": […], "next": …}`. Pass `next` as `?cursor=` for the following page, and set its
size by `?limit=`, up to 200. Tasks, certifications and blockers aren't paged. A refusal looks like
`{"error": "equipment_booked", "message": "…", "field": "equipment[0]"}`. To retry a write safely,
send an `Idempotency-Key` header.

## Tokens and invitations

An administrator who adds a person gets an invitation to hand over, and the person exchanges it for a
token of their own. An invitation works once, and doesn't expire. If the reply with the token is lost,
invite them again.

Administrators are trusted with invitations. One who exchanges an invitation can act as that person,
even after being dismissed. So accept only an invitation, and never a token, from anyone.

An invitation works while whoever made it is an active administrator, or while `ADMIN_TOKEN` is the
secret that made it. So it works again if either is put back. One that an earlier build saved with no
record of its maker, or of which secret made it, gets 401, and that person can be invited again.

`ADMIN_TOKEN` acts under that name, so whoever has it can release the holds that it placed.

| If this leaks | Then |
|-|-|
| A person's token | An administrator invites them again, since people don't replace their own. While they have an open hold that's refused, and only deactivating them stops the token |
| An administrator's token | Replacing it doesn't end the invitations that they made, so invite those people again too |
| `ADMIN_TOKEN` | Restart with another, which ends the invitations that it made. Tokens that they were already exchanged for go on working, so look in `/history` for whom it invited |

## Taking back a start

Whoever made a task's only start can take it back by `DELETE T/tasks/:name/start`, even after a
release. There's no time limit, and it takes no certification. Their own claim on the task is released,
and another's stays. The task counts as never started, so its next start is its only one. If no other
task has begun, its turnaround is `planned` again.

The history keeps the start. It adds `claim_released` if the starter had the claim, and then
`start_taken_back`, whose `detail` gives the turnaround's status. The refusals come in this order:

| If | Then |
|-|-|
| The caller isn't crew | 403 `wrong_role` |
| The task is done | 409 `task_done` |
| It hasn't been started | 409 `not_started` |
| It was started more than once, or by a build that didn't have this route | 409 `task_begun` |
| Someone else started it | 403 `not_starter` |

## Correcting the aircraft

Until a turnaround has departed or been canceled, `PATCH T` with another `aircraft` makes it that
aircraft's alone, with the same id, status, tasks, claims and work. Another spelling of the present
registration is no change of aircraft.

Holds stay on the registration that they named. A `planned` turnaround may leave a held aircraft, so if
that hold was meant for the new one, someone has to place it there. Half-done work goes with the
turnaround, so it then blocks the new aircraft and not the old one. For a turnaround that's under way
or cleared, the first of these that fits applies:

| If | Then |
|-|-|
| The present aircraft has an open hold | 409 `aircraft_held`, since the hold may be about the aircraft that's really at the stand. Its issuer has to release it, after holding the right aircraft if the danger is there |
| The new one has a turnaround that's under way or cleared | 409 `aircraft_busy`. To swap two aircraft, first move one turnaround to a registration that's not in use |
| The turnaround is cleared, and the new one has an open hold | It's corrected, and its clearance is withdrawn. A refusal would leave it free to depart |

A correction is one `aircraft_changed` entry in the histories of the turnaround and of both aircraft.
Its `detail` has both registrations, and its `about` has the new `aircraft` and the `former_aircraft`.
If the same request changes another field, `turnaround_changed` follows it. Earlier entries stay under
the aircraft that they named, and later ones go under the new one.

## Forecasts

`GET T/forecast` says when an aircraft will be ready, from its tasks' `minutes` (15 if there are
none), their bookings, and the people and equipment that they share with other turnarounds. NOTES.md
has the rules for its times. It's only advice, and gets 409 once the turnaround has departed or been
canceled. Beside `turnaround`, `aircraft`, `flight`, `stand` and `departure`, it has:

| Field | Meaning |
|-|-|
| `as_of` | The "now" that was used |
| `ready_at` | The latest finish, or null with no tasks |
| `late_minutes` | How far that passes the departure, rounded up, or 0 |
| `outlook` | `held` if the aircraft has an open hold, or else `late`, or else `at_risk` if it has a warning or no tasks, or else `on_time` |
| `tasks` | By start and then name, each with `name`, `status`, `start`, `finish` and `warnings` |
| `critical_path` | Unfinished tasks as `{"turnaround", "task"}`, ending with the one of its own that finishes last. Each finishes just as the next starts, and is its prerequisite or shares its person or equipment. Ties go to the least turnaround id, then name |

An unfinished task's warnings come in this order:

- `unclaimed`: it's open.
- `no_estimate`: it has no `minutes`.
- `overdue`: it's started, and has run longer than its minutes.
- `outside_booking`: it finishes after its booking's `until`.
- `cannot_start`: it's claimed, but its claimant is deactivated, is no longer crew or won't be
  certified at its forecast start, or its equipment is out of service. Or another turnaround of its
  aircraft is under way or cleared, and the task's forecast start isn't later than both that one's
  departure and `as_of`.
- `interrupted`: it's started, but its claimant is deactivated or is no longer crew, or its equipment
  is out of service.

`GET /forecasts` lists them without `tasks` and `critical_path`, and `?outlook=` keeps one outlook.
With 1,000 turnarounds of 20 claimed tasks, either route answers within a second.

## Running it for real

`ADMIN_TOKEN` needs at least 16 bytes. Make it random, since the data has a fingerprint of it that a
guess could be tested against. The server listens on `HOST` (127.0.0.1) and `PORT` (8080), and keeps
its data in the folder `DATA` (data). If it's called by a domain name, put that in `HOSTS`.

This build opens the data of any earlier one, and saves its tasks in a new layout that they can't
read. So take a backup before you upgrade, if you may go back.

The server may use as much memory as `STET_MEMORY` says, or else its container's or its machine's.
**Allow 100 KB for each open turnaround of 20 tasks,** such as `STET_MEMORY=2G` for 22,000 and `4G`
for 40,000, and 30 KB for each closed one. A turnaround takes up to 15 KB to store, and each forecast
takes about 15 KB more for every open one. One forecast is worked out at a time for each core, up to
four. Allow five times as much if most claims have ten pieces of equipment with long ids. A forecast
that doesn't fit gets 507 `over_memory`, or 503. One of 22,000 turnarounds takes about a second.
