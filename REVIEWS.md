# Reviews

The bug below is fixed, and the owner has settled every question. NOTES.md has the rules as they stand.

## 2027-01-06, at ea3d6cc

**No bug found.** The gaps below were all seen on the built server, and are for the owner to decide.

### What I tried
- Corrections of planned, under-way and cleared turnarounds, to and from held and busy aircraft.
- Odd registrations, text, nulls, repeated and misspelled fields, times at the years 0 and 9999, a
  certification that expires between claim and start, pages of one item, and damaged cursors.
- Strangers, ways round a hold's issuer, and a repeated `Idempotency-Key`: on another path, from
  another person, after a refusal and after a restart.
- 32,000 random writes from 8 callers at once, with changes of role and kills between rounds. There
  was no 500, double booking or wrong clearance. Aircraft's and people's histories matched the whole
  history, and the times of 500 forecasts matched a model written from NOTES.md.
- A kill during writes, each data file cut in half, a second server on the same data, and data in the
  first saved layout. Nothing acknowledged was lost, or else the server refused to start.
- test/largest.py (103 ms at worst), three other shapes of test/busiest.py (644 ms at worst), and 200
  forecasts of 20,000 tasks at once (2 s in all, while a hold took 10 ms or less).

### For the owner to decide
Worst first. README.md or NOTES.md names or allows each.

1. **Should a correction take half-done work off the old aircraft?** Ann starts `fuel` on G-BBBB, and
   her turnaround is corrected to G-BBBC. Another turnaround of G-BBBB is then cleared and departs,
   with her task still started. That's right for a typo, but not if she really began on G-BBBB.
2. **Should a planned turnaround leave a hold behind?** Bo holds G-AAAA, as the plan names it. A
   coordinator corrects the plan to G-AAAB, and it's worked, cleared and departs with his hold open.
   Neither the reply nor the turnaround's history mentions the hold. That's right for a replaced
   aircraft, but after a typo it overrules him.
3. **Should a turnaround be able to depart under a stand-in registration?** README.md says to swap
   aircraft by way of an unused one. A cleared turnaround of G-BBBC is moved to TEMP, and Bo then
   holds G-BBBC. The departure gets 200. Only `open_turnarounds` in Bo's reply hints at it.
4. **Should a full server record departures?** With `STET_MEMORY=64M` and some 13,500 holds from 12
   people, a hold on a cleared aircraft got 507, and its departure then got 200.
5. **Should a true hold have to be released for a correction?** A cleared turnaround is corrected by
   mistake to a held aircraft. Correcting it back gets 409 `aircraft_held`. Either the issuer releases
   a hold whose danger is still there, or the turnaround is canceled and its work is reported again.
   The same refusal meets an airline that replaces an aircraft, once work has begun, because it's held.
6. **Should a repeat say `cleared` of a held aircraft?** Clear with an `Idempotency-Key`, place a hold,
   and repeat the clearance: 200 and `cleared`. The departure is refused, but a coordinator may act
   on the reply before recording it.
7. **Should a dismissed administrator keep a way in?** One invited a coordinator again and exchanged
   the invitation. After being deactivated, they cleared an aircraft with that token. An invitation
   that they made under the earliest layout also still gave a token, for an administrator.
8. **What ends the hold of someone who has left?** With its issuer deactivated, nobody could release
   it or invite them again, so the aircraft couldn't be cleared. SPEC.md asks for this.
9. **Does any data from the earliest build need checking?** That build canceled a turnaround with a
   task half done. On its data, this one cleared the same aircraft's next turnaround.

## 2027-01-06, at 682a1b4

**One bug found,** in the forecasts. This review looked where the one above didn't.

### Bug: planning some weeks ahead makes every forecast fail, even today's
- **Input.** Start the built server without `STET_MEMORY`. Plan 22,000 turnarounds over 500 aircraft,
  one every 170 seconds, which is six weeks at about 500 a day. Each lasts an hour and has 20 unclaimed
  tasks, `task-0` to `task-19`, of 5 minutes, each after the two before it. Hold the first one's
  aircraft. Ask for its `GET T/forecast`, and for `GET /forecasts?outlook=held&limit=1`.
- **The right answer** is 200 and `held`, even if it takes over a second. NOTES.md says that a forecast
  covers every open turnaround, and that a held aircraft is always shown as held. Its Limits put no
  bound on open turnarounds, and every one was accepted. Its figure of 1,000 is only about speed.
- **The program** gave 507 `over_memory` on both routes, saying "ask for less at a time", which a
  caller can't do. The process had used at most 340 MB, and nobody else was calling.
- 21,000 turnarounds work. If every task is claimed with one piece of equipment, 13,000 work and 14,000
  fail. Canceling the last 1,000 brought the forecasts back. With 25,000, neither `STET_MEMORY=8G` nor
  a restart did, though holds, histories and the list of turnarounds still worked.

### What else I tried
- Bookings that overlap by a microsecond, leap seconds, odd offsets, malformed and deeply nested
  PATCHes, equipment with a person's id, one list's cursor on another, and README.md's example.
- 32 callers at once with one `Idempotency-Key` or one invitation, and a caller who's deactivated or
  invited again while their request's body is arriving.
- Data reached through a link, and replaced or removed while in use, when writes got 503. All 525,007
  entries of a history, paged after a kill. Finishing, releasing, holding and clearing on a server
  that plans had filled.
- New shapes of 20,000 claimed tasks. An ordinary one took about 60 ms. The worst that I could contrive
  took 0.7 to 1.2 s, so the promised second has no margin there. In it the first 10,000 tasks all want
  the same person and ten pieces of equipment, each of the rest wants one of those eleven, and names
  have 40 characters.
- Up to 64 forecasts of 20,000 tasks at once, with 64 MB to 1 GB of memory. Most were refused at 64 MB,
  but every hold and change of claim went through.
- In a scene, a clock that's set back, and a repeat a day later.

### For the owner to decide
Worst first. These add to the list above, and leave out what the owner has settled.

1. **Should changing `ADMIN_TOKEN` end its invitations?** One made under the old secret still gave an
   administrator's token after a restart with a new one. So replacing a leaked secret isn't enough.
2. **Should there be a way to take back a mistaken start?** Ann starts `fuel` in tomorrow's turnaround
   of an aircraft, and releases it at once. Starting today's gets 409 `aircraft_busy`, and canceling
   tomorrow's or removing its task gets 409 `task_begun`. To close it, she had to report fueling that
   never happened.
3. **Should a forecast say `on_time` of work that can't go on?** It did, with no warning, for today's
   turnaround in that case, whose blockers didn't name the other one either. It did too for a started
   task whose claimant had been deactivated, and whose truck was out of service.
4. **Should a clearance outlast a long delay?** A cleared turnaround was delayed by three days. It
   stayed `cleared`, and its departure got 200.
5. **Should the history keep a task's description?** After Ann claimed `fuel`, it was changed from
   "8,000 kg" to "3,000 kg". The entry says only "needs fueling", and neither figure is in the history.
6. **Should delays be easier to combine and undo?** Ann fuels A and then B, back to back, and both are
   delayed by 10 minutes. If A is delayed first she loses that claim, and if B is she keeps both. After
   a delay of 300 minutes for 30, a coordinator can put the turnaround's times back, but not its claims.
7. **Should a clock that's set back revive a certification?** Bo's start got 409 `not_certified`, and
   then 200 once the clock went back 15 minutes. Ann's work was saved as finishing before it started.
8. **Should README.md say that an `Idempotency-Key` lasts a day?** A delay that was repeated after 23
   hours got the first reply. After 25 hours it moved the departure again.
