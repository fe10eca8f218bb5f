# Reviews

## 2027-01-06, at ea3d6cc

**No bug found.** The gaps below were all seen on the built server, and are for the owner to decide.

### What I tried
- Corrections of planned, under-way and cleared turnarounds, to and from held and busy aircraft.
- Odd registrations, text, nulls, repeated and misspelled fields, times at the years 0 and 9999, a
  certification that expires between claim and start, pages of one item, and damaged cursors.
- Strangers, ways round a hold's issuer, and a repeated `Idempotency-Key`: on another path, from
  another person, after a refusal and after a restart.
- 32,000 random writes from 8 callers at once, with changes of role and kills between rounds. There
  was no 500, double booking or wrong clearance. Aircraft's and people's histories matched the whole
  history, and the times of 500 forecasts matched a model written from NOTES.md.
- A kill during writes, each data file cut in half, a second server on the same data, and data in the
  first saved layout. Nothing acknowledged was lost, or else the server refused to start.
- test/largest.py (103 ms at worst), three other shapes of test/busiest.py (644 ms at worst), and 200
  forecasts of 20,000 tasks at once (2 s in all, while a hold took 10 ms or less).

### For the owner to decide
Worst first. README.md or NOTES.md names or allows each.

1. **Should a correction take half-done work off the old aircraft?** Ann starts `fuel` on G-BBBB, and
   her turnaround is corrected to G-BBBC. Another turnaround of G-BBBB is then cleared and departs,
   with her task still started. That's right for a typo, but not if she really began on G-BBBB.
2. **Should a planned turnaround leave a hold behind?** Bo holds G-AAAA, as the plan names it. A
   coordinator corrects the plan to G-AAAB, and it's worked, cleared and departs with his hold open.
   Neither the reply nor the turnaround's history mentions the hold. That's right for a replaced
   aircraft, but after a typo it overrules him.
3. **Should a turnaround be able to depart under a stand-in registration?** README.md says to swap
   aircraft by way of an unused one. A cleared turnaround of G-BBBC is moved to TEMP, and Bo then
   holds G-BBBC. The departure gets 200. Only `open_turnarounds` in Bo's reply hints at it.
4. **Should a full server record departures?** With `STET_MEMORY=64M` and some 13,500 holds from 12
   people, a hold on a cleared aircraft got 507, and its departure then got 200.
5. **Should a true hold have to be released for a correction?** A cleared turnaround is corrected by
   mistake to a held aircraft. Correcting it back gets 409 `aircraft_held`. Either the issuer releases
   a hold whose danger is still there, or the turnaround is canceled and its work is reported again.
   The same refusal meets an airline that replaces an aircraft, once work has begun, because it's held.
6. **Should a repeat say `cleared` of a held aircraft?** Clear with an `Idempotency-Key`, place a hold,
   and repeat the clearance: 200 and `cleared`. The departure is refused, but a coordinator may act
   on the reply before recording it.
7. **Should a dismissed administrator keep a way in?** One invited a coordinator again and exchanged
   the invitation. After being deactivated, they cleared an aircraft with that token. An invitation
   that they made under the earliest layout also still gave a token, for an administrator.
8. **What ends the hold of someone who has left?** With its issuer deactivated, nobody could release
   it or invite them again, so the aircraft couldn't be cleared. SPEC.md asks for this.
9. **Does any data from the earliest build need checking?** That build canceled a turnaround with a
   task half done. On its data, this one cleared the same aircraft's next turnaround.
