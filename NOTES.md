# Notes

## Open questions
- **What if a hold's issuer can never release it?** The spec says that nobody can overrule them, so
  there's no override. If they lose their token or leave for good, the aircraft can't be cleared
  here again. An administrator can't give them a new token meanwhile, since whoever got that token
  could release the hold.
- **Should a hold stop work on the aircraft?** Here it only stops clearance and departure, because
  mopping up the fuel is a task too.
- **Must a certification last to the end of a task?** The spec asks for one at the start, so a task
  that has started can be finished after its certification expires.

## Rules that must always hold
1. A task starts only when its prerequisites are finished, and only by its claimant, who holds a
   current certification for it.
2. No person or piece of equipment is booked for overlapping times, even when claims arrive together.
3. No person or piece of equipment is at work on two tasks at once, even when one runs late.
4. An aircraft is never cleared while one of its tasks is unfinished or one of its holds is open.
5. Only the person who placed a hold can release it. Nobody can overrule them, or sign in as them.
6. Only administrators change people, certifications and equipment. Only coordinators plan and clear.
7. Whatever was acknowledged is kept, and the history of who did it is never rewritten.
