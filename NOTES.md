# Notes

## Rules that always hold
1. No wave is committed on the strength of an assumed fix, or of an application or peripheral that's untested or incompatible.
2. Computers that must move together are never divided: they're all in the same wave, or none is in any.
3. No computer is in two waves, and no commit takes a computer from another wave.
4. Every counter has its required number of working desks in every week that isn't over.
5. Nobody else sees my assumptions, my pins or my draft, or gets a different answer because of them, until I commit a wave.
6. What the server has confirmed is never lost, and what it refused changes nothing. Not even an unknown command costs me my assumptions, my pins or my draft. The one exception is that it stops my edits outside a load, and an END outside a load lets them through again.
7. A signed-in planner who sends each line whole, less than two hours after the one before, is never cut off for being slow to send.
8. A load is applied whole at its END or not at all, and nobody sees any of it before then. No line of a refused load takes effect, even if the load has another inside it.
9. In a week that isn't over, no committed wave has a computer that's frozen in that week.
10. PLAN never puts a pinned unit in another week, or leaves it out without saying why.
11. After an accepted commit, each computer of the chosen waves is either booked in its drafted week or still drafted for that week, and never both.
12. If at-risk desks would leave a counter short in a week that isn't over, WAVES says so.

## Other rules
- A fix can be assumed only for a need that some computer has.
- Blockers that tie are ordered by `total`, and then by name.
- A pin goes by its computer's name, and stays until it's replaced or removed. While that computer is booked or removed, the pin is ignored but counts toward the limit. A pin may name a frozen week, disagree with its unit's other pins or outlive its week, and PLAN then leaves the unit out and says why.
- A draft doesn't change when the assumptions, the pins or the inventory do.
- A week has one wave, which later commits add to. The weekly size belongs to a plan, and counts what's already committed. A week in which a commit books nothing is never `full`.
- COMMIT TESTED goes by the groups as they are now. So a tested computer is held, and counted in `held`, if it must move with an untested one, even one that isn't in the draft. Neither that reply nor DRAFT says what holds it. If a new group ties a tested unit to another week, or to a computer outside the chosen waves, the whole command gets `ERR divided`.
- The server isn't told whether a wave took place. Its computers stay in it until a planner withdraws them, and until then a new computer can't join their groups. Even a current or past wave may be withdrawn, and its computers then count as working and not migrated.
- A freeze that names no computer doesn't stop one from being removed, and doesn't count toward any computer's 20.
- A load's reply lists a need as `unused` even if a later line of that load finds it compatible.
- Where several reasons for a refusal apply, PIN gives the first of `missing`, `booked`, `past` and `limit`, and REMOVE COMPUTER gives `booked` ahead of `in_use`. COMMIT gives `frozen` last. With TESTED it gives `past`, `booked` or `missing` ahead of `not_ready`, even for a wave that would be held whole.
- When memory or the disk is full, a write gets `ERR down`, even if it certainly wasn't saved.
- If the clock is put back, a COUNTER or a FREEZE that was recorded while it was ahead may clash with a committed wave, and both stay. A short counter gives every commit `ERR understaffed` until a planner changes it or withdraws a desk, or that week ends, and WAVES shows it only if it has an at-risk desk. A frozen wave isn't marked, and commits that break no freeze themselves still go through.
