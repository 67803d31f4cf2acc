# Notes

## Rules that always hold
1. No wave is committed on the strength of an assumed fix, or of an application or peripheral that's untested or incompatible.
2. Computers that must move together are never divided: they're all in the same wave, or none is in any.
3. No computer is in two waves, and no commit takes a computer from another wave.
4. Every counter has its required number of working desks in every week that isn't over.
5. Nobody else sees my assumptions, my pins or my draft, or gets a different answer because of them, until I commit a wave.
6. What the server has confirmed is never lost, and what it refused changes nothing, not even my draft. The one exception is that an unknown command stops my edits outside a load, and an END outside a load lets them through again.
7. A signed-in planner who sends each line whole, less than two hours after the one before, is never cut off for being slow to send.
8. A load is applied whole at its END or not at all, and nobody sees any of it before then. No line of a refused load takes effect, even if the load has another inside it.
9. In a week that isn't over, no committed wave has a computer that's frozen in that week.
10. PLAN never puts a pinned unit in another week, or leaves it out without saying why.
11. After an accepted commit, each computer of the chosen waves is either booked in its drafted week or still drafted for that week, and never both.
12. If at-risk desks would leave a counter short in a week that isn't over, WAVES says so.
13. An unknown command never costs me my assumptions, my pins or my draft.

## Other rules
- Bad news never withdraws a committed wave. If a finding is reversed or a computer gains an untested need, that's recorded, WAVES marks the computers at risk, and a planner decides.
- Groups may overlap, and two groups with a computer in common move as one.
- A desk is out of service for the whole week of its wave, and in no other week. Only the warning in WAVES keeps an at-risk desk out for longer, so PLAN, COMMIT and COUNTER may rely on one.
- "Newly ready" means ready with the session's assumed fixes, and not ready without them. It doesn't depend on what the session fetched before.
- A session doesn't outlive its connection. Only the inventory, the freezes and committed waves are saved. So held computers lose their drafted weeks and pins when it ends.
- The server isn't told whether a past wave took place, so its computers stay in it until a planner takes them out. Until then a new computer can't join their groups.
- In the packing order, a unit's unfrozen weeks include those that are already full.
- A drafted wave may mix tested and assumed groups, and then can't commit whole. COMMIT TESTED books the tested units and holds the others. It goes by the groups as they are now, so a computer that isn't in the draft can hold one that is.
- A tested computer is held, and counted in `held`, if it must move with one that isn't tested. Neither COMMIT TESTED nor DRAFT says what holds it.
- If a GROUP recorded since the PLAN ties a tested unit to another week, or to a computer outside the chosen waves, the whole COMMIT TESTED gets `ERR divided`.
- COMMIT TESTED gives `past`, `booked` or `missing` ahead of `not_ready`, even for a wave that would be held whole. A week in which it books nothing is never `full`.
- A draft doesn't change when the assumptions, the pins, the freezes or the inventory do.
- A week has one wave, which later commits add to. The weekly size belongs to a plan, and counts what's already committed.
- A wave may be planned or committed until its Sunday ends, in UTC.
- Any wave may be withdrawn, even a current or past one. Its computers then count as working and not migrated.
- A GROUP or COUNTER is refused if committed waves would divide it or leave it short. Weeks that are over don't count against a counter.
- A computer is a desk at one counter at most, and can't be removed while it's in a group, at a counter, named by a freeze or in a wave. If it's in a wave, the reason is `booked`.
- A computer with no needs is ready.
- A fix can be assumed only for a need that some computer has.
- A load's reply lists a need as `unused` even if a later line of that load finds it compatible.
- Blockers that tie are ordered by `total`, and then by name.
- A freeze that names no computer doesn't stop one from being removed, and doesn't count toward any computer's 20.
- A COMMIT gets `frozen` only if it has no other reason to be refused.
- A PIN is refused for the first of `missing`, `booked`, `past` and `limit` that applies. It may name a frozen week, or disagree with its unit's other pins, and PLAN then says so.
- A pin goes by its computer's name, so it counts again if that computer is withdrawn or added back. Ignored pins count toward the 20,000.
- A pin stays when its week is over, and keeps its unit out of every plan until it's replaced or removed.
- When memory or the disk is full, a write gets `ERR down` and the session ends, even if the write certainly wasn't saved.
- A counter can be short if it was recorded while the clock was ahead, and the clock is then put back. WAVES shows it only if it has an at-risk desk, and every commit gets `ERR understaffed` until a planner changes the counter or withdraws a desk, or that week ends.
- A committed wave can be in a frozen week if the FREEZE was recorded while the clock was ahead, and the clock is then put back. Both stay, WAVES doesn't mark the wave, and commits that break no freeze themselves still go through.
- A load holds up other planners' writes for as long as it takes to apply, which may be 20 seconds for groups or 24 for freezes, and several loads add up.
- If the saved journal is cut short after a crash, as by a failed copy, the server starts without the writes that were cut off, and logs only the bytes that it removed. After a clean stop, it refuses to start.
- Privacy covers replies. Sessions share a processor and memory, so the server's speed may show that another planner is doing heavy work.
