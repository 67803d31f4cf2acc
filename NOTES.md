# Notes

## Open questions
1. Should a write that certainly wasn't saved keep its session? When memory or the disk is full, a write gets `ERR down` and the connection closes, so the planner loses the assumed fixes and the draft. That also stops any commands sent behind it. The alternative is an ordinary refusal, when the store knows that nothing was saved.
2. Should a counter that's already short block commits that don't touch it? That can happen only if a COUNTER is recorded while the clock is ahead, and the clock is then put back into a week whose wave leaves it short. WAVES doesn't show it, and every commit gets `ERR understaffed` until a planner changes the counter or withdraws a desk, or that week ends. The alternative is to refuse only commits that add to the shortage, and to mark it in WAVES.
3. May one load hold up other planners' writes for 20 seconds? The slowest one found does, by replacing the same large groups again and again, and several loads add up. The alternative is a smaller limit on a load, which would split a large inventory into more pieces.
4. Is it enough that replies keep a session private? Sessions share a processor and memory, so a planner might tell from the server's speed that another is doing heavy work. The alternative is a process for each session.

## Rules that always hold
1. No wave is committed on the strength of an assumed fix, or of an application or peripheral that's untested or incompatible.
2. Computers that must move together are never divided: they're all in the same wave, or none is in any.
3. No computer is in two waves, and no commit takes a computer from another wave.
4. Every counter has its required number of working desks in every week that isn't over.
5. Nobody else sees my assumptions or my draft, or gets a different answer because of them.
6. What the server has confirmed is never lost, and what it refused changes nothing.
7. A signed-in planner who sends each line whole, less than two hours after the one before, is never cut off for being slow to send.
8. A load is applied whole at its END or not at all, and nobody sees any of it before then.

## Other rules
- Bad news never withdraws a committed wave. If a finding is reversed or a computer gains an untested need, that's recorded, WAVES marks the computers at risk, and a planner decides.
- Groups may overlap, and two groups with a computer in common move as one.
- A desk is out of service for the whole week of its wave, and in no other week.
- "Newly ready" means ready with the session's assumed fixes, and not ready without them. It doesn't depend on what the session fetched before.
- A session doesn't outlive its connection. Only the inventory and committed waves are saved.
- The server isn't told whether a past wave took place, so its computers stay in it until a planner takes them out. Until then a new computer can't join their groups.
- A plan gives each group the first week with room, so it may not use the fewest weeks. Tested groups go first, then those with counter desks, then the largest.
- A drafted wave may mix tested and assumed groups, and then can't commit. To commit the tested ones, RESET and PLAN again.
- A draft doesn't change when the assumptions or the inventory do.
- A week has one wave, which later commits add to. The weekly size belongs to a plan, and counts what's already committed.
- A wave may be planned or committed until its Sunday ends, in UTC.
- Any wave may be withdrawn, even a current or past one. Its computers then count as working and not migrated.
- A GROUP or COUNTER is refused if committed waves would divide it or leave it short. Weeks that are over don't count against a counter.
- A computer is a desk at one counter at most, and can't be removed while it's in a group, at a counter or in a wave.
- A computer with no needs is ready.
- A fix can be assumed only for a need that some computer has.
- Blockers that tie are ordered by `total`, and then by name.
