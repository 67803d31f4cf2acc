# Notes

## Open questions
- **What happens to a committed wave when bad news arrives?** A finding may be reversed, or a computer may gain an untested application. The news is recorded, the wave stays, and its listing marks the computer as at risk until a planner withdraws it. Should the server withdraw it by itself?
- **May groups overlap?** They may, and two groups with a computer in common move as one.
- **How long is a desk out of service?** For the whole week of its wave, and in no other week.
- **What is "newly ready"?** Ready with the session's assumed fixes, and not ready without them. It doesn't depend on what the session fetched before.
- **Does a session outlive its connection?** No. Only the inventory and committed waves are saved.
- **Did a past wave take place?** The server isn't told, so its computers stay in it until a planner takes them out. Until then a new computer can't join their groups.

## Rules that always hold
1. No wave is committed on the strength of an assumed fix, or of an application or peripheral that's untested or incompatible.
2. Computers that must move together are never divided: they're all in the same wave, or none is in any.
3. No computer is in two waves, and no commit takes a computer from another wave.
4. Every counter has its required number of working desks in every week.
5. Nobody else sees my assumptions or my draft, or gets a different answer because of them.
6. What the server has confirmed is never lost, and what it refused changes nothing.
