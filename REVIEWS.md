# Reviews

## 8 January 2027, after COMMIT TESTED (d944d05)

**No bug found.**

### Tried, on the built server
- A million random commands from two sessions, in offices of up to 30 computers, against a model written for this review. Every reply agreed, including 12,000 partial commits, and COMMIT TESTED refused for each reason but `past`.
- The current week, the years 0000 and 9999, odd numbers and names, CRLF, bad UTF-8, the longest line, the most lines in a load, one more of each, and requests cut off before their end.
- Strangers, wrong tokens and repeated commits. Six sessions raced to book the same 3,000 computers, 40 times, mostly while the server was stopped or killed. At most one won, and its whole wave was there afterwards.
- Saved data reached through a link, opened by a second server, replaced while in use, deleted and cut short. The link works. The rest get `ERR down` or a refusal to start, except as in 5 below. With memory full, a load gets `ERR down`, and a reversed finding and a withdrawal still go through.
- 20,000 computers, each with about 250 needs of the longest names, 20 groups and 20 freezes. PLAN took 2 seconds, COMMIT ALL TESTED took 3, and a restart after a kill took 4.

Not tried: the time limits on silence, and anything that needs the clock moved, such as the two rules in NOTES.md on a clock that's put back. The owner has settled both of those.

### For the owner to decide
None of these is counted as a bug, but each could hurt a planner. **All are now settled.** Items 1, 2, 4 and 5 stand as described, and are among the rules in NOTES.md. Item 3 is fixed.

1. **A computer can be held with no sign of why.** Draft `b`, which has no needs, and then send `COMPUTER u app:x` and `GROUP g b u`. COMMIT ALL TESTED holds `b`. DRAFT shows `basis=tested computers=b`, and another try gets `ERR not_ready every computer would be held`. Neither names `u` or `app:x`. Once `app:x` is found compatible the reply is `ERR divided`, so it still takes a new PLAN. Should a reply say what holds a computer?
2. **One new group stops a whole COMMIT ALL TESTED.** Draft `a,b` for one week and `c` for the next, all tested, and send `GROUP g b c`. The reply is `ERR divided`, and `a` isn't booked either. Should `b` and `c` be held instead?
3. **A desk that's at risk counts as working.** `d1` and `d2` need `app:y`, and are the desks of `COUNTER k 1 d1 d2`. Commit them for two different weeks, and send `FINDING app:y incompatible`. WAVES marks both `at_risk`, as the owner decided. But nothing says that the counter will have no usable desk once both have moved, and BLOCKERS leaves `app:y` out, since it counts only unbooked computers. Should WAVES mark the counter too?
4. **Loads of freezes can hold up writes for as long as loads of groups.** A 4 MiB load that kept replacing freezes of 10,000 computers took about 24 seconds on a busy machine. Behind four of them, another planner's commit waited 95 seconds with no reply, and then succeeded. A query didn't wait. The owner accepted 20 seconds a load before there were freezes. Does that still stand?
5. **A journal that's cut short after a crash opens with confirmed writes missing.** Add 50 computers, commit a wave, kill the server, and cut the journal in half, as a failed copy might. The server starts with 11 computers and no waves, and logs only that it removed 51 incomplete bytes. After a clean stop, the same cut is refused. The crash alone loses nothing. Should README.md say how to back up and move the data?

## 8 January 2027, a second look where the first didn't go (363178c)

**No bug found.**

### Tried, on the built server
- Data saved by the version before freezes (627fa12), after a clean stop and after a kill, with the new server killed as it started. All 10,000 bookings were there, and each of their 100 weeks refused an office-wide freeze. The old version refuses to start on the new data.
- A write stopped by a limit on file size. It got `ERR down`, writes resumed once the limit was lifted, and just the confirmed ones survived a kill.
- A stop with four slow loads and a commit waiting. It took 3.5 seconds. One load was confirmed and saved, and the rest got `ERR down` and weren't.
- A full server, with newcomers arriving while a planner was idle, typing a line or sending a load slowly. No planner was cut off. Neither silent strangers nor 300 wrong tokens kept a planner out.
- Odd tokens, computers named `end`, `load` and `all`, a byte order mark, a client that stops sending before its replies arrive, and a log that nobody reads.
- Thirty BLOCKERS at once on 20,000 computers with 250 needs each (7 seconds), and a load that removes half of those computers (under 1). Ten planners loading, planning, committing and withdrawing in 1 GiB, with 20,000 groups. Memory and the data folder stayed level through 200 sessions that hung up partway.
- A restart with memory full. Every confirmed computer was there. Large requests were then cut off, as README.md warns.

### Tried, with a simulated clock and disk
- COMMIT TESTED, FREEZE and COUNTER on each side of Sunday midnight, including `past` for a held wave.
- A clock ten years ahead, put back across a power cut. Both of NOTES.md's rules on that held.
- Two hours of silence with computers held, and a commit after a full disk or a failed sync had cleared.

### For the owner to decide
None of these is counted as a bug, but each could hurt a planner. **All are now settled.** Items 6, 7 and 8 are fixed. Item 9 stands as described, and is among the rules in NOTES.md.

6. **A load inside another lets the outer one's last lines run alone.** With `GROUP old a b` recorded, send `LOAD`, `GROUP new a b`, `LOAD`, `COMPUTER c`, `END`, `REMOVE GROUP old` and `END` all at once, as a script that wraps several files might. The first `END` ends the load, so the replies are `ERR bad`, `OK` and `ERR unknown`. Neither group exists afterwards, and `a` and `b` can be committed to different weeks. Should a second `LOAD` close the connection, as an overlong load does?
7. **Bad news with a misspelled need gets `OK`, and stops nothing.** `t` needs `app:levy`, which is compatible. After `FINDING app:levvy incompatible`, `t` still commits, and isn't `at_risk`. ASSUME refuses the same misspelling. A finding may fairly come before its computers, but should the reply say that no computer has the need?
8. **A freeze can make PLAN leave out a department while weeks stay empty.** Add `hr0` to `hr299` and `tax0` to `tax99`, and freeze the tax computers from 2035-02-12 to 2035-03-19. `PLAN 2035-01-01 12 50` fills the first six weeks with hr, leaves the last six empty, and gives all 100 tax computers `no_room`. All 400 would fit if tax went first. That follows the order in NOTES.md, and pins get around it, at one for each unit. Should units with fewer open weeks go first?
9. **Held computers lose their weeks overnight.** After `OK booked=1 held=1`, two silent hours end the session, with its draft and pins. When the finding comes, COMMIT ALL TESTED gets `ERR missing`, and nothing records which week the held computer had. Sessions are meant to end that way, but a fix may take days, and the ticket's aim was to keep the pins and weeks. Should a planner be able to resume a draft?
