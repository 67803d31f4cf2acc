# Reviews

## 8 January 2027, after COMMIT TESTED (d944d05)

**No bug found.**

### Tried, on the built server
- A million random commands from two sessions, in offices of up to 30 computers, against a model written for this review. Every reply agreed, including 12,000 partial commits, and COMMIT TESTED refused for each reason but `past`.
- The current week, the years 0000 and 9999, odd numbers and names, CRLF, bad UTF-8, the longest line, the most lines in a load, one more of each, and requests cut off before their end.
- Strangers, wrong tokens and repeated commits. Six sessions raced to book the same 3,000 computers, 40 times, mostly while the server was stopped or killed. At most one won, and its whole wave was there afterwards.
- Saved data reached through a link, opened by a second server, replaced while in use, deleted and cut short. The link works. The rest get `ERR down` or a refusal to start, except as in 5 below. With memory full, a load gets `ERR down`, and a reversed finding and a withdrawal still go through.
- 20,000 computers, each with about 250 needs of the longest names, 20 groups and 20 freezes. PLAN took 2 seconds, COMMIT ALL TESTED took 3, and a restart after a kill took 4.

Not tried: the time limits on silence, and anything that needs the clock moved, such as the two rules in NOTES.md on a clock that's put back. The owner has settled both of those.

### For the owner to decide
None of these is counted as a bug, but each could hurt a planner. The first two are the open questions in NOTES.md.

1. **A computer can be held with no sign of why.** Draft `b`, which has no needs, and then send `COMPUTER u app:x` and `GROUP g b u`. COMMIT ALL TESTED holds `b`. DRAFT shows `basis=tested computers=b`, and another try gets `ERR not_ready every computer would be held`. Neither names `u` or `app:x`. Once `app:x` is found compatible the reply is `ERR divided`, so it still takes a new PLAN. Should a reply say what holds a computer?
2. **One new group stops a whole COMMIT ALL TESTED.** Draft `a,b` for one week and `c` for the next, all tested, and send `GROUP g b c`. The reply is `ERR divided`, and `a` isn't booked either. Should `b` and `c` be held instead?
3. **A desk that's at risk counts as working.** `d1` and `d2` need `app:y`, and are the desks of `COUNTER k 1 d1 d2`. Commit them for two different weeks, and send `FINDING app:y incompatible`. WAVES marks both `at_risk`, as the owner decided. But nothing says that the counter will have no usable desk once both have moved, and BLOCKERS leaves `app:y` out, since it counts only unbooked computers. Should WAVES mark the counter too?
4. **Loads of freezes can hold up writes for as long as loads of groups.** A 4 MiB load that kept replacing freezes of 10,000 computers took about 24 seconds on a busy machine. Behind four of them, another planner's commit waited 95 seconds with no reply, and then succeeded. A query didn't wait. The owner accepted 20 seconds a load before there were freezes. Does that still stand?
5. **A journal that's cut short after a crash opens with confirmed writes missing.** Add 50 computers, commit a wave, kill the server, and cut the journal in half, as a failed copy might. The server starts with 11 computers and no waves, and logs only that it removed 51 incomplete bytes. After a clean stop, the same cut is refused. The crash alone loses nothing. Should README.md say how to back up and move the data?
