# Desktop migration wave drafts

This server helps an office plan its move to a new desktop system. It works out which computers can move together and which application fixes would unblock the most, and it packs them into weekly waves that keep every public counter staffed. Each planner tries out ideas in a private session, and only what has really been tested can be committed.

## Terms

The *inventory* is shared and saved. It has these parts:

- A *computer* has *needs*. Each is an application, `app:NAME`, or a peripheral, `device:NAME`.
- A *finding* says whether a need is `compatible` with the new system, `incompatible` or `untested`. Every need starts as untested.
- A *group* is some computers that must move together, because they share files.
- A *counter* serves the public, and requires some number of its *desks* to be working. A desk is a computer, and is out of service for the whole week in which it moves.
- A *freeze* keeps some computers, or all of them, from moving in certain weeks.

Planning uses these terms:

- A *unit* is what moves as one. It's a group together with every group that overlaps it, directly or through others, or else a lone computer.
- A unit is *tested* if all its needs have been found compatible, or it has none. It's *ready* if it's tested, or would be with the fixes that the planner has *assumed*. A reply gives the `basis` as `tested` or `assumed`.
- A *week* goes by the date of its Monday, and is *over* once its Sunday ends, in UTC.
- A *wave* is the computers that move in one week.
- A *draft* is a planner's private plan of waves, and a *pin* asks for one computer to be drafted in a certain week.
- A computer is *booked* once it's in a committed wave. Committed waves are shared and saved.
- A computer is *held* if a commit books the tested part of its wave, and leaves it in the draft because its unit isn't tested.
- A booked computer is *at risk* if one of its needs isn't compatible now, because a finding was reversed or it gained a need.

## Running it

Build the server and start it:

    stet build
    TOKENS=ann:replace-with-a-random-token tmp/main --listen 127.0.0.1:7000 --data data

From another terminal, connect with a client such as `nc 127.0.0.1 7000`, and type what follows each `>`. This example loads a small office, finds the most useful fix, drafts three waves and commits the two that are tested.

    > LOGIN replace-with-a-random-token
    OK ann
    > LOAD
    > COMPUTER desk1 app:mail device:scanner
    > COMPUTER desk2 app:mail device:scanner
    > COMPUTER tax1 app:mail app:levy
    > COMPUTER tax2 app:mail
    > COMPUTER maps1 app:gis
    > GROUP tax tax1 tax2
    > COUNTER permits 1 desk1 desk2
    > FINDING app:mail compatible
    > FINDING device:scanner compatible
    > FINDING app:levy incompatible
    > END
    OK
    > BLOCKERS
    OK 2
    need=app:levy finding=incompatible alone=2 total=2
    need=app:gis finding=untested alone=1 total=1
    > ASSUME app:levy
    OK
    > READY NEW
    OK 1
    basis=assumed groups=tax computers=tax1,tax2
    > PLAN 2035-01-01 4 2
    OK 3
    week=2035-01-01 basis=tested computers=desk1
    week=2035-01-08 basis=tested computers=desk2
    week=2035-01-15 basis=assumed computers=tax1,tax2
    > COMMIT ALL
    ERR not_ready tax1 needs app:levy, which is incompatible
    > COMMIT 2035-01-01
    OK booked=1
    > WAVES
    OK 1
    week=2035-01-01 computers=desk1 at_risk=
    > COMMIT ALL TESTED
    OK booked=1 held=2
    > DRAFT
    OK 1
    week=2035-01-15 basis=assumed computers=tax1,tax2

### Tokens and memory

`TOKENS` lists the planners, as `name:token,name:token`. Every planner may use every command. The connection isn't encrypted, so keep it on a trusted network or in a tunnel. Wrong guesses from there aren't limited, so make each token from at least 16 random bytes, as `openssl rand -hex 16` does. A token can't contain a space.

The server takes ten connections for each GiB of memory, and tells the next that it's `busy`. It goes by `STET_MEMORY`, as in `STET_MEMORY=2G`, or else by the container or the machine. Give it four times what the inventory takes. With less, planners who send large requests at once may be cut off with no reply.

### Copying or moving the saved data

The inventory and the committed waves are all in the folder that `--data` names. To back it up or move it:

1. Note what `LIST COMPUTERS` and `WAVES` say.
2. Stop the server with SIGTERM, which `kill` sends, and wait until it has exited. If it crashed or was killed outright, start it and then stop it this way. Never copy, move or replace the folder while the server is running.
3. Copy the whole folder to a new place, and check that the copy is complete:

       cp -a data data-copy && diff -r data data-copy && sync

4. To use the copy, start the server with `--data data-copy`. Set `DATA_THERE=1` too, so that a wrong path is refused and doesn't give you an empty server.
5. Keep the original until the two listings match what you noted.

**A copy that was cut short may open with confirmed writes missing.** After a clean stop, the server notices a shortened journal and refuses to start, provided that the folder's other files were copied. After a crash it can't tell, so it starts without the writes that were cut off, and logs only the bytes that it removed.

## The commands

A request is a line of words, and the first has to be `LOGIN token`. Case matters only in the token. A name is made of `a-z 0-9 - _ . +`.

The reply is `OK …` or `ERR reason detail`, and a listing is `OK n` followed by n rows. A client may send several requests at once, and each is answered before the next is begun.

### The inventory

| Command | What it does |
|-|-|
| `COMPUTER name [need...]` | Adds or replaces a computer. |
| `FINDING need compatible\|incompatible\|untested` | Records a test's result. |
| `GROUP name computer...` | Adds or replaces a group. |
| `COUNTER name required computer...` | Adds or replaces a counter, which needs `required` of these desks working. |
| `FREEZE name first-week last-week [computer...]` | Adds or replaces a freeze, which includes both of those weeks. |
| `REMOVE COMPUTER\|GROUP\|COUNTER\|FREEZE name` | Removes one. |
| `LOAD`, lines of the above, `END` | Applies all of the lines or none, with one reply. |
| `SHOW COMPUTER\|GROUP\|COUNTER\|FREEZE name` | Describes one. |
| `LIST COMPUTERS\|GROUPS\|COUNTERS\|FINDINGS\|FREEZES` | Lists them. |

The first six commands are *edits*. An edit is refused if it would divide a group between waves or, in a week that isn't over, leave a counter short or freeze a booked computer. A freeze that names no computer covers them all, even those added later.

An `incompatible` or `untested` finding for a need that no computer has may be misspelled. It's recorded, but the reply is `OK unused=need`. A load's reply lists all such needs among its lines, sorted and once each, going by the computers as they are after the load.

A load is applied at its `END`. Until then nobody sees it or waits for it, and if `END` never comes, nothing changes.

### The session

Each connection is one session. Its assumed fixes, pins and draft are private, and end with the connection.

| Command | What it does |
|-|-|
| `ASSUME need...`, `RETRACT need...`, `ASSUMED` | Adds, removes or lists assumed fixes. |
| `PIN computer week`, `UNPIN computer`, `PINS` | Sets, removes or lists pins. |
| `READY` | Lists the ready units that aren't booked. |
| `READY NEW` | Lists just those that wouldn't be ready without the assumed fixes. |
| `BLOCKERS [count]` | Ranks the needs that still keep units from being ready. |
| `PLAN first-week weeks computers-per-week` | Packs the ready units into a new draft. |
| `DRAFT` | Lists what's still uncommitted of the draft. |
| `RESET` | Forgets the assumed fixes, the pins and the draft. |

In a row of BLOCKERS, `alone` is how many computers that one fix would make ready, and `total` also counts those that have other blockers.

### How PLAN fills the weeks

PLAN works around the freezes and what's already committed, and frozen weeks count among the plan's weeks. It takes the units one at a time, and the first of these that tells two apart decides their order:

1. A pinned unit goes first, even if it rests on an assumed fix.
2. A tested unit goes first.
3. A unit with counter desks goes first.
4. Of two unpinned units, the one with fewer unfrozen weeks in the plan goes first. Full weeks count too.
5. The larger unit goes first.
6. Any others go by the names of their first computers.

A pinned computer's whole unit gets that week or is left out, since a pin overrides no other rule. An unpinned unit gets the first week that has room and isn't frozen for it, and is never moved to make room for another. So PLAN may not use the fewest weeks, and may miss a plan that fits. Pins can steer it to one.

A ready or pinned unit that PLAN can't place gets a row with the first of these that applies. The rows are in packing order, with `not_ready` last, by first computer.

| `left_out=` | The unit |
|-|-|
| `not_ready` | Is pinned, and isn't ready even with the assumed fixes. |
| `counter:NAME` | Has more of that counter's desks than it can ever spare. |
| `too_large` | Is larger than a whole wave. |
| `pin_conflict` | Has pins that name different weeks. |
| `pin_outside` | Is pinned to a week that isn't in the plan. |
| `frozen` | Is frozen in its pinned week or, if unpinned, in every week of the plan. |
| `no_room` | Would fit in an empty week. |

### The committed waves

| Command | What it does |
|-|-|
| `COMMIT week\|ALL` | Commits one wave of the draft, or all of them or none. |
| `COMMIT week\|ALL TESTED` | Does the same for just the tested units, and holds the rest. |
| `WAVES` | Lists the committed waves, and which of their computers are at risk. |
| `WITHDRAW WAVE week`, `WITHDRAW COMPUTER name` | Takes back a wave, or a computer's whole unit. |

A commit is checked against the inventory as it is now, whatever the wave's `basis` says. A drafted wave keeps the `basis` that PLAN gave it.

With TESTED, the reply is `OK booked=n held=m`, or `ERR not_ready` if all would be held. Held computers stay in the draft, in their week, for a later COMMIT. A held computer takes no room, breaks no freeze and counts as a working desk. But the command is still refused if that computer has been removed or booked, or its week is over.

Bad news never withdraws a committed wave. WAVES marks the computers as `at_risk`, and a planner decides what to do. After the waves, it lists `counter=NAME short_in=WEEK` for each counter that has an at-risk desk and would be short in a week that isn't over. Those rows go by name, and WEEK is the first such week. For this warning alone, an at-risk desk is out from its wave's week onward, even if that week is over. The warning refuses nothing, so PLAN, COMMIT and COUNTER may still rely on that desk.

### Refusals

A refused request changes nothing that's saved, except that `down` leaves that unknown.

| `ERR` | Why it was refused |
|-|-|
| `unknown` | There's no such command. |
| `bad` | The arguments are malformed or out of range, or the line is out of place. |
| `missing` | Something that the request names doesn't exist. |
| `in_use` | The computer can't be removed while a group, a counter or a freeze names it, or be a desk at two counters. |
| `understaffed` | A counter would have too few working desks. |
| `divided` | A group wouldn't move together. |
| `not_ready` | A computer has a need that hasn't been found compatible. |
| `booked` | The computer is in a committed wave, so it can't be committed, pinned or removed. |
| `full` | The week would have more computers than its plan allows. |
| `frozen` | A committed wave would have a computer that's frozen in its week. |
| `past` | The week is over. |
| `limit` | The request would exceed one of the limits below. |
| `denied` | The connection didn't begin with `LOGIN` and a good token. |
| `busy` | The server can't let the planner in now, so try later. |
| `down` | The write may or may not have been saved. |

The server closes the connection after `denied`, `busy` or `down`, after a line or a load that's too long, and after a `LOAD` inside a load.

### Mistyped lines

An unknown command gets `ERR unknown` and keeps the session. It may have been a mistyped `LOAD`, so from then on that session's edits outside a load get `ERR bad`, until it sends an `END` outside a load. Such an `END` always gets `ERR bad` itself. Neither `RESET` nor a load's own `END` will do. Other commands and whole loads work as usual meanwhile.

An unknown line inside a load refuses that load at its first `END`, and doesn't stop later edits. That holds even for a mistyped inner `LOAD`, so the lines after that `END` run one by one.

A real `LOAD` line inside a load gets `ERR bad` at once and closes the connection, so neither that load nor anything after it runs.

## Limits

| What is limited | The most |
|-|-|
| Computers | 20,000 |
| Needs of one computer | 250 |
| Different needs | 50,000 |
| Findings | 50,000 |
| Groups | 20,000 |
| Groups that one computer is in | 20 |
| Desks at a counter | 200 |
| Freezes | 1,000 |
| Freezes that name one computer | 20 |
| Assumed fixes in a session | 50,000 |
| Pins in a session | 20,000 |
| Weeks in a plan | 520 |
| A name | 64 bytes |
| A line | 256 KiB |
| A load | 10,000 lines and 4 MiB |

An inventory at those limits took 800 MB of memory, and the most freezes took about 130 MB. The slowest one-line commands, PLAN and COMMIT, took 2 to 3 seconds, and about 4 with TESTED. A 4 MiB load that kept replacing groups of 10,000 computers took 20 seconds, and one of freezes took 24. Queries don't wait while a load is applied, but other writes do, and several loads add up.

Each of these time limits ends a connection. The last may give `busy`, and the others give no reply.

| Time | Allowed for |
|-|-|
| 1 minute | Beginning the `LOGIN` line, after connecting. |
| 2 hours | Silence once signed in, between commands or between the lines of a load. |
| 30 seconds | The rest of a line, once its first byte has arrived. |
| 1 minute | Reading none of a reply that the server is waiting to send. |
| 10 seconds | The server's computing without a pause. |
| Under 4 seconds | Finishing a command that has arrived, once the server is told to stop. |
| Up to 5 seconds | Waiting to be let in while the server is overloaded, and again for sending `LOGIN` while it's full. |

The two hours start again with each line, and a load as a whole has no time limit. Use a client that sends whole lines, as `nc` does. Queries and loads pause as they go, so they may take longer than 10 seconds. A server that's stopping doesn't wait for the next command, or for the next line of a load.

## What's proved, and what's tested

A proof covers every possible input, and a test covers only those that it tries.

For a planner, the proofs come to this. The server can't book a computer on an assumed fix or an untested need, divide a group, or put a computer in two waves. In a week that isn't over, its committed waves can't leave a counter short or break a freeze, so long as the clock isn't put back. A commit books just the computers that it should, and a refused command saves nothing, though after `ERR down` you can't tell.

The advice is mostly only tested. That includes READY, BLOCKERS and how well PLAN fills the weeks. A mistake there could give you a poor draft, but couldn't commit a wave that breaks those rules. How the server reads your words and writes its replies is only tested too.

The rest of this page says where each proof stops. The proofs take the store library on trust: that it keeps rows and indexes as it says, and saves a change whole or not at all. src/promises.stet defines their terms.

### Proved of every change that the server can save

- A computer enters a committed wave only if every need recorded for it has been found compatible, and the week isn't over.
- A group's computers are all in the same committed wave, or none is in any.
- No change takes a computer from one wave to another. It can't be in two, since one week is saved for each computer.
- Every counter keeps its required number of working desks in each week that isn't over. A desk counts as working in every week but its wave's, even if it's at risk, which WAVES only warns of.
- In a week that isn't over, no committed wave has a computer that's frozen in that week.
- Every computer in a wave, in a group, at a counter or named by a freeze is in the inventory. So READY, BLOCKERS, PLAN and WAVES never look up one that's missing.

Those rules hold because they're checked on every change that could break them, which is then refused. The proofs (src/state.stet) show that the checks are right and that nothing skips them. The rules on counters and freezes assume that the clock isn't set back into an earlier week.

### Proved of the commands

None of these covers how a request is parsed, or how its reply is worded. Where a rule says what "the checks" refuse, it's only tested that nothing else refuses the command.

#### Planning

- The plan that PLAN works out never divides a unit, or puts a pinned one in another week. Each pinned computer that exists and isn't booked is in one of its waves, or in a `left_out` row.
  - It's only tested that this plan becomes the draft unchanged, that the row's reason is the right one, that a unit isn't left out when it would fit, and that PIN and UNPIN record what they're given.

#### Committing and withdrawing

- A commit without TESTED books every computer of the chosen waves in its wave's week. It books or frees no other, and leaves the inventory alone.
  - The rest of what PLAN put in the draft is only tested.
- With TESTED, a computer of the chosen waves is held, and stays unbooked, if any computer of its unit has a need that hasn't been found compatible. All the rest are booked in their waves' weeks. No other computer is booked or freed, and the inventory is left alone.
  - The counts in the reply are only tested.
- After either commit, the chosen waves keep just their held computers, in the same weeks. The other waves' computers and the `left_out` rows stay.
  - It's only tested that a wave keeps its `basis` and its plan's size, and that an empty one leaves the draft.
- A commit with TESTED is refused if a chosen week is over, a computer of a chosen wave is missing or booked, or all would be held. Otherwise the checks treat it as a plain commit of just the computers that aren't held.
  - Which reason is given, if there are several, is only tested.
- A commit keeps each week that it adds to within the weekly size that the draft records. Without TESTED, the checks refuse waves only if a week is over or full, a computer is missing, booked, frozen or not ready, or a group would be divided or a counter short.
  - It's only tested that this size is the one given to PLAN, and that the draft has no week or computer twice, which both rules assume.
- A withdrawal frees exactly the named wave, or the named computer and all that must move with it, and leaves the inventory alone. The checks refuse it only if that wave is empty, or that computer is in none.
  - The count in its reply is only tested.

#### Warnings

- WAVES finds exactly the booked computers that have a need that isn't compatible. Given today's date, it finds each counter that has such a desk and would be short in a week that isn't over, with the first such week. It finds no other counter.
  - It's only tested that it uses today's date, and that what it finds becomes its rows, once each and in order.

#### Edits, loads and saving

- An edit that's accepted is recorded just as it was given, and changes no other computer, finding, group, counter or freeze. No edit changes a committed wave. The checks refuse a finding only if it would be one too many.
  - It's only tested that other valid edits are accepted. So is the count of each need's computers, which ASSUME, `unused` and a limit use.
- A write or a load is one change. It succeeds only if it was carried out and that change was saved, and is refused only if it wasn't, except that `down` can mean either. A refused command leaves the assumptions, the pins and the draft as they were.
  - It's only tested that the change keeps what was carried out, and that what's saved survives a crash.
- The saved data isn't touched while a load is being read. A load is saved only if none of its edits was refused, and there are as many edits as lines, not counting blank ones.
  - It's only tested that reading a load keeps every line and recognizes `END`, and that each edit is what its line says.
- A load that holds a `LOAD` line is never applied, and nothing more runs on a connection whose load wasn't read to its `END`.
  - It's only tested that a `LOAD` line is recognized, and gets its refusal at once.

#### Sessions

- No command runs until the library has accepted a token.
  - It's only tested that a wrong token is refused.
- Only edits, loads, COMMIT and WITHDRAW save anything, so assuming, pinning, planning and asking leave nothing in the saved data. The compiler checks that sessions share no other data, apart from the limit on sign-in attempts.
  - It's only tested that no reply depends on another session's assumptions, pins or draft. Nothing checks what the server's speed or free memory may give away.
- An unknown command leaves the assumptions, the pins and the draft as they were. From then on no edit outside a load runs, and only an `END` outside a load lifts that.
  - It's only tested which lines count as unknown or as `END`, that the connection stays open, and that it carries the session and that restriction from each line to the next.

### Only tested

Besides the gaps named above, these are only tested:

- Requests are parsed, and replies are worded, as this page says. That includes the `unused` warning.
- READY, BLOCKERS and the other listings are right.
- Drafts avoid frozen weeks, keep the other rules and the packing order, and leave out nothing that would fit.
- A desk is at one counter at most, and the limits on sizes are kept.
- No reply waits for a later command, and the time limits on sending, reading and stopping are kept.

The time limits on computing and a full server are the listener library's defaults, and have no tests here.

### The tests

`stet prove` checks the proofs, and `stet test --scripts` runs all of these tests.

- src/stories follows one small office through its migration, with exact replies. Start with office.tests, which sets the scenes.
- src/commands.tests has three sessions send random commands of every kind, through restarts and passing weeks, and compares each reply with a plain model of the spec. It has up to twelve computers and six weeks. Shorter runs dwell on unused needs, at-risk desks, overlapping freezes and unknown commands.
- src/privacy.tests plays a random story with and without one session's assumptions, pins, drafts and refused commits. The other sessions have to be sent the same replies.
- Other tests simulate races, crashes and disk failures, and test/run.stet migrates 20,000 computers on the built server.
- test/crowd.stet lets in planners until the built server is `busy`, and has them all send the largest requests at once under a memory limit.
- test/largest_plans.stet times PLAN and both forms of COMMIT on the built server, at the limits on computers, freezes and pins.
- test/longest_warnings.stet has the built server warn of 10,000 unused needs and 10,000 counters, and refuse a large load that holds another.
