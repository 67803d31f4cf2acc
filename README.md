# Desktop migration wave drafts

A TCP server for planning an office's move to a new desktop system. Planners load the computers, the compatibility findings, the groups that must move together and the public counters. Each connection is a private session, in which a planner can assume fixes, see what they'd unblock, and draft weekly waves. Freezes keep computers out of some weeks, and pins give them an agreed one. A wave commits only on real findings, either whole or just its tested part.

## Running it

    stet build
    TOKENS=ann:replace-with-a-random-token tmp/main --listen 127.0.0.1:7000 --data data

TOKENS lists the planners, as `name:token,name:token`. Every planner may use every command. The connection isn't encrypted, so keep it on a trusted network or in a tunnel. Wrong guesses from there aren't limited, so make each token from at least 16 random bytes, as `openssl rand -hex 16` does. A token can't contain a space.

The server takes ten connections for each GiB of memory, and tells the next that it's `busy`. It goes by `STET_MEMORY`, as in `STET_MEMORY=2G`, or else by the container or the machine. Give it four times what the inventory takes. With less, planners who send large requests at once may be cut off with no reply.

Connect with a client such as `nc 127.0.0.1 7000`, and type what follows each `>`:

    > LOGIN replace-with-a-random-token
    OK ann
    > LOAD
    > COMPUTER desk1 app:mail device:scanner
    > COMPUTER desk2 app:mail device:scanner
    > COMPUTER tax1 app:mail app:levy
    > COMPUTER tax2 app:mail
    > COMPUTER maps1 app:gis
    > GROUP tax tax1 tax2
    > COUNTER permits 1 desk1 desk2
    > FINDING app:mail compatible
    > FINDING device:scanner compatible
    > FINDING app:levy incompatible
    > END
    OK
    > BLOCKERS
    OK 2
    need=app:levy finding=incompatible alone=2 total=2
    need=app:gis finding=untested alone=1 total=1
    > ASSUME app:levy
    OK
    > READY NEW
    OK 1
    basis=assumed groups=tax computers=tax1,tax2
    > PLAN 2035-01-01 4 2
    OK 3
    week=2035-01-01 basis=tested computers=desk1
    week=2035-01-08 basis=tested computers=desk2
    week=2035-01-15 basis=assumed computers=tax1,tax2
    > COMMIT ALL
    ERR not_ready tax1 needs app:levy, which is incompatible
    > COMMIT 2035-01-01
    OK booked=1
    > WAVES
    OK 1
    week=2035-01-01 computers=desk1 at_risk=
    > COMMIT ALL TESTED
    OK booked=1 held=2
    > DRAFT
    OK 1
    week=2035-01-15 basis=assumed computers=tax1,tax2

## The protocol

A request is a line of words, and the first has to be `LOGIN token`. Case matters only in the token. A name is made of `a-z 0-9 - _ . +`. A *need* is an application, `app:NAME`, or a peripheral, `device:NAME`. A week is the date of its Monday. A *unit* is a lone computer, or all that must move together.

The reply is `OK …` or `ERR reason detail`, and a listing is `OK n` followed by n rows. A client may send several requests at once, and each is answered before the next is begun.

| The inventory, which is shared and saved | |
|-|-|
| `COMPUTER name [need...]` | Adds or replaces a computer. |
| `FINDING need compatible\|incompatible\|untested` | Records a test's result. A need starts as untested. An `incompatible` or `untested` finding for a need that no computer has is recorded too, but may be misspelled, so its reply is `OK unused=need`. A load's reply lists all such needs among its lines, sorted and once each, going by the computers as they are after the load. |
| `GROUP name computer...` | Adds or replaces a group. Groups that overlap move as one. |
| `COUNTER name required computer...` | Adds or replaces a counter, which needs `required` of these desks working. |
| `FREEZE name first-week last-week [computer...]` | Adds or replaces a freeze. Those computers can't move in those weeks, both ends included. With none named it covers every computer, even those added later. It's refused as `frozen` if a committed wave whose week isn't over would break it. |
| `REMOVE COMPUTER\|GROUP\|COUNTER\|FREEZE name` | Removes one. |
| `LOAD`, lines of the above, `END` | At `END`, applies all of the lines or none, with one reply. Until then nobody sees the load or waits for it, and if `END` never comes, nothing changes. A `LOAD` line inside a load gets `ERR bad` at once and closes the connection, so neither that load nor anything after it runs. |
| `SHOW COMPUTER\|GROUP\|COUNTER\|FREEZE name` | Describes one. |
| `LIST COMPUTERS\|GROUPS\|COUNTERS\|FINDINGS\|FREEZES` | Lists them. |

| The session, which is private and ends with the connection | |
|-|-|
| `ASSUME need...`, `RETRACT need...`, `ASSUMED` | Adds, removes or lists assumed fixes. |
| `PIN computer week`, `UNPIN computer`, `PINS` | Sets, removes or lists pins. PLAN gives a pinned computer's whole unit that week, or leaves it out. A pin overrides no other rule, and is ignored while its computer is booked or removed. |
| `READY [NEW]` | Lists the ready groups and lone computers that are in no wave. With `NEW`, just those that the assumed fixes made ready. |
| `BLOCKERS [count]` | Ranks the remaining blockers. `alone` is how many computers that one fix would make ready, and `total` also counts those that have other blockers. |
| `PLAN first-week weeks computers-per-week` | Packs what's ready into a new draft, around the freezes and what's already committed. Pinned units are placed first. Frozen weeks count among the plan's weeks. |
| `DRAFT` | Lists what's still uncommitted of the draft. A wave keeps the `basis` that PLAN gave it. |
| `RESET` | Forgets the assumed fixes, the pins and the draft. |

| The committed waves, which are shared and saved | |
|-|-|
| `COMMIT week\|ALL` | Commits one wave of the draft, or all of them or none, checked against the inventory and the freezes as they are now. |
| `COMMIT week\|ALL TESTED` | The same, but books just the units whose needs are all compatible now, whatever the wave's `basis` says. The other computers are *held*: they stay in the draft, in their week, for a later COMMIT. The reply is `OK booked=n held=m`, or `not_ready` if all would be held. A held computer takes no room, breaks no freeze and counts as a working desk, but the command is still refused if it has been removed or booked, or its week is over. |
| `WAVES` | Lists them. `at_risk` has the computers with a need that isn't compatible now. After the waves, by name, comes `counter=NAME short_in=WEEK` for each counter that has an at-risk desk and would be short in a week that isn't over. WEEK is the first such week. For this warning alone, an at-risk desk is out from its wave's week onward, even if that week is over. The warning refuses and withdraws nothing. |
| `WITHDRAW WAVE week`, `WITHDRAW COMPUTER name` | Takes back a wave, or a computer and all that must move with it. |

PLAN places pinned units first, even those that rest on an assumed fix. Among them, the tested go first, then those with counter desks, and then the largest. Unpinned units follow: the tested first, then those with counter desks, then those with the fewest weeks of the plan in which they aren't frozen, and then the largest. Ties go by first computer. An unpinned unit gets the first week that has room and isn't frozen for it, and is never moved to make room for another. So PLAN may not use the fewest weeks, and may still miss a plan that fits. Pins can steer it to one.

A ready or pinned unit that PLAN can't place gets a row with the first of these that applies. The rows are in packing order, with `not_ready` last, by first computer.

| `left_out=` | The unit |
|-|-|
| `not_ready` | Is pinned, and isn't ready even with the assumed fixes. |
| `counter:NAME` | Has more of that counter's desks than it can ever spare. |
| `too_large` | Is larger than a whole wave. |
| `pin_conflict` | Has pins that name different weeks. |
| `pin_outside` | Is pinned to a week that isn't in the plan. |
| `frozen` | Is frozen in its pinned week or, if unpinned, in every week of the plan. |
| `no_room` | Would fit in an empty week. |

src/rejection.stet explains the reasons for a refusal, which changes nothing. There are three more: `denied` (not signed in), `busy` (try later) and `down` (a write that may or may not have been saved). The server closes the connection after those three, a `LOAD` inside a load or an overlong request.

An unknown command gets `ERR unknown` and keeps the session. It may have been a mistyped `LOAD`, so from then on that session's inventory edits outside a load get `ERR bad`, until it sends an `END` outside a load. Such an `END` always gets `ERR bad` itself. Neither `RESET` nor a load's own `END` will do. Other commands and whole loads work as usual meanwhile.

An unknown line inside a load refuses that load at its first `END`, and doesn't stop later edits. That holds even for a mistyped inner `LOAD`, so the lines after that `END` run one by one.

These time limits also end a connection. The last may give `busy`, and the others give no reply. A load as a whole has no time limit.

| Time | Allowed for |
|-|-|
| 1 minute | Beginning the `LOGIN` line, after connecting. |
| 2 hours | Silence once signed in, between commands or between the lines of a load. They start again with each line. |
| 30 seconds | The rest of a line, once its first byte has arrived. So use a client that sends whole lines, as `nc` does. |
| 1 minute | Reading none of a reply that the server is waiting to send. |
| 10 seconds | The server's computing without a pause. Queries and loads pause as they go, so they may take longer. |
| Under 4 seconds | Finishing a command that has arrived, once the server is told to stop. It doesn't wait for the next command, or for the next line of a load. |
| Up to 5 seconds | Waiting to be let in while the server is overloaded, and again for sending `LOGIN` while it's full. |

The other limits are 20,000 computers, each with 250 needs and in 20 groups; 50,000 different needs, findings or assumed fixes; 20,000 groups; 200 desks at a counter; 1,000 freezes, and 20 that name any one computer; 20,000 pins in a session; 520 weeks in a plan; 64 bytes in a name; 256 KiB in a line; and 10,000 lines or 4 MiB in a load. An inventory at those limits took 800 MB of memory, and the most freezes took about 130 MB. The slowest one-line commands, PLAN and COMMIT, took 2 to 3 seconds, and about 4 with TESTED. A 4 MiB load that kept replacing groups of 10,000 computers took 20 seconds. Other writes wait while a load is applied, and queries don't.

## What's proved, and what's tested

The proofs take the store library on trust: that it keeps rows and indexes as it says, and saves a change whole or not at all. src/promises.stet defines their terms.

### Proved of every change that the server can save
- A computer enters a committed wave only if every need recorded for it has been found compatible, and the week isn't over.
- A group's computers are all in the same committed wave, or none is in any.
- No change takes a computer from one wave to another. It can't be in two, since one week is saved for each computer.
- Every counter keeps its required number of working desks in each week that isn't over. A desk counts as working in every week but its wave's, even if it's `at_risk`, which WAVES only warns of.
- In a week that isn't over, no committed wave has a computer that's frozen in that week.
- Every computer in a wave, in a group, at a counter or named by a freeze is in the inventory. So READY, BLOCKERS, PLAN and WAVES never look up one that's missing.

Those rules hold because they're checked on every change that could break them, which is then refused. The proofs (src/state.stet) show that the checks are right and that nothing skips them. The rules on counters and freezes assume that the clock isn't set back into an earlier week.

### Proved of the commands
None of these covers how a request is parsed, or how its reply is worded. Where a rule says what "the checks" refuse, it's only tested that nothing else refuses the command.

| Proved | Where the proof stops, and tests take over |
|-|-|
| The plan that PLAN works out never divides a unit, or puts a pinned one in another week. Each pinned computer that exists and isn't booked is in one of its waves, or in a `left_out` row. | That this plan becomes the draft unchanged, that the row's reason is the right one, that a unit isn't left out when it would fit, and that PIN and UNPIN record what they're given. |
| A commit without TESTED books every computer of the chosen waves in its wave's week. It books or frees no other, and leaves the inventory alone. | The rest of what PLAN put in the draft. |
| With TESTED, a computer of the chosen waves is held, and stays unbooked, if any computer of its unit has a need that hasn't been found compatible. All the rest are booked in their waves' weeks. No other computer is booked or freed, and the inventory is left alone. | The counts in the reply. |
| After either commit, the chosen waves keep just their held computers, in the same weeks. The other waves' computers and the `left_out` rows stay. | That a wave keeps its `basis` and its plan's size, and that an empty one leaves the draft. |
| A commit with TESTED is refused if a chosen week is over, a computer of a chosen wave is missing or booked, or all would be held. Otherwise the checks treat it as a plain commit of just the computers that aren't held. | Which reason is given, if there are several. |
| A commit keeps each week that it adds to within the weekly size that the draft records. Without TESTED, the checks refuse waves only if a week is over or full, a computer is missing, booked, frozen or not ready, or a group would be divided or a counter short. | That this size is the one given to PLAN, and that the draft has no week or computer twice, which both rules assume. |
| A withdrawal frees exactly the named wave, or the named computer and all that must move with it, and leaves the inventory alone. The checks refuse it only if that wave is empty, or that computer is in none. | The count in its reply. |
| An edit that's accepted is recorded just as it was given, and changes no other computer, finding, group, counter or freeze. No edit changes a committed wave. The checks refuse a finding only if it would be one too many. | That other valid edits are accepted, and the count of each need's computers, which ASSUME, `unused` and a quota use. |
| Only edits, loads, COMMIT and WITHDRAW save anything, so assuming, pinning, planning and asking leave nothing in the saved data. The compiler checks that sessions share no other data, apart from the limit on sign-in attempts. | That no reply depends on another session's assumptions, pins or draft. Nothing checks what the server's speed or free memory may give away. |
| A write or a load is one change. It succeeds only if it was carried out and that change was saved, and is refused only if it wasn't, except that `down` can mean either. A refused command leaves its session as it was. | That the change keeps what was carried out, and that what's saved survives a crash. |
| The saved data isn't touched while a load is being read. A load is saved only if none of its edits was refused, and there are as many edits as lines, not counting blank ones. | That reading a load keeps every line and recognizes `END`, and that each edit is what its line says. |
| A load that holds a `LOAD` line is never applied, and nothing more runs on a connection whose load wasn't read to its `END`. | That a `LOAD` line is recognized, and gets its refusal at once. |
| An unknown command leaves the assumptions, the pins and the draft as they were. From then on no edit outside a load runs, and only an `END` outside a load lifts that. | Which lines count as unknown or as `END`, that the connection stays open, and that it carries the session and that restriction from each line to the next. |
| WAVES finds exactly the booked computers that have a need that isn't compatible. Given today's date, it finds each counter that has such a desk and would be short in a week that isn't over, with the first such week. It finds no other counter. | That it uses today's date, and that what it finds becomes its rows, once each and in order. |
| No command runs until the library has accepted a token. | That a wrong token is refused. |

### Only tested
The rest is only tested: parsing and the wording of replies, the `unused` warning, READY, BLOCKERS and the other listings, that drafts avoid frozen weeks, keep the other rules and the packing order, and leave out nothing that would fit, that a desk is at one counter at most, the limits on sizes, that no reply waits for a later command, and the time limits on sending, reading and stopping.

- src/commands.tests has three sessions send random commands of every kind, through restarts and passing weeks, and compares each reply with a plain model of the spec. It has up to twelve computers and six weeks. Shorter stories dwell on unused needs, at-risk desks, overlapping freezes and unknown commands.
- src/privacy.tests plays a random story with and without one session's assumptions, pins, drafts and refused commits. The other sessions have to be sent the same replies.
- Other tests simulate races, crashes and disk failures, and test/run.stet migrates 20,000 computers on the built server.
- test/crowd.stet lets in planners until the built server is `busy`, and has them all send the largest requests at once under a memory limit.
- test/largest_plans.stet times PLAN and both forms of COMMIT on the built server, at the limits on computers, freezes and pins.
- test/longest_warnings.stet has the built server warn of 10,000 unused needs and 10,000 counters, and refuse a large load that holds another.

The time limits on computing and a full server are the listener library's defaults, and have no tests here.
