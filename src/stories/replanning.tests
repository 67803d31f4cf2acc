// Ann plans again and again as things change, and sees which units get the weeks.
import server/scenarios
import ../helpers { record, send, with_server }
import ../model_replies { listing }
import ./office

test "a unit with fewer unfrozen weeks goes first, unless it rests on an assumed fix"
    with scenarios {
  with_server(() => {
    office.set_up_new_computers()
    expect send("ann", "PLAN 2035-03-05 2 2") == listing([
      "week=2035-03-05 basis=tested computers=q1,q2",
      "week=2035-03-12 basis=tested computers=p1,p2",
    ])

    record(["COMPUTER q2 app:new", "ASSUME app:new"])
    expect send("ann", "PLAN 2035-03-05 2 2") == listing([
      "week=2035-03-05 basis=tested computers=p1,q1",
      "week=2035-03-12 basis=tested computers=p2",
      "left_out=no_room groups= computers=q2",
    ])
  })
}

test "each plan follows the latest groups, waves, counters and freezes" with scenarios {
  with_server(() => {
    office.set_up_five_waves()
    assume_a_fix()
    hold_a_new_group()
    withdraw_a_pinned_computer()
    leave_out_what_never_fits()
    count_a_full_week_as_unfrozen()
  })
}

fn assume_a_fix() {
  levy: Text = "need=app:levy finding=incompatible alone=4 total=4"
  record(["COMPUTER fax1 app:fax app:new"])
  expect send("ann", "BLOCKERS") == listing([
    levy,
    "need=app:new finding=untested alone=1 total=2",
    "need=app:fax finding=incompatible alone=0 total=1",
  ])

  record(["ASSUME app:new"])
  expect send("ann", "BLOCKERS 2")
    == listing([levy, "need=app:fax finding=incompatible alone=1 total=1"])
  expect send("ann", "READY NEW") == listing(["basis=assumed groups= computers=q2"])
  expect send("bo", "READY NEW") == "OK 0"
}

fn hold_a_new_group() {
  record(["GROUP lab p2 q2", "PIN r1 2035-04-02"])
  expect send("ann", "PLAN 2035-04-02 1 5")
    == listing(["week=2035-04-02 basis=assumed computers=p2,q2,r1,r2,r3"])
  expect send("ann", "COMMIT ALL TESTED") == "OK booked=3 held=2"
  expect send("ann", "DRAFT") == listing(["week=2035-04-02 basis=assumed computers=p2,q2"])
  expect send("ann", "COMMIT ALL TESTED") == "ERR not_ready every computer would be held"
}

// r1's pin is ignored while it's booked, and counts again once it's withdrawn.
fn withdraw_a_pinned_computer() {
  lab: Text = "week=2035-04-09 basis=assumed computers=p2,q2"
  record(["GROUP row r1 r2"])
  expect send("ann", "PLAN 2035-04-09 1 5") == listing([lab])
  expect send("ann", "WITHDRAW COMPUTER r2") == "OK withdrawn=2"
  expect send("ann", "PLAN 2035-04-09 1 5")
    == listing([lab, "left_out=pin_outside groups=row computers=r1,r2"])
  expect send("ann", "WITHDRAW WAVE 2035-04-02") == "OK withdrawn=1"
  expect send("ann", "WITHDRAW WAVE 2035-04-02") == "ERR missing nothing to withdraw"
}

fn leave_out_what_never_fits() {
  record(["RESET", "COUNTER info 1 r1 r2", "ASSUME app:levy"])
  expect send("ann", "PLAN 2035-04-02 1 2") == listing([
    "week=2035-04-02 basis=assumed computers=old1,r3",
    "left_out=counter:info groups=row computers=r1,r2",
    "left_out=too_large groups=pair,tax computers=hr1,tax1,tax2",
  ])
}

// post2 fills the first week, but r3 still has two unfrozen weeks to r4's one.
fn count_a_full_week_as_unfrozen() {
  record(["RESET", "COMPUTER r4", "FREEZE move 2035-02-19 2035-02-19 r4"])
  expect send("ann", "PLAN 2035-02-19 2 1") == listing([
    "week=2035-02-26 basis=tested computers=r4",
    "left_out=counter:info groups=row computers=r1,r2",
    "left_out=no_room groups= computers=r3",
  ])
}
