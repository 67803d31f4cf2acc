// Ann and Bo plan an office's first waves around freezes and pins, and restart the server midway.
import server/scenarios { send_sigterm }
import ../helpers { record, send, set_date, start_again, with_server }
import ../model_replies { listing }
import ./office

test "planners steer the calendar with freezes and pins" with scenarios {
  with_server(() => {
    office.set_up_inventory()
    plan_around_freezes()
    make_mistakes()
    pin_privately()
    pin_in_vain()
    commit_around_a_new_freeze()
    freeze_around_waves()
    restart()
    freeze_a_week_that_ends()
  })
}

fn plan_around_freezes() {
  record([
    "FREEZE holidays 2034-12-25 2035-01-01",
    "FREEZE audit 2035-01-08 2035-01-15 tax2",
    "COMPUTER hr1",
    "ASSUME app:levy",
  ])
  for (weeks, last_row) in [
    (4, "week=2035-01-22 basis=assumed computers=tax1,tax2"),
    (3, "left_out=frozen groups=tax computers=tax1,tax2"),
  ] {
    expect send("ann", "PLAN 2035-01-01 {weeks} 3") == listing([
      "week=2035-01-08 basis=tested computers=desk1,hr1",
      "week=2035-01-15 basis=tested computers=desk2",
      last_row,
    ])
  }

  expect send("bo", "LIST FREEZES") == listing(["audit", "holidays"])
  expect send("bo", "SHOW FREEZE holidays") == "OK first=2034-12-25 last=2035-01-01 computers="
}

fn make_mistakes() {
  for (request, refusal) in [
    ("FREEZE x 2035-01-15 2035-01-08", "bad"),
    ("FREEZE x 2035-01-02 2035-01-08", "bad"),
    ("FREEZE x 2035-01-08 2035-01-08 nobody", "missing"),
    ("LOAD\nFREEZE x 2035-02-05 2035-02-05 hr1\nREMOVE COMPUTER hr1\nEND", "in_use line 2:"),
    ("SHOW FREEZE x", "missing"),
    ("PIN nobody 2035-01-08", "missing"),
    ("UNPIN hr1", "missing"),
    ("PIN hr1 2020-01-06", "past"),
  ] {
    expect send("ann", request).starts_with("ERR {refusal} ")
  }
}

fn pin_privately() {
  record(["PIN tax1 2035-01-22"])
  expect send("ann", "PLAN 2035-01-22 2 2") == listing([
    "week=2035-01-22 basis=assumed computers=tax1,tax2",
    "week=2035-01-29 basis=tested computers=desk1,hr1",
    "left_out=no_room groups= computers=desk2",
  ])
  expect send("ann", "COMMIT 2035-01-22").starts_with("ERR not_ready ")
  expect send("bo", "PINS") == "OK 0"
  expect send("bo", "PLAN 2035-01-22 2 2") == listing([
    "week=2035-01-22 basis=tested computers=desk1,hr1",
    "week=2035-01-29 basis=tested computers=desk2",
  ])
}

fn pin_in_vain() {
  record(["PIN desk1 2035-01-15", "PIN desk2 2035-01-15", "PIN hr1 2035-01-01"])
  record(["PIN tax2 2035-01-29", "PIN maps1 2035-01-08"])
  draft = listing([
    "week=2035-01-15 basis=tested computers=desk1",
    "left_out=no_room groups= computers=desk2",
    "left_out=frozen groups= computers=hr1",
    "left_out=pin_conflict groups=tax computers=tax1,tax2",
    "left_out=not_ready groups= computers=maps1",
  ])
  expect send("ann", "PLAN 2035-01-01 4 3") == draft
  record(["UNPIN tax1"])
  expect send("ann", "DRAFT") == draft
  expect send("ann", "PLAN 2035-01-01 4 3") == draft.replace("pin_conflict", "pin_outside")
}

fn commit_around_a_new_freeze() {
  record(["RESET", "PIN desk2 2035-01-08"])
  expect send("ann", "PINS") == listing(["computer=desk2 week=2035-01-08"])
  expect send("ann", "PLAN 2035-01-01 4 3") == listing([
    "week=2035-01-08 basis=tested computers=desk2,hr1",
    "week=2035-01-15 basis=tested computers=desk1",
  ])
  expect send("bo", "FREEZE vote 2035-01-15 2035-01-15 desk1") == "OK"
  expect send("ann", "COMMIT ALL")
    == "ERR frozen desk1 would move in the week of 2035-01-15 despite freeze vote"
  expect send("ann", "WAVES") == "OK 0"
  expect send("ann", "COMMIT 2035-01-08") == "OK booked=2"

  expect send("bo", "REMOVE FREEZE vote") == "OK"
  expect send("ann", "COMMIT ALL") == "OK booked=1"
  expect send("ann", "PLAN 2035-01-01 4 3") == "OK 0"
  expect send("ann", "PIN desk2 2035-01-22").starts_with("ERR booked ")
}

fn freeze_around_waves() {
  longer_holidays = "FREEZE holidays 2034-12-25 2035-01-08"
  expect send("bo", longer_holidays).starts_with("ERR frozen ")
  expect send("bo", "SHOW FREEZE holidays") == "OK first=2034-12-25 last=2035-01-01 computers="
  expect send("bo", "FREEZE vote 2035-01-08 2035-01-08 maps1 desk1 desk1") == "OK"
  expect send("bo", "WITHDRAW WAVE 2035-01-08") == "OK withdrawn=2"
  expect send("bo", longer_holidays) == "OK"
  expect send("ann", "PLAN 2035-01-01 4 3") == listing([
    "week=2035-01-15 basis=tested computers=hr1",
    "left_out=frozen groups= computers=desk2",
  ])
}

fn restart() {
  send_sigterm()
  start_again()
  expect send("ann", "LIST FREEZES") == listing(["audit", "holidays", "vote"])
  expect send("ann", "SHOW FREEZE vote")
    == "OK first=2035-01-08 last=2035-01-08 computers=desk1,maps1"
  expect send("ann", "PINS") == "OK 0"
  expect send("ann", "PLAN 2035-01-01 4 3") == listing([
    "week=2035-01-15 basis=tested computers=hr1",
    "week=2035-01-22 basis=tested computers=desk2",
  ])

  record(["GROUP pair hr1 tax2", "ASSUME app:levy"])
  expect send("ann", "PLAN 2035-01-15 3 4")
    == listing(["week=2035-01-22 basis=assumed computers=desk2,hr1,tax1,tax2"])
}

fn freeze_a_week_that_ends() {
  set_date("2035-01-21")
  expect send("ann", "FREEZE late 2035-01-15 2035-01-29").starts_with("ERR frozen ")
  set_date("2035-01-22")
  record(["FREEZE late 2035-01-15 2035-01-29"])
  expect send("ann", "WAVES") == listing(["week=2035-01-15 computers=desk1 at_risk="])
}
