// Ann books a draft piece by piece with COMMIT TESTED, while Bo records findings and freezes.
import server/scenarios { send_sigterm }
import ../helpers { record, send, start_again, with_server }
import ../model_replies { listing }
import ./office

test "a planner commits the tested part of a wave, and the rest later" with scenarios {
  with_server(() => {
    office.set_up_one_wave()
    commit_part_of_a_wave()
    make_mistakes()
    freeze_a_tested_computer()
    freeze_a_held_computer()
    commit_the_rest()
    restart()
  })
}

const past_wave: Text = "week=2035-01-15 computers=desk1 at_risk="
const second_wave: Text = "week=2035-02-12 basis=assumed computers=cad1,post1,till2"
const left_out: Text = "left_out=not_ready groups= computers=old1"

fn commit_part_of_a_wave() {
  record([
    "COMPUTER cad1 app:cad",
    "COMPUTER old1 app:levy",
    "COMPUTER post1 app:mail",
    "COMPUTER till1 app:mail",
    "COMPUTER till2 device:reader",
    "COUNTER cash 1 till1 till2",
    "ASSUME app:cad app:gis device:reader",
    "PIN maps1 2035-02-05",
    "PIN old1 2035-02-05",
  ])
  expect send("ann", "PLAN 2035-02-05 3 3")
    == listing(["week=2035-02-05 basis=assumed computers=desk2,maps1,till1", second_wave, left_out])
  expect send("ann", "COMMIT 2035-02-05").starts_with("ERR not_ready ")
  expect send("ann", "COMMIT 2035-02-05 TESTED") == "OK booked=2 held=1"
  expect_first_part_booked()
}

fn expect_first_part_booked() {
  expect send("ann", "DRAFT")
    == listing(["week=2035-02-05 basis=assumed computers=maps1", second_wave, left_out])
  expect send("bo", "WAVES")
    == listing([past_wave, "week=2035-02-05 computers=desk2,till1 at_risk="])
}

fn make_mistakes() {
  for (planner, request, refusal) in [
    ("ann", "COMMIT 2035-02-05 TESTED", "not_ready"),
    ("ann", "COMMIT 2035-02-26 TESTED", "missing"),
    ("bo", "COMMIT ALL TESTED", "missing"),
    ("ann", "COMMIT TESTED", "bad"),
    ("ann", "COMMIT ALL TESTED NOW", "bad"),
  ] {
    expect send(planner, request).starts_with("ERR {refusal} ")
  }
}

fn freeze_a_tested_computer() {
  record(["FREEZE stock 2035-02-12 2035-02-12 post1"], "bo")
  expect send("ann", "COMMIT ALL TESTED").starts_with("ERR frozen ")
  expect_first_part_booked()
}

fn freeze_a_held_computer() {
  record(
    [
      "FREEZE stock 2035-02-12 2035-02-12 till2",
      "FINDING app:gis compatible",
      "COMPUTER post1 app:mail device:franker",
    ],
    "bo",
  )
  expect send("ann", "COMMIT ALL TESTED") == "OK booked=1 held=3"
  expect send("ann", "DRAFT") == listing([second_wave, left_out])
}

fn commit_the_rest() {
  record(["FINDING app:cad compatible"], "bo")
  expect send("ann", "COMMIT 2035-02-12 TESTED") == "OK booked=1 held=2"
  record(
    [
      "FINDING device:reader compatible",
      "FINDING device:franker compatible",
      "REMOVE FREEZE stock",
    ],
    "bo",
  )
  expect send("ann", "COMMIT ALL") == "OK booked=2"
  expect send("ann", "DRAFT") == listing([left_out])
}

fn restart() {
  send_sigterm()
  start_again()
  expect send("ann", "WAVES") == listing([
    past_wave,
    "week=2035-02-05 computers=desk2,maps1,till1 at_risk=",
    "week=2035-02-12 computers=cad1,post1,till2 at_risk=",
  ])

  record(["COMPUTER post2"])
  expect send("ann", "PLAN 2035-02-05 3 3")
    == listing(["week=2035-02-19 basis=tested computers=post2"])
  expect send("ann", "commit all tested") == "OK booked=1 held=0"
}
