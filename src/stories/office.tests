// The stories in this folder are the owner's cases, with their exact replies. They all take place
// in one small office, at different stages of its migration, and this file sets up those stages.
// Each story has a server of its own, so they can be read and run in any order.
import ../helpers { readme_load, record, record_computers, record_load, send, set_date }

// The inventory in README.md's example, on 7 January 2030.
pub fn set_up_inventory() { record_load(readme_load[1..]) }

// From here on it's 22 January 2035. One desk has moved, and the rest of January is frozen.
pub fn set_up_one_wave() {
  set_up_inventory()
  book("2035-01-15", "desk1")
  set_date("2035-01-22")
  record_load([
    "COMPUTER hr1",
    "GROUP pair hr1 tax2",
    "FREEZE holidays 2034-12-25 2035-01-08",
    "FREEZE audit 2035-01-08 2035-01-15 tax2",
    "FREEZE vote 2035-01-08 2035-01-08 maps1 desk1",
    "FREEZE late 2035-01-15 2035-01-29",
  ])
}

// Every computer is booked, except those that app:levy holds back.
pub fn set_up_four_waves() {
  set_up_one_wave()
  record_load([
    "COMPUTER cad1 app:cad",
    "COMPUTER old1 app:levy",
    "COMPUTER post1 app:mail device:franker",
    "COMPUTER post2",
    "COMPUTER till1 app:mail",
    "COMPUTER till2 device:reader",
    "COUNTER cash 1 till1 till2",
    "FINDING app:cad compatible",
    "FINDING app:gis compatible",
    "FINDING device:franker compatible",
    "FINDING device:reader compatible",
  ])
  book("2035-02-05", "desk2 maps1 till1")
  book("2035-02-12", "cad1 post1 till2")
  book("2035-02-19", "post2")
}

// More findings have come in, and four new computers are waiting. Two are frozen on 12 March.
pub fn set_up_new_computers() {
  set_up_four_waves()
  findings = "LOAD\nFINDING app:cadd incompatible\nFINDING app:zip incompatible\nEND"
  expect send("ann", findings) == "OK unused=app:cadd,app:zip"
  record_load([
    "COMPUTER fax1 app:fax",
    "COMPUTER till1 app:mail app:pay",
    "COUNTER permits 1 desk1",
    "FINDING app:fax incompatible",
    "FINDING app:later compatible",
    "FINDING app:pay compatible",
  ])
  record_computers("p1 p2 q1 q2")
  record(["FREEZE busy 2035-03-12 2035-03-12 q1 q2"])
}

// Two of those have been booked, one has an untested need, and three more are waiting.
pub fn set_up_five_waves() {
  set_up_new_computers()
  record(["COMPUTER q2 app:new"])
  book("2035-03-05", "p1 q1")
  record_computers("r1 r2 r3")
}

// Commits a wave of just these computers, and leaves Ann's session empty.
fn book(week: Str, computers: Str) {
  count = computers.words().count()
  for computer in computers.words() { record(["PIN {computer} {week}"]) }
  _ = send("ann", "PLAN {week} 1 {count}")
  expect send("ann", "COMMIT ALL") == "OK booked={count}"
  record(["RESET"])
}
