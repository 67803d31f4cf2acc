// The owner's cases for warnings, the packing order and mistyped lines, which go on from those for
// COMMIT TESTED.
import server/scenarios { write_bytes }
import ./helpers { reconnect, record, record_computers, send, with_server }
import ./holding
import ./model_replies { listing }

test "planners are warned of bad news, and their mistakes cost nothing" with scenarios {
  with_server(() => {
    holding.run_cases()
    reconnect("bo", "bo")

    misspell_needs()
    put_desks_at_risk()
    change_the_risks()
    plan_around_a_late_freeze()
    mistype_a_query()
    mistype_a_load()
    nest_loads()
  })
}

fn misspell_needs() {
  expect send("ann", "FINDING app:cadd incompatible") == "OK unused=app:cadd"
  record(["FINDING app:later compatible"])
  load = """
    LOAD
    FINDING app:zip untested
    FINDING app:fax incompatible
    FINDING app:cadd incompatible
    FINDING app:zip incompatible
    COMPUTER fax1 app:fax
    END
    """
  expect send("ann", load) == "OK unused=app:cadd,app:zip"
  findings = send("ann", "LIST FINDINGS")
  for row in ["app:cadd=incompatible", "app:zip=incompatible"] { expect findings.lines().has(row) }
}

// Takes what's at risk in each of the four waves, and the rows after them.
fn expect_waves(at_risk: [Str; 4], warnings: [Text]) {
  waves: List<Text> = [
    "week=2035-01-15 computers=desk1 at_risk={at_risk[0]}",
    "week=2035-02-05 computers=desk2,maps1,till1 at_risk={at_risk[1]}",
    "week=2035-02-12 computers=cad1,post1,till2 at_risk={at_risk[2]}",
    "week=2035-02-19 computers=post2 at_risk={at_risk[3]}",
  ]
  expect send("ann", "WAVES") == listing(waves + warnings)
}

fn put_desks_at_risk() {
  record(["FINDING device:scanner incompatible", "FINDING device:reader untested"])
  expect_waves(["desk1", "desk2", "till2", ""], ["counter=permits short_in=2035-02-05"])
}

fn change_the_risks() {
  at_risk = ["desk1", "desk2,till1", "", ""]
  cash = "counter=cash short_in=2035-02-12"
  record(["FINDING device:reader compatible", "COMPUTER till1 app:mail app:pay"])
  expect_waves(at_risk, [cash, "counter=permits short_in=2035-02-05"])
  record(["COUNTER permits 1 desk1"])
  expect_waves(at_risk, [cash, "counter=permits short_in=2035-01-22"])
  record(["FINDING device:scanner compatible", "FINDING app:pay compatible"])
  expect_waves(["", "", "", ""], [])
}

const last_draft: List<Text> = [
  "week=2035-03-05 basis=tested computers=p1,q1",
  "week=2035-03-12 basis=tested computers=p2",
  "left_out=no_room groups= computers=q2",
]

fn plan_around_a_late_freeze() {
  record_computers("p1 p2 q1 q2")
  record(["FREEZE busy 2035-03-12 2035-03-12 q1 q2"])
  expect send("ann", "PLAN 2035-03-05 2 2") == listing([
    "week=2035-03-05 basis=tested computers=q1,q2",
    "week=2035-03-12 basis=tested computers=p1,p2",
  ])

  record(["COMPUTER q2 app:new", "ASSUME app:new"])
  expect send("ann", "PLAN 2035-03-05 2 2") == listing(last_draft)
}

fn mistype_a_query() {
  record(["PIN p1 2035-03-12"])
  expect refusals("REDY") == ["unknown"]
  expect send("ann", "PINS") == listing(["computer=p1 week=2035-03-12"])
  expect send("ann", "ASSUMED") == listing(["app:new"])
  expect send("ann", "DRAFT") == listing(last_draft)

  expect refusals("COMPUTER r1") == ["bad"]
  record(["LOAD\nCOMPUTER r1\nEND"])
  expect refusals("COMPUTER r2") == ["bad"]
  expect send("bo", "COMPUTER r3") == "OK"
  expect send("ann", "COMMIT 2035-03-05") == "OK booked=2"
  expect refusals("END") == ["bad"]
  record(["COMPUTER r2"])
}

fn mistype_a_load() {
  expect refusals("LAOD\nREMOVE GROUP pair\nREMOVE GROUP tax\nEND")
    == ["unknown", "bad", "bad", "bad"]
  expect send("ann", "LIST GROUPS") == listing(["pair", "tax"])
}

fn nest_loads() {
  script = "LOAD\nGROUP levy tax1 tax2\nload\nCOMPUTER s1\nEND\nREMOVE GROUP tax\nEND\n"
  reply = write_bytes("ann", script, 1s)
  expect reply.bytes() == "ERR bad a load can't hold another LOAD\n"
  expect reply.is_closed()
  expect send("bo", "LIST GROUPS") == listing(["pair", "tax"])
  expect send("bo", "SHOW COMPUTER s1") == "ERR missing no computer s1"
}

// Has Ann send lines all at once. Every reply has to be a refusal, and this returns their reasons.
fn refusals(lines: Str) -> List<Text> {
  replies = send("ann", lines)
  expect replies.lines().all(reply => reply.starts_with("ERR "))
  replies.lines().map(reply => "{reply.words().list()[1]}")
}
