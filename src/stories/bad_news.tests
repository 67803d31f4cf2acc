// Ann records bad news, and is warned of needs that may be misspelled and of counters at risk.
import server/scenarios
import ../helpers { record, send, with_server }
import ../model_replies { listing }
import ./office

test "planners are warned of what bad news means" with scenarios {
  with_server(() => {
    office.set_up_four_waves()
    misspell_needs()
    put_desks_at_risk()
    change_the_risks()
  })
}

test "a load warns of an unused need, even if a later line finds it compatible" with scenarios {
  with_server(() => {
    office.set_up_five_waves()
    take_back_bad_news()
  })
}

fn take_back_bad_news() {
  expect send("ann", "LOAD\nFINDING app:ink untested\nFINDING app:ink compatible\nEND")
    == "OK unused=app:ink"
  expect send("ann", "LOAD\nEND") == "OK"
}

fn misspell_needs() {
  expect send("ann", "FINDING app:cadd incompatible") == "OK unused=app:cadd"
  record(["FINDING app:later compatible"])
  load = """
    LOAD
    FINDING app:zip untested
    FINDING app:fax incompatible
    FINDING app:cadd incompatible
    FINDING app:zip incompatible
    COMPUTER fax1 app:fax
    END
    """
  expect send("ann", load) == "OK unused=app:cadd,app:zip"
  findings = send("ann", "LIST FINDINGS")
  for row in ["app:cadd=incompatible", "app:zip=incompatible"] { expect findings.lines().has(row) }
}

// Takes what's at risk in each of the four waves, and the rows after them.
fn expect_waves(at_risk: [Str; 4], warnings: [Text]) {
  waves: List<Text> = [
    "week=2035-01-15 computers=desk1 at_risk={at_risk[0]}",
    "week=2035-02-05 computers=desk2,maps1,till1 at_risk={at_risk[1]}",
    "week=2035-02-12 computers=cad1,post1,till2 at_risk={at_risk[2]}",
    "week=2035-02-19 computers=post2 at_risk={at_risk[3]}",
  ]
  expect send("ann", "WAVES") == listing(waves + warnings)
}

fn put_desks_at_risk() {
  record(["FINDING device:scanner incompatible", "FINDING device:reader untested"])
  expect_waves(["desk1", "desk2", "till2", ""], ["counter=permits short_in=2035-02-05"])
}

fn change_the_risks() {
  at_risk = ["desk1", "desk2,till1", "", ""]
  cash = "counter=cash short_in=2035-02-12"
  record(["FINDING device:reader compatible", "COMPUTER till1 app:mail app:pay"])
  expect_waves(at_risk, [cash, "counter=permits short_in=2035-02-05"])
  record(["COUNTER permits 1 desk1"])
  expect_waves(at_risk, [cash, "counter=permits short_in=2035-01-22"])
  record(["FINDING device:scanner compatible", "FINDING app:pay compatible"])
  expect_waves(["", "", "", ""], [])
}
