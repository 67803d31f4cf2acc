import server/scenarios
import ./helpers { numbered, record, record_computers, record_load, send, with_server }
import ./rejection { Rejection }

const today = time.Date { year: 2030, month: 1, day: 7 }

test "a need is untested until there's a finding, and the latest one counts" with scenarios {
  with_server(() => {
    record([
      "FINDING app:mail compatible",
      "COMPUTER pc1 app:mail app:scan app:tax device:scan",
      "FINDING app:scan compatible",
      "FINDING app:tax compatible",
      "FINDING app:tax incompatible",
      "FINDING app:mail untested",
    ])
    expect send("bo", "SHOW COMPUTER pc1")
      .ends_with(" untested=app:mail,device:scan incompatible=app:tax compatible=app:scan")
  })
}

test "bad news about a need that no computer has is recorded, with a warning" with scenarios {
  with_server(() => {
    record(["COMPUTER t app:levy", "FINDING app:levy compatible"])
    expect send("ann", "FINDING app:levvy incompatible") == "OK unused=app:levvy"
    expect send("ann", "LIST FINDINGS") == "OK 2\napp:levvy=incompatible\napp:levy=compatible"
  })
}

test "a need counts against the quota only while a computer has it" {
  var state = State {}
  for computer in 0..200 {
    needs = List.filled_by(250, i => Need("app:{computer}-{i}"))
    apply(edit state, :computer("pc{computer}", needs), today)
  }

  var full = copy state
  expect apply(edit full, :computer("extra", ["app:new"]), today) fails Rejection {
    reason: :limit,
    ..,
  }

  apply(edit state, :computer("pc0", []), today)
  apply(edit state, :computer("extra", ["app:new"]), today)
}

test "groups may overlap, and hold only computers that exist" with scenarios {
  with_server(() => {
    record(["COMPUTER a", "COMPUTER b", "GROUP tax b a B", "GROUP pay a"])
    expect send("ann", "GROUP tax a ghost") == "ERR missing no computer ghost"
    expect send("ann", "SHOW GROUP tax") == "OK computers=a,b"
    expect send("ann", "SHOW COMPUTER a").contains(" groups=pay,tax ")
  })
}

test "a desk counts once, at one counter" with scenarios {
  with_server(() => {
    record(["COMPUTER a", "COMPUTER b", "COUNTER front 1 a", "COUNTER front 2 a b"])
    expect send("ann", "COUNTER front 2 a A") == "ERR understaffed counter front has too few desks"
    expect send("ann", "COUNTER front 2 a ghost") == "ERR missing no computer ghost"
    expect send("ann", "COUNTER back 1 b") == "ERR in_use b is a desk at counter front"
    expect send("ann", "SHOW COUNTER front") == "OK required=2 desks=a,b"
  })
}

test "an edit that turns out to be over a quota changes nothing" with scenarios {
  with_server(() => {
    record(["COMPUTER a"])
    for i in 0..20 { record(["GROUP g{i} a"]) }
    expect send("ann", "GROUP extra a") == "ERR limit at most 20 groups for a computer"
    expect send("ann", "SHOW GROUP extra") == "ERR missing no group extra"
  })
}

test "a computer can be removed once no group or counter has it" with scenarios {
  with_server(() => {
    record(["COMPUTER a app:tax", "COMPUTER b", "GROUP tax a b", "COUNTER front 1 a"])
    expect send("ann", "REMOVE COMPUTER a") == "ERR in_use a is in group tax"
    record(["REMOVE GROUP tax"])
    expect send("ann", "REMOVE COMPUTER a") == "ERR in_use a is a desk at counter front"
    record(["REMOVE COUNTER front", "REMOVE COMPUTER a"])

    expect send("ann", "LIST COMPUTERS") == "OK 1\nb"
    for kind in ["computer", "group", "counter"] {
      expect send("ann", "REMOVE {kind} a") == "ERR missing no {kind} a"
    }
  })
}

test "what was recorded can be listed" with scenarios {
  with_server(() => {
    record(["COMPUTER a", "GROUP tax a", "COUNTER front 1 a"])
    expect send("ann", "FINDING app:tax incompatible") == "OK unused=app:tax"
    expect send("bo", "LIST GROUPS") == "OK 1\ntax"
    expect send("bo", "LIST COUNTERS") == "OK 1\nfront"
    expect send("bo", "LIST FINDINGS") == "OK 1\napp:tax=incompatible"
  })
}

test "a name, a computer and a counter may be as large as their limits, and no larger"
    with scenarios {
  with_server(() => {
    (needs, desks) = (numbered("app:a", 250), numbered("pc", 200))
    long_name = "x".repeat(64)
    record_computers(desks)
    record(["COMPUTER {long_name} {needs}", "COUNTER front 1 {desks}"])

    expect send("ann", "COMPUTER {long_name}x").starts_with("ERR bad ")
    expect send("ann", "COMPUTER a {needs} app:extra").starts_with("ERR limit ")
    expect send("ann", "COUNTER front 1 {desks} {long_name}").starts_with("ERR limit ")
  })
}

test "a computer can be removed once no freeze names it" with scenarios {
  with_server(() => {
    record(["COMPUTER a", "COMPUTER b", "FREEZE all 0000-01-03 9999-12-27"])
    record(["FREEZE audit 2020-01-06 2020-01-06 b a B"])
    expect send("bo", "SHOW FREEZE audit") == "OK first=2020-01-06 last=2020-01-06 computers=a,b"
    expect send("bo", "REMOVE COMPUTER a") == "ERR in_use a is named by freeze audit"

    record(["FREEZE audit 2020-01-06 2020-01-06 b", "REMOVE COMPUTER a"])
    record_load(["REMOVE FREEZE audit", "REMOVE COMPUTER b"])
    expect send("bo", "LIST FREEZES") == "OK 1\nall"
  })
}

test "at either quota, a freeze can be replaced but not added" with scenarios {
  with_server(() => {
    period = "2030-01-07 2030-01-14"
    freezes = List.filled_by(1_000, i => "FREEZE f{i} {period} {if i < 20 { "a" } else { "" }}")
    record(["COMPUTER a"])
    record_load(freezes)
    record(["FREEZE f0 2030-01-07 2030-01-21 a"])

    expect send("ann", "FREEZE extra {period}") == "ERR limit at most 1000 freezes"
    expect send("ann", "FREEZE f20 {period} a")
      == "ERR limit at most 20 freezes that name a computer"
    expect send("ann", "SHOW FREEZE f20") == "OK first=2030-01-07 last=2030-01-14 computers="
  })
}
