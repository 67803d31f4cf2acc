import server/scenarios
import ./helpers { record, send, with_server }
import ./rejection { Rejection }

test "a need is untested until there's a finding, and the latest one counts" with scenarios {
  with_server(() => {
    record([
      "FINDING app:mail compatible",
      "COMPUTER pc1 app:mail app:scan app:tax device:scan",
      "FINDING app:scan compatible",
      "FINDING app:tax compatible",
      "FINDING app:tax incompatible",
      "FINDING app:mail untested",
    ])
    expect send("bo", "SHOW COMPUTER pc1")
      .ends_with(" untested=app:mail,device:scan incompatible=app:tax compatible=app:scan")
  })
}

test "a need counts against the quota only while a computer has it" {
  var state = State {}
  for computer in 0..200 {
    needs = List.filled_by(250, i => Need("app:{computer}-{i}"))
    apply(edit state, :computer("pc{computer}", needs))
  }

  var full = copy state
  expect apply(edit full, :computer("extra", ["app:new"])) fails Rejection { reason: :limit, .. }

  apply(edit state, :computer("pc0", []))
  apply(edit state, :computer("extra", ["app:new"]))
}
