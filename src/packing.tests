import server/scenarios
import ./dice { Dice }
import ./helpers { numbered, record, record_computers, send, with_server }
import ./model

with scenarios

test "desks are spread over the weeks, and the other computers fill the gaps" {
  with_server(() => {
    record_computers("a b c d1 d2 d3")
    record(["GROUP tax b c", "COUNTER front 2 d1 d2 d3"])
    draft = """
      OK 3
      week=2030-01-07 basis=tested computers=b,c,d1
      week=2030-01-14 basis=tested computers=a,d2
      week=2030-01-21 basis=tested computers=d3
      """
    expect send("ann", "PLAN 2030-01-07 9 3") == draft
    expect send("ann", "DRAFT") == draft
    expect send("bo", "DRAFT") == "OK 0"
  })
}

test "a draft says why it left a ready group out" {
  with_server(() => {
    record_computers("a b c d1 d2 e f g")
    record(["GROUP big a b c", "GROUP desks d1 d2", "COUNTER front 1 d1 d2"])
    expect send("ann", "PLAN 2030-01-07 1 2") == """
      OK 4
      week=2030-01-07 basis=tested computers=e,f
      left_out=counter:front groups=desks computers=d1,d2
      left_out=too_large groups=big computers=a,b,c
      left_out=no_room groups= computers=g
      """
  })
}

test "an assumed fix doesn't displace a computer that's really ready" {
  with_server(() => {
    record(["COMPUTER a app:tax", "COMPUTER b", "COMPUTER c app:pay", "ASSUME app:tax"])
    expect send("ann", "PLAN 2030-01-07 9 1") == """
      OK 2
      week=2030-01-07 basis=tested computers=b
      week=2030-01-14 basis=assumed computers=a
      """
  })
}

test "a group waits out the freezes of all its computers, and frozen weeks count in the plan" {
  with_server(() => {
    record(["FREEZE all 2030-01-14 2030-01-14"])
    record_computers("a b c")
    record([
      "GROUP tax a b",
      "FREEZE x 2020-01-06 2030-01-07 a",
      "FREEZE y 2030-01-21 2030-01-21 b",
    ])
    lone = "OK 2\nweek=2030-01-07 basis=tested computers=c"
    expect send("bo", "PLAN 2030-01-07 4 3") == "{lone}\nweek=2030-01-28 basis=tested computers=a,b"
    expect send("bo", "PLAN 2030-01-07 3 3") == "{lone}\nleft_out=frozen groups=tax computers=a,b"
    expect send("bo", "PLAN 2030-01-07 3 1")
      == "{lone}\nleft_out=too_large groups=tax computers=a,b"
  })
}

test "a computer whose only unfrozen week is full has no room" {
  with_server(() => {
    record(["COMPUTER a", "COMPUTER b", "FREEZE x 2030-01-14 2030-01-14 {each("", "a b")}"])
    expect send("ann", "PLAN 2030-01-07 2 1") == """
      OK 2
      week=2030-01-07 basis=tested computers=a
      left_out=no_room groups= computers=b
      """
  })
}

test "a department that's frozen late in a plan gets the early weeks" {
  with_server(() => {
    (hr, tax) = (numbered("hr", 300), numbered("tax", 100))
    record_computers("{hr} {tax}")
    record(["FREEZE returns 2035-02-12 2035-03-19 {tax}"])
    draft = send("ann", "PLAN 2035-01-01 12 50")
    expect draft.count("left_out=") == 0
    expect draft.lines()[1..].map(row => row.count("tax")) == [50, 50, 0, 0, 0, 0, 0, 0]
    expect send("ann", "COMMIT ALL") == "OK booked=400"
  })
}

// Each computer is dealt a place in a full plan, and may be frozen from any later week to the end.
test "lone computers that can all move before their freezes are all placed" (seed: u64) {
  with_server(() => {
    var dice = Dice(seed)
    (week_count, max_size) = (model.weeks.size, 1 + dice.below(3))
    for place in 0..week_count * max_size {
      name = "pc{dice.below(100)}-{place}"
      record(["COMPUTER {name}"])
      first_frozen = model.weeks.get(place / max_size + 1 + dice.below(3)) else continue
      record(["FREEZE {name} {first_frozen} 2030-12-30 {name}"])
    }

    expect send("ann", "PLAN {model.weeks[0]} {week_count} {max_size}").count("left_out=") == 0
    expect send("ann", "COMMIT ALL") == "OK booked={week_count * max_size}"
  })
}

test "a pinned group is left out for the first reason that applies, until none does" {
  with_server(() => {
    record(["COMPUTER a", "COMPUTER b app:tax", "COMPUTER c", "GROUP tax a b c", "COUNTER x 1 a"])
    record(["PIN a 2030-02-04", "PIN b 2030-01-14", "FREEZE audit 2030-01-14 2030-02-04 b"])
    for (reason, remedy) in [
      ("not_ready", "ASSUME app:tax"),
      ("counter:x", "REMOVE COUNTER x"),
      ("too_large", "LOAD\nGROUP tax a b\nREMOVE COMPUTER c\nEND"),
      ("pin_conflict", "UNPIN b"),
      ("pin_outside", "PIN a 2030-01-14"),
      ("frozen", "REMOVE FREEZE audit"),
    ] {
      expect send("ann", "PLAN 2030-01-07 3 2").starts_with("OK 1\nleft_out={reason} groups=tax ")
      record([remedy])
    }

    expect send("ann", "PLAN 2030-01-07 3 2") == "OK 1\nweek=2030-01-14 basis=assumed computers=a,b"
  })
}

test "a pin is ignored while its computer is removed, and outlives its week" {
  with_server(() => {
    record(["COMPUTER a", "PIN a 2030-01-14", "REMOVE COMPUTER a"])
    expect send("ann", "PLAN 2030-01-07 2 1") == "OK 0"
    record(["COMPUTER a"])
    expect send("ann", "PLAN 2030-01-07 2 1") == "OK 1\nweek=2030-01-14 basis=tested computers=a"
    scenarios.move_clock(scenarios.day * 14)
    expect send("ann", "PLAN 2030-01-21 2 1") == "OK 1\nleft_out=pin_outside groups= computers=a"
  })
}

test "a plan starts on a Monday, in a week that isn't over" {
  with_server(() => {
    expect send("ann", "PLAN 2030-01-08 1 1") == "ERR bad a week is its Monday, as YYYY-MM-DD"
    expect send("ann", "PLAN 2029-12-31 1 1") == "ERR past the week of 2029-12-31 is over"
    expect send("ann", "PLAN 2030-01-07 0 1") == "ERR bad expected a number from 1 to 520"
    expect send("ann", "PLAN 9999-12-27 1 1") == "OK 0"
    expect send("ann", "PLAN 9999-12-27 2 1") == "ERR bad the calendar ends in 9999"
  })
}
