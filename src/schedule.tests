import tasks
import server/scenarios { day, move_clock }
import ./helpers { record, record_computers, send, with_server }
import ./model_replies { listing }

with scenarios

fn plan(planner: Str, arguments: Str) {
  expect send(planner, "PLAN {arguments}").starts_with("OK ")
}

test "a wave that rests on an assumed fix commits only once the fix is a finding" {
  with_server(() => {
    record(["COMPUTER a", "COMPUTER b app:tax", "ASSUME app:tax"])
    plan("ann", "2030-01-07 2 1")
    expect send("ann", "COMMIT ALL") == "ERR not_ready b needs app:tax, which is untested"
    expect send("ann", "WAVES") == "OK 0"

    expect send("ann", "COMMIT 2030-01-07") == "OK booked=1"
    expect send("ann", "COMMIT 2030-01-07") == "ERR missing no such wave in the draft"
    record(["FINDING app:tax incompatible"])
    expect send("ann", "COMMIT ALL") == "ERR not_ready b needs app:tax, which is incompatible"
    record(["FINDING app:tax compatible"])
    expect send("ann", "COMMIT ALL") == "OK booked=1"
    expect send("bo", "READY") == "OK 0"
  })
}

test "a draft is checked against what has changed since" {
  with_server(() => {
    record_computers("a b c")
    plan("ann", "2030-01-07 2 2")
    (change, refusal) = each(
      ("GROUP tax b c", "divided group tax wouldn't move together"),
      ("COUNTER x 1 a b", "understaffed counter x would be short in the week of 2030-01-07"),
      ("COMPUTER c device:pen", "not_ready c needs device:pen, which is untested"),
      ("REMOVE COMPUTER c", "missing no computer c"),
      (
        "FREEZE x 2030-01-14 2030-01-21",
        "frozen c would move in the week of 2030-01-14 despite freeze x",
      ),
      (
        "FREEZE x 2029-12-31 2030-01-07 b c",
        "frozen b would move in the week of 2030-01-07 despite freeze x",
      ),
    )
    expect send("bo", change) == "OK"
    expect send("ann", "COMMIT ALL") == "ERR {refusal}"
    expect send("ann", "WAVES") == "OK 0"
  })
}

test "the inventory can't be edited so as to break a committed wave" {
  with_server(() => {
    record_computers("a b c")
    plan("ann", "2030-01-07 1 2")
    expect send("ann", "COMMIT ALL") == "OK booked=2"
    expect send("bo", "GROUP tax b c") == "ERR divided group tax wouldn't move together"
    expect send("bo", "REMOVE COMPUTER a") == "ERR booked a is in the wave of 2030-01-07"

    move_clock(day * 6)
    expect send("bo", "COUNTER x 1 a b").starts_with("ERR understaffed ")
    plan("bo", "2030-01-07 1 3")
    move_clock(day)
    expect send("bo", "COUNTER x 1 a b") == "OK"
    expect send("bo", "COMMIT ALL") == "ERR past the week of 2030-01-07 is over"
  })
}

test "a plan leaves room for what's already committed" {
  with_server(() => {
    record_computers("a b d1 d2")
    record(["COUNTER front 1 d1 d2"])
    plan("ann", "2030-01-07 1 1")
    expect send("ann", "COMMIT ALL") == "OK booked=1"
    expect send("bo", "PLAN 2030-01-07 2 2") == """
      OK 2
      week=2030-01-07 basis=tested computers=a
      week=2030-01-14 basis=tested computers=b,d2
      """
  })
}

test "a wave doesn't commit into a week that has filled up since it was drafted" {
  with_server(() => {
    record_computers("b")
    plan("bo", "2030-01-07 1 1")
    record_computers("a")
    plan("ann", "2030-01-07 1 1")
    expect send("ann", "COMMIT ALL") == "OK booked=1"
    expect send("bo", "COMMIT ALL").starts_with("ERR full ")
  })
}

test "bad news after a commit marks the computers that it puts at risk" {
  with_server(() => {
    record(["COMPUTER a app:tax", "COMPUTER b", "COMPUTER c", "FINDING app:tax compatible"])
    plan("ann", "2030-01-14 1 3")
    expect send("ann", "COMMIT ALL") == "OK booked=3"
    record(["FINDING app:tax incompatible", "COMPUTER c app:new"])
    expect send("bo", "WAVES") == "OK 1\nweek=2030-01-14 computers=a,b,c at_risk=a,c"
  })
}

test "bad news that will leave a counter with no usable desk marks the counter" {
  with_server(() => {
    record(["COMPUTER a app:tax", "COMPUTER b app:tax", "FINDING app:tax compatible"])
    record(["COUNTER front 1 a b"])
    plan("ann", "2030-01-14 2 1")
    expect send("ann", "COMMIT ALL") == "OK booked=2"
    record(["FINDING app:tax incompatible"])
    waves: List<Text> = [
      "week=2030-01-14 computers=a at_risk=a",
      "week=2030-01-21 computers=b at_risk=b",
    ]
    expect send("bo", "WAVES") == listing(waves + ["counter=front short_in=2030-01-21"])

    move_clock(day * 21 - 1m)
    expect send("bo", "WAVES") == listing(waves + ["counter=front short_in=2030-01-21"])
    move_clock(1m)
    expect send("bo", "WAVES") == listing(waves + ["counter=front short_in=2030-01-28"])
  })
}

test "when two planners commit the same computer at once, it ends up in one wave" {
  with_server(() => {
    record_computers("a")
    plan("ann", "2030-01-07 1 1")
    plan("bo", "2030-01-14 1 1")
    replies = simulate(only: [], () => tasks.map(["ann", "bo"], who => send(who, "COMMIT ALL")))

    week = if replies[0].starts_with("OK") { "2030-01-07" } else { "2030-01-14" }
    expect replies.sorted() == ["ERR booked a is in the wave of {week}", "OK booked=1"]
    expect send("ann", "WAVES") == "OK 1\nweek={week} computers=a at_risk="
  })
}

test "when a commit races with a group that it would divide, only one goes through" {
  with_server(() => {
    record_computers("a b")
    plan("ann", "2030-01-07 1 1")
    requests = [("ann", "COMMIT ALL"), ("bo", "GROUP tax a b")]
    replies = simulate(only: [], () => tasks.map(requests, ((who, line)) => send(who, line)))
    expect replies.count(reply => reply.starts_with("OK")) == 1
    expect replies.has("ERR divided group tax wouldn't move together")
  })
}

test "when a commit races with an edit that rules it out, only one goes through" {
  with_server(() => {
    record_computers("a")
    plan("ann", "2030-01-07 1 1")
    short = "ERR understaffed counter x would be short in the week of 2030-01-07"
    frozen = "ERR frozen a would move in the week of 2030-01-07 despite freeze x"
    (change, if_commit_wins, if_edit_wins) = each(
      (
        "REMOVE COMPUTER a",
        "ERR booked a is in the wave of 2030-01-07",
        "ERR missing no computer a",
      ),
      ("COUNTER x 1 a", short, short),
      ("FREEZE x 2030-01-07 2030-01-07", frozen, frozen),
      ("FREEZE x 2030-01-07 2030-01-07 a", frozen, frozen),
    )
    requests = [("ann", "COMMIT ALL"), ("bo", change)]
    replies = simulate(only: [], () => tasks.map(requests, ((who, line)) => send(who, line)))
    if send("ann", "WAVES") == "OK 0" {
      expect replies == [if_edit_wins, "OK"]
    } else {
      expect replies == ["OK booked=1", if_commit_wins]
    }
  })
}

test "when two planners each commit a desk at once, the counter keeps the one that it needs" {
  with_server(() => {
    record_computers("b")
    plan("bo", "2030-01-07 1 2")
    record(["COMPUTER a", "COMPUTER b app:tax", "COUNTER x 1 a b"])
    plan("ann", "2030-01-07 1 2")
    record(["FINDING app:tax compatible"])
    replies = simulate(only: [], () => tasks.map(["ann", "bo"], who => send(who, "COMMIT ALL")))

    desk = if replies[0].starts_with("OK") { "a" } else { "b" }
    expect replies.sorted()
      == ["ERR understaffed counter x would be short in the week of 2030-01-07", "OK booked=1"]
    expect send("ann", "WAVES") == "OK 1\nweek=2030-01-07 computers={desk} at_risk="
  })
}

test "a wave can be committed until its Sunday ends, and withdrawn even later" {
  with_server(() => {
    record_computers("a")
    plan("ann", "2030-01-07 1 1")
    plan("bo", "2030-01-07 1 1")
    move_clock(day * 7 - 1m)
    expect send("ann", "COMMIT ALL") == "OK booked=1"
    move_clock(1m)
    expect send("bo", "WITHDRAW WAVE 2030-01-07") == "OK withdrawn=1"
    expect send("bo", "COMMIT ALL") == "ERR past the week of 2030-01-07 is over"
  })
}

test "if the clock goes back into a week that's short of desks, nothing commits until it's mended" {
  with_server(() => {
    record_computers("a b c")
    plan("ann", "2030-01-07 1 2")
    expect send("ann", "COMMIT ALL") == "OK booked=2"
    move_clock(day * 7)
    record(["COUNTER x 1 a b"])
    move_clock(day * -7)

    plan("ann", "2030-02-04 1 1")
    expect send("ann", "COMMIT ALL")
      == "ERR understaffed counter x would be short in the week of 2030-01-07"
    expect send("ann", "WITHDRAW COMPUTER a") == "OK withdrawn=1"
    expect send("ann", "COMMIT ALL") == "OK booked=1"
  })
}

test "a committed wave can't be frozen until its Sunday ends" {
  with_server(() => {
    record_computers("a b c")
    plan("ann", "2030-01-07 2 1")
    expect send("ann", "COMMIT ALL") == "OK booked=2"
    named = each("", "a b c")
    record([
      "FREEZE before 2020-01-06 2029-12-31 {named}",
      "FREEZE after 2030-01-21 9999-12-27 {named}",
    ])

    move_clock(day * 14 - 1m)
    freeze = "FREEZE x 2030-01-07 2030-01-14 {named}"
    expect send("bo", freeze)
      == "ERR frozen b would move in the week of 2030-01-14 despite freeze x"
    move_clock(1m)
    expect send("bo", freeze) == "OK"
  })
}

test "if the clock goes back into a wave's frozen week, other waves still commit" {
  with_server(() => {
    record_computers("a b")
    plan("ann", "2030-01-07 2 1")
    expect send("ann", "COMMIT 2030-01-07") == "OK booked=1"
    move_clock(day * 7)
    record(["FREEZE x 2030-01-07 2030-01-07"])
    move_clock(day * -7)
    expect send("ann", "COMMIT 2030-01-14") == "OK booked=1"
  })
}

test "a computer is withdrawn with all that must move with it, and can be planned again" {
  with_server(() => {
    record_computers("a b c d e")
    record(["GROUP pay a b", "GROUP tax b c"])
    plan("ann", "2030-01-07 2 4")
    expect send("ann", "COMMIT ALL") == "OK booked=5"

    expect send("bo", "WITHDRAW COMPUTER c") == "OK withdrawn=3"
    expect send("bo", "WITHDRAW WAVE 2030-01-14") == "OK withdrawn=1"
    for again in ["COMPUTER a", "COMPUTER ghost", "WAVE 2030-01-14"] {
      expect send("bo", "WITHDRAW {again}") == "ERR missing nothing to withdraw"
    }

    plan("bo", "2030-01-21 1 4")
    expect send("bo", "COMMIT ALL") == "OK booked=4"
    expect send("ann", "WAVES") == """
      OK 2
      week=2030-01-07 computers=d at_risk=
      week=2030-01-21 computers=a,b,c,e at_risk=
      """
  })
}

// ## COMMIT TESTED

test "a tested computer is held with an untested one that it must move with, even through others" {
  with_server(() => {
    record_computers("a b d")
    record(["COMPUTER c app:tax", "GROUP pay a b", "GROUP tax b c", "ASSUME app:tax"])
    plan("ann", "2030-01-07 1 4")
    expect send("ann", "COMMIT ALL TESTED") == "OK booked=1 held=3"
    expect send("ann", "DRAFT") == listing(["week=2030-01-07 basis=assumed computers=a,b,c"])
    expect send("ann", "COMMIT ALL TESTED") == "ERR not_ready every computer would be held"

    record(["REMOVE GROUP tax"])
    expect send("ann", "COMMIT ALL TESTED") == "OK booked=2 held=1"
    expect send("bo", "WAVES") == listing(["week=2030-01-07 computers=a,b,d at_risk="])
  })
}

test "a new group holds a computer if its partner is untested, and otherwise refuses the commit" {
  with_server(() => {
    record(["COMPUTER a", "COMPUTER b", "COMPUTER c app:tax", "ASSUME app:tax"])
    plan("ann", "2030-01-07 {each(1, 2)} 2")  // So c is left out, or has the second week.
    record(["GROUP tax b c"])
    expect send("ann", "COMMIT 2030-01-07 TESTED") == "OK booked=1 held=1"
    record(["FINDING app:tax compatible"])
    expect send("ann", "COMMIT ALL TESTED") == "ERR divided group tax wouldn't move together"
  })
}

test "a wave that's out of date is refused, even if it would be held" {
  with_server(() => {
    record(["COMPUTER a app:tax", "COMPUTER b", "ASSUME app:tax", "PIN a 2030-01-07"])
    draft = send("ann", "PLAN 2030-01-07 2 1")
    reason = each("past", "missing", "booked")
    match reason {
      "past" => move_clock(day * 7)
      "missing" => record(["REMOVE COMPUTER a"])
      else => {
        record(["FINDING app:tax compatible"])
        plan("bo", "2030-01-07 1 1")
        expect send("bo", "COMMIT ALL") == "OK booked=1"
        record(["FINDING app:tax incompatible"])
      }
    }

    waves = send("ann", "WAVES")
    expect send("ann", "COMMIT {each("ALL", "2030-01-07")} TESTED").starts_with("ERR {reason} ")
    expect send("ann", "DRAFT") == draft
    expect send("ann", "WAVES") == waves
  })
}

test "a held computer takes no room in its week, and counts as a working desk" {
  with_server(() => {
    record(["COMPUTER b", "COMPUTER c app:tax", "ASSUME app:tax"])
    plan("ann", "2030-01-07 1 2")
    record_computers("a")
    plan("bo", "2030-01-07 1 1")
    expect send("bo", "COMMIT ALL") == "OK booked=1"
    record(["COUNTER x 1 b c"])
    expect send("ann", "COMMIT ALL TESTED") == "OK booked=1 held=1"

    record(["FINDING app:tax compatible"])
    expect send("ann", "COMMIT ALL TESTED").starts_with("ERR full ")
    expect send("bo", "WITHDRAW COMPUTER a") == "OK withdrawn=1"
    expect send("ann", "COMMIT ALL TESTED").starts_with("ERR understaffed ")
  })
}

test "a week that others have overfilled doesn't stop a commit that books nothing in it" {
  with_server(() => {
    record(["COMPUTER c", "COMPUTER d app:tax", "ASSUME app:tax"])
    plan("ann", "2030-01-07 2 1")
    record_computers("a b")
    plan("bo", "2030-01-14 1 2")
    expect send("bo", "COMMIT ALL") == "OK booked=2"
    expect send("ann", "COMMIT ALL TESTED") == "OK booked=1 held=1"
  })
}

test "when a commit races with a finding, each computer is either booked or still drafted" {
  with_server(() => {
    (before, after, at_risk) =
      each(("compatible", "incompatible", "b"), ("untested", "compatible", ""))
    record(["COMPUTER a", "COMPUTER b app:tax", "ASSUME app:tax"])
    plan("ann", "2030-01-07 1 2")
    record(["FINDING app:tax {before}"])
    requests = [("ann", "COMMIT ALL TESTED"), ("bo", "FINDING app:tax {after}")]
    replies = simulate(only: [], () => tasks.map(requests, ((who, line)) => send(who, line)))

    expect replies[1] == "OK"
    if replies[0] == "OK booked=2 held=0" {
      expect send("ann", "WAVES") == listing(["week=2030-01-07 computers=a,b at_risk={at_risk}"])
      expect send("ann", "DRAFT") == "OK 0"
    } else {
      expect replies[0] == "OK booked=1 held=1"
      expect send("ann", "WAVES") == listing(["week=2030-01-07 computers=a at_risk="])
      expect send("ann", "DRAFT") == listing(["week=2030-01-07 basis=assumed computers=b"])
    }
  })
}
