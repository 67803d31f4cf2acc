import server/scenarios
import ./helpers { record, send, sign_in, with_server }

with scenarios

test "assumptions stay in their session, even for the same planner" {
  with_server(() => {
    record(["COMPUTER a app:tax", "ASSUME app:tax"])
    sign_in("ann again")
    for other in ["bo", "ann again"] {
      expect send(other, "ASSUMED") == "OK 0"
      expect send(other, "READY") == "OK 0"
      expect send(other, "RESET") == "OK"
    }

    expect send("ann", "ASSUMED") == "OK 1\napp:tax"
  })
}

test "fixes are assumed and retracted all together or not at all" {
  with_server(() => {
    record(["COMPUTER a app:tax app:pay"])
    expect send("ann", "ASSUME app:tax app:typo") == "ERR missing no computer needs app:typo"
    expect send("ann", "ASSUMED") == "OK 0"

    record(["ASSUME app:tax app:pay", "RETRACT app:pay"])
    expect send("ann", "RETRACT app:tax app:pay") == "ERR missing app:pay isn't assumed"
    expect send("ann", "ASSUMED") == "OK 1\napp:tax"

    record(["RESET"])
    expect send("ann", "ASSUMED") == "OK 0"
  })
}

test "a fix can be assumed only while some computer has the need" {
  with_server(() => {
    drop_needs = each("REMOVE COMPUTER", "COMPUTER")
    record(["COMPUTER a app:tax", "COMPUTER b app:tax", "{drop_needs} a", "ASSUME app:tax"])
    record(["{drop_needs} b"])
    expect send("bo", "ASSUME app:tax") == "ERR missing no computer needs app:tax"
    expect send("ann", "ASSUMED") == "OK 1\napp:tax"
  })
}

test "a pin stays listed while its computer is booked or removed, and can still be unpinned" {
  with_server(() => {
    record(["COMPUTER a", "COMPUTER b", "PIN b 2030-01-07", "PIN a 2030-01-07", "PIN B 2030-01-14"])
    record(["REMOVE COMPUTER b"])
    expect send("bo", "PLAN 2030-01-21 1 1").starts_with("OK 1")
    expect send("bo", "COMMIT ALL") == "OK booked=1"

    expect send("ann", "PIN a 2030-01-21") == "ERR booked a is in the wave of 2030-01-21"
    expect send("ann", "PIN b 2030-01-21") == "ERR missing no computer b"
    expect send("ann", "PINS") == "OK 2\ncomputer=a week=2030-01-07\ncomputer=b week=2030-01-14"
    expect send("bo", "UNPIN a") == "ERR missing a isn't pinned"

    record(["UNPIN a", "UNPIN b"])
    expect send("ann", "PINS") == "OK 0"
  })
}

test "a mistyped command keeps the assumptions, the pins and the draft" {
  with_server(() => {
    record(["COMPUTER a app:tax", "ASSUME app:tax", "PIN a 2030-01-14"])
    draft = "OK 1\nweek=2030-01-14 basis=assumed computers=a"
    expect send("ann", "PLAN 2030-01-07 2 1") == draft
    expect send("ann", "REDY") == "ERR unknown command"
    expect send("ann", "ASSUMED") == "OK 1\napp:tax"
    expect send("ann", "PINS") == "OK 1\ncomputer=a week=2030-01-14"
    expect send("ann", "DRAFT") == draft
  })
}
