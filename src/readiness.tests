import server/scenarios
import ./helpers { record, send, with_server }

with scenarios

test "one computer holds back every group that it's linked to" {
  with_server(() => {
    record(["COMPUTER a", "COMPUTER b", "COMPUTER c app:tax device:pad", "COMPUTER d"])
    record(["GROUP pay a b", "GROUP tax b c", "FINDING app:tax incompatible", "ASSUME app:tax"])
    expect send("ann", "READY") == "OK 1\nbasis=tested groups= computers=d"
    expect send("ann", "READY NEW") == "OK 0"

    record(["ASSUME device:pad"])
    expect send("ann", "READY NEW") == "OK 1\nbasis=assumed groups=pay,tax computers=a,b,c"
  })
}

test "a fix that has come true is no longer an assumption" {
  with_server(() => {
    record(["COMPUTER a app:tax", "ASSUME app:tax", "FINDING app:tax compatible"])
    expect send("ann", "READY") == "OK 1\nbasis=tested groups= computers=a"
    expect send("ann", "READY NEW") == "OK 0"
  })
}

test "blockers are ranked by the computers that they alone hold back" {
  with_server(() => {
    // Only a and b use app:tax, but c can't move without them.
    record(["COMPUTER a app:tax", "COMPUTER b app:tax", "COMPUTER c", "GROUP tax a b c"])
    for name in ["d", "e", "f", "g"] { record(["COMPUTER {name} app:map device:pen"]) }
    record(["COMPUTER h device:pen", "COMPUTER i app:cad", "FINDING app:tax incompatible"])
    expect send("ann", "BLOCKERS") == """
      OK 4
      need=app:tax finding=incompatible alone=3 total=3
      need=device:pen finding=untested alone=1 total=5
      need=app:cad finding=untested alone=1 total=1
      need=app:map finding=untested alone=0 total=4
      """

    record(["ASSUME app:map"])
    expect send("ann", "BLOCKERS 1") == "OK 1\nneed=device:pen finding=untested alone=5 total=5"
    expect send("bo", "BLOCKERS 1") == "OK 1\nneed=app:tax finding=incompatible alone=3 total=3"
  })
}
