import server/scenarios
import ./helpers { record, send, with_server }

with scenarios

test "one computer holds back every group that it's linked to" {
  with_server(() => {
    record(["COMPUTER a", "COMPUTER b", "COMPUTER c app:tax device:pad", "COMPUTER d"])
    record(["GROUP pay a b", "GROUP tax b c", "FINDING app:tax incompatible", "ASSUME app:tax"])
    expect send("ann", "READY") == "OK 1\nbasis=tested groups= computers=d"
    expect send("ann", "READY NEW") == "OK 0"

    record(["ASSUME device:pad"])
    expect send("ann", "READY NEW") == "OK 1\nbasis=assumed groups=pay,tax computers=a,b,c"
  })
}

test "a fix that has come true is no longer an assumption" {
  with_server(() => {
    record(["COMPUTER a app:tax", "ASSUME app:tax", "FINDING app:tax compatible"])
    expect send("ann", "READY") == "OK 1\nbasis=tested groups= computers=a"
    expect send("ann", "READY NEW") == "OK 0"
  })
}
