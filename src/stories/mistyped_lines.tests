// Ann mistypes commands and nests loads, and sees which of the lines after them are run.
import server/scenarios { write_bytes }
import ../helpers { record, send, with_server }
import ../model_replies { listing }
import ./office

test "a mistyped command keeps the session, and no line of a broken load is run" with scenarios {
  with_server(() => {
    office.set_up_new_computers()
    mistype_a_query()
    mistype_a_load()
    nest_loads()
  })
}

test "an unknown command stops later edits, but an unknown line in a load doesn't" with scenarios {
  with_server(() => {
    office.set_up_five_waves()
    record(["GROUP lab p2 q2", "GROUP row r1 r2"])
    reset_after_a_mistake()
    mistype_an_inner_load()
  })
}

fn mistype_a_query() {
  record(["COMPUTER q2 app:new", "ASSUME app:new"])
  draft = send("ann", "PLAN 2035-03-05 2 2")
  expect draft.starts_with("OK 3\n")
  record(["PIN p1 2035-03-12"])
  expect refusals("REDY") == ["unknown"]
  expect send("ann", "PINS") == listing(["computer=p1 week=2035-03-12"])
  expect send("ann", "ASSUMED") == listing(["app:new"])
  expect send("ann", "DRAFT") == draft

  expect refusals("COMPUTER r1") == ["bad"]
  record(["LOAD\nCOMPUTER r1\nEND"])
  expect refusals("COMPUTER r2") == ["bad"]
  expect send("bo", "COMPUTER r3") == "OK"
  expect send("ann", "COMMIT 2035-03-05") == "OK booked=2"
  expect refusals("END") == ["bad"]
  record(["COMPUTER r2"])
}

fn mistype_a_load() {
  expect refusals("LAOD\nREMOVE GROUP pair\nREMOVE GROUP tax\nEND")
    == ["unknown", "bad", "bad", "bad"]
  expect send("ann", "LIST GROUPS") == listing(["pair", "tax"])
}

fn nest_loads() {
  script = "LOAD\nGROUP levy tax1 tax2\nload\nCOMPUTER s1\nEND\nREMOVE GROUP tax\nEND\n"
  reply = write_bytes("ann", script, 1s)
  expect reply.bytes() == "ERR bad a load can't hold another LOAD\n"
  expect reply.is_closed()
  expect send("bo", "LIST GROUPS") == listing(["pair", "tax"])
  expect send("bo", "SHOW COMPUTER s1") == "ERR missing no computer s1"
}

fn reset_after_a_mistake() {
  expect send("ann", "LOAD now") == "ERR unknown command"
  record(["RESET"])
  expect send("ann", "COMPUTER r5")
    == "ERR bad an unknown command may have been a LOAD, so send END first"
  expect send("ann", "WITHDRAW COMPUTER post2") == "OK withdrawn=1"
  expect send("ann", "END") == "ERR bad no load is open"
  record(["COMPUTER r5"])
}

fn mistype_an_inner_load() {
  expect send("ann", "LOAD\nLAOD\nEND\nREMOVE GROUP lab\nEND") == """
    ERR bad line 1: a load holds only edits to the inventory
    OK
    ERR bad no load is open
    """
  expect send("ann", "LIST GROUPS") == listing(["pair", "row", "tax"])
}

// Has Ann send lines all at once. Every reply has to be a refusal, and this returns their reasons.
fn refusals(lines: Str) -> List<Text> {
  replies = send("ann", lines)
  expect replies.lines().all(reply => reply.starts_with("ERR "))
  replies.lines().map(reply => "{reply.words().list()[1]}")
}
