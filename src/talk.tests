// How long a connection may take over what it sends.
import server/scenarios { close, send_sigterm, start, wait, write_bytes }
import ./helpers { record, send, with_server }

with scenarios

const readme_load: List<Text> = [
  "LOAD",
  "COMPUTER desk1 app:mail device:scanner",
  "COMPUTER desk2 app:mail device:scanner",
  "COMPUTER tax1 app:mail app:levy",
  "COMPUTER tax2 app:mail",
  "COMPUTER maps1 app:gis",
  "GROUP tax tax1 tax2",
  "COUNTER permits 1 desk1 desk2",
  "FINDING app:mail compatible",
  "FINDING device:scanner compatible",
  "FINDING app:levy incompatible",
]

test "loads can be typed by hand, and only those that reach END are kept" {
  with_server(() => {
    for line in readme_load {
      wait(7s)
      type_lines([line])
    }

    wait(7s)
    record(["END"])
    expect listed_computers() == "desk1 desk2 maps1 tax1 tax2"

    // A long pause in a load keeps the session.
    record(["ASSUME app:levy"])
    draft = """
      OK 3
      week=2035-01-01 basis=tested computers=desk1
      week=2035-01-08 basis=tested computers=desk2
      week=2035-01-15 basis=assumed computers=tax1,tax2
      """
    expect send("ann", "PLAN 2035-01-01 4 2") == draft
    type_lines(["LOAD", "COMPUTER hr1 app:mail"])
    wait(90m)
    record(["END"])
    expect send("ann", "ASSUMED") == "OK 1\napp:levy"
    expect send("ann", "DRAFT") == draft

    // Bo neither sees an open load nor waits for it, and it's checked as things stand at its END.
    type_lines(["LOAD", "COMPUTER hr2", "GROUP hr hr2 hr3"])
    wait(1m)
    expect send("bo", "SHOW COMPUTER hr2") == "ERR missing no computer hr2"
    expect write_bytes("bo", "COMPUTER hr3\n", 1s).bytes() == "OK\n"
    record(["END"])
    expect send("ann", "SHOW GROUP hr") == "OK computers=hr2,hr3"

    // A slow load that's refused changes nothing, and keeps the connection.
    type_lines(["LOAD", "COMPUTER hr4"])
    wait(1m)
    expect send("ann", "GROUP pay hr4 nobody\nEND") == "ERR missing line 2: no computer nobody"
    expect send("ann", "SHOW COMPUTER hr4") == "ERR missing no computer hr4"

    // The two hours start again with each line.
    for line in ["LOAD", "COMPUTER hr5", "COMPUTER hr6"] {
      type_lines([line])
      wait(90m)
    }

    record(["END"])
    kept = "desk1 desk2 hr1 hr2 hr3 hr5 hr6 maps1 tax1 tax2"
    expect listed_computers() == kept

    // A longer silence drops the load.
    type_lines(["LOAD", "COMPUTER hr7"])
    wait(2h + 1m)
    expect is_closed("ann")
    close("ann")
    helpers.sign_in("ann")
    expect send("ann", "SHOW COMPUTER hr7") == "ERR missing no computer hr7"

    // So does stopping the server.
    type_lines(["LOAD", "COMPUTER hr8"])
    told_at = Clock.monotonic()
    send_sigterm()
    expect Clock.monotonic() - told_at < 5s
    start([])
    close("ann")
    helpers.sign_in("ann")
    expect listed_computers() == kept
  })
}

// Has Ann send lines that get no reply and leave her connected.
fn type_lines(lines: [Str]) {
  for line in lines { send_unanswered("ann", "{line}\n") }
}

fn send_unanswered(connection: Str, text: Str) {
  reply = write_bytes(connection, text, 100ms)
  expect reply.bytes().is_empty()
  expect not reply.is_closed()
}

fn is_closed(connection: Str) -> Bool { write_bytes(connection, "", 100ms).is_closed() }

fn listed_computers() -> Text {
  reply = send("ann", "LIST COMPUTERS")
  lines = reply.lines()
  expect lines.first() == "OK {lines.size - 1}"
  lines[1..].join(" ")
}
