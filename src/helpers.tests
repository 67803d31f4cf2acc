// Helpers for tests that run the real main on a simulated network, disk and clock.
import time
import server/scenarios { close, move_clock, start, write_bytes }
import ./main

const tokens_setting = "TOKENS=ann:Secret-token-of-ann,bo:Secret-token-of-bo"

// The load in README.md's example, without its END.
pub const readme_load: List<Text> = [
  "LOAD",
  "COMPUTER desk1 app:mail device:scanner",
  "COMPUTER desk2 app:mail device:scanner",
  "COMPUTER tax1 app:mail app:levy",
  "COMPUTER tax2 app:mail",
  "COMPUTER maps1 app:gis",
  "GROUP tax tax1 tax2",
  "COUNTER permits 1 desk1 desk2",
  "FINDING app:mail compatible",
  "FINDING device:scanner compatible",
  "FINDING app:levy incompatible",
]

// Runs `scenario` on Monday 2030-01-07, with the connections "ann" and "bo" signed in.
pub fn with_server(scenario: fn()) {
  scenarios.run(main.main, settings: ["--listen", "127.0.0.1:8090", tokens_setting], () => {
    set_date("2030-01-07")
    for planner in ["ann", "bo"] { sign_in(planner, planner) }
    scenario()
  })
}

pub fn set_date(date: Str) {
  today = time.Date.read(date) else panic("it's a date")
  move_clock(today.start_of_day() - Clock.now())
}

// Starts a server that has stopped, on the same disk, and gives "ann" and "bo" new sessions.
pub fn start_again() {
  start([])
  for planner in ["ann", "bo"] { reconnect(planner, planner) }
}

// Ends the connection's session, and begins another.
pub fn reconnect(connection: Str, planner: Str = "ann") {
  close(connection)
  sign_in(connection, planner)
}

pub fn sign_in(connection: Str, planner: Str = "ann") {
  expect send(connection, "LOGIN Secret-token-of-{planner}") == "OK {planner}"
}

// Sends a request on the named connection, which stays open, and returns the reply.
pub fn send(connection: Str, request: Str) -> Text {
  write_bytes(connection, "{request}\n", 10s).bytes().utf8_lossy().trim_end()
}

pub fn send_unanswered(connection: Str, text: Str) {
  reply = write_bytes(connection, text, 100ms)
  expect reply.bytes().is_empty()
  expect not reply.is_closed()
}

// Sends each of these requests, which have to succeed.
pub fn record(edits: [Str], connection: Str = "ann") {
  for line in edits { expect send(connection, line) == "OK" }
}

// Has Ann send these edits as one load, which has to succeed.
pub fn record_load(edits: [Text]) { record(["LOAD\n{edits.join("\n")}\nEND"]) }

// Records a computer with no needs for each word.
pub fn record_computers(names: Str) { record_load(names.words().map(name => "COMPUTER {name}")) }

// Returns words such as "pc0 pc1 pc2".
pub fn numbered(prefix: Str, count: Size) -> Text {
  List.filled_by(count, i => "{prefix}{i}").join(" ")
}
