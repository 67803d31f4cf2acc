// Helpers for the scripts, which start the built program and talk to it as a planner.
import exec
import net
import time
import server/listener

pub const token: Literal = "a-token-for-this-test"

// Names are as long as they can be.
pub fn name(number: Int) -> Text { number.zero_pad(64) }

pub fn start_server(port: net.Port, settings: [exec.EnvVar] = []) -> exec.Child {
  program = Env.get("PROGRAM") else panic("PROGRAM isn't set")
  command = exec.any_program(program, ["--listen", "127.0.0.1:{port}"])
  tokens = exec.EnvVar { name: "TOKENS", value: "ann:{token}" }
  start = exec.Start { output: :pipe, settings: settings + [tokens] }
  :started(server) = exec.start(command, start) else panic("the server didn't start")
  if Exec.stream(server, :output)?.next() is none { panic("the server didn't start") }
  server
}

pub fn with_session(port: net.Port, work: fn(edit listener.Connection) fails listener.EndReason) {
  socket = net.connect("127.0.0.1", port)
  var client = listener.wrap_outgoing(socket.id(), 60s)
  expect_reply(edit client, "LOGIN {token}", "OK ann")
  work(edit client)
}

pub fn load(edit client: listener.Connection, count: Size, line: fn(Int) -> Text) {
  lines = List.filled_by(count, i => line(i))
  for batch in lines.chunks(10_000) {
    expect_reply(edit client, "LOAD\n{batch.join("\n")}\nEND", "OK")
  }
}

// Sends requests that a load can't hold, a batch at a time. Each has to succeed.
pub fn send_each(edit client: listener.Connection, count: Size, line: fn(Int) -> Text) {
  lines = List.filled_by(count, i => line(i))
  for batch in lines.chunks(500) {
    client.send("{batch.join("\n")}\n")
    for _ in batch {
      if client.read_line(1 << 10) != "OK" { panic("wrong reply") }
    }
  }
}

pub fn expect_rows(edit client: listener.Connection, request: Str, count: Int) {
  expect_reply(edit client, request, "OK {count}")
  for _ in 0..count { _ = client.read_line(2 << 20) }
}

pub fn expect_reply(edit client: listener.Connection, request: Str, expected: Str) {
  client.send("{request}\n")
  reply = client.read_line(1 << 20).utf8_lossy()
  if reply != expected {
    Log.line("{request.first_bytes(40)} gave {reply}, and not {expected}")
    panic("wrong reply")
  }
}

pub fn expect_in_time(exchange: fn() fails listener.EndReason) {
  started = Clock.monotonic()
  exchange()
  if Clock.monotonic() - started > 10s { panic("the reply took over 10 seconds") }
}

pub fn week(number: Int) -> time.Date {
  time.Date { year: 2125, month: 1, day: 1 }.plus_days(7 * number) else panic("it's before 9999")
}
