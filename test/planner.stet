// Helpers for the scripts, which start the built program and talk to it as a planner.
import exec
import net
import settings
import time
import server/listener

pub const token: Literal = "a-token-for-this-test"

// Names are as long as they can be.
pub fn name(number: Int) -> Text { number.zero_pad(64) }

// Runs `work` with the server's port, and then has the server stop cleanly.
pub fn with_server<E>(work: fn(net.Port) fails E, memory: Literal? = none) {
  (server, port) = start_server(memory)
  work(port)
  if exec.stop(server, :term, 10s) is not :exited(0) { panic("the server didn't stop cleanly") }
}

// The same, but the server is killed.
pub fn with_server_killed_after<E>(work: fn(net.Port) fails E) {
  (server, port) = start_server(none)
  work(port)
  _ = exec.stop(server, :kill, 10s)
}

// PROGRAM is the built program's path, and PORT is a free port.
fn start_server(memory: Literal?) -> (exec.Child, net.Port) {
  program = Env.get("PROGRAM") else panic("PROGRAM isn't set")
  port = settings.port("PORT") else panic("PORT isn't set")
  command = exec.any_program(program, ["--listen", "127.0.0.1:{port}"])
  var variables: List<exec.EnvVar> = [exec.EnvVar { name: "TOKENS", value: "ann:{token}" }]
  if memory is some(size) {
    variables.push(exec.EnvVar { name: "STET_MEMORY", value: "{size}" })
  }

  start = exec.Start { output: :pipe, settings: variables }
  :started(server) = exec.start(command, start) else panic("the server didn't start")
  if Exec.stream(server, :output)?.next() is none { panic("the server didn't start") }
  (server, port)
}

pub fn with_session(port: net.Port, work: fn(edit listener.Connection) fails listener.EndReason) {
  socket = net.connect("127.0.0.1", port)
  var client = listener.wrap_outgoing(socket.id(), 60s)
  expect_reply(edit client, "LOGIN {token}", "OK ann")
  work(edit client)
}

pub fn load(edit client: listener.Connection, count: Size, line: fn(Int) -> Text) {
  lines = List.filled_by(count, i => line(i))
  for batch in lines.chunks(10_000) {
    expect_reply(edit client, "LOAD\n{batch.join("\n")}\nEND", "OK")
  }
}

// Sends requests that a load can't hold, a batch at a time. Each has to succeed.
pub fn send_each(edit client: listener.Connection, count: Size, line: fn(Int) -> Text) {
  lines = List.filled_by(count, i => line(i))
  for batch in lines.chunks(500) {
    client.send("{batch.join("\n")}\n")
    for _ in batch {
      if client.read_line(1 << 10) != "OK" { panic("wrong reply") }
    }
  }
}

pub fn expect_rows(edit client: listener.Connection, request: Str, count: Int) {
  expect_reply(edit client, request, "OK {count}")
  for _ in 0..count { _ = client.read_line(2 << 20) }
}

pub fn expect_reply(edit client: listener.Connection, request: Str, expected: Str) {
  client.send("{request}\n")
  reply = client.read_line(1 << 20).utf8_lossy()
  if reply != expected {
    Log.line("{request.first_bytes(40)} gave {reply}, and not {expected}")
    panic("wrong reply")
  }
}

pub fn expect_in_time(exchange: fn() fails listener.EndReason) {
  started = Clock.monotonic()
  exchange()
  if Clock.monotonic() - started > 10s { panic("the reply took over 10 seconds") }
}

pub fn week(number: Int) -> time.Date {
  time.Date { year: 2125, month: 1, day: 1 }.plus_days(7 * number) else panic("it's before 9999")
}
