// Fills the built program with planners, under a limit on its memory. Those that it lets in have to
// be able to work all at once, and the next is told that it's busy.
import net
import tasks
import server/listener
import ./planner { expect_reply, expect_rows, load, name, send_each, token, with_server }

const computer_count = 20_000
const need_count = 50_000
const needs_per_computer = 20  // So the inventory takes nearly a quarter of the memory.

type Planner { socket: net.Conn, client: listener.Connection }

fn main() {
  with_server(port => fill_with_planners(port), memory: "256M")
}

fn fill_with_planners(port: net.Port) {
  var planners = List<Planner>()
  while sign_in(port) is some(admitted) { planners.push(admitted) }
  if planners.size < 2 { panic("the server has no room for two planners") }

  load_office(edit planners[0].client)
  tasks.each(edit planners, (_, it) => work(edit it.client))
}

// Returns none if the server is full.
fn sign_in(port: net.Port) -> Planner? {
  socket = net.connect("127.0.0.1", port)
  var client = listener.wrap_outgoing(socket.id(), 60s)
  client.send("LOGIN {token}\n")
  match client.read_line(1 << 10).utf8_lossy() {
    "OK ann" => Planner { socket, client }
    "ERR busy try again later" => none
    else => panic("wrong reply")
  }
}

// Each computer is a group and a counter's only desk, so a plan has a row to explain each one.
fn load_office(edit client: listener.Connection) {
  for first in 0..computer_count by 2_000 {
    load(edit client, 2_000, i => {
      "COMPUTER {name(first + i)} {needs((first + i) * needs_per_computer, needs_per_computer)}"
    })
  }

  load(edit client, computer_count, i => "GROUP {name(i)} {name(i)}")
  load(edit client, computer_count, i => "COUNTER {name(i)} 1 {name(i)}")
}

// Sends each kind of request that's large or has a large reply, and keeps all that a session can.
fn work(edit client: listener.Connection) {
  expect_rows(edit client, "BLOCKERS", need_count)
  for first in 0..need_count by 2_500 {
    expect_reply(edit client, "ASSUME {needs(first, 2_500)}", "OK")
  }

  send_each(edit client, computer_count, i => "PIN {name(i)} 2125-01-01")
  for _ in 0..2 {
    expect_rows(edit client, "PLAN 2125-01-01 520 40", computer_count)
  }

  expect_rows(edit client, "ASSUMED", need_count)
  for query in ["DRAFT", "PINS", "READY", "READY NEW", "LIST COMPUTERS"] {
    expect_rows(edit client, query, computer_count)
  }

  // The largest load, with as many words as will fit. It's refused once its first line is parsed.
  line = "GROUP g" + " a".repeat((128 << 10) - 4)
  expect_reply(edit client, "LOAD\n{"{line}\n".repeat(16)}END", "ERR missing line 1: no computer a")
}

fn needs(first: Int, count: Size) -> Text {
  List.filled_by(count, i => "device:{name((first + i) % need_count)}").join(" ")
}
