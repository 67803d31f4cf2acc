// Has the built program give its longest warnings, and refuse a large load that holds another.
import server/listener
import ./planner {
  expect_in_time, expect_reply, expect_rows, load, name, week, with_server, with_session,
}

const computer_count = 20_000

fn main() {
  with_server(port => {
    with_session(port, client => {
      misspell_every_need(edit client)
      put_every_desk_at_risk(edit client)
      nest_loads(edit client)
    })

    with_session(port, client => expect_rows(edit client, "LIST COUNTERS", computer_count / 2))
  })
}

fn misspell_every_need(edit client: listener.Connection) {
  needs = List.filled_by(10_000, i => "device:{name(i)}")
  lines = needs.reversed().map(need => "FINDING {need} incompatible\n")
  expect_reply(edit client, "LOAD\n{lines.join("")}END", "OK unused={needs.join(",")}")
}

// The counters are as large as they can be, with a week for each desk, and then as many.
fn put_every_desk_at_risk(edit client: listener.Connection) {
  load(edit client, computer_count, i => "COMPUTER {name(i)} app:tax")
  load(edit client, computer_count / 200, i => counter(i, 200))
  expect_reply(edit client, "FINDING app:tax compatible", "OK")
  expect_rows(edit client, "PLAN {week(0)} 520 {computer_count}", 200)
  expect_reply(edit client, "COMMIT ALL", "OK booked={computer_count}")
  expect_reply(edit client, "FINDING app:tax incompatible", "OK")
  expect_in_time(() => expect_rows(edit client, "WAVES", 200 + computer_count / 200))

  load(edit client, computer_count / 2, i => counter(i, 2))
  expect_in_time(() => expect_rows(edit client, "WAVES", 200 + computer_count / 2))
}

// It can spare one desk.
fn counter(number: Int, size: Size) -> Text {
  desks = List.filled_by(size, i => name(size * number + i))
  "COUNTER {name(number)} {size - 1} {desks.join(" ")}"
}

// The refusal has to arrive, though the server closes with most of the script unread.
fn nest_loads(edit client: listener.Connection) {
  lines = List.filled_by(9_000, i => "REMOVE COUNTER {name(i)}\n")
  script = "LOAD\nLOAD\nEND\n{lines.join("")}END"
  expect_reply(edit client, script, "ERR bad a load can't hold another LOAD")
}
