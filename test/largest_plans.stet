// Plans and commits on the built program, with as many computers, freezes and pins as it allows.
import server/listener
import ./planner {
  expect_in_time, expect_reply, expect_rows, load, name, send_each, week, with_server, with_session,
}

const computer_count = 20_000
const week_count = 520

fn main() {
  with_server(port => with_session(port, client => {
    load_office(edit client)
    plan_unpinned(edit client)
    pin_everything(edit client)
    plan_and_commit(edit client)
    commit_tested_part(edit client)
    hold_a_long_chain(edit client)
  }))
}

// There are 50 departments of 400 computers. Each has a freeze for each of the last 20 weeks.
fn load_office(edit client: listener.Connection) {
  load(edit client, computer_count, i => "COMPUTER {name(i)}")
  for department in 0..50 {
    computers = List.filled_by(400, i => name(400 * department + i)).join(" ")
    load(edit client, 20, i => {
      "FREEZE {name(20 * department + i)} {week(500 + i)} {week(500 + i)} {computers}"
    })
  }
}

// Most of the computers have to try every week against each of their freezes.
fn plan_unpinned(edit client: listener.Connection) {
  expect_in_time(() => expect_rows(edit client, "PLAN {week(0)} {week_count} 1", computer_count))
}

fn pin_everything(edit client: listener.Connection) {
  send_each(edit client, computer_count, i => "PIN {name(i)} {week(i % 500)}")

  // A removed computer's pin still counts against the quota. To free one for removal, the first
  // department's freezes become office-wide.
  load(edit client, 20, i => "FREEZE {name(i)} {week(500 + i)} {week(500 + i)}")
  expect_reply(edit client, "LOAD\nREMOVE COMPUTER {name(0)}\nCOMPUTER extra\nEND", "OK")
  expect_reply(edit client, "PIN extra {week(0)}", "ERR limit at most 20000 pins")
  expect_reply(edit client, "PIN {name(1)} {week(1)}", "OK")
  expect_reply(edit client, "UNPIN {name(0)}", "OK")
  expect_reply(edit client, "PIN extra {week(0)}", "OK")
  expect_rows(edit client, "PINS", computer_count)
}

fn plan_and_commit(edit client: listener.Connection) {
  expect_in_time(() => expect_rows(edit client, "PLAN {week(0)} {week_count} 40", 500))
  expect_in_time(() => expect_reply(edit client, "COMMIT ALL", "OK booked={computer_count}"))
}

// One computer of each wave is held.
fn commit_tested_part(edit client: listener.Connection) {
  withdraw_all(edit client, 40)
  load(edit client, 500, i => "COMPUTER {name(19_500 + i)} app:tax")
  expect_reply(edit client, "ASSUME app:tax", "OK")
  expect_rows(edit client, "PLAN {week(0)} {week_count} 40", 500)
  expect_in_time(() => expect_reply(edit client, "COMMIT ALL TESTED", "OK booked=19500 held=500"))
}

// Overlapping groups tie every computer but one to those that are untested.
fn hold_a_long_chain(edit client: listener.Connection) {
  withdraw_all(edit client, 39)
  load(edit client, computer_count - 2, i => "GROUP {name(i)} {name(i + 1)} {name(i + 2)}")
  for line in ["RESET", "ASSUME app:tax"] { expect_reply(edit client, line, "OK") }
  expect_rows(edit client, "PLAN {week(0)} 1 {computer_count}", 1)
  expect_in_time(() => expect_reply(edit client, "COMMIT ALL TESTED", "OK booked=1 held=19999"))
}

fn withdraw_all(edit client: listener.Connection, wave_size: Int) {
  for i in 0..500 {
    expect_reply(edit client, "WITHDRAW WAVE {week(i)}", "OK withdrawn={wave_size}")
  }
}
