// Migrates the most computers that the server allows, on the built program, and kills it at the end
// to see that the waves were saved. Then it fills the other quotas.
import server/listener
import ./planner {
  expect_reply, expect_rows, load, with_server, with_server_killed_after, with_session,
}

const computer_count = 20_000
const app_count = 500

fn main() {
  with_server_killed_after(port => with_session(port, client => {
    load_office(edit client)
    migrate(edit client)
  }))

  with_server(port => {
    with_session(port, client => expect_rows(edit client, "WAVES", 40))
    with_session(port, client => fill_quotas(edit client))
    with_session(port, client => send_longest_line(edit client))
    with_session(port, client => send_largest_load(edit client))
  })
}

// Each computer has 20 applications and is in a group of five. A counter can spare one desk.
fn load_office(edit client: listener.Connection) {
  load(edit client, computer_count, i => {
    apps = List.filled_by(20, j => "app:a{(i + 25 * j) % app_count}")
    "COMPUTER pc{i} {apps.join(" ")}"
  })

  load(edit client, computer_count / 5, i => {
    members = List.filled_by(5, j => "pc{5 * i + j}")
    "GROUP g{i} {members.join(" ")}"
  })

  load(edit client, 100, i => {
    desks = List.filled_by(10, j => "pc{50 * i + 5 * j}")
    "COUNTER c{i} 9 {desks.join(" ")}"
  })

  load(edit client, app_count - 1, i => "FINDING app:a{i + 1} compatible")
}

// A fifth of the groups are waiting for app:a0.
fn migrate(edit client: listener.Connection) {
  expect_rows(edit client, "BLOCKERS", 1)
  expect_reply(edit client, "ASSUME app:a0", "OK")
  expect_rows(edit client, "READY NEW", 800)
  expect_rows(edit client, "PLAN 2125-01-01 520 500", 40)
  expect_reply(edit client, "COMMIT ALL", "ERR not_ready pc0 needs app:a0, which is untested")
  expect_reply(edit client, "FINDING app:a0 compatible", "OK")
  expect_reply(edit client, "COMMIT ALL", "OK booked={computer_count}")
}

fn fill_quotas(edit client: listener.Connection) {
  expect_reply(edit client, "COMPUTER extra", "ERR limit at most 20000 computers")

  load(edit client, 20_000, i => "GROUP g{i} pc{i}")
  expect_reply(edit client, "GROUP extra pc0", "ERR limit at most 20000 groups")

  load(edit client, 50_000, i => "FINDING app:a{i} compatible")
  expect_reply(edit client, "FINDING app:extra compatible", "ERR limit at most 50000 findings")

  for i in 0..200 {
    apps = List.filled_by(250, j => "app:a{250 * i + j}").join(" ")
    expect_reply(edit client, "COMPUTER pc{i} {apps}", "OK")
    expect_reply(edit client, "ASSUME {apps}", "OK")
  }

  expect_reply(edit client, "COMPUTER pc199 app:extra", "OK")
  expect_reply(edit client, "ASSUME app:a0", "OK")
  expect_reply(edit client, "ASSUME app:extra", "ERR limit at most 50000 assumed fixes")
  expect_rows(edit client, "ASSUMED", 50_000)
}

fn longest_line() -> Text { "COMPUTER pc0".pad_end(256 << 10) }

fn send_longest_line(edit client: listener.Connection) {
  expect_reply(edit client, longest_line(), "OK")
  expect_reply(edit client, "{longest_line()} ", "ERR limit the request is too long")
}

fn send_largest_load(edit client: listener.Connection) {
  lines = "{longest_line()}\n".repeat(16)
  expect_reply(edit client, "LOAD\n{lines}END", "OK")
  expect_reply(edit client, "LOAD\n{lines} ", "ERR limit the request is too long")
}
