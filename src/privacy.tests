// Plays one story twice. In the second telling, one session also assumes fixes, pins computers and
// drafts waves, and every other session has to be sent just the same bytes.
import server/scenarios
import ./dice { Dice }
import ./helpers { reconnect, send, sign_in, start_again, with_server }
import ./model

test "no reply depends on another session's assumptions, pins or draft" (seed: u64) with scenarios {
  expect overheard(seed, has_secrets: false) == overheard(seed, has_secrets: true)
}

// Ann's first session has the secrets. Her second is an outsider, as Bo's is.
fn overheard(seed: u64, has_secrets: Bool) -> List<(Text, Text)> {
  var exchanges = List<(Text, Text)>()
  with_server(() => {
    var dice = Dice(seed), secret_dice = Dice(~seed)
    sign_in("ann again")
    for change in dice.inventory() { helpers.record([change.line()]) }
    for _ in 0..80 {
      if has_secrets { work_in_secret(edit secret_dice) }

      // What she changes for everyone mustn't depend on her secrets either.
      (connection, request) = match dice.below(6) {
        0 => ("ann", shared_change(edit dice))
        1..=3 => ("bo", any_request(edit dice))
        else => ("ann again", any_request(edit dice))
      }

      exchanges.push((request, send(connection, request)))
    }

    // Nor may they be left behind for her next session, or on the disk.
    reconnect("ann")
    if dice.below(2) == 0 {
      scenarios.send_sigterm()
      start_again()
    }

    for request in every_query() { exchanges.push((request, send("ann", request))) }
  })

  exchanges
}

// A commit that goes through is meant to be seen, so she tries just those that can't.
fn work_in_secret(edit dice: Dice) {
  request = private_request(edit dice)
  reply = send("ann", request)
  if request.starts_with("PLAN") and reply.contains("basis=assumed") {
    expect send("ann", "COMMIT ALL").starts_with("ERR not_ready ")
  }
}

fn any_request(edit dice: Dice) -> Text {
  match dice.below(6) {
    0 => shared_change(edit dice)
    1 => "COMMIT {dice.one_of(model.weeks[..2] + ["ALL"])} {dice.one_of(["", "TESTED"])}"
    else => private_request(edit dice)
  }
}

fn shared_change(edit dice: Dice) -> Text {
  match dice.below(8) {
    0 => "WITHDRAW COMPUTER {dice.computer()}"
    1 => "WITHDRAW WAVE {dice.one_of(model.weeks[..2])}"
    2 => "LOAD\n{dice.change().line()}\n{dice.change().line()}\nEND"
    else => dice.change().line()
  }
}

fn private_request(edit dice: Dice) -> Text {
  match dice.below(20) {
    0..=2 => "ASSUME {dice.some_of(model.needs, 1).join(" ")}"
    3 => "RETRACT {dice.one_of(model.needs)}"
    4 => "RESET"
    5..=8 => "PLAN {dice.one_of(model.weeks[..2])} {1 + dice.below(3)} {1 + dice.below(4)}"
    9..=12 => dice.one_of(reports)
    13..=15 => "PIN {dice.computer()} {dice.one_of(model.weeks[..3])}"
    16 => "UNPIN {dice.computer()}"
    else => dice.one_of(every_query())
  }
}

const reports: List<Text> = [
  "ASSUMED", "PINS", "DRAFT", "READY", "READY NEW", "BLOCKERS", "BLOCKERS 1", "WAVES",
]

fn every_query() -> List<Text> {
  reports
    + ["COMPUTERS", "GROUPS", "COUNTERS", "FINDINGS", "FREEZES"].map(catalog => "LIST {catalog}")
    + model.computers.map(name => "SHOW COMPUTER {name}")
    + model.groups.map(name => "SHOW GROUP {name}")
    + model.counters.map(name => "SHOW COUNTER {name}")
    + model.freezes.map(name => "SHOW FREEZE {name}")
}
