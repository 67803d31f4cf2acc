// How long a connection may take over what it sends, and how soon it's answered.
import server/scenarios { kill, send_sigterm, set_disk_fault, wait, write_bytes, write_bytes_until }
import ./helpers {
  readme_load, reconnect, record, record_computers, send, send_unanswered, start_again, with_server,
}

with scenarios

test "loads can be typed by hand, and only those that reach END are kept" {
  with_server(() => {
    for line in readme_load {
      wait(7s)
      type_lines([line])
    }

    wait(7s)
    record(["END"])
    expect listed_computers() == "desk1 desk2 maps1 tax1 tax2"

    // A long pause in a load keeps the session.
    record(["ASSUME app:levy"])
    draft = """
      OK 3
      week=2035-01-01 basis=tested computers=desk1
      week=2035-01-08 basis=tested computers=desk2
      week=2035-01-15 basis=assumed computers=tax1,tax2
      """
    expect send("ann", "PLAN 2035-01-01 4 2") == draft
    type_lines(["LOAD", "COMPUTER hr1 app:mail"])
    wait(90m)
    record(["END"])
    expect send("ann", "ASSUMED") == "OK 1\napp:levy"
    expect send("ann", "DRAFT") == draft

    // Bo neither sees an open load nor waits for it, and it's checked as things stand at its END.
    type_lines(["LOAD", "COMPUTER hr2", "GROUP hr hr2 hr3"])
    wait(1m)
    expect send("bo", "SHOW COMPUTER hr2") == "ERR missing no computer hr2"
    expect write_bytes("bo", "COMPUTER hr3\n", 1s).bytes() == "OK\n"
    record(["END"])
    expect send("ann", "SHOW GROUP hr") == "OK computers=hr2,hr3"

    // A slow load that's refused changes nothing, and keeps the connection.
    type_lines(["LOAD", "COMPUTER hr4"])
    wait(1m)
    expect send("ann", "GROUP pay hr4 nobody\nEND") == "ERR missing line 2: no computer nobody"
    expect send("ann", "SHOW COMPUTER hr4") == "ERR missing no computer hr4"

    // The two hours start again with each line.
    for line in ["LOAD", "COMPUTER hr5", "COMPUTER hr6"] {
      type_lines([line])
      wait(90m)
    }

    record(["END"])
    kept = "desk1 desk2 hr1 hr2 hr3 hr5 hr6 maps1 tax1 tax2"
    expect listed_computers() == kept

    // A longer silence drops the load.
    type_lines(["LOAD", "COMPUTER hr7"])
    wait(2h + 1m)
    expect is_closed("ann")
    reconnect("ann")
    expect send("ann", "SHOW COMPUTER hr7") == "ERR missing no computer hr7"

    // So does stopping the server.
    type_lines(["LOAD", "COMPUTER hr8"])
    told_at = Clock.monotonic()
    send_sigterm()
    expect Clock.monotonic() - told_at < 5s
    start_again()
    expect listed_computers() == kept
  })
}

test "a load can trickle in over a slow link, in pieces that end partway through its lines" {
  with_server(() => {
    for piece in readme_load.join("\n").bytes.chunks(each(17, 25, 60)) {
      send_unanswered("ann", piece.utf8_lossy())
      wait(8s)
    }

    expect send("ann", "\nEND") == "OK"
    expect listed_computers() == "desk1 desk2 maps1 tax1 tax2"
  })
}

test "a silent connection is closed when README.md says, with no reply" {
  with_server(() => {
    (connection, last_sent, limit) = each(
      ("stranger", "", 1m),
      ("stranger", "LOG", 30s),
      ("ann", "", 2h),
      ("ann", "COMPUTER a", 30s),
      ("ann", "LOAD\nCOMPUTER a\n", 2h),
      ("ann", "LOAD\nCOMPUTER a\nEND", 30s),
    )
    send_unanswered(connection, last_sent)
    wait(limit - 2s)
    expect not is_closed(connection)

    reply = write_bytes(connection, "", 4s)
    expect reply.is_closed() and reply.bytes().is_empty()
    helpers.sign_in("after")
    expect listed_computers("after") == ""
  })
}

test "a planner who doesn't read a reply is cut off after a minute, and holds nobody up" {
  with_server(() => {
    record_computers(List.filled_by(2_000, i => i.zero_pad(64)).join(" "))

    // The slow write lets Ann stop listening before the long reply begins.
    set_disk_fault(:slow(1s))
    send_unanswered("ann", "COMPUTER a\nREADY\n")
    (pause, is_cut_off) = each((55s, false), (65s, true))
    wait(pause)
    expect send("bo", "LIST GROUPS") == "OK 0"
    expect is_closed("ann") == is_cut_off
  })
}

test "a stopping server confirms a load that has ended, and drops one that's open" {
  with_server(() => {
    type_lines(["LOAD", "COMPUTER open"])
    set_disk_fault(:slow(1s))
    send_unanswered("bo", "LOAD\nCOMPUTER ended\nEND\n")
    send_sigterm()
    expect write_bytes("bo", "", 1s).bytes() == "OK\n"

    set_disk_fault(:ok)
    start_again()
    expect listed_computers() == "ended"
  })
}

test "a saved commit is confirmed, even if the server dies during the command after it" {
  with_server(() => {
    record(["COMPUTER a", "COMPUTER b"])
    expect send("ann", "PLAN 2030-01-07 2 1").starts_with("OK 2")
    set_disk_fault(:slow(2s))
    send_unanswered("ann", "COMMIT 2030-01-07\nCOMMIT 2030-01-14\n")
    wait(3s)
    expect send("bo", "WAVES") == "OK 1\nweek=2030-01-07 computers=a at_risk="

    kill()
    expect write_bytes("ann", "", 1s).bytes().utf8_lossy() == "OK booked=1\n"
  })
}

type Command = write | load | query | mistake
type WriteCount = Int where 0 <= it <= 5

test "no reply waits for a later command" (commands: [Command], time_for: WriteCount) {
  with_server(() => {
    var requests = "LOGIN Secret-token-of-ann\n", due = "OK ann\n", writes = 0
    for index, command in commands {
      (request, reply) = command.exchange("pc{index}")
      requests.add("{request}\n")
      if command is :write | :load { writes += 1 }
      if writes <= time_for { due.add("{reply}\n") }
    }

    // The test stops listening halfway through a write.
    set_disk_fault(:slow(2s))
    arrived = write_bytes_until("script", requests, 2s * time_for + 1s, _ => false)
    expect arrived.bytes().utf8_lossy() == due
  })
}

fn Command.exchange(self, computer: Str) -> (Text, Text) {
  match self {
    :write => ("COMPUTER {computer}", "OK")
    :load => ("LOAD\nCOMPUTER {computer}\nEND", "OK")
    :query => ("LIST GROUPS", "OK 0")
    :mistake => ("GROUP pay nobody", "ERR missing no computer nobody")
  }
}

// Under two hours, with a second to spare for the test's own exchanges.
type PauseSeconds = Int where 0 <= it < 2 * 60 * 60
type Line = load_or_end | computer | assumption | mistake | blank

test "a planner's pace never changes a reply, or what others see" (steps: [(PauseSeconds, Line)]) {
  with_server(() => {
    record(["COMPUTER first app:tax", "ASSUME app:tax"])
    var expected = Conversation { saved: ["first"] }
    for index, (seconds, line) in steps {
      wait(Duration.from_seconds(seconds), jumps: 4)
      request = line.request("pc{index}", expected.load is not none)
      answer = expected.answer(line, "pc{index}")
      reply = write_bytes("ann", "{request}\n", 100ms)
      expect not reply.is_closed()
      expect reply.bytes().utf8_lossy().words().first() == answer

      reconnect("bo", "bo")
      expect listed_computers("bo") == expected.saved.sorted().join(" ")
    }

    if expected.load is not none { _ = send("ann", "END") }
    expect send("ann", "ASSUMED") == "OK 1\napp:tax"
  })
}

fn Line.request(self, computer: Str, is_in_load: Bool) -> Text {
  match self {
    :load_or_end => if is_in_load { "END" } else { "LOAD" }
    :computer => "COMPUTER {computer}"
    :assumption => "ASSUME app:tax"
    :mistake => "GROUP pay nobody"
    :blank => ""
  }
}

// A model of what one planner's lines do. It has no clock.
type Conversation { saved: List<Text>, load: List<(Line, Text)>? = none }

// Returns the first word of the line's reply, if it gets one.
fn Conversation.answer(edit self, line: Line, computer: Text) -> Text? {
  if edit @load is some(load) {
    if line is :load_or_end { return @end_load(load) }
    load.push((line, computer))
    return none
  }

  match line {
    :computer => {
      @saved.push(computer)
      "OK"
    }
    :assumption => "OK"
    :mistake => "ERR"
    :blank => none
    :load_or_end => {
      @load = []
      none
    }
  }
}

fn Conversation.end_load(edit self, load: [(Line, Text)]) -> Text {
  @load = none
  if load.any(((line, _)) => line is :assumption | :mistake) { return "ERR" }
  for (line, computer) in load {
    if line is :computer { @saved.push(computer) }
  }

  "OK"
}

// Has Ann send lines that get no reply and leave her connected.
fn type_lines(lines: [Str]) {
  for line in lines { send_unanswered("ann", "{line}\n") }
}

fn is_closed(connection: Str) -> Bool { write_bytes(connection, "", 100ms).is_closed() }

fn listed_computers(connection: Str = "ann") -> Text {
  reply = send(connection, "LIST COMPUTERS")
  lines = reply.lines()
  expect lines.first() == "OK {lines.size - 1}"
  lines[1..].join(" ")
}
