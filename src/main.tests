// Connections, sign-in and restarts.
import server/scenarios { close, power_loss, set_disk_fault, wait, write_bytes }
import ./helpers {
  record, record_computers, send, send_unanswered, sign_in, start_again, with_server,
}

with scenarios

test "a recorded computer survives a power failure" {
  with_server(() => {
    expect send("ann", "COMPUTER PC1 device:scanner app:Tax app:tax") == "OK"
    power_loss()
    start_again()
    expect send("ann", "show computer pc1")
      == "OK week= groups= counter= untested=app:tax,device:scanner incompatible= compatible="
  })
}

test "a mistake keeps the connection, but an unknown command stops the edits behind it" {
  with_server(() => {
    expect send("ann", "COMPUTER") == "ERR bad usage: COMPUTER name [need...]"
    expect send("ann", "COMPUTER pc1 tax") == "ERR bad a need is app:NAME or device:NAME"

    reply = write_bytes("ann", "HELLO\nCOMPUTER pc1\n", 1s)
    expect reply.bytes()
      == "ERR unknown command\nERR bad an unknown command may have been a LOAD, so send END first\n"
    expect not reply.is_closed()
    expect send("bo", "SHOW COMPUTER pc1") == "ERR missing no computer pc1"
  })
}

test "nothing runs without a good token" {
  with_server(() => {
    (first_line, refusal) = each(
      ("COMPUTER pc1", "ERR denied begin with LOGIN token\n"),
      ("LOGIN secret-token-of-ann", "ERR denied wrong token\n"),
    )
    reply = write_bytes("stranger", "{first_line}\nCOMPUTER pc1\n", 10s)
    expect reply.bytes() == refusal
    expect reply.is_closed()
    expect send("ann", "SHOW COMPUTER pc1") == "ERR missing no computer pc1"
  })
}

test "a session lasts through a lunch break" {
  with_server(() => {
    wait(90m)
    expect send("ann", "COMPUTER pc1") == "OK"
  })
}

test "a load is applied whole or not at all" {
  with_server(() => {
    expect send("ann", "LOAD\nCOMPUTER a\n\nGROUP tax a b\nEND")
      == "ERR missing line 3: no computer b"
    for other in ["COMMIT ALL", "HELLO", "PIN a 2030-01-07"] {
      expect send("ann", "LOAD\nCOMPUTER a\n{other}\nEND")
        == "ERR bad line 2: a load holds only edits to the inventory"
    }

    expect send("bo", "LOAD\nCOMPUTER a") == ""
    close("bo")
    expect send("ann", "LIST COMPUTERS") == "OK 0"

    expect send("ann", "\r\nload\r\nCOMPUTER a\r\nCOMPUTER b\r\nGROUP tax a b\r\nend\r") == "OK"
    expect send("ann", "SHOW GROUP tax") == "OK computers=a,b"
  })
}

test "a LOAD inside a load closes the connection, and none of either is run" {
  with_server(() => {
    record(["COMPUTER a", "COMPUTER b", "GROUP old a b"])
    script = "LOAD\nGROUP new a b\nLOAD\nCOMPUTER c\nEND\nREMOVE GROUP old\nEND\n"
    reply = write_bytes("ann", script, 1s)
    expect send("bo", "LIST GROUPS") == "OK 1\nold"
    expect send("bo", "LIST COMPUTERS") == "OK 2\na\nb"
    expect reply.bytes() == "ERR bad a load can't hold another LOAD\n"
    expect reply.is_closed()
  })
}

type ScriptLine = computer | mistake | blank | open(Spelling) | close

table Spelling | line: Str {
  upper        | "LOAD"
  lower        | "load"
  padded       | " \tLoad \r"
}

test "however its loads nest, a script is confirmed whole or changes nothing" (
  lines: [ScriptLine],
) {
  with_server(() => {
    var script = "LOAD\n", depth = 1
    for index, line in lines {
      match line {
        :computer => script.add("COMPUTER pc{index}\n")
        :mistake => script.add("GROUP pay nobody\n")
        :blank => script.add("\n")
        :open(spelling) => {
          script.add("{spelling.line}\n")
          depth += 1
        }
        :close => if depth > 1 {
          script.add("END\n")
          depth -= 1
        }
      }
    }

    reply = write_bytes("ann", script + "COMPUTER last\nEND\n".repeat(depth), 1s)
    is_sound = lines.all(it => it is :computer | :blank | :close)
    added = if is_sound { lines.count(it => it is :computer) + 1 } else { 0 }
    expect send("bo", "LIST COMPUTERS").lines()[0] == "OK {added}"
    expect reply.bytes().utf8_lossy().count("\n") == 1
    expect (reply.bytes() == "OK\n") == is_sound
    expect reply.is_closed() == lines.any(it => it is :open(_))
  })
}

test "none of a load that's too large is run" {
  with_server(() => {
    lines = "COMPUTER a\n" + "\n".repeat(10_000) + "COMPUTER b\n"
    reply = write_bytes("ann", "LOAD\n{lines}END\n", 10s)
    expect reply.bytes() == "ERR limit the request is too long\n"
    expect reply.is_closed()
    expect send("bo", "LIST COMPUTERS") == "OK 0"
  })
}

test "a write that can't be saved isn't confirmed or shown" {
  with_server(() => {
    set_disk_fault(:full)
    expect send("ann", "COMPUTER a") == "ERR down the change may not have been saved"
    expect send("bo", "LIST COMPUTERS") == "OK 0"
  })
}

test "whatever fails, a commit is saved whole or not at all, and a confirmed one is kept" {
  with_server(() => {
    record_computers("a b c")
    record(["GROUP tax a b"])
    expect send("ann", "PLAN 2031-01-06 2 2").starts_with("OK 2")
    reply = simulate(() => send("ann", "COMMIT ALL"))

    sign_in("after")
    waves = send("after", "WAVES")
    whole = "OK 2\nweek=2031-01-06 computers=a,b at_risk=\nweek=2031-01-13 computers=c at_risk="
    expect waves == whole or (waves == "OK 0" and not reply.starts_with("OK"))
  })
}

test "whatever fails, a draft's tested part is saved whole or not at all, and is kept if confirmed" {
  with_server(() => {
    record_computers("a b c")
    record(["COMPUTER d app:tax", "ASSUME app:tax"])
    expect send("ann", "PLAN 2031-01-06 2 2").starts_with("OK 2")
    reply = simulate(() => send("ann", "COMMIT ALL TESTED"))

    sign_in("after")
    waves = send("after", "WAVES")
    tested = "OK 2\nweek=2031-01-06 computers=a,b at_risk=\nweek=2031-01-13 computers=c at_risk="
    expect waves == tested or (waves == "OK 0" and not reply.starts_with("OK"))
  })
}

test "whatever fails, a load is saved whole or not at all, and a confirmed one is kept" {
  with_server(() => {
    record_computers("old")
    reply = simulate(() => send("ann", "LOAD\nCOMPUTER a\nREMOVE COMPUTER old\nCOMPUTER b\nEND"))

    sign_in("after")
    computers = send("after", "LIST COMPUTERS")
    expect computers == "OK 2\na\nb" or (computers == "OK 1\nold" and reply != "OK")
  })
}

test "whatever fails, a withdrawal is saved whole or not at all, and a confirmed one is kept" {
  with_server(() => {
    record_computers("a b c")
    record(["GROUP tax a b"])
    expect send("ann", "PLAN 2031-01-06 1 3").starts_with("OK 1")
    expect send("ann", "COMMIT ALL") == "OK booked=3"
    reply = simulate(() => send("ann", "WITHDRAW COMPUTER a"))

    sign_in("after")
    waves = send("after", "WAVES")
    expect waves == "OK 1\nweek=2031-01-06 computers=c at_risk="
      or (waves == "OK 1\nweek=2031-01-06 computers=a,b,c at_risk=" and not reply.starts_with("OK"))
  })
}

test "a refusal waits for the disk if it rests on a change that isn't there yet" {
  with_server(() => {
    record_computers("a b")
    set_disk_fault(:slow(2s))
    send_unanswered("ann", "GROUP tax a b\n")
    send_unanswered("bo", "REMOVE COMPUTER a\n")
    expect write_bytes("bo", "", 10s).bytes() == "ERR in_use a is in group tax\n"
  })
}

test "a load isn't confirmed or shown while it's still on its way to the disk" {
  with_server(() => {
    set_disk_fault(:slow(2s))
    send_unanswered("ann", "LOAD\nCOMPUTER a\nCOMPUTER b\nEND\n")
    expect send("bo", "LIST COMPUTERS") == "OK 0"
    expect write_bytes("ann", "", 10s).bytes() == "OK\n"
    expect send("bo", "LIST COMPUTERS") == "OK 2\na\nb"
  })
}
