// Connections, sign-in and restarts.
import server/scenarios { power_loss, start, wait, write_bytes }
import ./helpers { send, sign_in, with_server }

with scenarios

test "a recorded computer survives a power failure" {
  with_server(() => {
    expect send("ann", "COMPUTER PC1 device:scanner app:Tax app:tax") == "OK"
    power_loss()
    start([])
    sign_in("after")
    expect send("after", "show computer pc1")
      == "OK week= groups= counter= untested=app:tax,device:scanner incompatible= compatible="
  })
}

test "a mistake keeps the connection, but a line that isn't a command closes it" {
  with_server(() => {
    expect send("ann", "COMPUTER") == "ERR bad usage: COMPUTER name [need...]"
    expect send("ann", "COMPUTER pc1 tax") == "ERR bad a need is app:NAME or device:NAME"

    reply = write_bytes("ann", "HELLO\nCOMPUTER pc1\n", 1s)
    expect reply.bytes() == "ERR unknown command\n"
    expect reply.is_closed()
    expect send("bo", "SHOW COMPUTER pc1") == "ERR missing no computer pc1"
  })
}

test "nothing runs without a good token" {
  with_server(() => {
    (first_line, refusal) = each(
      ("COMPUTER pc1", "ERR denied begin with LOGIN token\n"),
      ("LOGIN secret-token-of-ann", "ERR denied wrong token\n"),
    )
    reply = write_bytes("stranger", "{first_line}\nCOMPUTER pc1\n", 10s)
    expect reply.bytes() == refusal
    expect reply.is_closed()
    expect send("ann", "SHOW COMPUTER pc1") == "ERR missing no computer pc1"
  })
}

test "a session lasts through a lunch break" {
  with_server(() => {
    wait(90m)
    expect send("ann", "COMPUTER pc1") == "OK"
  })
}
