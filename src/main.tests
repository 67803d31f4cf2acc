// These tests run the real main on a simulated network, disk and clock.
import server/scenarios { power_loss, start, write_bytes }

with scenarios

fn with_server(scenario: fn()) {
  scenarios.run(main, settings: ["--listen", "127.0.0.1:8090"], scenario)
}

// Sends a request on the named connection, which stays open, and returns the reply.
fn send(connection: Str, request: Str) -> Text {
  write_bytes(connection, "{request}\n", 10s).bytes().utf8_lossy().trim_end()
}

test "a recorded computer survives a power failure" {
  with_server(() => {
    expect send("ann", "COMPUTER PC1 device:scanner app:Tax app:tax") == "OK"
    power_loss()
    start([])
    expect send("bo", "show computer pc1") == "OK needs=app:tax,device:scanner"
  })
}

test "a mistake keeps the connection, but a line that isn't a command closes it" {
  with_server(() => {
    expect send("ann", "COMPUTER") == "ERR bad usage: COMPUTER name [need...]"
    expect send("ann", "COMPUTER pc1 tax") == "ERR bad a need is app:NAME or device:NAME"

    reply = write_bytes("ann", "HELLO\nCOMPUTER pc1\n", 1s)
    expect reply.bytes() == "ERR unknown command\n"
    expect reply.is_closed()
    expect send("bo", "SHOW COMPUTER pc1") == "ERR missing no computer pc1"
  })
}
