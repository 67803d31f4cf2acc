// Handles one connection. A write gets its reply only once it's on disk.
import error
import net
import server/listener
import server/rules
import ./inventory
import ./limits
import ./protocol { Request }
import ./rejection { Rejection }
import ./reports
import ./state { database }

pub const options: listener.Options = listener.Options {
  request_read_timeout: 30s,
  shutdown_timeout: 4s,
  files_per_connection: 0,
}

pub fn handle_connection(edit connection: listener.Connection) {
  loop {
    connection.mark_idle()  // A shutdown doesn't wait for a connection that is between requests.
    line = connection.read_line(limits.max_line_size)
    reply = respond(protocol.parse(line)) catch e {
      match e {
        Rejection(rejection) => {
          // The client may be speaking another protocol, so its later lines mustn't run.
          if rejection.reason is :unknown { return connection.send("{rejection.reply()}\n") }
          rejection.reply()
        }
        error.Error(failure) => {
          Log.line("can't save a change: {failure}")
          return connection.send("ERR down the change may not have been saved\n")
        }
      }
    }

    connection.send("{reply}\n")
  }
}

fn respond(request: Request) -> Text {
  match request {
    :record(change) => {
      database.change(rules.no_caller(), (state, _) => inventory.apply(edit state, change))
      "OK"
    }
    :query(query) => reports.answer(database.state(), query)
  }
}

pub fn send_goodbye(socket: net.Conn, reason: listener.EndReason) {
  match reason {
    :full => _ = Net.write(socket, "ERR busy try again later\n")
    :too_long => _ = Net.write(socket, "ERR limit the line is too long\n")
    :draining | :idle | :stopped(_) | :closed | :aborted => {}
  }
}
