// Handles one connection. A write gets its reply only once it's on disk.
import cores
import error
import net
import time
import server/auth_throttle
import server/config
import server/listener
import server/rules
import ./inventory
import ./limits
import ./packing
import ./protocol { Request }
import ./readiness
import ./rejection { Rejection }
import ./reports
import ./schedule { Withdrawal }
import ./session { Session }
import ./state { database, State }
import ./weeks { Week }

// A session ends with its connection, so a planner who has signed in gets time to think.
const session_idle_timeout = 2h

pub const options: listener.Options = listener.Options {
  request_read_timeout: 30s,
  shutdown_timeout: 4s,
  files_per_connection: 0,
}

pub fn handle_connection(edit connection: listener.Connection, tokens: config.Tokens) {
  planner = sign_in(edit connection, tokens) else return
  var session = Session(planner)
  connection.idle_timeout = session_idle_timeout
  loop {
    connection.mark_idle()  // A shutdown doesn't wait for a connection that is between requests.
    line = connection.read_line(limits.max_line_size)
    reply = respond(edit session, protocol.parse(line)) catch e {
      match e {
        Rejection(rejection) => {
          // The client may be speaking another protocol, so its later lines mustn't run.
          if rejection.reason is :unknown { return connection.send("{rejection.reply()}\n") }
          rejection.reply()
        }
        listener.EndReason(reason) => fail reason
        error.Error(failure) => {
          Log.line("can't save a change: {failure}")
          return connection.send("ERR down the change may not have been saved\n")
        }
      }
    }

    connection.send("{reply}\n")
  }
}

// Reads the first line, and returns the planner's name if it has a good token.
fn sign_in(edit connection: listener.Connection, tokens: config.Tokens) -> Text? {
  connection.mark_idle()
  token = protocol.parse_login(connection.read_line(limits.max_login_size)) else {
    connection.send("ERR denied begin with LOGIN token\n")
    return none
  }

  match auth_throttle.verify_token_text(connection.socket, token, tokens) {
    :valid(planner) => {
      connection.send("OK {planner}\n")
      return planner
    }
    :invalid => connection.send("ERR denied wrong token\n")
    :try_later => connection.send("ERR busy try again later\n")
  }

  none
}

fn respond(edit session: Session, request: Request) -> Text {
  match request {
    :record(change) => {
      database.change(rules.no_caller(), (state, tx) => {
        inventory.apply(edit state, change, time.date(tx.now))
      })

      "OK"
    }
    :query(query) => study(state => reports.answer(state, session, query))
    :assume(fixes) => {
      session.assume(database.state(), fixes)
      "OK"
    }
    :retract(fixes) => {
      session.retract(fixes)
      "OK"
    }
    :reset => {
      session.reset()
      "OK"
    }
    :plan(calendar, max_size) => {
      weeks.check_not_over(calendar[0], time.date(Clock.now()))
      session.draft = study(state => {
        packing.pack(state, readiness.ready_clusters(state, session.assumed), calendar, max_size)
      })

      reports.list_draft(session.draft)
    }
    :commit(week) => commit(edit session, week)
    :withdraw(withdrawal) => withdraw(session, withdrawal)
  }
}

fn commit(edit session: Session, week: Week?) -> Text {
  waves = session.draft.waves.filter(wave => week is none or wave.week == week)
  if waves.is_empty() { fail Rejection(:missing, "no such wave in the draft") }
  database.change(rules.no_caller(), (state, tx) => {
    schedule.commit(edit state, waves, time.date(tx.now))
  })

  for wave in waves {
    Log.line("{session.planner} committed {wave.computers.size} computers for {wave.week}")
    session.draft.waves.retain(other => other.week != wave.week)
  }

  "OK booked={waves.sum(wave => wave.computers.size)}"
}

fn withdraw(session: Session, withdrawal: Withdrawal) -> Text {
  computers =
    database.change(rules.no_caller(), (state, _) => { schedule.withdraw(edit state, withdrawal) })

  Log.line("{session.planner} withdrew {computers.size} computers, including {computers[0]}")
  "OK withdrawn={computers.size}"
}

// Runs long work on one snapshot of the State, while other connections are served.
fn study<T: Copy + Owned, E: Copy>(work: pure fn(State) -> T fails E) -> T {
  state = database.state()
  cores.compute(() => work(state)) else fail listener.EndReason.aborted
}

pub fn send_goodbye(socket: net.Conn, reason: listener.EndReason) {
  match reason {
    :full => _ = Net.write(socket, "ERR busy try again later\n")
    :too_long => _ = Net.write(socket, "ERR limit the line is too long\n")
    :draining | :idle | :stopped(_) | :closed | :aborted => {}
  }
}
