// Handles one connection, which is one planning session.
import error
import net
import server/auth_throttle
import server/config
import server/listener
import server/rate
import server/saved_state
import ./commands
import ./limits
import ./protocol
import ./rejection { Reason, Rejection }
import ./session { Session }

// A session ends with its connection, so a planner who has signed in gets time to think.
const session_idle_timeout = 2h

pub const options: listener.Options = listener.Options {
  request_read_timeout: 30s,  // For one line, from its first byte.
  shutdown_timeout: 4s,
  files_per_connection: 0,
  // This decides how many are let in. It covers the largest assumptions, pins, draft and query
  // together.
  memory_per_connection: 48 << 20,
}

// A refusal that ends the connection. A plain Rejection keeps it.
type LastReply { rejection: Rejection }

fn LastReply.new(reason: Reason, detail: Str) -> LastReply {
  LastReply { rejection: Rejection(reason, detail) }
}

const busy = Rejection(:busy, "try again later")
const too_long = Rejection(:limit, "the request is too long")

// A port that's added to this list could let one session learn of another. `Rates` is for sign-in.
pub fn handle_connection(edit connection: listener.Connection, tokens: config.Tokens)
    uses network.io, rate.Rates, saved_state.Store, Clock, Log, Random, tasks {
  // Any other read would count a planner's pause against the time for the line before it.
  claim never uses listener.Connection.read_line except [next_line]
  claim never uses listener.Connection.send except [send_reply]
  claim before Dialog.answer(_, _, _) { auth_throttle.verify_token_text returned :valid(_) }
  claim never uses saved_state.Store except [Dialog.answer]

  // If a load isn't read to its END, what follows may be the rest of it, and so never runs.
  claim before Dialog.answer(_, _, _) { read_load never failed }

  // No other mistake in a request costs a planner the session.
  claim if succeeds {
    sign_in failed LastReply(_) or read_load failed _ or Dialog.answer failed error.Error(_)
  }

  {
    planner = sign_in(edit connection, tokens)
    converse(edit connection, planner)
  } catch LastReply(last) {
    send_reply(edit connection, last.rejection.reply())
  }
}

fn converse(edit connection: listener.Connection, planner: Str) {
  var dialog = Dialog { session: Session(planner) }
  connection.idle_timeout = session_idle_timeout
  loop {
    line = next_line(edit connection, limits.max_line_size)
    if line.trim().is_empty() { continue }
    reply = dialog.answer(edit connection, line) catch e {
      match e {
        Rejection(rejection) => rejection.reply()
        LastReply(last) => fail last
        listener.EndReason(reason) => fail reason
        error.Error(failure) => {
          Log.line("can't save a change: {failure}")
          fail LastReply(:down, "the change may not have been saved")
        }
      }
    }

    send_reply(edit connection, reply)
  }
}

// What a connection keeps from one line to the next. RESET clears just the Session.
type Dialog { session: Session, lone_edits: LoneEdits = :allowed }

// An unknown command may have been a mistyped LOAD, whose edits mustn't run one by one.
type LoneEdits = allowed | stopped_until_end

fn Dialog.answer(edit self, edit connection: listener.Connection, line: [u8]) -> Text {
  claim if fails { identical(@session, old @session) }
  claim before commands.respond(_, request) {
    not (old @lone_edits == :stopped_until_end and request is :record(_))
  }

  claim (@lone_edits == :stopped_until_end)
    == (protocol.parse_line returned :unknown
      or (old @lone_edits == :stopped_until_end and not protocol.ends_load(line)))
  claim if protocol.parse_line returned :unknown { fails Rejection { reason: :unknown, .. } }

  match protocol.parse_line(line) {
    :unknown => {
      @lone_edits = :stopped_until_end
      fail Rejection(:unknown, "command")
    }
    :end => {
      @lone_edits = :allowed
      fail Rejection(:bad, "no load is open")
    }
    :request(:record(_)) if @lone_edits is :stopped_until_end =>
      fail Rejection(:bad, "an unknown command may have been a LOAD, so send END first")
    :request(request) => commands.respond(edit @session, request)
    :load => commands.load(read_load(edit connection))
  }
}

// A load that's too large or holds another ends the connection, so that the rest of it isn't run
// line by line.
fn read_load(edit connection: listener.Connection) -> List<List<u8>> {
  // Nobody sees any of a load before its END.
  claim never uses saved_state.Store
  claim if succeeds { last protocol.ends_load returned true }

  // That END is this load's own, since no other load began before it.
  claim if succeeds {
    every line in result { not protocol.begins_load(line) }
  }

  var lines = List<List<u8>>(), size = 0
  loop {
    line = next_line(edit connection, limits.max_line_size)
    if protocol.ends_load(line) { return lines }
    if protocol.begins_load(line) { fail LastReply(:bad, "a load can't hold another LOAD") }
    size += line.size
    lines.push(line)
    if lines.size > limits.max_load_lines or size > limits.max_load_size {
      fail LastReply { rejection: too_long }
    }
  }
}

// Reads the first line, which has to have a good token, and returns the planner's name.
fn sign_in(edit connection: listener.Connection, tokens: config.Tokens) -> Text {
  line = next_line(edit connection, limits.max_login_size)
  token = protocol.parse_login(line) else fail LastReply(:denied, "begin with LOGIN token")
  planner = match auth_throttle.verify_token_text(connection.socket, token, tokens) {
    :valid(name) => name
    :invalid => fail LastReply(:denied, "wrong token")
    :try_later => fail LastReply { rejection: busy }
  }

  send_reply(edit connection, "OK {planner}")
  planner
}

// To the listener, each line is a request of its own, even in a load. So the wait for a line has
// the connection's idle timeout, and a shutdown ends it at once.
fn next_line(edit connection: listener.Connection, max_size: Int) -> List<u8> {
  connection.mark_idle()
  connection.read_line(max_size)
}

// Without the flush, a reply would wait for any commands that have arrived behind its own, and be
// lost if the server stopped during those.
fn send_reply(edit connection: listener.Connection, reply: Str) {
  connection.send("{reply}\n")
  connection.flush()
}

// The listener calls this when it ends a connection itself, as it does for an overlong line.
pub fn send_goodbye(socket: net.Conn, reason: listener.EndReason) {
  match reason {
    :full => _ = Net.write(socket, "{busy.reply()}\n")
    :too_long => _ = Net.write(socket, "{too_long.reply()}\n")
    :draining | :idle | :stopped(_) | :closed | :aborted => {}
  }
}
