// Handles one connection. A request gets its reply only once its change is safely on disk.
import error
import json
import net
import tasks
import server/auth_throttle
import server/config
import server/listener
import server/rules
import server/slots
import ./admission
import ./memory
import ./problem { Problem, memory_is_short }
import ./protocol { Greeting, Reply, Request }
import ./state { database }

const max_greeting_size = 1_024
const short_line_size = 8 << 10  // The commit of a whole page fits.
const max_line_size = 4 << 20    // The longest list fits, even if its names are all escapes.

// About how much memory a request holds while it waits for the store and the disk.
const page_reply_size = 256 << 10
const parsed_size_per_byte = 12
const session_rows_size = 8 << 20

const may_be_saved = Problem { code: :unconfirmed, message: "the change may have been saved" }

pub const options: listener.Options = listener.Options {
  idle_timeout: 5m,
  request_read_timeout: 30s,
  shutdown_timeout: 4s,
  memory_per_connection: 64 << 10,  // so that they all fit, even if each has a request waiting
  limits: tasks.Limits { cpu: :per_slice(10s), memory: 16 * max_line_size },
}

pub fn handle_connection(edit connection: listener.Connection, tokens: config.Tokens) {
  connection.mark_idle()
  greeting = connection.read_line(max_greeting_size)
  sign_in(connection.socket, greeting, tokens) catch problem {
    return connection.send(Reply.error(problem).line())
  }

  connection.send(Reply.ok.line())
  loop {
    connection.flush()      // The next request may be here already, and may take a while.
    connection.mark_idle()  // A shutdown doesn't wait for a connection that is between requests.
    reply = next_reply(edit connection)
    connection.send(reply.line())

    // The client may be speaking another protocol, so its later lines mustn't run as requests.
    if reply is :error(Problem { code: :not_json, .. }) { return }
  }
}

// A token stands for one of the video service's own programs, which may act for any viewer.
fn sign_in(socket: net.Conn, line: [u8], tokens: config.Tokens) fails Problem {
  :sign_in(greeting) = json.decode_strict<Greeting>(line) catch _ {
    fail Problem { code: :denied, message: "sign in first" }
  }

  match auth_throttle.verify_token_text(socket, greeting.token, tokens) {
    :valid(_) => {}
    :invalid => fail Problem { code: :denied, message: "the token is wrong" }
    :try_later => fail Problem { code: :try_later, message: "there were too many wrong tokens" }
  }
}

// Reads the next request and carries it out. Unless memory is ample, long lines take turns, and the
// rest of each waits in the network meanwhile.
fn next_reply(edit connection: listener.Connection) -> Reply {
  if read_line_while(edit connection, _ => memory.is_ample()) is some(line) {
    return reply_to(line)
  }

  slots.run_when_free("long lines", () => 1, forever, () => {
    // The wait doesn't count toward the time that a request may take to arrive.
    connection.mark_idle()

    // A line takes a buffer that may have doubled, and then a copy.
    if read_line_while(edit connection, size => memory.can_take(3 * size)) is some(line) {
      return reply_to(line)
    }

    connection.skip_line()
    Reply.error(memory_is_short)
  }) else fail listener.EndReason.draining
}

// Reads a line that isn't short in steps, and asks `has_room` before each. If that refuses, this
// returns none and consumes nothing.
fn read_line_while(edit connection: listener.Connection, has_room: fn(Size) -> Bool) -> List<u8>? {
  var size = short_line_size
  loop {
    return connection.read_line(size) catch :too_long {
      if size == max_line_size { fail listener.EndReason.too_long }
      size = min(2 * size, max_line_size)
      if not has_room(size) { return none }
      continue
    }
  }
}

// The request runs apart from its connection, which can then reply even if memory runs out.
fn reply_to(line: [u8]) -> Reply {
  memory.in_turn("requests", page_reply_size + parsed_size_per_byte * line.size, () => {
    tasks.isolated(() => {
      respond(protocol.parse(line)) catch problem { Reply.error(problem) }
    }) catch tasks.StopReport(stop) {
      if stop.reason is not :memory { fail listener.EndReason.aborted }
      Reply.error(if stop.had_side_effect { may_be_saved } else { memory_is_short })
    }
  }) else Reply.error(memory_is_short)
}

fn respond(request: Request) -> Reply fails Problem {
  match request {
    :put_list(_) | :remove_list(_) | :page(_) | :commit(_) => save(request)

    // However short the line is, these may replace a whole plan or all of a session's hides.
    :open(_) | :refresh(_) | :hide(_) | :unhide(_) | :close(_) =>
      memory.in_turn("sessions", session_rows_size, () => save(request)) else fail memory_is_short
  }
}

fn save(request: Request) -> Reply fails Problem {
  room = memory.room(database.state().memory_size())
  database.change(
    rules.no_caller(),
    (state, tx) => admission.apply_if_room(room, edit state, edit tx, request),
  ) catch error.Error(e) {
    Log.line("can't save a change: {e}")
    if e.had_no_effect() {
      fail Problem { code: :try_later, message: "nothing was changed" }
    }

    fail may_be_saved
  }
}

pub fn send_goodbye(socket: net.Conn, reason: listener.EndReason) {
  problem = match reason {
    :full => Problem { code: :try_later, message: "there are too many connections" }
    :too_long => Problem { code: :too_long, message: "the line is too long" }
    :draining | :idle | :stopped(_) | :closed | :aborted => return
  }

  _ = Net.write(socket, Reply.error(problem).line())
}
