// Handles one connection: signs it in, reads its lines and sends their replies. answer.stet works
// out each reply.
import json
import net
import tasks
import server/auth_throttle
import server/config
import server/listener
import ./answer
import ./memory
import ./problem { Problem, memory_is_short }
import ./protocol { Greeting, Reply, max_greeting_bytes, max_line_bytes }

pub const options: listener.Options = listener.Options {
  idle_timeout: 5m,
  request_read_timeout: 30s,
  shutdown_timeout: 4s,
  memory_per_connection: memory.connection_bytes,
  limits: tasks.Limits { cpu: :per_slice(10s), memory: memory.max_connection_bytes },
}

pub fn handle_connection(edit connection: listener.Connection, tokens: config.Tokens) {
  connection.mark_idle()
  greeting = connection.read_line(max_greeting_bytes)
  sign_in(connection.socket, greeting, tokens) catch problem {
    return connection.send(Reply.error(problem).line())
  }

  connection.send(Reply.ok.line())
  loop {
    connection.flush()      // The next request may be here already, and may take a while.
    connection.mark_idle()  // A shutdown doesn't wait for a connection that is between requests.
    reply = read_and_answer(edit connection)
    connection.send(reply.line())

    // The client may be speaking another protocol, so its later lines mustn't run as requests.
    if reply is :error(Problem { code: :not_json, .. }) { return }
  }
}

// A token stands for one of the video service's own programs, which may act for any viewer.
fn sign_in(socket: net.Conn, line: [u8], tokens: config.Tokens) fails Problem {
  :sign_in(greeting) = json.decode_strict<Greeting>(line) catch _ {
    fail Problem { code: :denied, message: "sign in first" }
  }

  match auth_throttle.verify_token_text(socket, greeting.token, tokens) {
    :valid(_) => {}
    :invalid => fail Problem { code: :denied, message: "the token is wrong" }
    :try_later => fail Problem { code: :try_later, message: "there were too many wrong tokens" }
  }
}

// Unless memory is ample, a long line waits for its turn, and the rest of it stays in the network
// meanwhile.
fn read_and_answer(edit connection: listener.Connection) -> Reply {
  if read_line_while(edit connection, _ => memory.is_ample()) is some(line) {
    return answer.to_line(line)
  }

  memory.in_turn(:long_line, () => {
    // The wait doesn't count toward the time that a request may take to arrive.
    connection.mark_idle()

    if read_line_while(edit connection, memory.can_read) is some(line) {
      return answer.to_line(line)
    }

    connection.skip_line()
    Reply.error(memory_is_short)
  }) else fail listener.EndReason.draining
}

// Reads a line that isn't short in steps, and asks `has_room` before each. If that refuses, this
// returns none and consumes nothing.
fn read_line_while(edit connection: listener.Connection, has_room: fn(Size) -> Bool) -> List<u8>? {
  var size = memory.short_line_bytes
  loop {
    return connection.read_line(size) catch :too_long {
      if size == max_line_bytes { fail listener.EndReason.too_long }
      size = min(2 * size, max_line_bytes)
      if not has_room(size) { return none }
      continue
    }
  }
}

pub fn send_goodbye(socket: net.Conn, reason: listener.EndReason) {
  problem = match reason {
    :full => Problem { code: :try_later, message: "there are too many connections" }
    :too_long => Problem { code: :too_long, message: "the line is too long" }
    :draining | :idle | :stopped(_) | :closed | :aborted => return
  }

  _ = Net.write(socket, Reply.error(problem).line())
}
