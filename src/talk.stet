// Handles one connection. A request gets its reply only once its change is safely on disk.
import error
import net
import tasks
import server/listener
import server/rules
import ./protocol { Problem, Reply, Request }
import ./state { State, database }

const max_line_size = 4 << 20  // The longest list fits, even if its names are all escapes.

pub const options: listener.Options = listener.Options {
  idle_timeout: 5m,
  request_read_timeout: 30s,
  shutdown_timeout: 4s,
  limits: tasks.Limits { cpu: :per_slice(10s), memory: 16 * max_line_size },
}

pub fn handle_connection(edit connection: listener.Connection) {
  loop {
    connection.mark_idle()  // A shutdown doesn't wait for a connection that is between requests.
    line = connection.read_line(max_line_size)
    reply = respond(protocol.parse(line)) catch problem { Reply.error(problem) }
    connection.send(reply.line())

    // The client may be speaking another protocol, so its later lines mustn't run as requests.
    if reply is :error(Problem { code: :not_json, .. }) { return }
  }
}

fn respond(request: Request) -> Reply fails Problem {
  database.change(rules.no_caller(), (state, _) => run(edit state, request)) catch error.Error(e) {
    Log.line("can't save a change: {e}")
    if e.had_no_effect() {
      fail Problem { code: :try_later, message: "nothing was changed" }
    }

    fail Problem { code: :unconfirmed, message: "the change may have been saved" }
  }
}

// Edits a draft of the State, which is discarded if the request is refused.
fn run(edit state: State, request: Request) -> Reply {
  match request {
    :put_list(put) => state.put_list(put.list, put.videos)
  }

  :ok
}

pub fn send_goodbye(socket: net.Conn, reason: listener.EndReason) {
  problem = match reason {
    :full => Problem { code: :try_later, message: "there are too many connections" }
    :too_long => Problem { code: :too_long, message: "the line is too long" }
    :draining | :idle | :stopped(_) | :closed | :aborted => return
  }

  _ = Net.write(socket, Reply.error(problem).line())
}
