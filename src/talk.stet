// Handles one connection. A request gets its reply only once its change is safely on disk.
import error
import json
import net
import tasks
import server/auth_throttle
import server/config
import server/listener
import server/rules
import server/saved_state { Tx }
import server/slots
import ./memory { Room }
import ./problem { Problem }
import ./protocol { Greeting, Opened, Reply, Request }
import ./state { State, database }
import ./video { Name }

const max_greeting_size = 1_024
const short_line_size = 8 << 10  // The commit of a whole page fits.
const max_line_size = 4 << 20    // The longest list fits, even if its names are all escapes.

// About how much memory a request holds while it waits for the store and the disk.
const page_reply_size = 256 << 10
const parsed_size_per_byte = 12
const session_rows_size = 8 << 20

const memory_is_short = Problem { code: :try_later, message: "memory is short" }
const may_be_saved = Problem { code: :unconfirmed, message: "the change may have been saved" }

pub const options: listener.Options = listener.Options {
  idle_timeout: 5m,
  request_read_timeout: 30s,
  shutdown_timeout: 4s,
  memory_per_connection: 64 << 10,  // so that they all fit, even if each has a request waiting
  limits: tasks.Limits { cpu: :per_slice(10s), memory: 16 * max_line_size },
}

pub fn handle_connection(edit connection: listener.Connection, tokens: config.Tokens) {
  connection.mark_idle()
  greeting = connection.read_line(max_greeting_size)
  sign_in(connection.socket, greeting, tokens) catch problem {
    return connection.send(Reply.error(problem).line())
  }

  connection.send(Reply.ok.line())
  loop {
    connection.flush()      // The next request may be here already, and may take a while.
    connection.mark_idle()  // A shutdown doesn't wait for a connection that is between requests.
    reply = next_reply(edit connection)
    connection.send(reply.line())

    // The client may be speaking another protocol, so its later lines mustn't run as requests.
    if reply is :error(Problem { code: :not_json, .. }) { return }
  }
}

// A token stands for one of the video service's own programs, which may act for any viewer.
fn sign_in(socket: net.Conn, line: [u8], tokens: config.Tokens) fails Problem {
  :sign_in(greeting) = json.decode_strict<Greeting>(line) catch _ {
    fail Problem { code: :denied, message: "sign in first" }
  }

  match auth_throttle.verify_token_text(socket, greeting.token, tokens) {
    :valid(_) => {}
    :invalid => fail Problem { code: :denied, message: "the token is wrong" }
    :try_later => fail Problem { code: :try_later, message: "there were too many wrong tokens" }
  }
}

// Reads the next request and carries it out. Unless memory is ample, long lines take turns, and the
// rest of each waits in the network meanwhile.
fn next_reply(edit connection: listener.Connection) -> Reply {
  if read_line_while(edit connection, _ => memory.is_ample()) is some(line) {
    return reply_to(line)
  }

  slots.run_when_free("long lines", () => 1, forever, () => {
    // The wait doesn't count toward the time that a request may take to arrive.
    connection.mark_idle()

    // A line takes a buffer that may have doubled, and then a copy.
    if read_line_while(edit connection, size => memory.can_take(3 * size)) is some(line) {
      return reply_to(line)
    }

    connection.skip_line()
    Reply.error(memory_is_short)
  }) else fail listener.EndReason.draining
}

// Reads a line that isn't short in steps, and asks `has_room` before each. If that refuses, this
// returns none and consumes nothing.
fn read_line_while(edit connection: listener.Connection, has_room: fn(Size) -> Bool) -> List<u8>? {
  var size = short_line_size
  loop {
    return connection.read_line(size) catch :too_long {
      if size == max_line_size { fail listener.EndReason.too_long }
      size = min(2 * size, max_line_size)
      if not has_room(size) { return none }
      continue
    }
  }
}

// The request runs apart from its connection, which can then reply even if memory runs out.
fn reply_to(line: [u8]) -> Reply {
  memory.in_turn("requests", page_reply_size + parsed_size_per_byte * line.size, () => {
    tasks.isolated(() => {
      respond(protocol.parse(line)) catch problem { Reply.error(problem) }
    }) catch tasks.StopReport(stop) {
      if stop.reason is not :memory { fail listener.EndReason.aborted }
      Reply.error(if stop.had_side_effect { may_be_saved } else { memory_is_short })
    }
  }) else Reply.error(memory_is_short)
}

fn respond(request: Request) -> Reply fails Problem {
  match request {
    :put_list(_) | :remove_list(_) | :page(_) | :commit(_) => save(request)

    // However short the line is, these may replace a whole plan or all of a session's hides.
    :open(_) | :refresh(_) | :hide(_) | :unhide(_) | :close(_) =>
      memory.in_turn("sessions", session_rows_size, () => save(request)) else fail memory_is_short
  }
}

fn save(request: Request) -> Reply fails Problem {
  room = memory.room(database.state().memory_size())
  database.change(
    rules.no_caller(),
    (state, tx) => run_within(room, edit state, edit tx, request),
  ) catch error.Error(e) {
    Log.line("can't save a change: {e}")
    if e.had_no_effect() {
      fail Problem { code: :try_later, message: "nothing was changed" }
    }

    fail may_be_saved
  }
}

// Refuses what would add to a full State, which leaves room for the open sessions to go on. This is
// part of the change, so that requests which arrive together can't all take the same room.
fn run_within(room: Room, edit state: State, edit tx: Tx, request: Request) -> Reply fails Problem {
  is_full = state.memory_size() >= room.shared
  if is_full and request is :put_list(_) | :open(_) | :refresh(_) { fail memory_is_short }

  hides_allowed = max(state.hides_size(), room.hides)
  reply = run(edit state, edit tx, request)
  if is_full and state.hides_size() > hides_allowed { fail memory_is_short }
  reply
}

// Edits a draft of the State, which is discarded if the request is refused.
fn run(edit state: State, edit tx: Tx, request: Request) -> Reply fails Problem {
  // Only a commit makes a video count as seen.
  claim if request is not :commit(_) {
    every viewer: Name {
      every video: Name {
        state.has_seen(viewer, video) == (old state).has_seen(viewer, video)
      }
    }
  }

  // A list is what was last put under its name, until it's removed.
  claim every name: Name {
    state.list_named(name) == match request {
      :put_list(put) if put.list == name => some(put.videos)
      :remove_list(remove) if remove.list == name => none
      else => (old state).list_named(name)
    }
  }

  // No request ends a session but its own close, or an open for its viewer.
  claim every viewer: Name {
    every id: Text {
      if (old state).is_session_of(viewer, id) and not state.is_session_of(viewer, id) {
        (request is :close(close) and close.session == id)
          or (request is :open(open) and open.viewer == viewer)
      }
    }
  }

  // Only a page fills positions, so none gets around the blend's rules or misses a hide.
  claim every id: Text {
    every position: Int {
      if state.has_position(id, position) and not (old state).has_position(id, position) {
        request is :page(get) and get.session == id
      }
    }
  }

  // Only its own refresh or unhide changes what a session has pinned, and only a refresh its
  // counts.
  claim every id: Text {
    if (old state).plan_of(id) is some(was) and state.plan_of(id) is some(now) and now != was {
      (request is :refresh(refresh) and refresh.session == id)
        or (request is :unhide(unhide) and unhide.session == id and now.forfeits == was.forfeits)
    }
  }

  // A creator is hidden only if the client asked, so nothing else lets an episode be skipped.
  claim every id: Text {
    every creator: Name {
      if state.is_hidden(id, creator) and not (old state).is_hidden(id, creator) {
        request is :hide(hide) and hide.session == id and hide.creator == creator
      }
    }
  }

  // While a session lasts, nothing undoes a hide but an unhide of that creator in that session.
  claim every viewer: Name {
    every id: Text {
      every creator: Name {
        if state.is_session_of(viewer, id) and (old state).is_hidden(id, creator) {
          state.is_hidden(id, creator)
            or (request is :unhide(unhide) and unhide.session == id and unhide.creator == creator)
        }
      }
    }
  }

  match request {
    :put_list(put) => state.put_list(put.list, put.videos)
    :remove_list(remove) => state.remove_list(remove.list)
    :open(open) => {
      session = tx.new_id()
      state.open(session, open.viewer, open.sources, open.rules, tx.now)
      return :opened(Opened { session })
    }
    :page(get) => return :page(state.page(get.session, get.cursor, get.size))
    :refresh(refresh) => return :refreshed(state.refresh(refresh.session))
    :hide(hide) => state.hide(hide.session, hide.creator)
    :unhide(unhide) => state.unhide(unhide.session, unhide.creator)
    :commit(commit) => state.commit(commit.session, commit.videos)
    :close(close) => state.close(close.session)
  }

  :ok
}

pub fn send_goodbye(socket: net.Conn, reason: listener.EndReason) {
  problem = match reason {
    :full => Problem { code: :try_later, message: "there are too many connections" }
    :too_long => Problem { code: :too_long, message: "the line is too long" }
    :draining | :idle | :stopped(_) | :closed | :aborted => return
  }

  _ = Net.write(socket, Reply.error(problem).line())
}
