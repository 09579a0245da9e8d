// Takes one line to its reply, which comes only once its change is safely on disk. The line is
// parsed, waits for any turn at memory that it needs, and then runs in a change of the store.
import error
import tasks
import server/listener
import server/rules
import ./admission
import ./memory
import ./problem { Problem, may_be_saved, memory_is_short }
import ./protocol { Reply, Request }
import ./state { database }

// The request runs apart from its connection, which can then reply even if memory runs out.
pub fn to_line(line: [u8]) -> Reply {
  memory.in_turn(:request(line.size), () => {
    tasks.isolated(() => {
      save_in_turn(protocol.parse(line)) catch problem { Reply.error(problem) }
    }) catch tasks.StopReport(stop) {
      if stop.reason is not :memory { fail listener.EndReason.aborted }
      Reply.error(if stop.had_side_effect { may_be_saved } else { memory_is_short })
    }
  }) else Reply.error(memory_is_short)
}

fn save_in_turn(request: Request) -> Reply fails Problem {
  if not may_rewrite_session(request) { return save(request) }
  memory.in_turn(:session_rewrite, () => save(request)) else fail memory_is_short
}

// Whether it may replace a whole plan or all of a session's hides, however short its line is.
fn may_rewrite_session(request: Request) -> Bool {
  match request {
    :open(_) | :refresh(_) | :hide(_) | :unhide(_) | :close(_) => true
    :put_list(_) | :remove_list(_) | :page(_) | :commit(_) => false
  }
}

// Runs the request as one change of the store, and waits for the disk.
fn save(request: Request) -> Reply fails Problem {
  room = memory.room(database.state().memory_bytes())
  database.change(
    rules.no_caller(),
    (state, tx) => admission.apply_if_room(room, edit state, edit tx, request),
  ) catch error.Error(e) {
    Log.line("can't save a change: {e}")
    if e.had_no_effect() {
      fail Problem { code: :try_later, message: "nothing was changed" }
    }

    fail may_be_saved
  }
}
