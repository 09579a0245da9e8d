// Shares out the memory limit, so that an open session's requests always have room to run.
//
// The runtime stops any large request once three quarters of the limit is in use. So lists and
// sessions get less than half. The rest is for the store's caches, which grow as sessions are read,
// and for the requests themselves.
import runtime
import serving { Split }
import server/slots

// With this held back, even a small limit leaves room for a large request.
const margin = 22 << 20

// The most that a change needs while it runs, which the store lets only one do at a time. The
// largest are a close of the longest session, and a commit of all that it has served.
const largest_change_bytes = 40 << 20

// About how much memory a request holds while it waits for the store and the disk.
const page_reply_bytes = 256 << 10
const parsed_size_per_byte = 12
const session_rows_bytes = 8 << 20

// Only a test has no limit.
fn limit() -> Int { runtime.read(:memory_limit) else (1 << 50) }

// What outlasts a request, which is mostly the State and the store's caches.
fn long_lived() -> Int { runtime.read(:memory_long_lived) else 0 }

// The runtime's figure is a sample, so it may be behind the other.
fn in_use() -> Int { max(runtime.read(:memory) else 0, long_lived()) }

// Both are in bytes, as `State.memory_bytes` counts them.
pub data Room {
  shared: Int,  // Once the State is this large, it's full.
  hides: Int,   // Hides may take this much, even if it's full.
}

// The State's own size decides, since memory in use would look too low after a restart, while the
// caches are empty. But that size is an estimate, and the caches may be large, so both are tested.
pub fn room(state_bytes: Int) -> Room {
  left_for_state = limit() / 2 - margin - min(state_bytes, long_lived())
  left_with_caches = limit() / 5 * 3 - margin - long_lived()
  Room { shared: state_bytes + min(left_for_state, left_with_caches), hides: limit() / 50 }
}

// How much the requests at one stage may hold between them. It's a small part of what's spare,
// since there are three stages, and the State may grow while they wait.
fn allowance() -> Size {
  max(Split.large.of(limit()) - largest_change_bytes - long_lived(), 0) / 4
}

// Whether the connections hold so little that they can all go on reading.
pub fn is_ample() -> Bool { in_use() - long_lived() < allowance() }

// Whether a connection could take this much now, without the runtime stopping it.
pub fn can_take(bytes: Size) -> Bool {
  in_use() + bytes < Split.large.of(limit()) or bytes < (Split.calls.of(limit()) - in_use()) / 8
}

// Where a request may wait for memory, in the order that it comes to them. It keeps each turn until
// it has its reply.
pub type Stage =
  | long_line        // A line that isn't short is read, while memory isn't ample.
  | request(Size)    // Any line, of this many bytes, is parsed and carried out.
  | session_rewrite  // A request that may replace a session's plan or hides is saved.

// Runs `f` when its turn comes. Returns none, without running it, if the server is stopping.
pub fn in_turn<R, E>(stage: Stage, f: fn() -> R fails E) -> R? fails E {
  (queue, bytes) = match stage {
    // A line's size isn't known until it has been read, so these go one at a time.
    :long_line => return slots.run_when_free("long lines", () => 1, forever, f)
    :request(line_bytes) => ("requests", page_reply_bytes + parsed_size_per_byte * line_bytes)
    :session_rewrite => ("sessions", session_rows_bytes)
  }

  // Its turn comes once it fits beside the others at its stage, or it's alone there. A call that's
  // larger than the slots' maximum would run alone too, but is slow to get its turn.
  slots.run_when_free_by_size(queue, bytes, max(allowance(), bytes), forever, f)
}
