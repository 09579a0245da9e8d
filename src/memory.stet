// The whole memory budget: what each thing is reckoned to take, how the limit is shared out, and
// where requests wait for their part. README.md gives the same figures under Memory.
//
// The runtime stops any large request once three quarters of the limit is in use. So the State gets
// less than half. The rest is for the store's caches, which grow as sessions are read, and for the
// requests themselves, so that an open session's requests always have room to run.
import runtime
import serving { Split }
import server/slots
import ./plan { Candidate }
import ./protocol { max_line_bytes }
import ./video { Video }

// ## What the State is reckoned to take

const video_overhead_bytes = 128  // apart from its names
const list_overhead_bytes = 200   // apart from its videos
const session_overhead_bytes = 500
pub const hide_bytes = 128

// No session counts as less. A small one then needs no index entry, which would add a tenth to it.
pub const least_session_bytes = 3_000

fn video_bytes(video: Video) -> Size {
  video_overhead_bytes
    + video.id.size
    + video.creator.size
    + (video.topic?.size else 0)
    + (video.episode?.series.size else 0)
}

pub fn list_bytes(videos: [Video]) -> Int { list_overhead_bytes + videos.sum(video_bytes) }

pub fn session_bytes(pinned: [Candidate]) -> Int {
  session_overhead_bytes + pinned.sum(each => video_bytes(each.video))
}

// ## What connections and requests are reckoned to take

// The listener lets connections have half of the limit, so this allows 8 for each MB. They all fit,
// even if each has a request waiting.
pub const connection_bytes = 64 << 10

// The runtime stops a connection that holds more than this.
pub const max_connection_bytes = 16 * max_line_bytes

// A line of up to this is read without asking for memory. The commit of a whole page fits.
pub const short_line_bytes = 8 << 10

// Reading a line takes a buffer that may have doubled, and then a copy.
const read_bytes_per_line_byte = 3

// What a request holds while it waits for the store and the disk.
const parsed_bytes_per_line_byte = 12
const page_reply_bytes = 256 << 10
const session_rows_bytes = 8 << 20

// The most that a change needs while it runs, which the store lets only one do at a time. The
// largest are a close of the longest session, and a commit of all that it has served.
const largest_change_bytes = 40 << 20

// ## What there is

// Only a test has no limit.
fn limit() -> Int { runtime.read(:memory_limit) else (1 << 50) }

// What outlasts a request, which is mostly the State and the store's caches.
fn long_lived() -> Int { runtime.read(:memory_long_lived) else 0 }

// The runtime's figure is a sample, so it may be behind the other.
fn in_use() -> Int { max(runtime.read(:memory) else 0, long_lived()) }

// ## How the limit is shared out

table Portion      | parts: Int | out_of: Int {
  state            | 1          | 2   // Lists, sessions and hides get half, less the margin.
  state_and_caches | 3          | 5   // Caches and connections may add a tenth to that half.
  hides            | 1          | 50  // Hides can take 2%, even in a full State.
}

fn Portion.bytes(self) -> Int { limit() / @out_of * @parts }

// With this held back, even a small limit leaves room for a large request.
const margin_bytes = 22 << 20

// Both are in bytes, as `State.memory_bytes` counts them.
pub data Room {
  shared: Int,  // Once the State is this large, it's full.
  hides: Int,   // Hides may take this much, even if it's full.
}

// The State's own size decides, since memory in use would look too low after a restart, while the
// caches are empty. But that size is an estimate, and the caches may be large, so both are tested.
pub fn room(state_bytes: Int) -> Room {
  left_for_state = Portion.state.bytes() - margin_bytes - min(state_bytes, long_lived())
  left_with_caches = Portion.state_and_caches.bytes() - margin_bytes - long_lived()
  Room { shared: state_bytes + min(left_for_state, left_with_caches), hides: Portion.hides.bytes() }
}

// ## Taking turns

// Where a request may wait for memory, in the order that it comes to them. It keeps each turn until
// it has its reply.
pub type Stage =
  | long_line        // A line that isn't short is read, while memory isn't ample.
  | request(Size)    // Any line, of this many bytes, is parsed and carried out.
  | session_rewrite  // A request that may replace a session's plan or hides is saved.

// What's spare is cut into a part for each stage, and one more, since the State may grow while
// requests wait.
const spare_parts = 4

// Once this much is in use, which is three quarters of the limit, the runtime stops large requests.
fn large_request_ceiling() -> Int { Split.large.of(limit()) }

// Past that ceiling, it lets a task have only an eighth of what's left below Split.calls.
fn small_request_bytes() -> Int { (Split.calls.of(limit()) - in_use()) / 8 }

// How much the requests at one stage may hold between them.
fn stage_allowance() -> Size {
  spare = max(large_request_ceiling() - largest_change_bytes - long_lived(), 0)
  spare / spare_parts
}

// Whether the connections hold so little that they can all go on reading.
pub fn is_ample() -> Bool { in_use() - long_lived() < stage_allowance() }

// Whether a connection could read a line this long now, without the runtime stopping it.
pub fn can_read(line_bytes: Size) -> Bool {
  bytes = read_bytes_per_line_byte * line_bytes
  in_use() + bytes < large_request_ceiling() or bytes < small_request_bytes()
}

// Runs `f` when its turn comes. Returns none, without running it, if the server is stopping.
pub fn in_turn<R, E>(stage: Stage, f: fn() -> R fails E) -> R? fails E {
  (queue, bytes) = match stage {
    // A line's size isn't known until it has been read, so these go one at a time.
    :long_line => return slots.run_when_free("long lines", () => 1, forever, f)
    :request(line_bytes) => ("requests", page_reply_bytes + parsed_bytes_per_line_byte * line_bytes)
    :session_rewrite => ("sessions", session_rows_bytes)
  }

  // Its turn comes once it fits beside the others at its stage, or it's alone there. A call that's
  // larger than the slots' maximum would run alone too, but is slow to get its turn.
  slots.run_when_free_by_size(queue, bytes, max(stage_allowance(), bytes), forever, f)
}
