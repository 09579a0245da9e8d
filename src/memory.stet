// Shares out the memory limit, so that an open session's requests always have room to run.
//
// The runtime stops any large request once three quarters of the limit is in use. So lists and
// sessions get less than half. The rest is for the store's caches, which grow as sessions are read,
// and for the requests themselves.
import runtime

// With this held back, even a small limit leaves room for a large request.
const margin = 22 << 20

// Only a test has no limit.
fn limit() -> Int { runtime.read(:memory_limit) else (1 << 50) }

// What outlasts a request, which is mostly the State and the store's caches.
fn long_lived() -> Int { runtime.read(:memory_long_lived) else 0 }

// Both are in bytes, as `State.memory_size` counts them.
pub data Room {
  shared: Int,  // Once the State is this large, it's full.
  hides: Int,   // Hides may take this much, even if it's full.
}

// The State's own size decides, since memory in use would look too low after a restart, while the
// caches are empty. But that size is an estimate, and the caches may be large, so both are tested.
pub fn room(state_size: Int) -> Room {
  left_for_state = limit() / 2 - margin - min(state_size, long_lived())
  left_with_caches = limit() / 5 * 3 - margin - long_lived()
  Room { shared: state_size + min(left_for_state, left_with_caches), hides: limit() / 50 }
}
