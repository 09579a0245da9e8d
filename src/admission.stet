// What a full State refuses, which leaves room for the open sessions to go on.
import server/saved_state { Tx }
import ./dispatch
import ./memory { Room }
import ./problem { Problem, memory_is_short }
import ./protocol { Reply, Request }
import ./state { State }

// This is part of the change, so that requests which arrive together can't all take the same room.
// If it refuses, the draft of the State is discarded.
pub fn apply_if_room(room: Room, edit state: State, edit tx: Tx, request: Request) -> Reply
    fails Problem {
  // These are refused before they run, since building a list or a plan would itself take the memory
  // that's short. So their try_later comes ahead of any other refusal.
  is_full = state.memory_bytes() >= room.shared
  if is_full and request is :put_list(_) | :open(_) | :refresh(_) { fail memory_is_short }

  // A hide is judged afterwards, since only running it shows whether it adds anything. One that's
  // repeated still succeeds, and one that's refused for another reason keeps that reason.
  hides_allowed = max(state.hides_bytes(), room.hides)
  reply = dispatch.apply(edit state, edit tx, request)
  if is_full and state.hides_bytes() > hides_allowed { fail memory_is_short }
  reply
}
