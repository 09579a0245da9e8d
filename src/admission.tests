import ./samples
import ./state { with_session }

// A full State has no room left to share, and here hides have room for one.
const full = Room { shared: 0, hides: 128 }

const spare = Room { shared: 1 << 20, hides: 0 }

const videos = "a1 b1/s1 c2/s2"

const session = `"session":"s"`

// Returns the code that the request is refused with, if it is. `fields` follow its op.
fn State.refusal(edit self, room: Room, op: Str, fields: Str) -> problem.Code? {
  var draft = copy self, tx = saved_state.fake_tx("", Moment.epoch())
  request = protocol.parse(`{"op":"` + op + `",` + fields + `}`)
  _ = apply_if_room(room, edit draft, edit tx, request) catch refused { return refused.code }
  self = draft
  none
}

test "a full State takes no more videos, and one that isn't full does" {
  (op, fields) = each(
    ("put_list", `"list":"new","videos":[]`),
    ("open", `"viewer":"bo","sources":[{"list":"all","share":1}]`),
    ("refresh", session),
  )
  var state = with_session(videos)
  _ = state.page("s", 0, 1)
  expect state.refusal(Room { ..full, shared: state.memory_bytes() }, op, fields) == :try_later
  expect state.refusal(Room { ..full, shared: state.memory_bytes() + 1 }, op, fields) is none
}

test "in a full State, a hide is refused only if it's new and hides have used their own room" {
  var state = with_session(videos)
  _ = state.page("s", 0, 1)
  expect state.refusal(full, "hide", session + `,"creator":"a"`) is none
  expect state.refusal(full, "hide", session + `,"creator":"b"`) == :try_later
  expect state.refusal(spare, "hide", session + `,"creator":"b"`) is none
  expect state.refusal(full, "hide", session + `,"creator":"b"`) is none
  expect state.refusal(full, "hide", `"session":"t","creator":"c"`) == :unknown_session
}

test "the other requests need no room, and add nothing" {
  var state = with_session(videos)
  _ = state.page("s", 0, 1)
  for creator in ["b", "x", "y"] { state.hide("s", creator) }

  _ = state.page("s", 1, 1)
  (op, fields) = each(
    ("page", session + `,"cursor":0,"size":9`),
    ("commit", session + `,"videos":["a1"]`),
    ("unhide", session + `,"creator":"b"`),
    ("close", session),
    ("remove_list", `"list":"all"`),
  )
  before = state.memory_bytes()
  expect state.refusal(Room { shared: 0, hides: 0 }, op, fields) is none
  expect state.memory_bytes() <= before
}

test "videos count in a list and again in a session, and all of the room comes back" {
  var state = with_session(videos)
  _ = state.page("s", 0, 1)
  before = state.memory_bytes()
  state.put_list("all", samples.ranking(List.filled_by(100, n => "v{n}").join(" ")))
  with_list = state.memory_bytes()
  _ = state.refresh("s")
  expect before + 10_000 < with_list and with_list + 10_000 < state.memory_bytes()

  state.hide("s", "b")
  state.close("s")
  state.remove_list("all")
  expect state.memory_bytes() == 0
}
