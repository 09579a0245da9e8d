import ./plan { Source }
import ./samples

// Has a list "all", and a session "s" on it for the viewer "ann".
fn with_session(videos: Str) -> State {
  var state = State {}
  state.put_list("all", samples.ranking(videos))
  state.open_on_all("s", "ann")
  state
}

fn State.open_on_all(edit self, id: Str, viewer: Name, now: Moment = Moment.epoch()) {
  @open(id, viewer, [Source { list: "all", share: 1 }], [], now)
}

// A hidden position is "-".
fn State.ids(edit self, id: Str, cursor: Size, size: PageSize) -> Text {
  @page(id, cursor, size).items.map(item => item.video?.id else "-").join(" ")
}

test "a cursor can go back to any served position, and not beyond them" {
  var state = with_session("a1 b1 c1 d1")
  expect state.ids("s", 0, 2) == "a1 b1"
  expect state.page("s", 3, 1) fails Problem { code: :bad_cursor, .. }
  expect state.ids("s", 1, 2) == "b1 c1"
  expect state.ids("s", 0, 1) == "a1"
  expect state.ids("s", 3, 5) == "d1"
  expect state.page("t", 0, 1) fails Problem { code: :unknown_session, .. }
}

test "only a short page says that the feed has ended" {
  var state = with_session("a1 b1")
  expect state.page("s", 0, 2) is Page { next: 2, end: none, .. }
  expect state.page("s", 2, 2) == Page { items: [], next: 2, end: :exhausted }
  expect state.page("s", 1, 2) is Page { next: 2, end: some(:exhausted), .. }
  expect state.page("s", 0, 2) is Page { next: 2, end: none, .. }
}

test "a session keeps the lists that it was opened with" {
  var state = with_session("a1 b1")
  state.put_list("all", samples.ranking("c1"))
  state.open_on_all("t", "ann")
  state.remove_list("all")
  expect state.ids("s", 0, 9) == "a1 b1"
  expect state.ids("t", 0, 9) == "c1"
  expect state.open_on_all("u", "ann") fails Problem { code: :unknown_list, .. }
}

test "the store refuses to change or remove a served position" {
  var before = with_session("a1 b1")
  expect before.ids("s", 0, 1) == "a1"

  var after = copy before, tx = saved_state.fake_tx("", Moment.epoch())
  if each(true, false) {
    after.served.remove(("s", 0))
  } else {
    expect after.served.update(("s", 0), entry => { entry.video.id = "b1" })
  }

  saved_state.run_rules(before, after, edit tx)
  expect tx.broken_rule is not none
}

test "a hidden creator gets no new positions, and their old ones come back empty" {
  var state = with_session("a1 b1 a2 c1 a3 d1")
  expect state.ids("s", 0, 3) == "a1 b1 a2"
  for creator in ["a", "a", "nobody"] { state.hide("s", creator) }

  expect state.ids("s", 0, 9) == "- b1 - c1 d1"
  expect state.page("s", 5, 1).end == :exhausted
  expect state.session("s").hidden == Set.of<Name>(["a"])
}

test "a hide is for one session" {
  var state = with_session("a1 b1")
  state.hide("s", "a")
  state.open_on_all("t", "ann")
  expect state.ids("t", 0, 9) == "a1 b1"
  expect state.hide("u", "a") fails Problem { code: :unknown_session, .. }
}

test "hiding an episode's creator doesn't skip ahead to the later episodes" {
  var state = with_session("a1/s1 b2/s2 c1")
  state.hide("s", "a")
  expect state.ids("s", 0, 9) == "c1"
  expect state.page("s", 1, 1).end == :exhausted
}

test "a viewer's later sessions skip what was committed, and not what was only served" {
  var state = with_session("a1 b1 c1 d1")
  state.open_on_all("earlier", "ann")
  expect state.ids("s", 0, 3) == "a1 b1 c1"
  state.commit("s", ["c1", "a1", "a1"])
  state.commit("s", ["a1"])
  state.open_on_all("later", "ann")
  state.open_on_all("other", "bo")

  expect state.ids("later", 0, 9) == "b1 d1"
  for id in ["s", "earlier", "other"] { expect state.ids(id, 0, 9) == "a1 b1 c1 d1" }
}

test "a commit that names an unserved video records nothing" {
  var state = with_session("a1 b1")
  expect state.ids("s", 0, 1) == "a1"
  expect state.commit("s", ["a1", "b1"]) fails Problem { code: :not_served, .. }
  state.open_on_all("t", "ann")
  expect state.ids("t", 0, 9) == "a1 b1"
}

test "a committed episode doesn't hold back the next one" {
  var state = with_session("a3/s3 a2/s2 a1/s1")
  expect state.ids("s", 0, 1) == "a1"
  state.commit("s", ["a1"])
  state.open_on_all("t", "ann")
  expect state.ids("t", 0, 9) == "a2 a3"
}

test "the store refuses to forget a commit" {
  var before = with_session("a1")
  expect before.ids("s", 0, 1) == "a1"
  before.commit("s", ["a1"])

  var after = copy before, tx = saved_state.fake_tx("", Moment.epoch())
  after.seen.remove(("ann", "a1"))
  saved_state.run_rules(before, after, edit tx)
  expect tx.broken_rule is not none
}

test "closing a session removes its rows, and keeps its commits and the other sessions" {
  var state = with_session("a1 b1")
  state.open_on_all("s2", "ann")
  for id in ["s", "s2"] { expect state.ids(id, 0, 2) == "a1 b1" }

  state.commit("s", ["a1"])
  for _ in 0..2 { state.close("s") }

  expect state.page("s", 0, 1) fails Problem { code: :unknown_session, .. }
  expect state.plans.all().keys() == ["s2"]
  expect state.served.all().keys() == [("s2", 0), ("s2", 1)]
  expect state.seen.has(("ann", "a1"))
}

test "a viewer's 101st session closes their oldest, and nobody else's" {
  var state = with_session("a1")
  state.open_on_all("bo's", "bo")
  for n in 1..100 { state.open_on_all("{n}", "ann", Moment.from_seconds(n)) }

  expect state.sessions.has("s")
  state.open_on_all("100", "ann", Moment.from_seconds(100))
  expect not state.sessions.has("s") and state.sessions.size() == 101
}
