// These tests call the State's methods directly. The helpers come first, and then the tests, by
// subject.
import ./fairness { Blocked, Ending }
import ./plan { Share, Source }
import ./samples { gap }

// ## Helpers

// Has a list "all", and a session "s" on it for the viewer "ann".
pub fn with_session(videos: Str, rules: Rules = []) -> State {
  var state = State {}
  state.put_list("all", samples.ranking(videos))
  state.open_on_all("s", "ann", rules)
  state
}

// Has a session "s" on the lists x and y, each of which is given as its share and its videos.
fn with_two_lists(x: (Share, Str), y: (Share, Str)) -> State {
  var state = State {}
  state.put_list("x", samples.ranking(x.1))
  state.put_list("y", samples.ranking(y.1))
  sources = [Source { list: "x", share: x.0 }, Source { list: "y", share: y.0 }]
  state.open("s", "ann", sources, [], Moment.epoch())
  state
}

fn State.open_on_all(edit self, id: Str, viewer: Name, rules: Rules = []) {
  @open(id, viewer, [Source { list: "all", share: 1 }], rules, Moment.epoch())
}

// A hidden position is "-".
fn ids_in(page: Page) -> Text { page.items.map(item => item.video?.id else "-").join(" ") }

fn State.ids(edit self, id: Str, cursor: Size, size: PageSize) -> Text {
  ids_in(@page(id, cursor, size))
}

// Asks the session "s" for a page of 10, and returns its ids, its next cursor and its end.
fn State.read_from(edit self, cursor: Size) -> (Text, Size, Ending?) {
  page = @page("s", cursor, 10)
  (ids_in(page), page.next, page.end)
}

// Replaces the list "all", refreshes the session "s", and returns its position and what's left.
fn State.refresh_with(edit self, videos: Str) -> (Size, Size) {
  @put_list("all", samples.ranking(videos))
  Refreshed { position, left } = @refresh("s")
  (position, left)
}

// Returns the name of the store's rule that the change breaks.
fn State.refusal_of(self, change: fn(edit State)) -> Text? {
  var after = copy self, tx = saved_state.fake_tx("", Moment.epoch())
  change(edit after)
  saved_state.run_rules(self, after, edit tx)
  (tx.broken_rule?.text()).map(line => copy Str(line))
}

pub fn row_counts(state: State) -> List<Size> {
  [state.sessions.size(), state.plans.size(), state.served.size(), state.seen.size()]
}

// ## Opening and closing

test "a session keeps the lists that it was opened with" {
  var state = with_session("a1 b1")
  state.put_list("all", samples.ranking("c1"))
  state.open_on_all("t", "ann")
  state.remove_list("all")
  expect state.ids("s", 0, 9) == "a1 b1"
  expect state.ids("t", 0, 9) == "c1"
  expect state.open_on_all("u", "ann") fails Problem { code: :unknown_list, .. }
}

test "closing a session removes its rows, and keeps its commits and the other sessions" {
  var state = with_session("a1 b1")
  state.open_on_all("s2", "ann")
  for id in ["s", "s2"] { expect state.ids(id, 0, 2) == "a1 b1" }

  state.commit("s", ["a1"])
  for _ in 0..2 { state.close("s") }

  expect state.page("s", 0, 1) fails Problem { code: :unknown_session, .. }
  expect state.plans.all().keys() == ["s2"]
  expect state.served.all().keys() == [("s2", 0), ("s2", 1)]
  expect state.seen.has(("ann", "a1"))
}

test "a viewer's 101st session closes their oldest, and nobody else's" {
  var state = with_session("a1")
  state.open_on_all("bo's", "bo")
  for n in 1..100 { state.open_on_all("s{n.zero_pad(3)}", "ann") }

  expect state.sessions.has("s")
  state.open_on_all("s100", "ann")
  expect not state.sessions.has("s") and state.sessions.size() == 101
}

// ## Pages

test "a cursor can go back to any served position, and not beyond them" {
  var state = with_session("a1 b1 c1 d1")
  expect state.ids("s", 0, 2) == "a1 b1"
  expect state.page("s", 3, 1) fails Problem { code: :bad_cursor, .. }
  expect state.ids("s", 1, 2) == "b1 c1"
  expect state.ids("s", 0, 1) == "a1"
  expect state.ids("s", 3, 5) == "d1"
  expect state.page("t", 0, 1) fails Problem { code: :unknown_session, .. }
}

test "only a short page says that the feed has ended" {
  var state = with_session("a1 b1")
  expect state.page("s", 0, 2) is Page { next: 2, end: none, .. }
  expect state.page("s", 2, 2) == Page { items: [], next: 2, end: :exhausted }
  expect state.page("s", 1, 2) is Page { next: 2, end: some(:exhausted), .. }
  expect state.page("s", 0, 2) is Page { next: 2, end: none, .. }
}

// ## Commits

test "a viewer's later sessions skip what was committed, and not what was only served" {
  var state = with_session("a1 b1 c1 d1")
  state.open_on_all("earlier", "ann")
  expect state.ids("s", 0, 3) == "a1 b1 c1"
  state.commit("s", ["c1", "a1", "a1"])
  state.commit("s", ["a1"])
  state.open_on_all("later", "ann")
  state.open_on_all("other", "bo")

  expect state.ids("later", 0, 9) == "b1 d1"
  for id in ["s", "earlier", "other"] { expect state.ids(id, 0, 9) == "a1 b1 c1 d1" }
}

test "a commit that names an unserved video records nothing" {
  var state = with_session("a1 b1")
  expect state.ids("s", 0, 1) == "a1"
  expect state.commit("s", ["a1", "b1"]) fails Problem { code: :not_served, .. }
  state.open_on_all("t", "ann")
  expect state.ids("t", 0, 9) == "a1 b1"
}

test "a committed episode doesn't hold back the next one" {
  var state = with_session("a3/s3 a2/s2 a1/s1")
  expect state.ids("s", 0, 1) == "a1"
  state.commit("s", ["a1"])
  state.open_on_all("t", "ann")
  expect state.ids("t", 0, 9) == "a2 a3"
}

// ## Hiding

test "a hidden creator gets no new positions, and their old ones come back empty" {
  var state = with_session("a1 b1 a2 c1 a3 d1")
  expect state.ids("s", 0, 3) == "a1 b1 a2"
  for creator in ["a", "a", "nobody"] { state.hide("s", creator) }

  expect state.ids("s", 0, 9) == "- b1 - c1 d1"
  expect state.page("s", 5, 1).end == :exhausted
  expect state.session("s").hidden == Set.of<Name>(["a", "nobody"])
}

test "a hide is for one session" {
  var state = with_session("a1 b1")
  state.hide("s", "a")
  state.open_on_all("t", "ann")
  expect state.ids("t", 0, 9) == "a1 b1"
  expect state.hide("u", "a") fails Problem { code: :unknown_session, .. }
}

test "a session may hide 16,000 creators, and can then only repeat a hide" {
  var state = with_session("a1 b1 c1")
  expect state.sessions.update("s", session => {
    for n in 1..16_000 { session.hidden.add("creator{n}") }
  })

  state.hide("s", "a")
  for creator in ["b", "nobody"] {
    expect state.hide("s", creator) fails Problem { code: :session_full, .. }
  }

  for creator in ["a", "creator1"] { state.hide("s", creator) }

  expect state.ids("s", 0, 9) == "b1 c1"
}

// ## Hiding an episode's creator

test "a hidden creator's episode doesn't hold back the later ones" {
  var state = with_session("a1/s1 b2/s2 c1")
  state.hide("s", "a")
  expect state.ids("s", 0, 9) == "b2 c1"
  expect state.page("s", 2, 1).end == :exhausted
}

test "a series goes on when the creator of a copy of its served episode is hidden" {
  var state = with_session("a1/s1 b1/s1 a2/s2 a3/s3")
  expect state.ids("s", 0, 1) == "a1"
  state.hide("s", "b")
  expect state.read_from(1) == ("a2 a3", 3, :exhausted)
}

test "the episodes on both sides of a hidden one stay in order" {
  var state = with_session("a4/s4 c3/s3 b2/s2 a1/s1")
  state.hide("s", "b")
  expect state.read_from(0) == ("a1 c3 a4", 3, :exhausted)
}

test "a required rule still holds back an episode that a hide frees, and is named" {
  var state = with_session("a1/s1 b2/s2 a3/s3", [gap])
  state.hide("s", "b")
  expect state.read_from(0) == ("a1", 1, :blocked(Blocked { rules: ["gap"] }))
}

test "an optional rule is relaxed for an episode that a hide frees" {
  var state = with_session("a1/s1 b2/s2 a3/s3", [samples.optional(gap)])
  state.hide("s", "b")
  page = state.page("s", 0, 10)
  expect ids_in(page) == "a1 a3" and page.next == 2 and page.end == :exhausted
  expect page.items[0].relaxed.is_empty() and page.items[1].relaxed == ["gap"]
}

test "an episode that a hide frees keeps its rank, and moves no served video" {
  var state = with_session("a2/s2 c0 c9 b1/s1")
  expect state.ids("s", 0, 1) == "c0"
  state.hide("s", "b")
  expect state.read_from(0) == ("c0 a2 c9", 3, :exhausted)
}

test "an episode still waits for every earlier copy whose creator isn't hidden" {
  var state = with_session("a1/s1 a2/s2 b1/s1 c0")
  state.hide("s", "c")
  expect state.read_from(0) == ("a1 b1 a2", 3, :exhausted)
}

// ## Unhiding

test "one unhide undoes a repeated hide, and unhiding anyone who isn't hidden changes nothing" {
  var state = with_session("a1 b1 a2")
  for _ in 0..2 { state.hide("s", "a") }

  for creator in ["a", "a", "c"] {
    state.unhide("s", creator)
    expect state.read_from(0) == ("a1 b1 a2", 3, :exhausted)
  }
}

test "an unhide shows served videos as they were, and leaves the other hides" {
  var state = with_session("b1 a1/s1 a2/s2", [samples.optional(gap)])
  served = state.page("s", 0, 10).items
  expect served[2].relaxed == ["gap"]
  for creator in ["a", "b"] { state.hide("s", creator) }

  if each(true, false) { expect state.refresh_with("a2:news") == (3, 0) }
  state.unhide("s", "a")
  expect state.ids("s", 0, 10) == "- a1 a2"
  expect state.page("s", 1, 10).items == served[1..]
}

test "a blocked feed goes on after an unhide" {
  var state = with_session("a1 a2 b1", [gap])
  state.hide("s", "b")
  expect state.read_from(0) == ("a1", 1, :blocked(Blocked { rules: ["gap"] }))
  state.unhide("s", "b")
  expect state.read_from(1) == ("b1 a2", 3, :exhausted)
}

test "an exhausted feed is blocked if what an unhide brings back doesn't fit" {
  var state = with_session("a1 a2", [gap])
  expect state.ids("s", 0, 1) == "a1"
  state.hide("s", "a")
  expect state.read_from(1) == ("", 1, :exhausted)
  state.unhide("s", "a")
  expect state.read_from(1) == ("", 1, :blocked(Blocked { rules: ["gap"] }))
}

test "an unhide brings back what a refresh pinned, takes in no new list, and can be undone" {
  var state = with_session("b1")
  for creator in ["a", "c"] { state.hide("s", creator) }

  expect state.refresh_with("a1 c1 b1") == (0, 1)
  state.put_list("all", samples.ranking("a2 c2"))
  state.unhide("s", "a")
  expect state.read_from(0) == ("a1 b1", 2, :exhausted)
  expect state.refresh("s") == Refreshed { position: 2, left: 1 }
  state.hide("s", "a")
  expect state.read_from(0) == ("- b1", 2, :exhausted)
}

test "a list that waited for an unhide catches up" {
  var state = with_two_lists((1, "a1 a2 a3 a4"), (1, "b1 b2"))
  state.hide("s", "b")
  expect state.ids("s", 0, 3) == "a1 a2 a3"
  state.unhide("s", "b")
  expect state.read_from(3) == ("b1 b2 a4", 6, :exhausted)
}

test "a session with 16,000 hides can unhide, which makes room for one more" {
  var state = with_session("a1 b1 c1")
  expect state.sessions.update("s", session => {
    for n in 1..16_000 { session.hidden.add("creator{n}") }
  })

  state.hide("s", "a")
  for creator in ["nobody", "a"] { state.unhide("s", creator) }

  state.hide("s", "b")
  expect state.hide("s", "a") fails Problem { code: :session_full, .. }
  expect state.ids("s", 0, 9) == "a1 c1"
}

test "an unhide doesn't take a series backwards, and nothing waits for the passed episode" {
  var state = with_session("a1/s1 b2/s2 c4/s4 a3/s3 a2/s2 a9/t1")
  state.hide("s", "a")
  expect state.ids("s", 0, 1) == "b2"
  state.unhide("s", "a")
  expect state.read_from(1) == ("a2 a3 c4 a9", 5, :exhausted)

  state.open_on_all("later", "ann")
  expect state.ids("later", 0, 1) == "a1"
}

test "a passed episode stays out even if the one that passed it is hidden" {
  var state = with_session("a1/s1 b1/s1 c2/s2")
  for creator in ["a", "b"] { state.hide("s", creator) }

  expect state.ids("s", 0, 1) == "c2"
  state.hide("s", "c")
  for creator in ["a", "b"] {
    state.unhide("s", creator)
    expect state.read_from(0) == ("-", 1, :exhausted)
  }
}

test "a hide that's undone before another position is filled leaves no trace" {
  var state = with_session("c3/s3 a2/s2 a1/s1 b1", [gap])
  expect state.ids("s", 0, 1) == "a1"
  state.hide("s", "a")
  expect state.ids("s", 0, 1) == "-"
  if each(true, false) {
    expect state.refresh("s") == Refreshed { position: 1, left: 2 }
  }

  state.unhide("s", "a")
  expect state.read_from(0) == ("a1 b1 a2 c3", 4, :exhausted)
}

// ## Refreshing

test "spacing reaches back across a refresh, and a blocked feed goes on only after one" {
  var state = with_session("a1 a2", [gap])
  blocked = Ending.blocked(Blocked { rules: ["gap"] })
  expect state.read_from(0) == ("a1", 1, blocked)
  state.put_list("all", samples.ranking("a2 a3 b1"))
  expect state.read_from(1) == ("", 1, blocked)
  expect state.refresh("s") == Refreshed { position: 1, left: 3 }
  expect state.read_from(1) == ("b1 a2", 3, blocked)
}

test "a served video keeps its description and its relaxed rules, and is counted as it was" {
  var state = with_session("a1 a2", [samples.optional(gap)])
  served = state.page("s", 0, 10).items
  expect served.map(item => item.relaxed.join(" ")) == ["", "gap"]

  var videos = samples.ranking("a2 a3 b1")
  videos[0].creator = "b"
  state.put_list("all", videos)
  expect state.refresh("s") == Refreshed { position: 2, left: 2 }
  expect state.read_from(0) == ("a1 a2 b1 a3", 4, :exhausted)

  items = state.page("s", 0, 10).items
  expect items[..2] == served and items[1].video?.creator == "a"
  expect items[2..].all(item => item.relaxed.is_empty())
}

test "a series never goes backwards, though an episode may have a served one's number" {
  var state = with_session("a2/s2 a3/s3")
  expect state.ids("s", 0, 1) == "a2"
  expect state.refresh_with("a5/s5 a1/s1 a4/s4 b2/s2") == (1, 3)
  expect state.read_from(1) == ("b2 a4 a5", 4, :exhausted)
  expect state.refresh_with("a3/s3") == (4, 0)
  expect state.read_from(4) == ("", 4, :exhausted)
}

test "a served episode rules out earlier ones of its own series, even once its creator is hidden" {
  var state = with_session("a2/s2")
  expect state.ids("s", 0, 1) == "a2"
  state.hide("s", "a")
  expect state.refresh_with("b1/s1 c1/t1") == (1, 1)
  expect state.read_from(1) == ("c1", 2, :exhausted)
}

test "a video's first description decides whether a refresh leaves it out" {
  var state = with_session("a2/s2")
  expect state.ids("s", 0, 1) == "a2"
  expect state.refresh_with("b1/s1 b1 c1 c1/s1") == (1, 1)
  expect state.read_from(1) == ("c1", 2, :exhausted)
}

test "a refresh leaves out what any session has committed, and a refused one changes nothing" {
  var state = State {}
  state.put_list("all", samples.ranking("a1 b1 c1"))
  state.open_on_all("first", "ann")
  expect state.ids("first", 0, 2) == "a1 b1"
  state.open_on_all("s", "ann")
  state.commit("first", ["a1"])

  state.remove_list("all")
  expect state.refresh("s") fails Problem { code: :unknown_list, .. }
  expect state.refresh_with("a1 b1 c1") == (0, 2)
  state.remove_list("all")
  expect state.refresh("s") fails Problem { code: :unknown_list, .. }
  expect state.read_from(0) == ("b1 c1", 2, :exhausted)
  state.close("s")
  expect state.refresh("s") fails Problem { code: :unknown_session, .. }
}

test "refreshing before every position leaves the shares as they would have been" {
  var state = with_two_lists((3, "a1 a2 a3 a4 a5 a6"), (1, "b1 b2"))
  for position, id in ["a1", "a2", "b1", "a3", "a4", "a5", "b2", "a6"] {
    expect state.refresh("s") == Refreshed { position, left: 8 - position }
    expect state.ids("s", position, 1) == id
  }
}

// a2 was due at 1.5, so y's count rises to 1,500. The position filled last, b1's, was due sooner.
test "a count is raised to the greatest due time, and no further by more refreshes" {
  var state = with_two_lists((1, "a1 a2/s1"), (1_000, "b1/s2"))
  expect state.refresh("s") == Refreshed { position: 0, left: 3 }
  expect state.plans.get("s")?.forfeits == [0, 0]
  expect state.ids("s", 0, 9) == "a1 a2 b1"

  for _ in 0..3 {
    expect state.refresh("s") == Refreshed { position: 3, left: 0 }
    expect state.plans.get("s")?.forfeits == [0, 1_499]
  }
}

test "a session that has served 16,000 can't be refreshed, but can read what it has pinned" {
  var state = with_session("")
  for position in 0..15_999 {
    video = samples.ranking("z{position}")[0]
    state.served.insert(("s", position), Candidate { source: 0, video })
  }

  expect state.refresh_with("a1 b1 z7") == (15_999, 2)
  expect state.ids("s", 15_999, 1) == "a1"
  expect state.refresh("s") fails Problem { code: :session_full, .. }
  state.remove_list("all")
  expect state.refresh("s") fails Problem { code: :session_full, .. }
  expect state.read_from(16_000) == ("b1", 16_001, :exhausted)
}

// ## The store's rules

test "the store accepts a hide, a refresh, a close, and an open that closes the oldest session" {
  var before = with_session("a1 b1")
  expect before.ids("s", 0, 1) == "a1"
  for n in 1..100 { before.open_on_all("s{n.zero_pad(3)}", "ann") }

  expect before.refusal_of(state => state.hide("s", "a")) is none
  expect before.refusal_of(state => { _ = state.refresh("s") }) is none
  expect before.refusal_of(state => state.close("s")) is none
  expect before.refusal_of(state => state.open_on_all("t", "ann")) is none
}

test "the store refuses a position that has no session" {
  entry = Candidate { source: 0, video: samples.ranking("a1")[0] }
  expect with_session("a1").refusal_of(state => state.served.put(("t", 0), entry))
    == "a position is added only to a session, and stays as it is while that lasts"
}

test "the store refuses to change or remove a served position" {
  var before = with_session("a1 b1")
  expect before.ids("s", 0, 1) == "a1"

  is_removed = each(true, false)
  expect before.refusal_of(state => {
    if is_removed {
      state.served.remove(("s", 0))
    } else {
      expect state.served.update(("s", 0), entry => { entry.video.id = "b1" })
    }
  }) == "a position is added only to a session, and stays as it is while that lasts"
}

test "the store refuses to forget a commit" {
  var before = with_session("a1")
  expect before.ids("s", 0, 1) == "a1"
  before.commit("s", ["a1"])

  expect before.refusal_of(state => state.seen.remove(("ann", "a1")))
    == "a commit is never forgotten"
}

test "the store refuses to remove a plan, change its sources or rules, or save it with no session" {
  before = with_session("a1 b1")
  pinned = before.plans.all().values()[0]

  mistake = each(0..4)
  expect before.refusal_of(state => match mistake {
    0 => state.plans.put("s", Plan { ..pinned, sources: [Source { list: "all", share: 2 }] })
    1 => state.plans.put("s", Plan { ..pinned, rules: [gap] })
    2 => state.plans.remove("s")
    else => state.plans.put("t", pinned)
  }) == "a plan is added only with a session, and keeps its sources and rules while that lasts"
}

test "the store refuses to swap a hide or lose two, or to change a session's viewer or expiry" {
  var before = with_session("a1 b1")
  before.hide("s", "a")
  before.hide("s", "c")
  was = before.session("s")
  now = each(
    Session { ..was, hidden: Set.of<Name>(["b", "c"]) },
    Session { ..was, hidden: Set.of<Name>(["b"]) },
    Session { ..was, hidden: Set() },
    Session { ..was, viewer: "bo" },
    Session { ..was, expires: was.expires + 1s },
  )
  expect before.refusal_of(state => state.sessions.put("s", now))
    == "a session keeps its viewer, its expiry and its hides, unless just one hide is undone"
}

test "the store refuses to leave an ended session's rows, or to save a session with no plan" {
  var before = with_session("a1")
  expect before.ids("s", 0, 1) == "a1"

  mistake = each(0..3)
  expect before.refusal_of(state => {
    state.sessions.remove("s")
    if mistake != 0 { state.plans.remove("s") }
    if mistake != 1 { state.served.remove(("s", 0)) }
    if mistake == 2 {
      state.sessions.put("t", Session { viewer: "bo", expires: Moment.epoch() })
    }
  }) == "a session has a plan, and leaves no rows when it ends"
}
