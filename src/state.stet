// The stored data, and what each request does to it.
part validity

import server/jobs
import server/saved_state
import server/store
import ./memory
import ./pages { Page, PageSize }
import ./plan { Candidate, Plan, Sources }
import ./pool { is_earlier_episode }
import ./problem { Problem }
import ./renewal { Refreshed }
import ./shares
import ./soundness { is_sound }
import ./spacing { Rules }
import ./video { Name, Ranking }

const session_lifetime = 24h
const max_sessions_per_viewer = 100
const max_hidden_creators = 16_000
const full_feed_positions = 16_000  // A session that has served this many can't be refreshed.

const total = 0  // An index that only adds up an amount has just this key.

data RankedList { videos: Ranking }

data ListIndexes { bytes: store.Index<Int> }

ListIndexes is store.Indexes<Name, RankedList> {
  fn add_keys(edit self, _name: Name, list: RankedList) {
    @bytes.add_amount(total, memory.list_bytes(list.videos))
  }
}

data PlanIndexes { extra_bytes: store.Index<Int> }

PlanIndexes is store.Indexes<Text, Plan> {
  fn add_keys(edit self, _id: Text, pinned: Plan) {
    extra = memory.session_bytes(pinned.candidates) - memory.least_session_bytes
    if extra > 0 { @extra_bytes.add_amount(total, extra) }
  }
}

data Session { viewer: Name, expires: Moment, hidden: Set<Name> = Set() }

data SessionIndexes { expiry: store.Due, by_viewer: store.Index<Name>, hides: store.Index<Int> }

SessionIndexes is store.Indexes<Text, Session> {
  fn add_keys(edit self, _id: Text, session: Session) {
    @expiry.add(session.expires)
    @by_viewer.add(session.viewer)
    if not session.hidden.is_empty() { @hides.add_amount(total, session.hidden.size) }
  }
}

type Positions = store.Table<(Text, Int), Candidate, store.OnDisk>

data Seen {}

// A session's plan and feed are kept apart from it, since a change rewrites a whole row. What grows
// as a session is read is on disk, so that it can go on when memory is too short for a new one.
pub type State {
  lists: store.Table<Name, RankedList, store.InMemory, ListIndexes> = store.Table(),
  sessions: store.Table<Text, Session, store.InMemory, SessionIndexes> = store.Table(),
  plans: store.Table<Text, Plan, store.InMemory, PlanIndexes> = store.Table(),
  served: Positions = store.Table(),                                    // by session and position
  seen: store.Table<(Name, Name), Seen, store.OnDisk> = store.Table(),  // by viewer and video
}

pub State is store.Tables

pub const database = saved_state.Database<State>.new()

pub fn State.new() -> State { State {} }

pub State is saved_state.Stored {
  // This runs after every change, and nothing is saved if a rule is broken. Each is also proved of
  // every request, and of expiry.
  fn rules(before: State, after: State, edit tx: saved_state.Tx) {
    positions_are_fixed = after.served.all_changes(
      before.served,
      ((id, _), earlier, _) => (earlier is none) == after.sessions.has(id),
    )
    kept_positions = tx.keeps_rule(
      "a position is added only to a session, and stays as it is while that lasts",
      positions_are_fixed,
    )
    proved require kept_positions

    commits_stay = after.seen.all_old_rows(before.seen, _ => false)
    kept_commits = tx.keeps_rule("a commit is never forgotten", commits_stay)
    proved require kept_commits

    plans_carry_on = after.plans.all_changes(before.plans, (id, earlier, later) => {
      match (earlier, later) {
        (some(was), some(now)) =>
          after.sessions.has(id) and now.sources == was.sources and now.rules == was.rules
        else => (earlier is none) == after.sessions.has(id)
      }
    })

    kept_plans = tx.keeps_rule(
      "a plan is added only with a session, and keeps its sources and rules while that lasts",
      plans_carry_on,
    )
    proved require kept_plans

    sessions_carry_on = after.sessions.all_changes(
      before.sessions,
      (_, earlier, later) => match (earlier, later) {
        (some(was), some(now)) => now.viewer == was.viewer
          and now.expires == was.expires
          and (now.hidden.has_all(was.hidden)
            or (was.hidden.has_all(now.hidden) and now.hidden.size == was.hidden.size - 1))
        else => true
      },
    )
    kept_sessions = tx.keeps_rule(
      "a session keeps its viewer, its expiry and its hides, unless just one hide is undone",
      sessions_carry_on,
    )
    proved require kept_sessions

    rows_go_together = after.sessions.all_changes(before.sessions, (id, _, later) => {
      if later is none {
        not after.plans.has(id) and after.served.count_under(id) == 0
      } else {
        after.plans.has(id)
      }
    })

    kept_rows =
      tx.keeps_rule("a session has a plan, and leaves no rows when it ends", rows_go_together)
    proved require kept_rows

    if not tx.skips_proof {
      proved require if before.is_valid() { after.is_valid() }
      proved require if before.is_valid() { after.adds_only_pinned(before) }
      proved require if before.is_valid() { after.adds_episodes_in_order(before) }
    }
  }
}

// About how many bytes of memory the lists and sessions take, with their hides.
pub fn State.memory_bytes(self) -> Int {
  plans = memory.least_session_bytes * @plans.size() + @plans.sum_by(it => it.extra_bytes, total)
  @lists.sum_by(it => it.bytes, total) + plans + @hides_bytes()
}

pub fn State.hides_bytes(self) -> Int {
  memory.hide_bytes * @sessions.sum_by(it => it.hides, total)
}

pub spec fn State.list_named(self, name: Name) -> Ranking? { @lists.row(name)?.videos }

pub fn State.put_list(edit self, name: Name, take videos: Ranking) {
  @lists.put(name, RankedList { videos })
}

// Sessions have their own copies, so they can go on, though they can't be refreshed.
pub fn State.remove_list(edit self, name: Name) { @lists.remove(name) }

fn State.ranking(self, name: Name) -> Ranking fails Problem {
  list = @lists.get(name) else fail Problem { code: :unknown_list, message: "no list is {name}" }
  list.videos
}

fn State.session(self, id: Str) -> Session fails Problem {
  @sessions.get(id) else fail Problem { code: :unknown_session, message: "there's no such session" }
}

// Calls `f` on the plan of a session that exists, without copying it.
fn State.read_plan<R: Owned, E>(self, id: Str, f: fn(Plan) -> R fails E) -> R fails E {
  @plans.read(id, f) else plan_is_missing()
}

// The store's rules refuse to save a session that has no plan, so only a bug leads here.
fn plan_is_missing() -> never { panic("every session has a plan") }

pub spec fn State.has_seen(self, viewer: Name, video: Name) -> Bool {
  @seen.row((viewer, video)) is not none
}

pub spec fn State.plan_of(self, id: Str) -> Plan? { @plans.row(id) }

pub spec fn State.has_position(self, id: Str, position: Int) -> Bool {
  @served.row((id, position)) is not none
}

// The videos of these sources' saved lists, less those that this viewer has committed.
spec fn State.unseen_by(self, viewer: Name, sources: Sources) -> List<Candidate> {
  plan.listed(sources.map(source => @lists.row(source.list)?.videos else []))
    .filter(entry => not @has_seen(viewer, entry.video.id))
}

// Returns the ids in these lists that the viewer has committed.
fn State.seen_among(self, viewer: Name, rankings: [Ranking]) -> Set<Name> {
  claim every entry in plan.listed(rankings) {
    result.has(entry.video.id) == @has_seen(viewer, entry.video.id)
  }

  var seen = Set<Name>()
  for source, ranking in rankings {
    for rank, video in ranking {
      invariant every id in seen { @has_seen(viewer, id) }
      invariant every entry in plan.listed(rankings[..source]) {
        seen.has(entry.video.id) or not @has_seen(viewer, entry.video.id)
      }

      invariant every each in ranking[..rank] {
        seen.has(each.id) or not @has_seen(viewer, each.id)
      }

      if @seen.has((viewer, video.id)) { seen.add(video.id) }
    }
  }

  seen
}

pub spec fn State.is_session_of(self, viewer: Name, id: Str) -> Bool {
  @sessions.row(id) is some(session) and session.viewer == viewer
}

spec fn State.session_count(self, viewer: Name) -> Int {
  @sessions.rows_with(it => it.by_viewer, viewer).size()
}

// Returns their ids, oldest first.
fn State.sessions_of(self, viewer: Name) -> List<Text> {
  claim every id: Text { result.has(id) == @is_session_of(viewer, id) }
  claim every id in result { result[0] <= id }
  claim result.size == @session_count(viewer)

  @sessions.all_with_key(it => it.by_viewer, viewer).keys()
}

// `id` comes from `tx.new_id()`.
pub fn State.open(edit self, id: Str, viewer: Name, sources: Sources, rules: Rules, now: Moment)
    fails Problem {
  claim identical(@lists, old @lists) and identical(@seen, old @seen)
  claim succeeds == every source in sources { @lists.row(source.list) is not none }
  claim if succeeds {
    @sessions.row(id) is some(own)
      and own.viewer == viewer
      and own.expires == now + 24h
      and own.hidden.is_empty()
  }

  claim if succeeds {
    @plans.row(id) is some(pinned)
      and pinned.sources == sources
      and pinned.rules == rules
      and pinned.forfeits.is_empty()
      and pinned.candidates == plan.first_described(@unseen_by(viewer, sources))
  }

  // Nobody loses a session because another viewer opened one.
  claim every other: Text {
    if (old @sessions).row(other) is some(theirs) and theirs.viewer != viewer {
      identical(@sessions.row(other), some(theirs))
    }
  }

  // A viewer never loses a session while they have an older one. Ids sort in the order that they
  // were made, whatever the clock does.
  claim every lost: Text {
    every other: Text {
      if (old self).is_session_of(viewer, lost) and (old self).is_session_of(viewer, other) {
        @is_session_of(viewer, lost) or lost <= other
      }
    }
  }

  // Nor do they lose one before their 101st.
  claim every own: Text {
    if (old self).is_session_of(viewer, own) and not @is_session_of(viewer, own) {
      (old self).session_count(viewer) >= 100
    }
  }

  claim every key: (Text, Int) {
    @served.row(key) is none or @served.row(key) == (old @served).row(key)
  }

  claim every other: Text {
    if (old @plans).row(other) is some(was) and @plans.row(other) is some(kept) { kept == was }
  }

  claim if succeeds and (old self).is_valid() { @is_valid() }

  rankings = sources.map(source => @ranking(source.list))
  seen = @seen_among(viewer, rankings)
  prove plan.unseen(plan.listed(rankings), seen) == @unseen_by(viewer, sources)

  oldest_first = @sessions_of(viewer)
  @sessions.insert(id, Session { viewer, expires: now + session_lifetime })
  @plans.insert(id, plan.pin(sources, rankings, rules, seen))

  // Refusing would lock a viewer out for a day if their client never closed its sessions.
  if oldest_first.size >= max_sessions_per_viewer { @close(oldest_first[0]) }
}

fn State.feed(self, id: Str) -> List<Candidate> {
  claim if @has_feed(id, @feed_of(id)) { result == @feed_of(id) }

  spec saved = @feed_of(id)
  prove every key: (Text, Int) {
    if @has_feed(id, saved) and key.0 == id { @served.row(key) == saved.get(key.1) }
  }

  var feed = List<Candidate>()
  for row in @served.all().under(id) {
    invariant if @has_feed(id, saved) {
      feed.size <= saved.size and feed == saved[..feed.size] and every key: (Text, Int) {
        _rest.rows_left().has(key) == (key.0 == id and feed.size <= key.1 < saved.size)
      }
    }

    prove if @has_feed(id, saved) { row.key().0 == id and row.key().1 == feed.size } by {
      prove @served.row((id, feed.size)) is not none
    }

    feed.push(row.value())
  }

  feed
}

pub fn State.page(edit self, id: Str, cursor: Size, size: PageSize) -> Page fails Problem {
  claim identical(self, State { ..old self, served: @served })
  claim if succeeds {
    @sessions.row(id) is not none and @plans.row(id) is not none
  } else {
    identical(self, old self)
  }

  claim every key: (Text, Int) {
    if key.0 != id or (old @served).row(key) is not none {
      @served.row(key) == (old @served).row(key)
    }
  }

  claim if (old self).is_valid() { @is_valid() }
  claim if (old self).is_valid() { @adds_only_pinned(old self) }
  claim if (old self).is_valid() { @adds_episodes_in_order(old self) }
  claim if (old self).is_valid() {
    succeeds == (@sessions.row(id) is not none and cursor <= (old self).feed_of(id).size)
  }

  claim if succeeds and (old self).is_valid() {
    @sessions.row(id) is some(own)
      and @plans.row(id) is some(pinned)
      and result.is_served_from(
        pinned,
        own.hidden,
        (old self).feed_of(id),
        @feed_of(id),
        cursor,
        size,
      )
  }

  prove if @is_valid() { @is_valid_at(id) }
  session = @session(id)
  var feed = @feed(id)
  served = feed.size
  if cursor > served {
    fail Problem { code: :bad_cursor, message: "the cursor can be at most {served}" }
  }

  page = @read_plan(id, pinned => pages.serve(pinned, session.hidden, edit feed, cursor, size))
  for position in served..feed.size {
    // The saved positions catch up with the feed one at a time, and never have a gap.
    invariant if (old self).is_valid() { @has_feed(id, feed[..position]) }

    @served.insert((id, position), feed[position])
  }

  prove if (old self).is_valid() { @feed_of(id) == feed and @is_valid_at(id) } by {
    feed_is_known(self, id, feed, 0)
  }

  proof stays_valid(old self, self, id)
  page
}

// Pins the session's lists again, in place of all that it hasn't served.
pub fn State.refresh(edit self, id: Str) -> Refreshed fails Problem {
  claim identical(self, State { ..old self, plans: @plans })
  claim @plans.differs_only_at(old @plans, id)
  claim if succeeds {
    @sessions.row(id) is not none
      and (old @plans).row(id) is some(was)
      and @plans.row(id) is some(now)
      and now.sources == was.sources
      and now.rules == was.rules
  } else {
    identical(self, old self)
  }

  claim if (old self).is_valid() { @is_valid() }
  claim if (old self).is_valid() {
    succeeds
      == (@sessions.row(id) is not none
        and @feed_of(id).size < 16_000
        and (old @plans).row(id) is some(was)
        and every source in was.sources { @lists.row(source.list) is not none })
  }

  claim if succeeds and (old self).is_valid() {
    @sessions.row(id) is some(own)
      and @plans.row(id) is some(now)
      and now.candidates
        == renewal.pinned_by_refresh(@unseen_by(own.viewer, now.sources), @feed_of(id))
      and (old @plans).row(id) is some(was)
      and shares.are_counts_raised(was, now, @feed_of(id))
      and result.position == @feed_of(id).size
      and result.left == renewal.ids_left(now.candidates, own.hidden).size
  }

  prove if @is_valid() { @is_valid_at(id) }
  session = @session(id)
  feed = @feed(id)
  if feed.size >= full_feed_positions {
    fail Problem { code: :session_full, message: "this session has served too much to go on" }
  }

  renewed = @read_plan(id, pinned => {
    rankings = pinned.sources.map(source => @ranking(source.list))
    seen = @seen_among(session.viewer, rankings)
    prove plan.unseen(plan.listed(rankings), seen) == @unseen_by(session.viewer, pinned.sources)
    renewal.renew(pinned, rankings, seen, feed)
  })

  left = renewal.ids_left(renewed.candidates, session.hidden).size
  @plans.put(id, renewed)
  Refreshed { position: feed.size, left }
}

// The creator needn't have a pinned video, since a refresh may bring one.
pub fn State.hide(edit self, id: Str, creator: Name) fails Problem {
  claim succeeds
    == ((old @sessions).row(id) is some(was)
      and (was.hidden.has(creator) or was.hidden.size < 16_000))
  claim if fails { identical(self, old self) }
  claim @sessions.differs_only_at(old @sessions, id)

  // This hides the creator, and no others.
  claim if succeeds {
    every name: Name {
      @is_hidden(id, name) == (name == creator or (old self).is_hidden(id, name))
    }
  }

  claim if (old self).is_valid() { @is_valid() }

  var session = @session(id)

  // A hide doesn't read the plan. But it saves the session, and the proof of the store's rule that
  // a saved session has a plan needs this test, since it doesn't assume that of the old rows.
  if not @plans.has(id) { plan_is_missing() }

  if session.hidden.has(creator) { return }
  if session.hidden.size >= max_hidden_creators {
    fail Problem { code: :session_full, message: "this session can't hide any more creators" }
  }

  session.hidden.add(creator)
  @sessions.put(id, session)
}

// Unhiding a creator who isn't hidden does nothing, so it's safe to repeat.
pub fn State.unhide(edit self, id: Str, creator: Name) fails Problem {
  claim identical(self, State { ..old self, sessions: @sessions, plans: @plans })
  claim @sessions.differs_only_at(old @sessions, id) and @plans.differs_only_at(old @plans, id)
  claim succeeds == ((old @sessions).row(id) is not none)
  claim if not (old self).is_hidden(id, creator) { identical(self, old self) }

  // This unhides the creator, and no others.
  claim every name: Name {
    @is_hidden(id, name) == (name != creator and (old self).is_hidden(id, name))
  }

  claim if (old self).is_hidden(id, creator) and (old self).is_valid() {
    (old @plans).row(id) is some(was)
      and @plans.row(id) is some(now)
      and now == Plan { ..was, candidates: now.candidates }
      and now.candidates == renewal.kept_by_unhide(was.candidates, creator, @feed_of(id))
  }

  claim if (old self).is_valid() { @is_valid() }

  prove if @is_valid() { @is_valid_at(id) }
  var session = @session(id)
  if not session.hidden.swap_remove(creator) { return }

  feed = @feed(id)
  trimmed = @read_plan(id, pinned => renewal.without_passed(pinned, creator, feed))
  if trimmed is some(smaller) { @plans.put(id, smaller) }
  @sessions.put(id, session)
}

spec fn State.has_served(self, id: Str, video: Str) -> Bool {
  any position: Int {
    @served.row((id, position)) is some(entry) and entry.video.id == video
  }
}

fn State.served_ids(self, id: Str) -> Set<Name> {
  claim every video: Name { result.has(video) == @has_served(id, video) }

  rows = @served.all().under(id).to_list()
  prove every (key, entry) in rows {
    key.0 == id and @served.row((id, key.1)) == entry and @has_served(id, entry.video.id)
  }

  prove every position: Int {
    if @served.row((id, position)) is some(entry) { rows.has(((id, position), entry)) }
  }

  Set.of(rows.map(((_, entry)) => entry.video.id))
}

// Records that the viewer was shown these videos. An open session isn't affected until it's
// refreshed.
pub fn State.commit(edit self, id: Str, videos: [Name]) fails Problem {
  claim identical(self, State { ..old self, seen: @seen })
  claim succeeds
    == (@sessions.row(id) is not none and every video in videos { @has_served(id, video) })
  claim every key: (Name, Name) {
    (@seen.row(key) is not none)
      == ((old @seen).row(key) is not none
        or (succeeds and @sessions.row(id)?.viewer == key.0 and videos.has(key.1)))
  }

  claim if (old self).is_valid() { @is_valid() }

  viewer = @session(id).viewer
  served = @served_ids(id)
  if videos.first_where(video => not served.has(video)) is some(stray) {
    fail Problem { code: :not_served, message: "this session hasn't served {stray}" }
  }

  for done, video in videos {
    invariant every key: (Name, Name) {
      (@seen.row(key) is not none)
        == ((old @seen).row(key) is not none or (viewer == key.0 and videos[..done].has(key.1)))
    }

    if not @seen.has((viewer, video)) { @seen.insert((viewer, video), Seen {}) }
  }
}

// Closing a session that's already gone does nothing, so it's safe to repeat.
pub fn State.close(edit self, id: Str) {
  claim @sessions.row(id) is none and @sessions.differs_only_at(old @sessions, id)
  claim @plans.row(id) is none and @plans.differs_only_at(old @plans, id)
  claim every key: (Text, Int) {
    @served.row(key) == if key.0 == id { none } else { (old @served).row(key) }
  }

  claim identical(@lists, old @lists) and identical(@seen, old @seen)
  claim if (old self).is_valid() { @is_valid() }

  @sessions.remove(id)
  @plans.remove(id)
  _ = @served.remove_range(:under(id))
  proof stays_valid(old self, self, id)
}

// Runs until the server stops.
pub fn close_expired_sessions() {
  jobs.when_due(
    database,
    state => state.sessions.times(it => it.expiry),
    (state, _, id) => state.close(id),
  )
}
