// The stored data, and what each request does to it.
import server/jobs
import server/saved_state
import server/store
import ./pages { Page, PageSize }
import ./plan { Candidate, Plan, Sources }
import ./problem { Problem }
import ./spacing { Rules }
import ./video { Name, Ranking }

const session_lifetime = 24h
const max_sessions_per_viewer = 100

data RankedList { videos: Ranking }

data Session { viewer: Name, expires: Moment, hidden: Set<Name> = Set() }

data SessionIndexes { expiry: store.Due, by_viewer: store.Index<(Name, Moment)> }

SessionIndexes is store.Indexes<Text, Session> {
  fn add_keys(edit self, _id: Text, session: Session) {
    @expiry.add(session.expires)
    @by_viewer.add((session.viewer, session.expires))
  }
}

data Seen {}

// A session's plan and feed are kept apart from it, since a change rewrites a whole row.
pub type State {
  lists: store.Table<Name, RankedList> = store.Table(),
  sessions: store.Table<Text, Session, store.InMemory, SessionIndexes> = store.Table(),
  plans: store.Table<Text, Plan> = store.Table(),
  served: store.Table<(Text, Int), Candidate> = store.Table(),          // by session and position
  seen: store.Table<(Name, Name), Seen, store.OnDisk> = store.Table(),  // by viewer and video
}

pub State is store.Tables

pub const database = saved_state.Database<State>.new()

pub fn State.new() -> State { State {} }

pub State is saved_state.Stored {
  // This runs after every change, and nothing is saved if a rule is broken.
  fn rules(before: State, after: State, edit tx: saved_state.Tx) {
    positions_are_fixed = after.served.all_changes(
      before.served,
      ((id, _), earlier, _) => earlier is none or not after.sessions.has(id),
    )
    tx.guard_rule("a served position stays as it is while its session lasts", positions_are_fixed)
    tx.guard_rule("a commit is never forgotten", after.seen.all_old_rows(before.seen, _ => false))
  }
}

pub fn State.put_list(edit self, name: Name, take videos: Ranking) {
  @lists.put(name, RankedList { videos })
}

// Sessions have their own copies, so they aren't affected.
pub fn State.remove_list(edit self, name: Name) { @lists.remove(name) }

fn State.ranking(self, name: Name) -> Ranking fails Problem {
  list = @lists.get(name) else fail Problem { code: :unknown_list, message: "no list is {name}" }
  list.videos
}

fn State.session(self, id: Str) -> Session fails Problem {
  @sessions.get(id) else fail Problem { code: :unknown_session, message: "there's no such session" }
}

pub fn State.open(edit self, id: Str, viewer: Name, sources: Sources, rules: Rules, now: Moment)
    fails Problem {
  rankings = sources.map(source => @ranking(source.list))
  var seen = Set<Name>()
  for ranking in rankings {
    for video in ranking {
      if @seen.has((viewer, video.id)) { seen.add(video.id) }
    }
  }

  // Refusing would lock a viewer out for a day if their client never closed its sessions.
  oldest_first = @sessions.all_by(it => it.by_viewer).under(viewer).keys()
  if oldest_first.size >= max_sessions_per_viewer { @close(oldest_first[0]) }

  @sessions.insert(id, Session { viewer, expires: now + session_lifetime })
  @plans.insert(id, plan.pin(sources, rankings, rules, seen))
}

pub fn State.page(edit self, id: Str, cursor: Size, size: PageSize) -> Page fails Problem {
  session = @session(id)
  var feed = @served.all().under(id).values()
  served = feed.size
  if cursor > served {
    fail Problem { code: :bad_cursor, message: "the cursor can be at most {served}" }
  }

  page = @plans.read(id, pinned => pages.serve(pinned, session.hidden, edit feed, cursor, size))
    else panic("every session has a plan")
  for position in served..feed.size { @served.insert((id, position), feed[position]) }

  page
}

pub fn State.hide(edit self, id: Str, creator: Name) fails Problem {
  var session = @session(id)
  has_videos =
    @plans.read(id, pinned => pinned.has_creator(creator)) else panic("every session has a plan")

  // Any other name would change nothing, and would let the set grow without limit.
  if has_videos and session.hidden.add(creator) { @sessions.put(id, session) }
}

// Records that the viewer was shown these videos. Sessions that are already open aren't affected.
pub fn State.commit(edit self, id: Str, videos: [Name]) fails Problem {
  viewer = @session(id).viewer
  served = Set.of(@served.all().under(id).map(row => row.value().video.id))
  if videos.first_where(video => not served.has(video)) is some(stray) {
    fail Problem { code: :not_served, message: "this session hasn't served {stray}" }
  }

  for video in videos {
    if not @seen.has((viewer, video)) { @seen.insert((viewer, video), Seen {}) }
  }
}

// Closing a session that's already gone does nothing, so it's safe to repeat.
pub fn State.close(edit self, id: Str) {
  @sessions.remove(id)
  @plans.remove(id)
  for key in @served.all().under(id).keys() { @served.remove(key) }
}

// Runs until the server stops.
pub fn close_expired_sessions() {
  jobs.when_due(
    database,
    state => state.sessions.times(it => it.expiry),
    (state, _, id) => state.close(id),
  )
}
