// Compares the server's state with a slow model of the feed, on generated sessions. The model
// shares only types with the real code.
import sim
import ./fairness { Blocked, Ending }
import ./pages { Item, Page }
import ./plan { Source }
import ./problem { Problem }
import ./renewal { Refreshed }
import ./spacing { Facet, Rule }
import ./state { State }
import ./video { Episode, Name, Video }

// ## The model

data Listed { source: Int, list: Name, video: Video }

type Model {
  viewer: Name,
  sources: List<Source>,
  listed: List<Listed>,  // every list's videos, best first
  rules: List<Rule>,
  hidden: List<Name> = [],
  feed: List<Listed> = [],
  counts: List<Int>,          // by source
  filled_at: List<F64> = [],  // each position's due time
}

// Division rounds equal fractions to the same float, so ties are exact.
fn Model.due(self, source: Int) -> F64 {
  (F64(@counts[source]) + 0.5) / F64(@sources[source].share)
}

// `fresh` is the lists as they are now, less what the viewer has committed.
fn Model.refresh(edit self, fresh: [Listed]) -> Refreshed {
  @listed = fresh.filter(entry => not @is_placed(entry.video) and not @goes_backwards(entry.video))

  for time in copy @filled_at {
    for source in 0..@sources.size {
      while @due(source) < time { @counts[source] += 1 }
    }
  }

  var ids = List<Name>()
  for entry in @left() { ids.push_unique(entry.video.id) }

  Refreshed { position: @feed.size, left: ids.size }
}

fn Model.hide(edit self, creator: Name) { @hidden.push(creator) }

fn Model.unhide(edit self, creator: Name) { @hidden.retain(name => name != creator) }

fn Model.is_placed(self, video: Video) -> Bool { @feed.any(entry => entry.video.id == video.id) }

fn Model.goes_backwards(self, video: Video) -> Bool {
  @feed.any(served => is_earlier_episode(video, served.video))
}

// The videos that may still come. The rest count as missing from the lists.
fn Model.left(self) -> List<Listed> {
  @listed.filter(entry => {
    not @hidden.has(entry.video.creator)
      and not @is_placed(entry.video)
      and not @goes_backwards(entry.video)
  })
}

fn is_earlier_episode(a: Video, b: Video) -> Bool {
  a.episode is some(x) and b.episode is some(y) and x.series == y.series and x.number < y.number
}

// Whether the window that ends with this video would have too many like it.
fn breaks(rule: Rule, before: [Listed], video: Video) -> Bool {
  window = (before.map(entry => entry.video) + [video]).last_items(rule.window).map(each => {
    if rule.per is :creator { each.creator } else { each.topic else "" }
  })

  group = window[window.size - 1]
  group != "" and (rule.only else group) == group and window.count(each => each == group) > rule.max
}

fn Model.forbids(self, rule: Rule, video: Video) -> Bool {
  not rule.optional and breaks(rule, @feed, video)
}

fn Model.place_one(edit self) -> Ending? {
  left = @left()
  waiting =
    left.filter(entry => not left.any(other => is_earlier_episode(other.video, entry.video)))
  if waiting.is_empty() { return :exhausted }

  var allowed = waiting.filter(entry => not @rules.any(rule => @forbids(rule, entry.video)))
  if allowed.is_empty() {
    against = @rules.filter(rule => waiting.any(entry => @forbids(rule, entry.video)))
    return :blocked(Blocked { rules: against.map(rule => rule.name) })
  }

  // Each optional rule in turn is kept if it can be.
  for rule in @rules {
    keeping = allowed.filter(entry => not breaks(rule, @feed, entry.video))
    if not keeping.is_empty() { allowed = keeping }
  }

  chosen = allowed.min_by(entry => @due(entry.source)) else panic("something is allowed")
  @filled_at.push(@due(chosen.source))
  @counts[chosen.source] += 1
  @feed.push(chosen)
  none
}

fn Model.page(edit self, cursor: Size, size: Int) -> Page {
  var items = List<Item>()
  for position in cursor..cursor + size {
    if position == @feed.size and @place_one() is some(end) {
      return Page { items, next: position, end }
    }

    Listed { list, video, .. } = @feed[position]
    relaxed = @rules.filter(rule => breaks(rule, @feed[..position], video)).map(rule => rule.name)
    items.push(
      if @hidden.has(video.creator) {
        Item { position, hidden: true }
      } else {
        Item { position, video, list, relaxed }
      }
    )
  }

  Page { items, next: cursor + size, end: none }
}

type Service {
  lists: Map<Name, List<Video>> = Map(),
  sessions: List<Model> = [],        // by id
  commits: List<(Name, Name)> = [],  // a viewer and a video
}

fn Service.listed_for(self, viewer: Name, sources: [Source]) -> List<Listed> {
  var listed = List<Listed>()
  for source, wanted in sources {
    for each in @lists.get(wanted.list) else panic("every list has been put") {
      if @commits.has((viewer, each.id)) { continue }
      video = listed.first_where(entry => entry.video.id == each.id)?.video else each
      listed.push(Listed { source, list: wanted.list, video })
    }
  }

  listed
}

fn Service.open(edit self, viewer: Name, sources: [Source], rules: List<Rule>) {
  listed = @listed_for(viewer, sources)
  @sessions.push(Model { viewer, sources, listed, rules, counts: sources.map(_ => 0) })
}

fn Service.refresh(edit self, session: Size) -> Refreshed {
  fresh = @listed_for(@sessions[session].viewer, @sessions[session].sources)
  @sessions[session].refresh(fresh)
}

// Returns false if the commit is refused.
fn Service.commit(edit self, session: Size, ids: [Name]) -> Bool {
  Model { viewer, feed, .. } = @sessions[session]
  if not ids.all(id => feed.any(entry => entry.video.id == id)) { return false }
  for id in ids { @commits.push((viewer, id)) }

  true
}

// ## Generated sessions

// The most that's drawn of each.
data Scale { videos: Int, groups: Int, sources: Int, share: Int, max: Int, window: Int, page: Int }

// With so few creators, topics and series, they often clash.
const small = Scale { videos: 32, groups: 4, sources: 3, share: 3, max: 2, window: 5, page: 4 }

const large = Scale {
  videos: 120,
  groups: 12,
  sources: 8,
  share: 1_000,
  max: 6,
  window: 40,
  page: 15,
}

// One name begins with another, since a lookup by prefix could confuse them.
const viewers: List<Name> = ["ann", "anna"]

const list_names: List<Name> = ["list", "list2", "top", "new"]

fn up_to(most: Int) -> Int { 1 + Sim.below(most) }

fn Scale.random_group(self) -> Name { "g{Sim.below(@groups)}" }

fn Scale.random_video(self, id: Name) -> Video {
  Video {
    id,
    creator: @random_group(),
    topic: if Sim.below(4) > 0 { @random_group() } else { none },
    episode: if Sim.below(3) == 0 {
      Episode { series: "s{Sim.below(2)}", number: Sim.below(4) }
    } else {
      none
    },
  }
}

// It may repeat a video, and may disagree with the catalog about one.
fn Scale.random_list(self, catalog: [Video]) -> List<Video> {
  List.filled_by(Sim.below(@videos / 2), _ => {
    video = catalog[Sim.below(catalog.size)]
    if Sim.below(5) == 0 { @random_video(video.id) } else { video }
  })
}

// They may name a list twice. Round shares often tie.
fn Scale.random_sources(self) -> List<Source> {
  List.filled_by(up_to(@sources), _ => Source {
    list: sim.one_of(list_names),
    share: if Sim.below(2) == 0 { up_to(@share) } else { @share / up_to(3) },
  })
}

// Two may have the same name, as in a session that was saved before that was refused.
fn Scale.random_rules(self) -> List<Rule> {
  List.filled_by(Sim.below(9), _ => Rule {
    name: "rule{Sim.below(20)}",
    per: Facet.all[Sim.below(2)],
    only: if Sim.below(4) == 0 { @random_group() } else { none },
    max: up_to(@max),
    window: if Sim.below(12) == 0 { 1_000 } else { up_to(@window) },
    optional: Sim.below(4) > 0,
  })
}

test "short sessions agree with the model" (_run: u64) {
  for _ in 0..5 { compare(small, steps: 60) }
}

test "long sessions, with many sources and wide windows, agree with the model" (_run: u64) {
  set_time_limit(120s)
  compare(large, steps: 30)
}

// Takes each step in both. Several sessions of several viewers are open at once.
fn compare(scale: Scale, steps: Int) {
  catalog = List.filled_by(
    scale.videos / 4 + Sim.below(scale.videos * 3 / 4),
    n => scale.random_video("v{n}"),
  )
  var state = State.new(), service = Service {}
  for name in list_names {
    put_list(edit state, edit service, name, scale.random_list(catalog))
  }

  for _ in 0..steps {
    if Sim.below(8) == 0 {
      put_list(edit state, edit service, sim.one_of(list_names), scale.random_list(catalog))
    }

    if service.sessions.is_empty() or Sim.below(10) == 0 {
      (viewer, sources, rules) = (sim.one_of(viewers), scale.random_sources(), scale.random_rules())
      state.open("{service.sessions.size}", viewer, sources, rules, Moment.epoch())
      service.open(viewer, sources, rules)
    }

    newest = service.sessions.size - 1
    session = if Sim.below(4) == 0 { Sim.below(newest + 1) } else { newest }
    if Sim.below(5) == 0 { refresh(edit state, edit service, session, scale, catalog) }
    use_session(edit state, edit service, session, scale)
    if Sim.below(6) == 0 { unhide(edit state, edit service, session, scale) }
  }
}

// The creator may not be hidden, or may have been hidden just a step or two ago.
fn unhide(edit state: State, edit service: Service, session: Size, scale: Scale) {
  creator = scale.random_group()
  if Sim.below(2) == 0 {
    state.hide("{session}", creator)
    service.sessions[session].hide(creator)
    for _ in 0..Sim.below(3) { use_session(edit state, edit service, session, scale) }
  }

  state.unhide("{session}", creator)
  service.sessions[session].unhide(creator)
}

// Some of the session's lists change first. The server may be asked twice, and the model only once.
fn refresh(
  edit state: State,
  edit service: Service,
  session: Size,
  scale: Scale,
  catalog: [Video],
) {
  for source in copy service.sessions[session].sources {
    if Sim.below(2) == 0 {
      put_list(edit state, edit service, source.list, scale.random_list(catalog))
    }
  }

  expected = service.refresh(session)
  for _ in 0..up_to(2) { expect state.refresh("{session}") == expected }
}

fn put_list(edit state: State, edit service: Service, name: Name, videos: List<Video>) {
  state.put_list(name, videos)
  service.lists[name] = videos
}

fn use_session(edit state: State, edit service: Service, session: Size, scale: Scale) {
  id = "{session}"
  served = service.sessions[session].feed.map(entry => entry.video.id)
  match Sim.below(10) {
    0 => {
      creator = scale.random_group()
      state.hide(id, creator)
      service.sessions[session].hide(creator)
    }
    1 | 2 => {
      var shown = served.filter(_ => Sim.below(3) == 0)
      if Sim.below(4) == 0 { shown.push("v{Sim.below(scale.videos)}") }
      if service.commit(session, shown) {
        state.commit(id, shown)
      } else {
        expect state.commit(id, shown) fails Problem { code: :not_served, .. }
      }
    }
    else => {
      expect state.page(id, served.size + 1, 1) fails Problem { code: :bad_cursor, .. }
      cursor = if Sim.below(3) == 0 { Sim.below(served.size + 1) } else { served.size }
      size = up_to(scale.page)
      expect state.page(id, cursor, size) == service.sessions[session].page(cursor, size)
    }
  }
}
