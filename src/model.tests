// Compares the server's state with a slow model of the feed, on generated sessions. The model
// shares only types with the real code.
import sim
import ./blend { Blocked, Ending }
import ./pages { Item, Page }
import ./plan { Source }
import ./spacing { Facet, Rule }
import ./state { State }
import ./video { Episode, Name, Video }

// ## The model

data Listed { list: Name, share: Int, video: Video }

type Model {
  listed: List<Listed>,  // every list's videos, best first
  rules: List<Rule>,
  hidden: List<Name> = [],
  feed: List<Listed> = [],
}

fn Model.is_placed(self, video: Video) -> Bool { @feed.any(entry => entry.video.id == video.id) }

fn Model.is_waiting(self, video: Video) -> Bool {
  if @is_placed(video) or @hidden.has(video.creator) { return false }
  not @listed.any(other => is_earlier_episode(other.video, video) and not @is_placed(other.video))
}

fn is_earlier_episode(a: Video, b: Video) -> Bool {
  a.episode is some(x) and b.episode is some(y) and x.series == y.series and x.number < y.number
}

// Whether the window that ends with this video would have too many like it.
fn breaks(rule: Rule, before: [Listed], video: Video) -> Bool {
  window = (before.map(entry => entry.video) + [video]).last_items(rule.window).map(each => {
    if rule.per is :creator { each.creator } else { each.topic else "" }
  })

  group = window[window.size - 1]
  group != "" and (rule.only else group) == group and window.count(each => each == group) > rule.max
}

fn Model.required_rules_against(self, video: Video) -> List<Name> {
  @rules.filter(rule => not rule.optional and breaks(rule, @feed, video)).map(rule => rule.name)
}

fn Model.place_one(edit self) -> Ending? {
  waiting = @listed.filter(entry => @is_waiting(entry.video))
  if waiting.is_empty() { return :exhausted }

  var allowed = waiting.filter(entry => @required_rules_against(entry.video).is_empty())
  if allowed.is_empty() {
    against = waiting.flat_map(entry => @required_rules_against(entry.video))
    return :blocked(Blocked {
      rules: @rules.map(rule => rule.name).filter(name => against.has(name)),
    })
  }

  // Each optional rule in turn is kept if it can be.
  for rule in @rules {
    keeping = allowed.filter(entry => not breaks(rule, @feed, entry.video))
    if not keeping.is_empty() { allowed = keeping }
  }

  // Every generated share divides 6.
  chosen = allowed.min_by(entry => {
    (2 * @feed.count(placed => placed.list == entry.list) + 1) * 6 / entry.share
  })

  @feed.push(chosen else panic("something is allowed"))
  none
}

fn Model.page(edit self, cursor: Size, size: Int) -> Page {
  var items = List<Item>()
  for position in cursor..cursor + size {
    if position == @feed.size and @place_one() is some(end) {
      return Page { items, next: position, end }
    }

    Listed { list, video, .. } = @feed[position]
    relaxed = @rules.filter(rule => breaks(rule, @feed[..position], video)).map(rule => rule.name)
    items.push(
      if @hidden.has(video.creator) {
        Item { position, hidden: true }
      } else {
        Item { position, video, list, relaxed }
      }
    )
  }

  Page { items, next: cursor + size, end: none }
}

// ## Generated sessions

// With so few creators, topics and series, they often clash.
fn random_catalog() -> List<Video> {
  List.filled_by(8 + Sim.below(24), n => Video {
    id: "v{n}",
    creator: random_group(),
    topic: if Sim.below(4) > 0 { random_group() } else { none },
    episode: if Sim.below(3) == 0 {
      Episode { series: "s{Sim.below(2)}", number: Sim.below(4) }
    } else {
      none
    },
  })
}

fn random_group() -> Name { "g{Sim.below(4)}" }

fn random_rules() -> List<Rule> {
  List.filled_by(Sim.below(6), n => Rule {
    name: "rule{n}",
    per: Facet.all[Sim.below(2)],
    only: if Sim.below(4) == 0 { random_group() } else { none },
    max: 1 + Sim.below(2),
    window: 1 + Sim.below(5),
    optional: Sim.below(4) > 0,
  })
}

// Publishes new lists, and opens a session on them in both.
fn open_both(edit state: State, id: Str, catalog: [Video], seen: [Name]) -> Model {
  var sources = List<Source>(), model = Model { listed: [], rules: random_rules() }
  for n in 0..1 + Sim.below(3) {
    source = Source { list: "list{n}", share: 1 + Sim.below(3) }
    videos = List.filled_by(Sim.below(16), _ => catalog[Sim.below(catalog.size)])
    for video in videos.filter(each => not seen.has(each.id)) {
      model.listed.push(Listed { list: source.list, share: source.share, video })
    }

    state.put_list(source.list, videos)
    sources.push(source)
  }

  state.open(id, "ann", sources, model.rules, Moment.epoch())
  model
}

test "pages, rewinds, hides and commits all agree with the model" (_run: u64) {
  for _ in 0..5 { compare_one_viewer() }
}

fn compare_one_viewer() {
  catalog = random_catalog()
  var state = State.new(), seen = List<Name>()
  for id in ["first", "second", "third"] {
    var model = open_both(edit state, id, catalog, seen)
    for _ in 0..12 {
      match Sim.below(10) {
        0 => {
          creator = random_group()
          state.hide(id, creator)
          model.hidden.push(creator)
        }
        1 => {
          shown = model.feed.map(entry => entry.video.id).filter(_ => Sim.below(3) == 0)
          state.commit(id, shown)
          seen.extend(shown)
        }
        else => {
          cursor = if Sim.below(3) == 0 { Sim.below(model.feed.size + 1) } else { model.feed.size }
          size = 1 + Sim.below(4)
          expect state.page(id, cursor, size) == model.page(cursor, size)
        }
      }
    }
  }
}
