// Whose turn it is, among a session's sources.
import ./plan { Candidate, Plan, Share }

pub spec fn taken(feed: [Candidate], source: Int) -> Int {
  feed.count(entry => entry.source == source)
}

// A source's count rises by one for each position that it fills, and may be raised by a refresh.
pub spec fn count_of(plan: Plan, feed: [Candidate], source: Int) -> Int {
  taken(feed, source) + plan.forfeited(source)
}

fn counts_after(plan: Plan, feed: [Candidate]) -> List<Int> {
  claim result.size == plan.sources.size
  claim every source, count in result { count == count_of(plan, feed, source) }

  var counts = List.filled_by(plan.sources.size, source => Int(plan.forfeited(source)))
  for done, entry in feed {
    invariant every source in 0..plan.sources.size {
      counts[source] == count_of(plan, feed[..done], source)
    }

    counts[entry.source] += 1
  }

  counts
}

// A list's next video is due at (count + 1/2) / share, as in Webster's method, which spreads its
// videos evenly and lets it catch up after it has had to wait.
pub spec fn is_due_before(plan: Plan, feed: [Candidate], a: Int, b: Int) -> Bool {
  plan.sources.get(a) is some(first)
    and plan.sources.get(b) is some(second)
    and (2 * count_of(plan, feed, a) + 1) * second.share
      < (2 * count_of(plan, feed, b) + 1) * first.share
}

// Whether `mine` is behind `theirs` by no more than rounding explains, which is half a video each:
// their (count - 1/2) / share is at most my (count + 1/2) / share.
pub spec fn keeps_up(plan: Plan, feed: [Candidate], mine: Int, theirs: Int) -> Bool {
  plan.sources.get(mine) is some(source)
    and plan.sources.get(theirs) is some(other)
    and (2 * count_of(plan, feed, theirs) - 1) * source.share
      <= (2 * count_of(plan, feed, mine) + 1) * other.share
}

pub proof fn starts_level(plan: Plan, mine: Size, theirs: Size) {
  require plan.forfeits.is_empty(), mine < plan.sources.size, theirs < plan.sources.size
  claim keeps_up(plan, [], mine, theirs)
}

// Returns, for each source, how many others are ahead of it.
pub fn turns_after(plan: Plan, feed: [Candidate]) -> List<Int> {
  claim result.size == plan.sources.size
  claim every a in 0..plan.sources.size {
    every b in 0..plan.sources.size { (result[a] < result[b]) == is_due_before(plan, feed, a, b) }
  }

  halves = counts_after(plan, feed).map(count => 2 * count + 1)
  var turns = List.filled(plan.sources.size, 0)
  for mine, source in plan.sources {
    for theirs, other in plan.sources {
      invariant every each in 0..plan.sources.size {
        turns[each]
          == if each < mine {
            ahead_of(plan, feed, each, plan.sources.size)
          } else if each == mine {
            ahead_of(plan, feed, mine, theirs)
          } else {
            0
          }
      }

      if halves[theirs] * source.share < halves[mine] * other.share { turns[mine] += 1 }
    }
  }

  prove every a in 0..plan.sources.size {
    every b in 0..plan.sources.size { (turns[a] < turns[b]) == is_due_before(plan, feed, a, b) }
  } by {
    counts_give_order(plan, feed, a, b, plan.sources.size)
  }

  turns
}

// How many of the first `count` sources are due before this one.
spec fn ahead_of(plan: Plan, feed: [Candidate], source: Int, count: Int) -> Int {
  if count <= 0 { return 0 }
  ahead_of(plan, feed, source, count - 1) + Int(is_due_before(plan, feed, count - 1, source))
}

// A source that's due sooner has fewer ahead of it: whatever is ahead of it is ahead of the other
// too, and so is the source itself.
proof fn counts_give_order(plan: Plan, feed: [Candidate], a: Int, b: Int, count: Int) {
  require 0 <= a < plan.sources.size, 0 <= b < plan.sources.size, 0 <= count <= plan.sources.size
  claim if is_due_before(plan, feed, a, b) {
    ahead_of(plan, feed, a, count) + Int(a < count) <= ahead_of(plan, feed, b, count)
  } else {
    ahead_of(plan, feed, b, count) <= ahead_of(plan, feed, a, count)
  }

  if count > 0 { counts_give_order(plan, feed, a, b, count - 1) }
}

// ## At a refresh
// The greatest due time at which a position was filled needn't be saved. It's the greatest of the
// sources' (count - 1/2) / share, as `filling_moves_time` and `raising_keeps_time` show.

// Whether that greatest time is (halves / 2) / per or later.
pub spec fn has_reached(plan: Plan, feed: [Candidate], halves: Int, per: Int) -> Bool {
  any at, source in plan.sources {
    halves * source.share <= (2 * count_of(plan, feed, at) - 1) * per
  }
}

// Whether a source with this count and share is due no earlier than that greatest time.
spec fn is_caught_up(plan: Plan, feed: [Candidate], count: Int, share: Int) -> Bool {
  every at, source in plan.sources {
    (2 * count_of(plan, feed, at) - 1) * share <= (2 * count + 1) * source.share
  }
}

// Whether `count` is the least that's caught up, of those that don't lower this source's.
spec fn is_raised_to(plan: Plan, feed: [Candidate], mine: Int, count: Int) -> Bool {
  was = count_of(plan, feed, mine)
  plan.sources.get(mine) is some(source)
    and count >= was
    and is_caught_up(plan, feed, count, source.share)
    and (count == was or not is_caught_up(plan, feed, count - 1, source.share))
}

pub spec fn are_counts_raised(before: Plan, after: Plan, feed: [Candidate]) -> Bool {
  after.sources == before.sources and every mine in 0..before.sources.size {
    is_raised_to(before, feed, mine, count_of(after, feed, mine))
  }
}

// Returns each source's forfeits once its count has been raised.
pub fn forfeits_at_refresh(plan: Plan, feed: [Candidate]) -> List<Size> {
  claim result.size == plan.sources.size
  claim every mine, lost in result { is_raised_to(plan, feed, mine, taken(feed, mine) + lost) }

  counts = counts_after(plan, feed)
  var forfeits = List<Size>()
  for mine, source in plan.sources {
    invariant forfeits.size == mine
    invariant every at, lost in forfeits { is_raised_to(plan, feed, at, taken(feed, at) + lost) }

    var raised = counts[mine]
    for theirs, other in plan.sources {
      invariant raised >= counts[mine]
      invariant every at in 0..theirs {
        (2 * counts[at] - 1) * source.share <= (2 * raised + 1) * plan.sources[at].share
      }

      invariant raised == counts[mine] or not is_caught_up(plan, feed, raised - 1, source.share)

      raised = max(raised, least_count(source.share, 2 * counts[theirs] - 1, other.share))
    }

    forfeits.push(plan.forfeited(mine) + (raised - counts[mine]))
  }

  forfeits
}

// The least count at which a source with this share is due no earlier than (halves / 2) / per.
fn least_count(share: Share, halves: Int, per: Share) -> Int {
  claim (2 * result - 1) * per < halves * share <= (2 * result + 1) * per

  (halves * share - per).ceil_div(2 * per)
}

// A new session hasn't reached any time at which a video could be due.
pub proof fn starts_before_time(plan: Plan, halves: Size, per: Share) {
  require plan.forfeits.is_empty()
  claim not has_reached(plan, [], halves, per)
}

// Filling a position moves the greatest time on to when its source was due, if that's later.
pub proof fn filling_moves_time(
  plan: Plan,
  feed: [Candidate],
  next: Candidate,
  halves: Size,
  per: Share,
) {
  require next.source < plan.sources.size
  claim has_reached(plan, feed + [next], halves, per)
    == (has_reached(plan, feed, halves, per)
      or halves * plan.sources[next.source].share
        <= (2 * count_of(plan, feed, next.source) + 1) * per)
}

pub proof fn raising_keeps_time(
  before: Plan,
  after: Plan,
  feed: [Candidate],
  halves: Size,
  per: Share,
) {
  require are_counts_raised(before, after, feed)
  claim has_reached(after, feed, halves, per) == has_reached(before, feed, halves, per)
}

// After a refresh, no source is owed turns, so none can flood the feed.
pub proof fn raising_levels(
  before: Plan,
  after: Plan,
  feed: [Candidate],
  mine: Size,
  theirs: Size,
) {
  require are_counts_raised(before, after, feed)
  require mine < before.sources.size, theirs < before.sources.size
  claim keeps_up(after, feed, mine, theirs)
}

// A source that's owed nothing loses nothing. That's so of each with nothing served, and straight
// after another refresh.
pub proof fn level_is_not_raised(before: Plan, after: Plan, feed: [Candidate], mine: Size) {
  require are_counts_raised(before, after, feed), mine < before.sources.size
  require every theirs in 0..before.sources.size { keeps_up(before, feed, mine, theirs) }
  claim after.forfeited(mine) == before.forfeited(mine)
}
