// Whose turn it is, among a session's sources.
import ./plan { Candidate, Plan, Share }

pub spec fn taken(feed: [Candidate], source: Int) -> Int {
  feed.count(entry => entry.source == source)
}

// A source's count rises by one for each position that it fills, and may be raised by a refresh.
pub spec fn count_of(plan: Plan, feed: [Candidate], source: Int) -> Int {
  taken(feed, source) + plan.forfeited(source)
}

fn counts_after(plan: Plan, feed: [Candidate]) -> List<Int> {
  claim result.size == plan.sources.size
  claim every source, count in result { count == count_of(plan, feed, source) }

  var counts = List.filled_by(plan.sources.size, source => Int(plan.forfeited(source)))
  for done, entry in feed {
    invariant every source in 0..plan.sources.size {
      counts[source] == count_of(plan, feed[..done], source)
    }

    counts[entry.source] += 1
  }

  counts
}

// A list's next video is due at (count + 1/2) / share, as in Webster's method, which spreads its
// videos evenly and lets it catch up after it has had to wait.
pub spec fn is_due_before(plan: Plan, feed: [Candidate], a: Int, b: Int) -> Bool {
  plan.sources.get(a) is some(first)
    and plan.sources.get(b) is some(second)
    and (2 * count_of(plan, feed, a) + 1) * second.share
      < (2 * count_of(plan, feed, b) + 1) * first.share
}

// Whether `mine` is behind `theirs` by no more than rounding explains, which is half a video each:
// their (count - 1/2) / share is at most my (count + 1/2) / share.
pub spec fn keeps_up(plan: Plan, feed: [Candidate], mine: Int, theirs: Int) -> Bool {
  plan.sources.get(mine) is some(source)
    and plan.sources.get(theirs) is some(other)
    and (2 * count_of(plan, feed, theirs) - 1) * source.share
      <= (2 * count_of(plan, feed, mine) + 1) * other.share
}

pub proof fn starts_level(plan: Plan, mine: Size, theirs: Size) {
  require plan.forfeits.is_empty(), mine < plan.sources.size, theirs < plan.sources.size
  claim keeps_up(plan, [], mine, theirs)
}

// Returns, for each source, how many others are ahead of it.
pub fn turns_after(plan: Plan, feed: [Candidate]) -> List<Int> {
  claim result.size == plan.sources.size
  claim every a in 0..plan.sources.size {
    every b in 0..plan.sources.size { (result[a] < result[b]) == is_due_before(plan, feed, a, b) }
  }

  halves = counts_after(plan, feed).map(count => 2 * count + 1)
  var turns = List.filled(plan.sources.size, 0)
  for mine, source in plan.sources {
    for theirs, other in plan.sources {
      invariant every each in 0..plan.sources.size {
        turns[each]
          == if each < mine {
            ahead_of(plan, feed, each, plan.sources.size)
          } else if each == mine {
            ahead_of(plan, feed, mine, theirs)
          } else {
            0
          }
      }

      if halves[theirs] * source.share < halves[mine] * other.share { turns[mine] += 1 }
    }
  }

  prove every a in 0..plan.sources.size {
    every b in 0..plan.sources.size { (turns[a] < turns[b]) == is_due_before(plan, feed, a, b) }
  } by {
    counts_give_order(plan, feed, a, b, plan.sources.size)
  }

  turns
}

// How many of the first `count` sources are due before this one.
spec fn ahead_of(plan: Plan, feed: [Candidate], source: Int, count: Int) -> Int {
  if count <= 0 { return 0 }
  ahead_of(plan, feed, source, count - 1) + Int(is_due_before(plan, feed, count - 1, source))
}

// A source that's due sooner has fewer ahead of it: whatever is ahead of it is ahead of the other
// too, and so is the source itself.
proof fn counts_give_order(plan: Plan, feed: [Candidate], a: Int, b: Int, count: Int) {
  require 0 <= a < plan.sources.size, 0 <= b < plan.sources.size, 0 <= count <= plan.sources.size
  claim if is_due_before(plan, feed, a, b) {
    ahead_of(plan, feed, a, count) + Int(a < count) <= ahead_of(plan, feed, b, count)
  } else {
    ahead_of(plan, feed, b, count) <= ahead_of(plan, feed, a, count)
  }

  if count > 0 { counts_give_order(plan, feed, a, b, count - 1) }
}

// Returns each source's forfeits after a refresh, which leave none due before the latest due time
// at which a position was filled. That time needn't be saved, since it's the greatest of
// (count - 1/2) / share: a source's last position was due then, unless a refresh has raised its
// count since, and no count is raised far enough to pass the greatest.
pub fn forfeits_at_refresh(plan: Plan, feed: [Candidate]) -> List<Size> {
  counts = counts_after(plan, feed)
  var forfeits = List<Size>()
  for mine, source in plan.sources {
    var raised = counts[mine]
    for theirs, other in plan.sources {
      raised = max(raised, least_count(source.share, 2 * counts[theirs] - 1, other.share))
    }

    forfeits.push(plan.forfeited(mine) + (raised - counts[mine]))
  }

  forfeits
}

// The least count at which a source with this share is due no earlier than (halves / 2) / per.
fn least_count(share: Share, halves: Int, per: Share) -> Int {
  (halves * share - per).ceil_div(2 * per)
}
