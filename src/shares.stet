// Whose turn it is, among a session's sources.
import ./plan { Candidate, Sources }

pub spec fn taken(feed: [Candidate], source: Int) -> Int {
  feed.count(entry => entry.source == source)
}

// A list's next video is due at (taken + 1/2) / share, as in Webster's method, which spreads its
// videos evenly and lets it catch up after it has had to wait.
pub spec fn is_due_before(sources: Sources, feed: [Candidate], a: Int, b: Int) -> Bool {
  sources.get(a) is some(first)
    and sources.get(b) is some(second)
    and (2 * taken(feed, a) + 1) * second.share < (2 * taken(feed, b) + 1) * first.share
}

// Returns, for each source, how many others are ahead of it.
pub fn turns_after(sources: Sources, feed: [Candidate]) -> List<Int> {
  claim result.size == sources.size
  claim every a in 0..sources.size {
    every b in 0..sources.size {
      (result[a] < result[b]) == is_due_before(sources, feed, a, b)
    }
  }

  var halves = List.filled(sources.size, 1)
  for done, entry in feed {
    invariant every source in 0..sources.size {
      halves[source] == 2 * taken(feed[..done], source) + 1
    }

    halves[entry.source] += 2
  }

  var turns = List.filled(sources.size, 0)
  for mine, source in sources {
    for theirs, other in sources {
      invariant every each in 0..sources.size {
        turns[each]
          == if each < mine {
            ahead_of(sources, feed, each, sources.size)
          } else if each == mine {
            ahead_of(sources, feed, mine, theirs)
          } else {
            0
          }
      }

      if halves[theirs] * source.share < halves[mine] * other.share { turns[mine] += 1 }
    }
  }

  prove every a in 0..sources.size {
    every b in 0..sources.size { (turns[a] < turns[b]) == is_due_before(sources, feed, a, b) }
  } by {
    counts_give_order(sources, feed, a, b, sources.size)
  }

  turns
}

// How many of the first `count` sources are due before this one.
spec fn ahead_of(sources: Sources, feed: [Candidate], source: Int, count: Int) -> Int {
  if count <= 0 { return 0 }
  ahead_of(sources, feed, source, count - 1) + Int(is_due_before(sources, feed, count - 1, source))
}

// A source that's due sooner has fewer ahead of it: whatever is ahead of it is ahead of the other
// too, and so is the source itself.
proof fn counts_give_order(sources: Sources, feed: [Candidate], a: Int, b: Int, count: Int) {
  require 0 <= a < sources.size, 0 <= b < sources.size, 0 <= count <= sources.size
  claim if is_due_before(sources, feed, a, b) {
    ahead_of(sources, feed, a, count) + Int(a < count) <= ahead_of(sources, feed, b, count)
  } else {
    ahead_of(sources, feed, b, count) <= ahead_of(sources, feed, a, count)
  }

  if count > 0 { counts_give_order(sources, feed, a, b, count - 1) }
}
