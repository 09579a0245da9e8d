// What a session pins when it's opened. Only a refresh or an unhide changes it (renewal.stet).
import ./spacing { Rules }
import ./video { Name, Ranking, Video }

const max_sources = 8
const max_share = 1_000

pub type Share = Int where 1 <= it <= max_share

// A ranked list, and its part of the feed relative to the other lists.
pub data Source { list: Name, share: Share }

pub type Sources = List<Source> where 1 <= it.size <= max_sources

// `source` is an index into the plan's sources.
pub data Candidate { source: Size, video: Video }

pub data Plan {
  sources: Sources,
  rules: Rules,
  candidates: List<Candidate>,  // in order of source, and then of rank
  forfeits: List<Size> = [],    // for each source, once the session has been refreshed
}

// How many turns the source has lost, which is how far refreshes have raised its count.
pub fn Plan.forfeited(self, source: Int) -> Size { @forfeits.get(source) else 0 }

// Every source's videos in turn, best first, as its own list describes them.
pub spec fn listed(rankings: [Ranking]) -> List<Candidate> {
  require rankings.size <= 1 << 48  // No list is longer.

  last = rankings.last() else return []
  source = rankings.size - 1
  listed(rankings[..source]) + last.map(video => Candidate { source, video })
}

pub spec fn unseen(entries: [Candidate], seen: Set<Name>) -> List<Candidate> {
  entries.filter(entry => not seen.has(entry.video.id))
}

// The entries in the same order, each with its id's first description.
pub spec fn first_described(entries: [Candidate]) -> List<Candidate> {
  entries.map(entry => Candidate {
    source: entry.source,
    video: entries.first_where(each => each.video.id == entry.video.id)?.video else entry.video,
  })
}

// `rankings` has the videos of each source. A video in several lists is a candidate in each, unless
// its id is in `seen`.
pub fn pin(sources: Sources, rankings: [Ranking], rules: Rules, seen: Set<Name>) -> Plan {
  require rankings.size == sources.size
  claim result.sources == sources and result.rules == rules and result.forfeits.is_empty()
  claim result.candidates == first_described(unseen(listed(rankings), seen))

  // Lists may disagree about a video. Its first description is used for all of them, so that it
  // can't get around a rule by coming from another list.
  var described = Map<Name, Video>(), candidates = List<Candidate>()
  spec var entries = List<Candidate>()
  for source, ranking in rankings {
    invariant every id, video in described { video.id == id }
    invariant entries == unseen(listed(rankings[..source]), seen)

    for rank, video in ranking {
      invariant entries == unseen(
        listed(rankings[..source]) + ranking[..rank].map(each => Candidate { source, video: each }),
        seen,
      )
      invariant candidates == first_described(entries)
      invariant every id: Name {
        described.get(id) == entries.first_where(each => each.video.id == id)?.video
      }

      if seen.has(video.id) { continue }
      candidates.push(Candidate { source, video: described.get_or_insert(video.id, video) })
      spec entries = entries + [Candidate { source, video }]
    }
  }

  Plan { sources, rules, candidates, forfeits: [] }
}
