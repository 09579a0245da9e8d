// What a session pins when it's opened. A plan never changes after that.
import ./spacing { Rules }
import ./video { Name, Ranking, Video }

const max_sources = 8
const max_share = 1_000

pub type Share = Int where 1 <= it <= max_share

// A ranked list, and its part of the feed relative to the other lists.
pub data Source { list: Name, share: Share }

pub type Sources = List<Source> where 1 <= it.size <= max_sources

// `source` is an index into the plan's sources.
pub data Candidate { source: Size, video: Video }

pub data Plan {
  sources: Sources,
  rules: Rules,
  candidates: List<Candidate>,  // in order of source, and then of rank
}

spec fn has_video(candidates: [Candidate], id: Str) -> Bool {
  any candidate in candidates { candidate.video.id == id }
}

// `rankings` has the videos of each source. A video in several lists is a candidate in each, unless
// its id is in `seen`.
pub fn pin(sources: Sources, rankings: [Ranking], rules: Rules, seen: Set<Name>) -> Plan {
  require rankings.size == sources.size
  claim result.sources == sources and result.rules == rules
  claim every candidate in result.candidates { not seen.has(candidate.video.id) }
  claim every ranking in rankings {
    every video in ranking { seen.has(video.id) or has_video(result.candidates, video.id) }
  }

  // Lists may disagree about a video. Its first description is used for all of them, so that it
  // can't get around a rule by coming from another list.
  var described = Map<Name, Video>(), candidates = List<Candidate>()
  for source, ranking in rankings {
    invariant every id, video in described { video.id == id }

    for rank, video in ranking {
      invariant every candidate in candidates { not seen.has(candidate.video.id) }
      invariant every earlier in rankings[..source] {
        every each in earlier { seen.has(each.id) or has_video(candidates, each.id) }
      }

      invariant every each in ranking[..rank] {
        seen.has(each.id) or has_video(candidates, each.id)
      }

      if seen.has(video.id) { continue }
      candidates.push(Candidate { source, video: described.get_or_insert(video.id, video) })
    }
  }

  Plan { sources, rules, candidates }
}

pub fn Plan.has_creator(self, creator: Name) -> Bool {
  @candidates.any(candidate => candidate.video.creator == creator)
}
