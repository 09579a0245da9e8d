// Which of a session's videos may come next, if the spacing rules let them.
import ./plan { Candidate }
import ./video { Name, Video }

pub spec fn is_placed(feed: [Candidate], id: Str) -> Bool {
  any entry in feed { entry.video.id == id }
}

pub spec fn is_earlier_episode(a: Video, b: Video) -> Bool {
  a.episode is some(x) and b.episode is some(y) and x.series == y.series and x.number < y.number
}

// A video is ready if it's new, its creator isn't hidden, and each of its earlier episodes is
// placed or is by a hidden creator.
pub spec fn is_ready(
  candidates: [Candidate],
  hidden: Set<Name>,
  feed: [Candidate],
  video: Video,
) -> Bool {
  not is_placed(feed, video.id) and not hidden.has(video.creator) and every other in candidates {
    if is_earlier_episode(other.video, video) {
      is_placed(feed, other.video.id) or hidden.has(other.video.creator)
    }
  }
}

// A hide lets the other creators' videos come just as they would if its videos weren't listed.
pub proof fn hidden_is_missing(
  candidates: [Candidate],
  hidden: Set<Name>,
  feed: [Candidate],
  video: Video,
) {
  require not hidden.has(video.creator)
  claim is_ready(candidates, hidden, feed, video)
    == is_ready(candidates.filter(each => not hidden.has(each.video.creator)), Set(), feed, video)
}

// A video that's left is ready, or waits for an earlier episode that's left too, and so on down.
pub proof fn something_is_ready(
  candidates: [Candidate],
  hidden: Set<Name>,
  feed: [Candidate],
  left: Candidate,
) {
  require candidates.has(left)
  require not is_placed(feed, left.video.id), not hidden.has(left.video.creator)
  claim any other in candidates { is_ready(candidates, hidden, feed, other.video) }
  decreases left.video.episode?.number else 0

  awaited = candidates.first_where(other => {
    is_earlier_episode(other.video, left.video)
      and not is_placed(feed, other.video.id)
      and not hidden.has(other.video.creator)
  })

  if awaited is some(earlier) { something_is_ready(candidates, hidden, feed, earlier) }
}

pub type Pool {
  hidden: read Set<Name>,  // creators
  placed: Set<Str>,        // the ids of the videos in the feed
  due: Map<Str, Size>,     // for each series, the earliest episode that's neither placed nor hidden
}

pub fn Pool.new(candidates: [Candidate], hidden: Set<Name>, feed: [Candidate]) -> Pool {
  claim every candidate in candidates {
    result.offers(candidate.video) == is_ready(candidates, hidden, feed, candidate.video)
  }

  placed = Set.of(feed.map(entry => entry.video.id[..]))
  var due = Map<Str, Size>()
  for done, candidate in candidates {
    invariant every other in candidates[..done] {
      if other.video.episode is some(part)
          and not placed.has(other.video.id)
          and not hidden.has(other.video.creator) {
        due.get(part.series) is some(earliest) and earliest <= part.number
      }
    }

    invariant every series, earliest in due {
      any other in candidates {
        other.video.episode is some(part)
          and part.series == series
          and part.number == earliest
          and not placed.has(other.video.id)
          and not hidden.has(other.video.creator)
      }
    }

    episode = candidate.video.episode else continue
    if placed.has(candidate.video.id) or hidden.has(candidate.video.creator) { continue }
    if due.get(episode.series) is some(earliest) and earliest <= episode.number { continue }
    due[episode.series] = episode.number
  }

  Pool { hidden, placed, due }
}

// `video` is one of the candidates that the pool was made from.
pub fn Pool.offers(self, video: Video) -> Bool {
  if @placed.has(video.id) or @hidden.has(video.creator) { return false }
  episode = video.episode else return true
  @due.get(episode.series) == episode.number
}
