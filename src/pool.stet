// Which of a session's videos may come next, if the spacing rules let them.
import ./plan { Candidate }
import ./video { Name, Video }

pub type Pool {
  hidden: read Set<Name>,  // creators
  placed: Set<Str>,        // the ids of the videos in the feed
  due: Map<Str, Size>,     // for each series, the earliest episode that hasn't been placed
}

// A hidden creator's episode still holds back the later ones, so that nobody is skipped past it.
pub fn Pool.new(candidates: [Candidate], hidden: Set<Name>, feed: [Candidate]) -> Pool {
  placed = Set.of(feed.map(entry => entry.video.id[..]))
  var due = Map<Str, Size>()
  for candidate in candidates {
    episode = candidate.video.episode else continue
    if placed.has(candidate.video.id) { continue }
    if due.get(episode.series) is some(earliest) and earliest <= episode.number { continue }
    due[episode.series] = episode.number
  }

  Pool { hidden, placed, due }
}

// `video` is one of the candidates that the pool was made from.
pub fn Pool.offers(self, video: Video) -> Bool {
  if @placed.has(video.id) or @hidden.has(video.creator) { return false }
  episode = video.episode else return true
  @due.get(episode.series) == episode.number
}
