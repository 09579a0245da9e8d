// What a session pins when it's refreshed.
import ./plan { Candidate, Plan }
import ./shares
import ./video { Name, Ranking, Video }

pub data Refreshed {
  position: Size,  // the first that's unfilled
  left: Size,      // how many different videos are pinned whose creator isn't hidden
}

// How far a feed has got, going by each video's description when it was served.
type Progress {
  served: Set<Str>,        // ids
  latest: Map<Str, Size>,  // for each series, the highest episode that was served
}

fn Progress.new(feed: [Candidate]) -> Progress {
  var latest = Map<Str, Size>()
  for entry in feed {
    episode = entry.video.episode else continue
    if latest.get(episode.series) is some(highest) and episode.number <= highest { continue }
    latest[episode.series] = episode.number
  }

  Progress { served: Set.of(feed.map(entry => entry.video.id[..])), latest }
}

fn Progress.has_passed(self, video: Video) -> Bool {
  if @served.has(video.id) { return true }
  episode = video.episode else return false
  @latest.get(episode.series) is some(highest) and episode.number < highest
}

// Pins `rankings` as `open` would, less the videos that the feed has passed. Those are taken out
// last, so that an earlier episode can't come back under another list's description of it.
pub fn renew(pinned: Plan, rankings: [Ranking], seen: Set<Name>, feed: [Candidate]) -> Plan {
  claim result.sources == pinned.sources and result.rules == pinned.rules

  progress = Progress(feed)
  var renewed = plan.pin(pinned.sources, rankings, pinned.rules, seen)
  renewed.candidates.retain(candidate => not progress.has_passed(candidate.video))
  renewed.forfeits = shares.forfeits_at_refresh(pinned, feed)
  renewed
}

pub fn count_left(candidates: [Candidate], hidden: Set<Name>) -> Size {
  var ids = Set<Str>()
  for candidate in candidates {
    if not hidden.has(candidate.video.creator) { ids.add(candidate.video.id) }
  }

  ids.size
}
