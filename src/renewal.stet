// What a session pins when it's refreshed, and what stays pinned when a creator is unhidden.
import ./plan { Candidate, Plan }
import ./pool { is_earlier_episode, is_placed }
import ./shares
import ./video { Name, Ranking, Video }

pub data Refreshed {
  position: Size,  // the first that's unfilled
  left: Size,      // how many different videos are pinned whose creator isn't hidden
}

// Whether the feed has served neither this video nor a later episode of its series.
pub spec fn is_ahead(feed: [Candidate], video: Video) -> Bool {
  not is_placed(feed, video.id)
    and every entry in feed { not is_earlier_episode(video, entry.video) }
}

// What a refresh pins of the lists' entries.
pub spec fn still_to_come(entries: [Candidate], feed: [Candidate]) -> List<Candidate> {
  plan.first_described(entries).filter(entry => is_ahead(feed, entry.video))
}

// Whether the feed has served a later episode of this video's series, but not the video.
spec fn is_skipped(feed: [Candidate], video: Video) -> Bool {
  not is_placed(feed, video.id) and any entry in feed { is_earlier_episode(video, entry.video) }
}

// What stays pinned when this creator is unhidden.
pub spec fn not_skipped(
  candidates: [Candidate],
  creator: Name,
  feed: [Candidate],
) -> List<Candidate> {
  candidates.filter(each => not (each.video.creator == creator and is_skipped(feed, each.video)))
}

// How far a feed has got, going by each video's description when it was served.
type Progress {
  served: Set<Str>,        // ids
  latest: Map<Str, Size>,  // for each series, the highest episode that was served
}

fn Progress.new(feed: [Candidate]) -> Progress {
  claim every video: Video { result.has_passed(video) == not is_ahead(feed, video) }

  var latest = Map<Str, Size>()
  for done, entry in feed {
    invariant every other in feed[..done] {
      if other.video.episode is some(part) {
        latest.get(part.series) is some(highest) and part.number <= highest
      }
    }

    invariant every series, highest in latest {
      any other in feed {
        other.video.episode is some(part) and part.series == series and part.number == highest
      }
    }

    episode = entry.video.episode else continue
    if latest.get(episode.series) is some(highest) and episode.number <= highest { continue }
    latest[episode.series] = episode.number
  }

  Progress { served: Set.of(feed.map(entry => entry.video.id[..])), latest }
}

fn Progress.has_passed(self, video: Video) -> Bool {
  if @served.has(video.id) { return true }
  episode = video.episode else return false
  @latest.get(episode.series) is some(highest) and episode.number < highest
}

fn Progress.has_skipped(self, video: Video, creator: Name) -> Bool {
  video.creator == creator and not @served.has(video.id) and @has_passed(video)
}

// Pins `rankings` as `open` would, less the videos that the feed has passed. Those are taken out
// last, so that an earlier episode can't come back under another list's description of it.
pub fn renew(pinned: Plan, rankings: [Ranking], seen: Set<Name>, feed: [Candidate]) -> Plan {
  claim result.sources == pinned.sources and result.rules == pinned.rules
  claim result.candidates == still_to_come(plan.unseen(plan.listed(rankings), seen), feed)
  claim every candidate in result.candidates { is_ahead(feed, candidate.video) }
  claim shares.are_counts_raised(pinned, result, feed)

  progress = Progress(feed)
  var renewed = plan.pin(pinned.sources, rankings, pinned.rules, seen)
  prove renewed.candidates == plan.first_described(plan.unseen(plan.listed(rankings), seen))
  renewed.candidates.retain(candidate => not progress.has_passed(candidate.video))
  renewed.forfeits = shares.forfeits_at_refresh(pinned, feed)
  renewed
}

// A series may have gone on without this creator's episodes while they were hidden, and those would
// now take it backwards. Returns the plan without them, or none if it has none.
pub fn without_skipped(pinned: Plan, creator: Name, feed: [Candidate]) -> Plan? {
  claim (result is none) == every each in pinned.candidates {
    not (each.video.creator == creator and is_skipped(feed, each.video))
  }

  claim (result else pinned).candidates == not_skipped(pinned.candidates, creator, feed)
  claim if result is some(smaller) { smaller == Plan { ..pinned, candidates: smaller.candidates } }

  progress = Progress(feed)
  prove every video: Video {
    progress.has_skipped(video, creator) == (video.creator == creator and is_skipped(feed, video))
  }

  if not pinned.candidates.any(each => progress.has_skipped(each.video, creator)) { return none }

  candidates = pinned.candidates.filter(each => not progress.has_skipped(each.video, creator))
  Plan { ..pinned, candidates }
}

pub fn ids_left(candidates: [Candidate], hidden: Set<Name>) -> Set<Name> {
  claim every id: Name {
    result.has(id)
      == any each in candidates { each.video.id == id and not hidden.has(each.video.creator) }
  }

  Set.of(candidates.filter(each => not hidden.has(each.video.creator)).map(each => each.video.id))
}
