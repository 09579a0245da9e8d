// What a session pins when it's refreshed, and what stays pinned when a creator is unhidden.
import ./plan { Candidate, Plan }
import ./pool { is_earlier_episode, is_placed }
import ./shares
import ./video { Name, Ranking, Video }

pub data Refreshed {
  position: Size,  // the first that's unfilled
  left: Size,      // how many different videos are pinned whose creator isn't hidden
}

// A passed episode is unserved, and is numbered lower than one of its series that the feed has
// served. Serving it would take the series backwards.
spec fn is_passed(feed: [Candidate], video: Video) -> Bool {
  not is_placed(feed, video.id) and any entry in feed { is_earlier_episode(video, entry.video) }
}

// What a refresh pins of the lists' entries.
pub spec fn pinned_by_refresh(entries: [Candidate], feed: [Candidate]) -> List<Candidate> {
  plan.first_described(entries)
    .filter(entry => not is_placed(feed, entry.video.id) and not is_passed(feed, entry.video))
}

// What stays pinned when this creator is unhidden.
pub spec fn kept_by_unhide(
  candidates: [Candidate],
  creator: Name,
  feed: [Candidate],
) -> List<Candidate> {
  candidates.filter(each => not (each.video.creator == creator and is_passed(feed, each.video)))
}

// How far a feed has got, going by each video's description when it was served.
type Progress {
  placed: Set<Str>,        // ids
  latest: Map<Str, Size>,  // for each series, the highest episode that was served
}

fn Progress.new(feed: [Candidate]) -> Progress {
  claim every video: Video { result.is_placed(video) == is_placed(feed, video.id) }
  claim every video: Video { result.is_passed(video) == is_passed(feed, video) }

  var latest = Map<Str, Size>()
  for done, entry in feed {
    invariant every other in feed[..done] {
      if other.video.episode is some(part) {
        latest.get(part.series) is some(highest) and part.number <= highest
      }
    }

    invariant every series, highest in latest {
      any other in feed {
        other.video.episode is some(part) and part.series == series and part.number == highest
      }
    }

    episode = entry.video.episode else continue
    if latest.get(episode.series) is some(highest) and episode.number <= highest { continue }
    latest[episode.series] = episode.number
  }

  Progress { placed: Set.of(feed.map(entry => entry.video.id[..])), latest }
}

fn Progress.is_placed(self, video: Video) -> Bool { @placed.has(video.id) }

fn Progress.is_passed(self, video: Video) -> Bool {
  episode = video.episode else return false
  @latest.get(episode.series) is some(highest)
    and episode.number < highest
    and not @is_placed(video)
}

// Pins `rankings` as `open` would, less the served videos and the passed episodes. Those are taken
// out last, so that a passed episode can't come back under another list's description of it.
pub fn renew(pinned: Plan, rankings: [Ranking], seen: Set<Name>, feed: [Candidate]) -> Plan {
  claim result.sources == pinned.sources and result.rules == pinned.rules
  claim result.candidates == pinned_by_refresh(plan.unseen(plan.listed(rankings), seen), feed)
  claim shares.are_counts_raised(pinned, result, feed)

  progress = Progress(feed)
  var renewed = plan.pin(pinned.sources, rankings, pinned.rules, seen)
  renewed.candidates.retain(
    each => not progress.is_placed(each.video) and not progress.is_passed(each.video)
  )
  renewed.forfeits = shares.forfeits_at_refresh(pinned, feed)
  renewed
}

// A series may have passed this creator's episodes while they were hidden. Returns the plan without
// those, or none if it has none.
pub fn without_passed(pinned: Plan, creator: Name, feed: [Candidate]) -> Plan? {
  claim (result is none) == every each in pinned.candidates {
    not (each.video.creator == creator and is_passed(feed, each.video))
  }

  claim (result else pinned).candidates == kept_by_unhide(pinned.candidates, creator, feed)
  claim if result is some(smaller) { smaller == Plan { ..pinned, candidates: smaller.candidates } }

  progress = Progress(feed)
  if not pinned.candidates.any(
    each => each.video.creator == creator and progress.is_passed(each.video)
  ) {
    return none
  }

  candidates = pinned.candidates.filter(
    each => not (each.video.creator == creator and progress.is_passed(each.video))
  )
  Plan { ..pinned, candidates }
}

pub fn ids_left(candidates: [Candidate], hidden: Set<Name>) -> Set<Name> {
  claim every id: Name {
    result.has(id)
      == any each in candidates { each.video.id == id and not hidden.has(each.video.creator) }
  }

  Set.of(candidates.filter(each => not hidden.has(each.video.creator)).map(each => each.video.id))
}
