// Chooses the video for each position. A choice depends only on the plan and on the feed so far, so
// it can't matter where one page ends and the next begins.
import ./plan { Candidate, Plan }

pub type Ending = exhausted

pub type Step = place(Candidate) | end(Ending)

// Adds to the feed until it has `size` videos. If it ends before that, this returns why.
pub fn extend(plan: Plan, edit feed: List<Candidate>, size: Int) -> Ending? {
  while feed.size < size {
    match next(plan, feed) {
      :place(candidate) => feed.push(candidate)
      :end(ending) => return ending
    }
  }

  none
}

// Takes the best-ranked candidate of the list whose turn comes soonest.
fn next(plan: Plan, feed: [Candidate]) -> Step {
  placed = Set.of(feed.map(entry => entry.video.id[..]))
  turns = turns_after(plan, feed)

  var best: Size? = none
  for index, candidate in plan.candidates {
    if best is some(at) and turns[candidate.source] >= turns[plan.candidates[at].source] {
      continue
    }

    if not placed.has(candidate.video.id) { best = index }
  }

  :place(plan.candidates[best else return :end(:exhausted)])
}

// Returns, for each source, how many others are ahead of it. A list's next video is due at
// (taken + 1/2) / share, as in Webster's method, which spreads its videos evenly and lets it catch
// up after it has had to wait.
fn turns_after(plan: Plan, feed: [Candidate]) -> List<Int> {
  var halves = List.filled(plan.sources.size, 1)
  for entry in feed { halves[entry.source] += 2 }

  var turns = List.filled(plan.sources.size, 0)
  for mine, source in plan.sources {
    for theirs, other in plan.sources {
      if halves[theirs] * source.share < halves[mine] * other.share { turns[mine] += 1 }
    }
  }

  turns
}
