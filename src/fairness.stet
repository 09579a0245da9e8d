// Which video deserves the next position, and when the feed may end. blend.stet is proved to agree.
import json { Json }
import ./plan { Candidate, Plan }
import ./pool
import ./shares
import ./spacing { Rule }
import ./video { Name, Video }

pub type Ending =
  | exhausted         // No video is left, apart from those that a hide rules out.
  | blocked(Blocked)  // Videos are left, but each would break a required rule.

pub Ending is Json { tag = :member("reason") }

pub data Blocked { rules: List<Name> }

// Whether the video could come next, if optional rules were relaxed for it.
pub spec fn is_allowed(plan: Plan, hidden: Set<Name>, feed: [Candidate], video: Video) -> Bool {
  pool.is_ready(plan.candidates, hidden, feed, video)
    and spacing.keeps_required(plan.rules, feed, video)
}

// Whether it could come next with no rule relaxed.
pub spec fn fits(plan: Plan, hidden: Set<Name>, feed: [Candidate], video: Video) -> Bool {
  pool.is_ready(plan.candidates, hidden, feed, video) and spacing.keeps_all(plan.rules, feed, video)
}

// Whether `a` deserves the next position more than `b` does: it relaxes less, or else as much and
// its source is due sooner.
pub spec fn is_preferred(plan: Plan, feed: [Candidate], a: Candidate, b: Candidate) -> Bool {
  spacing.relaxes_less(plan.rules, feed, a.video, b.video)
    or (not spacing.relaxes_less(plan.rules, feed, b.video, a.video)
      and shares.is_due_before(plan, feed, a.source, b.source))
}

// No allowed candidate is preferred to this one. A tie goes to the first, so to the source that's
// named first, and then to the best rank.
pub spec fn is_winner(plan: Plan, hidden: Set<Name>, feed: [Candidate], index: Int) -> Bool {
  plan.candidates.get(index) is some(chosen)
    and is_allowed(plan, hidden, feed, chosen.video)
    and every at, other in plan.candidates {
      if is_allowed(plan, hidden, feed, other.video) {
        not is_preferred(plan, feed, other, chosen)
          and (at >= index or is_preferred(plan, feed, chosen, other))
      }
    }
}

// A video that fits relaxes less than any that doesn't, so the best choice relaxes a rule only if
// no candidate fits.
pub spec fn is_best_choice(
  plan: Plan,
  hidden: Set<Name>,
  feed: [Candidate],
  chosen: Candidate,
) -> Bool {
  any index, candidate in plan.candidates {
    candidate == chosen and is_winner(plan, hidden, feed, index)
  }
}

// Whether each position from `start` on was chosen by those rules, with these creators hidden.
pub spec fn is_blended(plan: Plan, hidden: Set<Name>, feed: [Candidate], start: Int) -> Bool {
  every at in max(start, 0)..feed.size { is_best_choice(plan, hidden, feed[..at], feed[at]) }
}

// Whether the rule is required, and holds back a video that's ready.
pub spec fn is_in_the_way(plan: Plan, hidden: Set<Name>, feed: [Candidate], rule: Rule) -> Bool {
  not rule.optional and any other in plan.candidates {
    pool.is_ready(plan.candidates, hidden, feed, other.video)
      and rule.is_broken_by(feed, other.video)
  }
}

// The feed ends only if no candidate is allowed. It's called blocked exactly if one is ready, and
// then names just the rules in the way, of which there's at least one.
pub spec fn is_fair_ending(
  plan: Plan,
  hidden: Set<Name>,
  feed: [Candidate],
  reason: Ending,
) -> Bool {
  (every other in plan.candidates { not is_allowed(plan, hidden, feed, other.video) })
    and (reason is :blocked(_)) == (any other in plan.candidates {
      pool.is_ready(plan.candidates, hidden, feed, other.video)
    })
    and if reason is :blocked(blocked) {
      not blocked.rules.is_empty()
        and blocked.rules == plan.rules
          .filter(rule => is_in_the_way(plan, hidden, feed, rule))
          .map(rule => rule.name)
    }
}

// The rules leave no choice open, so two feeds that follow them agree for as far as both go.
pub proof fn blends_agree(
  plan: Plan,
  hidden: Set<Name>,
  start: Size,
  short: [Candidate],
  long: [Candidate],
) {
  require start <= short.size <= long.size, short[..start] == long[..start]
  require is_blended(plan, hidden, short, start), is_blended(plan, hidden, long, start)
  claim short == long[..short.size]
  claim every reason: Ending {
    if is_fair_ending(plan, hidden, short, reason) { long == short }
  }

  if short.size > start {
    last = short.size - 1
    blends_agree(plan, hidden, start, short[..last], long)

    // They agree before the last position, so both had the same choice there.
    has_one_best_choice(plan, hidden, short[..last], short[last], long[last])
  }

  prove if long.size > short.size { is_best_choice(plan, hidden, short, long[short.size]) }
}

proof fn has_one_best_choice(
  plan: Plan,
  hidden: Set<Name>,
  feed: [Candidate],
  a: Candidate,
  b: Candidate,
) {
  require is_best_choice(plan, hidden, feed, a), is_best_choice(plan, hidden, feed, b)
  claim a == b
}

// While a source has a video that fits, no other gets ahead of it by more than rounding explains.
// `start` is where the lists were pinned, and no source is behind another there.
pub proof fn no_source_is_starved(
  plan: Plan,
  hidden: Set<Name>,
  feed: [Candidate],
  start: Size,
  mine: Size,
  theirs: Size,
) {
  require mine < plan.sources.size, theirs < plan.sources.size, start <= feed.size
  require shares.keeps_up(plan, feed[..start], mine, theirs), is_blended(plan, hidden, feed, start)
  require every at in start..feed.size {
    any candidate in plan.candidates {
      candidate.source == mine and fits(plan, hidden, feed[..at], candidate.video)
    }
  }

  claim shares.keeps_up(plan, feed, mine, theirs)

  if feed.size > start {
    before = feed[..feed.size - 1]
    no_source_is_starved(plan, hidden, before, start, mine, theirs)
    prove not shares.is_due_before(plan, before, mine, feed[feed.size - 1].source)
  }
}

// A video never goes ahead of a better ranked one that fits, from its own source.
pub proof fn no_rank_is_skipped(
  plan: Plan,
  hidden: Set<Name>,
  feed: [Candidate],
  winner: Size,
  better: Size,
) {
  require is_winner(plan, hidden, feed, winner), better < winner
  require plan.candidates[better].source == plan.candidates[winner].source
  claim not fits(plan, hidden, feed, plan.candidates[better].video)
}
