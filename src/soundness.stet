// What must never be wrong with a feed, stated of the whole feed and not of how it was chosen.
import ./plan { Candidate, Plan }
import ./pool { is_earlier_episode }
import ./spacing { Rule }
import ./video { Name }

spec fn has_no_repeats(feed: [Candidate]) -> Bool {
  every later in 0..feed.size {
    every earlier in 0..later { feed[earlier].video.id != feed[later].video.id }
  }
}

// No window, wherever it falls, has too many of one creator or topic.
spec fn obeys(rule: Rule, feed: [Candidate]) -> Bool {
  every end in 0..=feed.size {
    every group: Str {
      feed[max(end - rule.window, 0)..end].count(entry => rule.counts(entry.video, group))
        <= rule.max
    }
  }
}

spec fn never_goes_backwards(feed: [Candidate]) -> Bool {
  every later in 0..feed.size {
    every earlier in 0..later {
      not is_earlier_episode(feed[later].video, feed[earlier].video)
    }
  }
}

// No video that could still be served would take a series backwards.
spec fn can_only_go_forwards(plan: Plan, hidden: Set<Name>, feed: [Candidate]) -> Bool {
  every candidate in plan.candidates {
    every entry in feed {
      if is_earlier_episode(candidate.video, entry.video) {
        pool.is_placed(feed, candidate.video.id) or hidden.has(candidate.video.creator)
      }
    }
  }
}

pub spec fn is_sound(plan: Plan, hidden: Set<Name>, feed: [Candidate]) -> Bool {
  has_no_repeats(feed)
    and never_goes_backwards(feed)
    and can_only_go_forwards(plan, hidden, feed)
    and every rule in plan.rules { rule.optional or obeys(rule, feed) }
}

pub proof fn starts_sound(plan: Plan, hidden: Set<Name>) { claim is_sound(plan, hidden, []) }

pub proof fn stays_sound(plan: Plan, hidden: Set<Name>, feed: [Candidate], next: Candidate) {
  require is_sound(plan, hidden, feed), plan.candidates.has(next)
  require pool.is_ready(plan.candidates, hidden, feed, next.video)
  require spacing.keeps_required(plan.rules, feed, next.video)
  claim is_sound(plan, hidden, feed + [next])
}
