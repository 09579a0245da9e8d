// Chooses the video for each position. A choice depends only on the plan, the hidden creators and
// the feed so far, so it can't matter where one page ends and the next begins.
import ./fairness {
  Blocked, Ending, is_allowed, is_best_choice, is_blended, is_fair_ending, is_in_the_way,
  is_preferred, is_winner,
}
import ./plan { Candidate, Plan }
import ./pool { Pool }
import ./shares
import ./soundness { is_sound }
import ./spacing { Rule, Tally }
import ./video { Name }

pub type Step = place(Candidate) | end(Ending)

// Adds to the feed until it has `size` videos. If it ends before that, this returns why.
pub fn extend(plan: Plan, hidden: Set<Name>, edit feed: List<Candidate>, size: Int) -> Ending? {
  claim feed.size >= (old feed).size and feed[..(old feed).size] == old feed
  claim if is_sound(plan, hidden, old feed) { is_sound(plan, hidden, feed) }
  claim is_blended(plan, hidden, feed, (old feed).size)
  claim match result {
    none => feed.size == max(size, (old feed).size)
    some(reason) => feed.size < size and is_fair_ending(plan, hidden, feed, reason)
  }

  while feed.size < size {
    match next(plan, hidden, feed) {
      :place(candidate) => {
        prove if is_sound(plan, hidden, feed) { is_sound(plan, hidden, feed + [candidate]) } by {
          soundness.stays_sound(plan, hidden, feed, candidate)
        }

        feed.push(candidate)
      }
      :end(reason) => return reason
    }
  }

  none
}

data Choice { index: Size, penalty: Int, turn: Int }

spec fn Choice.leads(self, index: Int, penalty: Int, turn: Int) -> Bool {
  @penalty < penalty
    or (@penalty == penalty and (@turn < turn or (@turn == turn and @index <= index)))
}

// Takes the candidate with the least penalty, then the soonest turn, and then the best rank. One
// that's passed over keeps its rank, and is tried again at the next position.
fn next(plan: Plan, hidden: Set<Name>, feed: [Candidate]) -> Step {
  claim match result {
    :place(chosen) => is_best_choice(plan, hidden, feed, chosen)
    :end(reason) => is_fair_ending(plan, hidden, feed, reason)
  }

  available = Pool(plan.candidates, hidden, feed)
  tallies = plan.rules.map(rule => Tally(rule, feed))
  turns = shares.turns_after(plan, feed)

  var best: Choice? = none
  for index, candidate in plan.candidates {
    invariant if best is some(leader) {
      leader.index < plan.candidates.size
        and leader.penalty >= 0
        and is_allowed(plan, hidden, feed, plan.candidates[leader.index].video)
    }

    invariant every other in plan.candidates[..index] {
      if is_allowed(plan, hidden, feed, other.video) { best is not none }
    }

    invariant if best is some(leader) {
      leader.index < index
        and leader.penalty == spacing.bits(tallies, plan.candidates[leader.index].video)
        and leader.turn == turns[plan.candidates[leader.index].source]
        and every at, other in plan.candidates[..index] {
          if is_allowed(plan, hidden, feed, other.video) {
            leader.leads(at, spacing.bits(tallies, other.video), turns[other.source])
          }
        }
    }

    turn = turns[candidate.source]

    // Most candidates can't beat one that so they aren't looked up.
    if best is some(leader) and leader.penalty == 0 and leader.turn <= turn { continue }
    if not available.offers(candidate.video) { continue }
    penalty = spacing.penalty(tallies, candidate.video) else continue
    if best is some(leader) and (leader.penalty, leader.turn) <= (penalty, turn) { continue }
    best = Choice { index, penalty, turn }
  }

  if best is some(winner) {
    spec chosen = plan.candidates[winner.index]
    prove every at, other in plan.candidates {
      if is_allowed(plan, hidden, feed, other.video) {
        not is_preferred(plan, feed, other, chosen)
          and (at >= winner.index or is_preferred(plan, feed, chosen, other))
      }
    } by {
      spacing.penalties_give_order(tallies, plan.rules, feed, chosen.video, other.video)
    }

    return :place(plan.candidates[winner.index])
  }

  waiting = plan.candidates.filter(candidate => available.offers(candidate.video))

  proof same_names(
    tallies,
    plan.rules,
    tally => is_against(tally, waiting),
    rule => is_in_the_way(plan, hidden, feed, rule),
  )
  :end(ending(waiting, tallies))
}

spec fn is_against(tally: Tally, waiting: [Candidate]) -> Bool {
  not tally.rule.optional and any candidate in waiting { tally.objects_to(candidate.video) }
}

// Picking tallies gives the same names as picking their rules.
proof fn same_names(tallies: [Tally], rules: [Rule], f: fn(Tally) -> Bool, g: fn(Rule) -> Bool) {
  require tallies.size == rules.size
  require every i, rule in rules {
    tallies[i].rule.name == rule.name and f(tallies[i]) == g(rule)
  }

  claim tallies.filter(f).map(tally => tally.rule.name) == rules.filter(g).map(rule => rule.name)

  if rules.size > 0 {
    same_names(tallies[..rules.size - 1], rules[..rules.size - 1], f, g)
  }
}

// Says why none of the waiting candidates could be placed.
fn ending(waiting: [Candidate], tallies: [Tally]) -> Ending {
  claim (result is :exhausted) == waiting.is_empty()
  claim if result is :blocked(blocked) {
    blocked.rules
      == tallies.filter(tally => is_against(tally, waiting)).map(tally => tally.rule.name)
  }

  if waiting.is_empty() { return :exhausted }

  var rules = List<Name>()
  for tally in tallies {
    if tally.rule.optional { continue }
    if waiting.any(candidate => tally.objects_to(candidate.video)) { rules.push(tally.rule.name) }
  }

  :blocked(Blocked { rules })
}
