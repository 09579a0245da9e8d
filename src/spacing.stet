// Creator spacing and topic quotas. Both say "at most so many in any run of so many positions".
import ./plan { Candidate }
import ./video { Name, Video }

const max_rules = 8
const max_window = 1_000

pub type Facet = creator | topic

pub type Span = Int where 1 <= it <= max_window

// No `window` positions in a row may have more than `max` videos with the same creator or topic.
pub data Rule {
  name: Name,
  per: Facet,
  only: Name? = none,  // limits just this creator or topic, and not each of them
  max: Span,
  window: Span,
  optional: Bool = false,
}

pub type Rules = List<Rule> where it.size <= max_rules

// A reply only gives a rule's name. This isn't part of the type, since sessions that were saved
// before it was required may have two rules of one name.
pub spec fn has_unique_names(rules: [Rule]) -> Bool {
  every later in 0..rules.size {
    every earlier in 0..later { rules[earlier].name != rules[later].name }
  }
}

pub fn repeated_name(rules: [Rule]) -> Name? {
  claim (result is none) == has_unique_names(rules)

  for at, rule in rules {
    if rules[..at].any(earlier => earlier.name == rule.name) { return rule.name }
  }

  none
}

// Whether the rule counts this video toward the creator or topic `group`.
pub spec fn Rule.counts(self, video: Video, group: Str) -> Bool {
  belongs = match @per {
    :creator => video.creator == group
    :topic => video.topic is some(topic) and topic == group
  }

  belongs and if @only is some(only) { only == group }
}

// How many of the videos that share a window with the next position count toward `group`.
pub spec fn Rule.crowd(self, feed: [Candidate], group: Str) -> Int {
  feed[max(feed.size - (@window - 1), 0)..].count(entry => @counts(entry.video, group))
}

pub spec fn Rule.is_broken_by(self, feed: [Candidate], video: Video) -> Bool {
  group = if @per is :creator { video.creator } else { video.topic else "" }
  @counts(video, group) and @crowd(feed, group) >= @max
}

pub spec fn keeps_required(rules: [Rule], feed: [Candidate], video: Video) -> Bool {
  every rule in rules { rule.optional or not rule.is_broken_by(feed, video) }
}

pub spec fn keeps_all(rules: [Rule], feed: [Candidate], video: Video) -> Bool {
  every rule in rules { not rule.is_broken_by(feed, video) }
}

pub spec fn names_broken(rules: [Rule], feed: [Candidate], video: Video) -> List<Name> {
  rules.filter(rule => rule.is_broken_by(feed, video)).map(rule => rule.name)
}

// Whether the first rule that just one of the two videos would break is one that `a` keeps.
pub spec fn relaxes_less(rules: [Rule], feed: [Candidate], a: Video, b: Video) -> Bool {
  any at, rule in rules {
    rule.is_broken_by(feed, b) and not rule.is_broken_by(feed, a) and every earlier in rules[..at] {
      earlier.is_broken_by(feed, a) == earlier.is_broken_by(feed, b)
    }
  }
}

// Returns the creator or topic that the video counts toward, or none if the rule ignores it.
fn Rule.group_of(self, video: Video) -> Str? {
  group: Str = match @per {
    :creator => video.creator
    :topic => try video.topic
  }

  if @only is some(only) and only != group { none } else { group }
}

// What one rule has counted in the positions that share a window with the next one.
pub type Tally { pub readonly rule: read Rule, counts: Map<Str, Int> }

pub fn Tally.new(rule: Rule, feed: [Candidate]) -> Tally {
  claim result.rule == rule
  claim every video: Video { result.objects_to(video) == rule.is_broken_by(feed, video) }

  recent = feed.last_items(rule.window - 1)
  var counts = Map<Str, Int>()
  for done, entry in recent {
    invariant every name: Str {
      (counts.get(name) else 0) == recent[..done].count(each => rule.counts(each.video, name))
    }

    if rule.group_of(entry.video) is some(group) { counts.increment(group) }
  }

  Tally { rule, counts }
}

// Whether the video would break the rule if it came next.
pub fn Tally.objects_to(self, video: Video) -> Bool {
  group = @rule.group_of(video) else return false
  (@counts.get(group) else 0) >= @rule.max
}

// Returns what it costs to place the video next, or none if a required rule forbids that. Each rule
// is one bit, so breaking one costs more than breaking all of those that are listed after it.
pub fn penalty(tallies: [Tally], video: Video) -> Int? {
  require tallies.size <= max_rules
  claim (result is none)
    == tallies.any(tally => tally.objects_to(video) and not tally.rule.optional)
  claim if result is some(cost) { cost == bits(tallies, video) }

  var cost = 0
  for tally in tallies {
    cost *= 2
    if tally.objects_to(video) {
      if not tally.rule.optional { return none }
      cost += 1
    }
  }

  cost
}

// The objections as a binary number, with the first rule's as its highest bit.
pub spec fn bits(tallies: [Tally], video: Video) -> Int {
  claim result >= 0

  last = tallies.last() else return 0
  2 * bits(tallies[..tallies.size - 1], video) + Int(last.objects_to(video))
}

// Comparing penalties is the same as comparing the videos rule by rule.
pub proof fn penalties_give_order(
  tallies: [Tally],
  rules: [Rule],
  feed: [Candidate],
  a: Video,
  b: Video,
) {
  require tallies.size == rules.size
  require every i, rule in rules {
    tallies[i].objects_to(a) == rule.is_broken_by(feed, a)
      and tallies[i].objects_to(b) == rule.is_broken_by(feed, b)
  }

  claim (bits(tallies, a) < bits(tallies, b)) == relaxes_less(rules, feed, a, b)
  claim (bits(tallies, a) == bits(tallies, b))
    == every rule in rules { rule.is_broken_by(feed, a) == rule.is_broken_by(feed, b) }

  if rules.size > 0 {
    penalties_give_order(tallies[..rules.size - 1], rules[..rules.size - 1], feed, a, b)
  }
}

// Returns the names of the rules that the video breaks by coming after `feed`.
pub fn broken_by(rules: [Rule], feed: [Candidate], video: Video) -> List<Name> {
  claim result == names_broken(rules, feed, video)

  rules.filter(rule => Tally(rule, feed).objects_to(video)).map(rule => rule.name)
}
