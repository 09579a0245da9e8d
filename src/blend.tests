import ./plan { Share, Source }
import ./samples { creators, optional, topics }
import ./spacing { Rule, Rules }

// Each list is its share and its videos.
fn plan_of(lists: [(Share, Str)], rules: Rules = []) -> Plan {
  sources = lists.map(((share, _)) => Source { list: "list", share })
  plan.pin(sources, lists.map(((_, words)) => samples.ranking(words)), rules, Set())
}

fn ids(feed: [Candidate]) -> Text { feed.map(entry => entry.video.id).join(" ") }

// Returns the whole feed, and why it ended.
fn play(pinned: Plan) -> (Text, Ending?) {
  var feed = List<Candidate>()
  ending = extend(pinned, Set(), edit feed, 100)
  (ids(feed), ending)
}

test "lists take turns by their shares, each in its own order" {
  expect play(plan_of([(1, "a1 a2"), (1, "b1 b2")])) == ("a1 b1 a2 b2", :exhausted)
  expect play(plan_of([(1, "a1 a2"), (2, "b1 b2 b3 b4")])) == ("b1 a1 b2 b3 a2 b4", :exhausted)
}

test "when a list runs out, the others fill in" {
  expect play(plan_of([(9, "a1"), (5, ""), (1, "b1 b2")])) == ("a1 b1 b2", :exhausted)
  expect play(plan_of([(1, "")])) == ("", :exhausted)
}

test "a video that's listed several times comes once, and its other list keeps its turn" {
  expect play(plan_of([(1, "a1 a1 a2"), (1, "a1 b1")])) == ("a1 b1 a2", :exhausted)
}

test "a list that's named twice gets both shares" {
  twice = "a1 a2 a3 a4"
  expect play(plan_of([(1, twice), (1, "b1 b2"), (1, twice)])) == ("a1 b1 a2 a3 b2 a4", :exhausted)
}

test "a video's first description is the one that counts" {
  sources = [Source { list: "x", share: 1 }, Source { list: "y", share: 9 }]
  var other = samples.ranking("a1")
  other[0].creator = "z"
  var feed = List<Candidate>()
  _ = extend(plan.pin(sources, [samples.ranking("a1"), other], [], Set()), Set(), edit feed, 9)
  expect feed.map(entry => (entry.source, entry.video.creator)) == [(1, "a")]
}

type SmallShare = Int where 1 <= it <= 6

test "the shares are met exactly after each round" (a: SmallShare, b: SmallShare, c: SmallShare) {
  lists = ["a", "b", "c"].map(creator => List.filled_by(20, n => "{creator}{n}").join(" "))
  pinned = plan_of([(a, lists[0]), (b, lists[1]), (c, lists[2])])
  var feed = List<Candidate>()
  for round in 1..=3 {
    expect extend(pinned, Set(), edit feed, round * (a + b + c)) is none
    taken = List.filled_by(3, source => feed.count(entry => entry.source == source))
    expect taken == [round * a, round * b, round * c]
  }
}

fn blocked_by(rules: List<Name>) -> Ending { :blocked(Blocked { rules }) }

test "a video that doesn't fit waits, and takes the first position where it does" {
  expect play(plan_of([(1, "a1 a2 b1 c1 d1")], [creators(1, 3)])) == ("a1 b1 c1 a2 d1", :exhausted)
}

test "a list that had to wait catches up with its share" {
  pinned = plan_of([(1, "a1 a2 a3"), (1, "b1 c1 d1 e1 f1 g1")], [creators(1, 3)])
  expect play(pinned) == ("a1 b1 c1 a2 d1 e1 a3 f1 g1", :exhausted)
}

test "a topic's quota is for every window, and videos with no topic aren't counted" {
  pinned = plan_of([(1, "a1:x b1:x c1:x d1:x e1 f1 g1 h1")], [topics(2, 5)])
  expect play(pinned) == ("a1 b1 e1 f1 g1 c1 d1 h1", :exhausted)
}

test "a rule can be for just one topic" {
  pinned = plan_of([(1, "a1:x b1:x c1:y d1:y")], [Rule { ..topics(1, 3), only: "x" }])
  expect play(pinned) == ("a1 c1 d1 b1", :exhausted)
}

test "when nothing fits, the feed ends and names the rules in the way" {
  rules: Rules = [creators(1, 2), topics(1, 2)]
  expect play(plan_of([(1, "a1 a2")], rules)) == ("a1", blocked_by(["creators"]))
  expect play(plan_of([(1, "a1:x a2 b1:x")], rules)) == ("a1", blocked_by(["creators", "topics"]))
}

test "a rule whose window is no larger than its limit allows anything" {
  expect play(plan_of([(1, "a1 a2 a3")], [creators(1, 1), creators(2, 2)]))
    == ("a1 a2 a3", :exhausted)
}

test "an optional rule is relaxed only when no list has anything that fits" {
  pinned = plan_of([(9, "a1 a2 a3"), (1, "b1")], [optional(creators(1, 2))])
  expect play(pinned) == ("a1 b1 a2 a3", :exhausted)
}

test "of two optional rules, the one that's listed later gives way" {
  lists: List<(Share, Str)> = [(1, "a1:x a2:y b1:x")]
  by_creator = optional(creators(1, 2))
  by_topic = optional(topics(1, 2))
  expect play(plan_of(lists, [by_creator, by_topic])) == ("a1 b1 a2", :exhausted)
  expect play(plan_of(lists, [by_topic, by_creator])) == ("a1 a2 b1", :exhausted)
}

test "a required rule is never relaxed, and only it is blamed for the end" {
  pinned = plan_of([(1, "a1:x b1:x b2:x")], [optional(topics(1, 2)), creators(1, 2)])
  expect play(pinned) == ("a1 b1", blocked_by(["creators"]))
}

test "an episode waits for the earlier ones, in whichever list they are" {
  pinned = plan_of([(9, "a3/s3 a2/s2 b1"), (1, "c1 a1/s1")])
  expect play(pinned) == ("b1 c1 a1 a2 a3", :exhausted)
}

test "an episode doesn't wait for one that's missing, has its number or is in another series" {
  expect play(plan_of([(1, "a9/s9 b5/t5 a4/s4 c4/s4")])) == ("b5 a4 c4 a9", :exhausted)
}

test "episodes stay in order even if that ends the feed" {
  pinned = plan_of([(1, "a1/s1 a2/s2 b3/s3")], [creators(1, 2)])
  expect play(pinned) == ("a1", blocked_by(["creators"]))
}
