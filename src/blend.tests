import ./plan { Share, Source }
import ./samples

// Each list is its share and its videos.
fn plan_of(lists: [(Share, Str)]) -> Plan {
  sources = lists.map(((share, _)) => Source { list: "list", share })
  plan.pin(sources, lists.map(((_, words)) => samples.ranking(words)))
}

fn ids(feed: [Candidate]) -> Text { feed.map(entry => entry.video.id).join(" ") }

// Returns the whole feed, and why it ended.
fn play(pinned: Plan) -> (Text, Ending?) {
  var feed = List<Candidate>()
  ending = extend(pinned, edit feed, 100)
  (ids(feed), ending)
}

test "lists take turns by their shares, each in its own order" {
  expect play(plan_of([(1, "a1 a2"), (1, "b1 b2")])) == ("a1 b1 a2 b2", :exhausted)
  expect play(plan_of([(1, "a1 a2"), (2, "b1 b2 b3 b4")])) == ("b1 a1 b2 b3 a2 b4", :exhausted)
}

test "when a list runs out, the others fill in" {
  expect play(plan_of([(9, "a1"), (5, ""), (1, "b1 b2")])) == ("a1 b1 b2", :exhausted)
  expect play(plan_of([(1, "")])) == ("", :exhausted)
}

test "a video that's listed several times comes once, and its other list keeps its turn" {
  expect play(plan_of([(1, "a1 a1 a2"), (1, "a1 b1")])) == ("a1 b1 a2", :exhausted)
}

test "a video's first description is the one that counts" {
  sources = [Source { list: "x", share: 1 }, Source { list: "y", share: 9 }]
  var other = samples.ranking("a1")
  other[0].creator = "z"
  var feed = List<Candidate>()
  _ = extend(plan.pin(sources, [samples.ranking("a1"), other]), edit feed, 9)
  expect feed.map(entry => (entry.source, entry.video.creator)) == [(1, "a")]
}

type SmallShare = Int where 1 <= it <= 6

test "the shares are met exactly after each round" (a: SmallShare, b: SmallShare, c: SmallShare) {
  lists = ["a", "b", "c"].map(creator => List.filled_by(20, n => "{creator}{n}").join(" "))
  pinned = plan_of([(a, lists[0]), (b, lists[1]), (c, lists[2])])
  var feed = List<Candidate>()
  for round in 1..=3 {
    expect extend(pinned, edit feed, round * (a + b + c)) is none
    taken = List.filled_by(3, source => feed.count(entry => entry.source == source))
    expect taken == [round * a, round * b, round * c]
  }
}
