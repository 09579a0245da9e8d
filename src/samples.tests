// Short ways to write the tests' videos, lists and rules.
import ./spacing { Rule, Span }
import ./video { Ranking, Video }

// In "a1 b1:news", each word is a video's id, whose first letter is the creator, and then any
// topic.
pub fn ranking(words: Str) -> Ranking { words.words().map(word => video(word)) }

fn video(word: Str) -> Video {
  (id, topic) = word.cut(':')
  Video { id, creator: id[..1], topic }
}

pub fn creators(max: Span, window: Span) -> Rule {
  Rule { name: "creators", per: :creator, max, window }
}

pub fn topics(max: Span, window: Span) -> Rule { Rule { name: "topics", per: :topic, max, window } }

pub fn optional(rule: Rule) -> Rule { Rule { ..rule, optional: true } }
