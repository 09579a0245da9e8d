// Short ways to write the tests' videos, lists and rules.
import ./spacing { Rule, Span }
import ./video { Episode, Ranking, Video }

// Each word is a video, and the first letter of its id is its creator. So "a1" is by a, "a1:news"
// also has a topic, and "a1/s2" or "a1:news/s2" is episode 2 of the series s.
pub fn ranking(words: Str) -> Ranking { words.words().map(word => video(word)) }

fn video(word: Str) -> Video {
  (rest, part) = word.cut('/')
  (id, topic) = rest.cut(':')
  Video { id, creator: id[..1], topic, episode: part.map(text => episode(text)) }
}

fn episode(text: Str) -> Episode {
  Episode { series: text[..1], number: text[1..].parse_digits(10) else panic("not a number") }
}

pub const gap = Rule { name: "gap", per: :creator, max: 1, window: 2 }
pub const mix = Rule { name: "mix", per: :topic, max: 1, window: 2 }

pub fn creators(max: Span, window: Span) -> Rule {
  Rule { name: "creators", per: :creator, max, window }
}

pub fn topics(max: Span, window: Span) -> Rule { Rule { name: "topics", per: :topic, max, window } }

pub fn optional(rule: Rule) -> Rule { Rule { ..rule, optional: true } }
