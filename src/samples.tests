// Short ways to write the tests' videos and lists.
import ./video { Ranking, Video }

// In "a1 b1", each word is a video's id, and its first letter is the creator.
pub fn ranking(words: Str) -> Ranking {
  words.words().map(word => Video { id: word, creator: word[..1] })
}
