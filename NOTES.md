# Notes

## Open questions about the spec
- **Should the server take fewer connections still?** Each takes memory, so rule 17 limits them to
  2,400 at 300M. With about a thousand of them waiting in a full server, a large request of an open
  session can still get `try_later` until they drain, though rule 16 says that it goes on. A cap low
  enough to rule that out would turn clients away with memory to spare, so there isn't one.

## What must always hold
1. No video appears twice in a session, however often it's refreshed.
2. With the same hides, unhides and refreshes at the same positions, I get the same feed whatever
   page sizes I ask for, and a rewind shows the same videos in the same positions.
3. A creator or a topic never comes up more often than a required rule allows, on one page or across
   pages and refreshes. An optional rule is relaxed only when nothing else fits, and I'm told.
4. I never get an episode ahead of an earlier one that my session has pinned at the time, unless the
   earlier one's creator is hidden at that time.
5. The feed doesn't end while a video still fits, and it says why it ended.
6. A creator whom I hid stays hidden until I unhide that creator in that session. Nothing else undoes
   a hide. Until then it sends me none of their videos, even those that only arrive with a refresh.
7. What I've committed is left out of my later sessions and refreshes, even after a crash. Nothing
   else is, except that a refresh leaves out what its session has served, and episodes before those.
   An unhide leaves out such episodes too.
8. Of the videos that fit, I get the best ranked one from the list that's furthest behind its share.
   A list isn't owed the turns that it missed before a refresh.
9. A session keeps the lists that it pinned until it's refreshed, less any episodes that an unhide
   leaves out for rule 12. When it ends, only its commits are kept.
10. While a creator is hidden, no video waits for an episode of theirs. My feed is `exhausted` only
    when it has served every video now pinned whose creator isn't hidden.
11. A hide, an unhide or a refresh never moves or replaces a video that was already served.
12. Within a session, a series never goes backwards: I never get an episode numbered lower than one
    that I was already served.
13. A refused request changes nothing, and nor does a refresh that's repeated at once, or an unhide
    of a creator who isn't hidden.
14. The memory that a session uses doesn't grow with the number of its refreshes.
15. If I hide a creator, and unhide them before another position is filled, my feed is as if I had
    never hidden them.
16. However other clients have filled memory, I can page, rewind, commit, unhide and close my open
    session, and it expires on time, also after a restart. A hide is refused for lack of memory only
    once hides have used up their own room. README.md says how high a memory limit that takes.
17. A shortage of memory never leaves my request without a reply, however many arrive together. If
    the reply is `try_later`, nothing was changed.
18. In a new session, a rule's name stands for just one rule.

## Other rules that a user would notice
- A source's count rises by one for each position that it fills, and its next video is due at
  (count + 1/2) / share. A tie goes to the source that's named first. A list that had to wait catches
  up, and one that runs out leaves its share to the rest.
- A refresh takes the greatest due time at which any position was filled, and raises each count,
  where needed, to the least whole number at which it's due no earlier than that.
- A video in several lists counts toward the one that supplied it. If they describe it differently,
  the first description in the first source is used, also to decide whether a refresh leaves it out
  as an earlier episode.
- A served video counts as it was described when it was served, for spacing, for hides and for how
  far its series has got. It counts even while its creator is hidden.
- A list that's named twice counts as two sources, each with its own share.
- A session that an older build opened may have two rules of one name, and goes on as it did.
- The blend doesn't look ahead, so it may end as blocked where another order would have fitted more.
- A topic rule doesn't count a video that has no topic, though that video takes up a position.
- An episode doesn't wait for one that's missing from the session's lists, was committed before they
  were pinned, or has the same number.
- A hide lasts for its session alone, so a service that wants more repeats it in the next.
- Every name that's now hidden counts toward its session's 16,000, whether or not any video has it.
- After an unhide, later episodes wait for that creator's again, unless the series has passed them.
- An unhide doesn't bring back an episode that its series has passed, and nothing waits for that
  episode. The feed can be `exhausted` without it, and a later session can still serve it.
- Builds from before `refresh` didn't save a hide of a creator who had no pinned video. In a session
  that one of them saved, such a hide has to be repeated before a refresh.
- Spacing counts positions, including those that a hide has emptied. A client that skips them may
  show two videos closer together than a rule allows.
- Spacing and episode order hold within one session, and a new session starts afresh. So a viewer
  who committed only episode 2 gets episode 1 next.
- Commits are kept without a time limit, and no request erases them.
- A commit is refused whole if it names a video that its session hasn't served. It doesn't affect
  a session that's already open until that's refreshed.
- An expired session still answers until its removal is saved, which a full disk can put off.
- Tokens are trusted, so there are no quotas. One client can keep the rest waiting, or take all the
  room for sessions.
- Names are compared byte for byte, and a request with an unknown or repeated field is refused.
