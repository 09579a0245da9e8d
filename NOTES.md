# Notes

## Open questions about the spec
None.

## What must always hold
1. No video appears twice in a session.
2. Without new feedback, I get the same feed whatever page sizes I ask for, and a rewind shows the
   same videos in the same positions.
3. A creator or a topic never comes up more often than a required rule allows, on one page or across
   several. An optional rule is relaxed only when nothing else fits, and I'm told.
4. I never get an episode ahead of an earlier one that's in my session, unless I had already hidden
   the earlier one's creator.
5. The feed doesn't end while a video still fits, and it says why it ended.
6. Once I've hidden a creator, that session never sends me their videos again.
7. What I've committed is left out of my later sessions, even after a crash, and nothing else is.
8. Of the videos that fit, I get the best ranked one from the list that's furthest behind its share.
9. A session keeps the lists that it pinned, and when it ends, only its commits are kept.
10. Once I've hidden a creator, no video waits for an episode of theirs. My feed is `exhausted` only
    when it has served every pinned video whose creator I haven't hidden.
11. A hide never moves or replaces a video that was already served.

## Other rules that a user would notice
- A list's next video is due at (videos taken + 1/2) / share, and a tie goes to the source that's
  named first. A list that had to wait catches up, and one that runs out leaves its share to the rest.
- A video in several lists counts toward the one that supplied it. If they describe it differently,
  the first description in the first source is used.
- A list that's named twice counts as two sources, each with its own share. Rules may share a name.
- The blend doesn't look ahead, so it may end as blocked where another order would have fitted more.
- A topic rule doesn't count a video that has no topic, though that video takes up a position.
- An episode doesn't wait for one that's missing from the session's lists, was committed before the
  session opened, or has the same number.
- A hide lasts for its session alone, so a service that wants more repeats it in the next.
- Spacing counts positions, including those that a hide has emptied. A client that skips them may
  show two videos closer together than a rule allows.
- Spacing and episode order hold within one session, and a new session starts afresh. So a viewer
  who committed only episode 2 gets episode 1 next.
- Commits are kept without a time limit, and no request erases them.
- A commit is refused whole if it names a video that its session hasn't served. It doesn't affect
  sessions that are already open.
- An expired session still answers until its removal is saved, which a full disk can put off.
- Tokens are trusted, so there are no quotas. One client can keep the rest waiting, or take all the
  room for sessions.
- Names are compared byte for byte, and a request with an unknown or repeated field is refused.
