# Notes

README.md explains the words that are used here, such as *pinned* and *passed*.

## What must always hold
1. **No repeats.** No video appears twice in a session, however often it's refreshed.
2. **Stable pages.** With the same hides, unhides and refreshes at the same positions, I get the same
   feed whatever page sizes I ask for. A rewind shows the same videos in the same positions, and no
   hide, unhide or refresh moves or replaces one that was served.
3. **Spacing.** A creator or a topic never comes up more often than a required rule allows, on one
   page or across pages and refreshes. An optional rule is relaxed only when nothing else fits, and
   I'm told. In a new session, a rule's name stands for just one rule.
4. **Shares.** Of the videos that fit, I get the best ranked one from the list that's furthest behind
   its share. A list isn't owed the turns that it missed before a refresh.
5. **Episodes.** An episode waits for every earlier one that my session has pinned at the time, except
   that nothing waits for a creator who is hidden then. Within a session a series never goes
   backwards: I never get an episode numbered lower than one that I was already served.
6. **What's pinned.** A session keeps the lists that it pinned until it's refreshed. What I've
   committed is left out of my later sessions and refreshes, even after a crash. Nothing else is left
   out, except that a refresh drops what its session has served, and a refresh or an unhide drops
   passed episodes.
7. **The end of a feed.** The feed doesn't end while a video still fits, and it says why it ended.
   It's `exhausted` only when it has served every video now pinned whose creator isn't hidden.
8. **Hides.** A creator whom I hid stays hidden until I unhide them in that session, and nothing else
   undoes a hide. Until then it sends me none of their videos, even those that only arrive with a
   refresh. If I unhide them before another position is filled, my feed is as if I had never hidden
   them.
9. **Requests that change nothing.** A refused request changes nothing, and that includes one that
   gets `try_later`. Nor does a refresh that's repeated at once, or an unhide of a creator who isn't
   hidden.
10. **What a session keeps.** Its memory doesn't grow with the number of its refreshes. When it ends,
    only its commits are kept.
11. **Open sessions go on.** However other clients have filled memory, I can page, rewind, commit,
    unhide and close my open session, and it expires on time, also after a restart. A hide is refused
    for lack of memory only once hides have used up their own room. README.md says how high a memory
    limit that takes. The one exception is that a large request may get `try_later` while about a
    thousand connections wait in a full server.
12. **Replies.** A shortage of memory never leaves my request without a reply, however many arrive
    together.

## Other rules that a user would notice

### Shares
- A list that runs out leaves its share to the rest.
- A list that's named twice counts as two sources, each with its own share.
- A video in several lists counts toward the one that supplied it.
- A refresh takes the greatest due time at which any position was filled, and raises each source's
  count, where needed, to the least whole number at which it's due no earlier than that.

### Spacing and episodes
- The blend doesn't look ahead, so it may end as blocked where another order would have fitted more.
- A topic rule doesn't count a video that has no topic, though that video takes up a position.
- An episode doesn't wait for another that has the same number.
- A served video counts for spacing, and for how far its series has got, even while its creator is
  hidden.
- Spacing and episode order hold within one session, and a new session starts afresh. So a viewer
  who committed only episode 2 gets episode 1 next.

### Hides and commits
- Every name that's now hidden counts toward its session's 16,000, whether or not any video has it.
- Builds from before `refresh` didn't save a hide of a creator who had no pinned video. In a session
  that one of them saved, such a hide has to be repeated before a refresh.
- A commit is refused whole if it names a video that its session hasn't served. It doesn't affect
  a session that's already open until that's refreshed.

### The server
- An expired session still answers until its removal is saved, which a full disk can put off.
- Tokens are trusted, so there are no quotas. One client can keep the rest waiting, or take all the
  room for sessions.
- Names are compared byte for byte, and a request with an unknown or repeated field is refused.
