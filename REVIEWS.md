# Reviews

## 2027-01-07, of b55fd77

Two bugs, both when the server nears its memory limit. I found no wrong feed and no lost data.

### Bugs

In both, the server is tmp/main on an empty folder, with `STET_MEMORY=300M` unless another is given.
The lists l0 to l7 have 2,000 videos each, with every name 64 bytes long, as `put_largest_lists` in
test/run.py makes them. A *large* session has all eight as sources. Each session has its own viewer.

**1. Once memory has filled, a large session can't be closed, even after a restart, and an unhide in
it can fail too.**
- *Input.* Open 28 large sessions, one at a time. Sign in on 300 connections, and send an `open` of
  just l0 on all of them at once. About 75 succeed, and the rest get `try_later`. Then, with no other
  client active, `close` each large session.
- *Right answer.* `{"reply":"ok"}`, and the memory is freed. README.md says that new sessions "are
  refused first, so that open sessions can go on", that only a hide adds to their memory, and to close
  a session to give its memory back.
- *What it did.* All 28 closes had their connection reset with no reply, and the log has
  `task stopped: Memory`. After a kill and a restart, all 28 failed again. That happened in 3 runs
  of 3.
- *Unhide.* Begin each list with al's episode 1 and bo's episode 2 of one series. Before the 300
  opens, hide al in each large session and take a page of 1. After them, all 28 unhides of al were
  reset in the same way. With 29 large sessions and then just 8 large opens at once, 9 of 29 were.
- *One client can do it too.* With `STET_MEMORY=150M`, open 1,500 sessions of one video, and then
  large ones until one is refused (12 fit). Hide 64-byte names in the small ones in turn until
  `try_later`, which took 288,636 hides. The unhide and all 11 closes that I tried were reset: at
  once, 20 s later and after a restart. Pages still worked, and al stayed hidden. A large session
  could be closed only after about 280 small ones had been.

**2. Requests that arrive together get no reply, where there isn't memory for all of them.**
- *Input.* With no session open, send a large `open` on 40 connections at once.
- *Right answer.* Each gets `opened` or `try_later`. README.md says "Each request gets one reply",
  and that when memory is full "a request that adds data there gets `try_later`". Sent one at a time,
  they do.
- *What it did.* 32 were opened, and 8 had their connection reset with no reply, and
  `task stopped: Memory` in the log. Of 100 at once, 68 were reset, and of 200 with `STET_MEMORY=1G`,
  73. So were 47 of 200 `put_list`s of 2,000 videos, sent at once under one name, with no session
  open. Another client that was paging during the opens wasn't affected.

### For the owner to decide

These follow README.md or NOTES.md, but could hurt a viewer. I saw each one.
- **An unhide can flood the feed.** x has 200 videos by al and y has 200 by bo, with equal shares and
  no rules. Hide bo, read 100, and unhide bo: the next 100 are all bo's. The ticket asks for catching
  up. A spacing rule or a refresh would limit it. Should an unhide?
- **An unhide doesn't bring back an episode that its series has passed.** x is al's episode 1 and bo's
  episode 2. Hide al, read one, and unhide al: the feed is `exhausted` without episode 1, and a refresh
  doesn't bring it. The ticket says that unserved videos may come again. This is NOTES.md's open
  question. If episode 2 is committed, the next session then serves episode 1 after all.
- **One late episode shuts out its series for the session.** After episodes 1 and 9999 are served, a
  refresh whose list has episode 2 gives `left` 0, and doesn't say why.
- **A hide can put one creator's videos side by side.** a1, b1, a2 are served under a required gap.
  Hide bo and rewind: a client that skips the empty position shows a1 and then a2.
- **A hide misses a video whose creator is listed in two ways.** If x says that v is by al and y says
  bo, v is still served with bo hidden. A rewind also shows it, if a refresh corrected its creator to
  bo after it was served.
- **A feed can be `blocked` though an order fits.** b1, a1, a2 under a gap ends after b1, a1.
- **What was shown can't be committed once its session has ended.** After the viewer's 101st `open`,
  a commit in the oldest gets `unknown_session`, so those videos can come again.

### What I tried, and found right
- 212,000 random steps against a model of my own, with exact replies: pages, rewinds, hides, unhides,
  refreshes, commits, list changes and 319 kills. The lists had clashing descriptions and tied episodes.
- Odd input: NULs and other odd text in names, 4 MB session ids, numbers at their edges, deep or wide
  JSON, unknown and repeated fields, a last line with no newline, and wrong tokens.
- 25 kills while 8 clients paged, committed and refreshed. A second server on the same folder exits
  with 3, and a folder reached through a link works.
- Each file of a stopped store halved, emptied, removed or with a bit flipped. The server either had
  the commits that I checked or exited with 4.
- slow/limits.py passes, and its slowest page took 0.78 s, as README.md says.

I didn't try expiry or a full disk in the built server, or data saved by an older build.
