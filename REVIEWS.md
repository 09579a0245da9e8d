# Reviews

## 2027-01-07, of b55fd77

Two bugs, both when the server nears its memory limit. I found no wrong feed and no lost data.

### Bugs

In both, the server is tmp/main on an empty folder, with `STET_MEMORY=300M` unless another is given.
The lists l0 to l7 have 2,000 videos each, with every name 64 bytes long, as `put_largest_lists` in
test/run.py makes them. A *large* session has all eight as sources. Each session has its own viewer.

**1. Once memory has filled, a large session can't be closed, even after a restart, and an unhide in
it can fail too.**
- *Input.* Open 28 large sessions, one at a time. Sign in on 300 connections, and send an `open` of
  just l0 on all of them at once. About 75 succeed, and the rest get `try_later`. Then, with no other
  client active, `close` each large session.
- *Right answer.* `{"reply":"ok"}`, and the memory is freed. README.md says that new sessions "are
  refused first, so that open sessions can go on", that only a hide adds to their memory, and to close
  a session to give its memory back.
- *What it did.* All 28 closes had their connection reset with no reply, and the log has
  `task stopped: Memory`. After a kill and a restart, all 28 failed again. That happened in 3 runs
  of 3.
- *Unhide.* Begin each list with al's episode 1 and bo's episode 2 of one series. Before the 300
  opens, hide al in each large session and take a page of 1. After them, all 28 unhides of al were
  reset in the same way. With 29 large sessions and then just 8 large opens at once, 9 of 29 were.
- *One client can do it too.* With `STET_MEMORY=150M`, open 1,500 sessions of one video, and then
  large ones until one is refused (12 fit). Hide 64-byte names in the small ones in turn until
  `try_later`, which took 288,636 hides. The unhide and all 11 closes that I tried were reset: at
  once, 20 s later and after a restart. Pages still worked, and al stayed hidden. A large session
  could be closed only after about 280 small ones had been.

**2. Requests that arrive together get no reply, where there isn't memory for all of them.**
- *Input.* With no session open, send a large `open` on 40 connections at once.
- *Right answer.* Each gets `opened` or `try_later`. README.md says "Each request gets one reply",
  and that when memory is full "a request that adds data there gets `try_later`". Sent one at a time,
  they do.
- *What it did.* 32 were opened, and 8 had their connection reset with no reply, and
  `task stopped: Memory` in the log. Of 100 at once, 68 were reset, and of 200 with `STET_MEMORY=1G`,
  73. So were 47 of 200 `put_list`s of 2,000 videos, sent at once under one name, with no session
  open. Another client that was paging during the opens wasn't affected.

### For the owner to decide

These follow README.md or NOTES.md, but could hurt a viewer. I saw each one.
- **An unhide can flood the feed.** x has 200 videos by al and y has 200 by bo, with equal shares and
  no rules. Hide bo, read 100, and unhide bo: the next 100 are all bo's. The ticket asks for catching
  up. A spacing rule or a refresh would limit it. Should an unhide?
- **An unhide doesn't bring back an episode that its series has passed.** x is al's episode 1 and bo's
  episode 2. Hide al, read one, and unhide al: the feed is `exhausted` without episode 1, and a refresh
  doesn't bring it. The ticket says that unserved videos may come again. This is NOTES.md's open
  question. If episode 2 is committed, the next session then serves episode 1 after all.
- **One late episode shuts out its series for the session.** After episodes 1 and 9999 are served, a
  refresh whose list has episode 2 gives `left` 0, and doesn't say why.
- **A hide can put one creator's videos side by side.** a1, b1, a2 are served under a required gap.
  Hide bo and rewind: a client that skips the empty position shows a1 and then a2.
- **A hide misses a video whose creator is listed in two ways.** If x says that v is by al and y says
  bo, v is still served with bo hidden. A rewind also shows it, if a refresh corrected its creator to
  bo after it was served.
- **A feed can be `blocked` though an order fits.** b1, a1, a2 under a gap ends after b1, a1.
- **What was shown can't be committed once its session has ended.** After the viewer's 101st `open`,
  a commit in the oldest gets `unknown_session`, so those videos can come again.

### What I tried, and found right
- 212,000 random steps against a model of my own, with exact replies: pages, rewinds, hides, unhides,
  refreshes, commits, list changes and 319 kills. The lists had clashing descriptions and tied episodes.
- Odd input: NULs and other odd text in names, 4 MB session ids, numbers at their edges, deep or wide
  JSON, unknown and repeated fields, a last line with no newline, and wrong tokens.
- 25 kills while 8 clients paged, committed and refreshed. A second server on the same folder exits
  with 3, and a folder reached through a link works.
- Each file of a stopped store halved, emptied, removed or with a bit flipped. The server either had
  the commits that I checked or exited with 4.
- slow/limits.py passes, and its slowest page took 0.78 s, as README.md says.

I didn't try expiry or a full disk in the built server, or data saved by an older build.

## 2027-01-07, a second review, of 8de6ed3

The code is as above, and I looked where that review hadn't. Three more bugs, all near the memory
limit. I found no wrong feed and no lost data.

### Bugs

The lists and *large* sessions are as above. A *burst* is an `open` of just l0 on 300 connections at
once, of which about 75 succeed. The first two bugs come after a burst, as bug 1 above does, so try
them again when that's mended. To move the clock, I changed it for the server's process alone.

**1. After a restart with memory full, a long session can't be paged, rewound or committed.**
- *Input.* With `STET_MEMORY=300M`, open a large session and read 15,000 positions. Open 27 more large
  sessions, restart, and send a burst. The long session still works. Restart again. With no other
  client active, ask it for a page of 1 at 0, a page of 1 at 15,000, and a commit of its first video.
- *Right answer.* Two pages and `ok`. README.md says that open sessions "can go on", and that each
  request gets one reply. None of the three adds to what's kept in memory.
- *What it did.* Each had its connection reset with no reply, and the log has `task stopped: Memory`.
  It was the same a minute later, and after another restart, in 3 runs of 3. So the viewer's feed stops,
  and what they were shown can't be recorded. In a run with four long sessions, those at 12,000 and
  15,000 positions failed, and those at 4,000 and 8,000 worked.

**2. With memory full, large sessions don't expire, so every `open` is still refused.**
- *Input.* With `STET_MEMORY=300M`, open 28 large sessions. Restart two hours later, and send a burst.
  Restart 25 hours after the first opens, and wait 25 s. Page each large session, and `open` l0.
- *Right answer.* `unknown_session` 28 times, and then `opened`. README.md says that a session "ends
  24 hours after it was opened". NOTES.md names only a full disk as putting that off.
- *What it did.* All 28 still served pages, and the `open` got `try_later`. In three more runs the
  server was up when they fell due, and none had ended two minutes later, or after a restart two
  hours later. Its log has `jobs: expiry is stuck at row …: it ran out of memory`. They did end once
  the burst's own sessions were due, which can be a day later. With 1G, 110 large sessions and a burst
  of 600, they had all ended at 25 hours.

**3. Pages and commits alone can fill memory, and then every viewer's hide is refused for a while.**
- *Input.* With `STET_MEMORY=700M`, put a list of 1,000 videos whose id, creator and topic are 64 bytes
  long. On one connection, open sessions of it, each for its own 64-byte viewer, until `try_later`.
  About 1,500 fit. Read each to its end in pages of 100, committing each page. Rewind each with a page
  of 10 at 0. Then hide one creator in each.
- *Right answer.* `ok`. README.md says that new sessions are refused first, so that open ones can go
  on, and that "of their other requests, only a hide adds to what's kept in memory".
- *What it did.* The process grew from 470 MB to 555 MB on the pages and commits, and all 1,527 hides
  got `try_later`, with "memory is full" in the log. Two runs much like it did the same. Hides worked
  again after a minute or two with almost no requests.

### For the owner to decide
- **A damaged row drops the connection.** With 2.8 million commits saved, I flipped bits throughout one
  `.table` file. The server started as usual, and 2 to 8 of 40 viewers' opens were reset, with
  `damaged_row` in the log. No answer was wrong, but the client can't tell this from a network fault.
  Should it get an error?
- **The wait behind slow pages has no limit.** With 100 of README.md's slowest pages sent at once, a
  new client's `remove_list` took 87 s. NOTES.md allows that. Should it get `try_later` sooner?

### What I tried, and found right
- Expiry in the built server, with memory to spare: 3,000 sessions ended within seconds of their time,
  50 later ones stayed, and a commit was kept.
- Data from 58f2b7d, df6db17 and 2809a0f, after a kill and after a clean stop. Rewinds, hides and
  commits were kept, and after unhides and refreshes no video repeated and no series went backwards.
  The first two builds then refuse the folder, with exit code 2.
- ENOSPC and EIO injected into writes and syncs, during each of commit, hide, page, unhide and close.
  After a restart, each success had been saved, and no `try_later` had.
- SIGTERM with 30 and 200 clients paging: exit code 0 in under 4 s, with just the answered pages saved.
- 2.8 million commits at 300M. After a restart, 100 viewers' refreshes each left the right number of
  videos, and the slowest open or refresh took 0.2 s. A `.table` file cut short or removed gives exit
  code 4.
- Minutes of opening, refreshing and closing near the memory limit, after which the log still shrank.
- 5,000 pipelined pages with a late reader and a half-close, 300 idle connections that had each put a
  full list, a line sent in two parts 25 s apart, lone surrogates, and lines of just 4 MiB.

I didn't try a disk that was really full, a power loss, or the five-minute idle timeout. Bug 1 of the
first review is still there, though it depends on timing: after some bursts the closes worked.
