# Varied video feed

A video service has several ranked lists of suggestions, and wants to show each viewer one varied
feed. This server blends the lists into that feed, and serves it in pages that stay the same when the
viewer scrolls back. It spaces out creators, limits topics and keeps episodes in order. It speaks
lines of JSON over TCP.

The rules of the feed are proved, such as that no video comes twice in a session. Networking, crashes
and memory limits are only tested. [The last section](#whats-proved-and-whats-only-tested) says more.

## How it's used

1. The service puts its **lists** on the server. Each has a name, and its videos come best first.
2. It opens a **session**, which is one viewer's feed. The session **pins** its lists, which means
   that it takes its own copy, so later changes to them don't disturb the feed.
   - Each list that it draws on is a **source**, and has a **share**. With shares of 4 and 1, the
     first list supplies four videos for each one from the second.
   - A **rule** keeps the feed varied, such as "at most one video by a creator in any two in a row".
     A video that doesn't fit yet waits. A rule is required unless it's marked optional.
3. It reads the feed in **pages**. Each video has a **position**, counted from 0, and is **served**
   once a page has given it that position. Asking for an earlier position again is a **rewind**.
4. It **commits** the videos that were really shown, so that the viewer's later sessions skip them.

Along the way, the viewer can **hide** a creator or **unhide** them, and the service can **refresh**
the session to pin newer lists.

## Try it

Build the server, and start it with a token for its clients:

    stet build
    export TOKEN=$(python3 -c 'import secrets; print(secrets.token_hex(16))')
    TOKENS=app:$TOKEN tmp/main --listen 127.0.0.1:9000 --data data &

Once it says that it's listening, run this in the same bash shell. It puts two lists, opens a session
in which no creator may come twice in a row, reads a page and commits two videos.

    exec 3<> /dev/tcp/127.0.0.1/9000
    ask() { echo "$1" >&3; read -r reply <&3; echo "$reply"; }
    ask '{"op":"sign_in","token":"'$TOKEN'"}'
    ask '{"op":"put_list","list":"top","videos":[{"id":"a1","creator":"al"},{"id":"a2","creator":"al"},{"id":"a3","creator":"al"}]}'
    ask '{"op":"put_list","list":"new","videos":[{"id":"b1","creator":"bo"}]}'
    ask '{"op":"open","viewer":"ann","sources":[{"list":"top","share":4},{"list":"new","share":1}],"rules":[{"name":"gap","per":"creator","max":1,"window":2}]}'
    session=$(echo "$reply" | cut -d'"' -f8)
    ask '{"op":"page","session":"'$session'","cursor":0,"size":5}'
    ask '{"op":"commit","session":"'$session'","videos":["a1","b1"]}'

The page is one line, which is spread out here. a2 had to wait for b1, and nothing is left to come
between a2 and a3.

    {"reply":"page","items":[
      {"position":0,"video":{"id":"a1","creator":"al"},"list":"top"},
      {"position":1,"video":{"id":"b1","creator":"bo"},"list":"new"},
      {"position":2,"video":{"id":"a2","creator":"al"},"list":"top"}
    ],"next":3,"end":{"reason":"blocked","rules":["gap"]}}

## How each position is filled

Each position goes to the source that's furthest behind its share, among those with a video that
fits, and that source gives its best one. The videos that don't fit keep their rank. If nothing fits,
optional rules give way, the last listed first. If that isn't enough, the feed ends.

- **Shares.** A source's *count* is how many positions it has filled, plus any turns that a refresh
  wrote off. Its next video is *due* at (count + 1/2) / share. The soonest goes first, and a tie goes
  to the source that's named first. One that had to wait may take many positions in a row to catch up.
- **Episodes.** An episode waits for every earlier one of its series that's now pinned and whose
  creator isn't hidden. An unserved episode is *passed* once the session has served one of its series
  with a higher number. The session leaves it out, since it would take the series backwards.
- **Descriptions.** If the lists describe a video differently, its creator, topic and episode come
  from its first description in the session's lists. Once it's served, they stay as they were then.

## Keeping a feed going

When a feed ends, or is about to, put fresh lists under the same names and refresh the session. It
keeps its spacing, hides and cursors, which a new session wouldn't. To go on from the example:

    ask '{"op":"put_list","list":"new","videos":[{"id":"b1","creator":"bo"},{"id":"c1","creator":"cy"}]}'
    ask '{"op":"refresh","session":"'$session'"}'
    ask '{"op":"page","session":"'$session'","cursor":3,"size":5}'

The refresh replies `{"reply":"refreshed","position":3,"left":2}`, and the page has c1 and then a3.
`position` is the first that's unfilled, and `left` counts the different videos now pinned whose
creator isn't hidden. Spacing may still block some of those.

- **The new lists replace everything unserved.** Left out are the ids that this session has served,
  those that the viewer has committed by now, and the passed episodes.
- **What was served stays as it was,** and can still be committed, even if no list has it now.
- **Shares carry on,** but a list isn't owed the turns that it missed before the refresh.
- **A refusal changes nothing.** It's the first that applies of `try_later`, `unknown_session`,
  `session_full` and `unknown_list`, which means that one of the session's lists has been removed.

A refresh doesn't put off the session's expiry. Before that comes, or after `session_full`, commit what
was shown and open another session.

## Hiding a creator, and undoing it

    ask '{"op":"hide","session":"'$session'","creator":"al"}'
    ask '{"op":"unhide","session":"'$session'","creator":"al"}'

While al is hidden, the session serves none of al's videos, and a rewind shows an empty position for
each that it had served. Those positions still count for spacing, so a client that skips them may show
two videos closer together than a rule allows. An episode that was waiting for one of al's keeps its
rank, and competes for the next unfilled position as usual.

After the unhide, a rewind shows al's served videos as they were. The unserved ones may come from the
next unfilled position, at their old ranks, even if a refresh pinned them while al was hidden. If no
position was filled in between, the feed is as if al had never been hidden.

- **A series still never goes backwards.** Any of al's episodes that were passed while al was hidden
  are no longer pinned. Nothing waits for them, and a later session can serve them.
- **Nothing else changes.** An unhide fills no position, takes in no new lists and touches no other
  session. A list that had to wait catches up as usual, which can give it many positions in a row.
  A refresh after the unhide stops it from catching up in one long run.
- **It's safe to repeat.** Unhiding a creator who isn't hidden succeeds and does nothing.

## The protocol

Each request gets one reply, in order, once its change is on disk. The reply is `{"reply":"ok"}`
unless the table gives another.

| `op` | Fields | What it does |
|-|-|-|
| `sign_in` | `token` | Has to be the first line, and only that. |
| `put_list` | `list`, `videos` | Saves or replaces a ranked list, best first. |
| `remove_list` | `list` | Removes a list, if it's there. |
| `open` | `viewer`, `sources`, `rules` (optional) | Pins the lists as they are now, less what the viewer has committed. Replies `opened`, with a `session`. |
| `page` | `session`, `cursor`, `size` | Replies `page`, with `items`, the `next` cursor, and `end` if the page is short. |
| `refresh` | `session` | Pins the session's lists again, as they are now. Replies `refreshed`, with `position` and `left`. |
| `hide` | `session`, `creator` | Leaves that creator out of the session until they're unhidden, even if their videos only arrive later. |
| `unhide` | `session`, `creator` | Undoes that creator's hide in that session, if there is one. |
| `commit` | `session`, `videos` | Records the ids that were really shown, so that the viewer's later sessions and refreshes skip them. |
| `close` | `session` | Ends a session, if it's there. Otherwise it ends 24 hours after it was opened. |

- **A video** has an `id` and a `creator`, and may have a `topic` and an `episode`, such as
  `{"series":"s","number":2}`.
- **A source** has a `list`, and a `share` of the feed relative to the other sources.
- **A rule** has a `name`, and allows at most `max` videos `per` `"creator"` or `"topic"` in any
  `window` positions in a row. `"only":"news"` limits just that one, and `"optional":true` lets the
  rule be relaxed. An `open` in which two rules have one name gets `bad_request`.
- **A cursor** is a position, counted from 0. To rewind, ask for an earlier one. It can't be past
  the furthest `next` that the session has given.
- **An item** has `relaxed`, with the rules' names, if it breaks any. While its creator is hidden,
  it's just `{"position":7,"hidden":true}`.
- **The end** has the `reason` `exhausted`, or `blocked` with the required `rules` in the way. A feed
  that had ended may go on after a refresh, a hide or an unhide.
- **An error** is `{"reply":"error","code":…,"message":…}`, and src/problem.stet explains each code.
  The connection is closed after a failed sign-in, `not_json` or `too_long`, and after five idle
  minutes. A request that meets damaged data on disk can lose its connection, with no reply. Any
  request is safe to repeat, though a repeated `open` makes a second session, and a repeated `refresh`
  takes in whatever has changed since.

A token may act for any viewer, and the connection isn't encrypted, so the server is for a video
service's own programs, on a private network.

## Limits

A name or an id has 1 to 64 bytes, a list up to 2,000 videos, a page 1 to 100, and a line up to
4 MiB. A session has 1 to 8 sources and up to 8 rules, and `share`, `max` and `window` go from 1 to
1,000. A viewer's 101st open session closes their oldest.

A session can be refreshed any number of times until it has served 16,000 positions. From then on a
refresh gets `session_full`, though it can still page through what it has pinned. It may have 16,000
creators hidden at once. Hiding a further one gets `session_full`, and repeating a hide still
succeeds. An unhide never gets `session_full`, and the creator no longer counts.

Requests run one at a time, so every client waits behind a slow one. The slowest that we found takes
about 0.8 s: a page of 100, from 16,000 videos that each break 8 optional rules. The largest refresh
or unhide takes about 0.1 s.

### Memory

The limit is `STET_MEMORY`, or else the container's or the machine's. Each session keeps its own copy
of its lists in memory, about 300 KB for 1,500 videos and 6 MB at most, so close it when it's done. A
refresh replaces that copy. What it has served and committed is on disk, which the server caches.
When the disk is full, a request that adds data there gets `try_later`.

- **New lists, sessions and refreshes get `try_later` first,** once lists, sessions and hides take
  half of the limit, less 22 MB. That's about 21 of the largest sessions at 300M. It comes sooner if
  the caches and connections take over a tenth of the limit.
- **Hides can still take 2% of the limit** between them, which is about 49,000 at 300M. Past that,
  a new hide gets `try_later` whenever a new session would.
- **The rest is kept for open sessions,** to be paged, rewound, committed, unhidden, closed and expired.
  The largest such request needs about 40 MB, so give the server at least 300M if sessions may reach
  their limits. Give it more for a history of millions of commits, whose index can take a sixth of it.
- **Requests that arrive together take turns** if there isn't memory for them all. Lines of over 8 KB
  are then read one at a time, and each that stalls can hold up the other long ones for 30 s.
- **There may be 8 connections for each MB of the limit,** so 2,400 at 300M. Another gets `try_later`.
- **A request that runs out of memory all the same gets `try_later`,** or `unconfirmed` if it had
  begun to save. That can happen if the limit is too low, or to a large request in a full server while
  many connections have a request waiting or a reply unread. At 300M that takes about a thousand.
- **A folder may need a higher limit until its sessions end,** if it was filled under a higher one, or
  by a build from before these limits. If its data alone takes about two thirds of the limit, a long
  line in a burst of requests can lose its connection, with no reply. That's a known fault.

## What's proved, and what's only tested

**In short, these are proved:**
- No video comes twice in a session, no required rule is broken, and a series never goes backwards.
- Each position gets the video that the rules, the shares and the ranks call for, and the feed ends
  only when no video could come next.
- Page sizes don't change the feed, and a served video never moves.
- A page never shows a video by a creator who is hidden in that session.
- An `open` or a refresh leaves out what its viewer has committed, and no request undoes a commit.

**These are only tested:**
- Reading a request, passing its fields to the right operation, and writing the reply. The one proved
  part is that an `open` with two rules of one name is never accepted.
- Signing in, the limits on connections, exit codes, and which code a refusal gets.
- That expiry runs on time and ends only the sessions that are due, and that `close` and a 101st `open`
  do end one.
- Clients that race, crashes, disk faults and the largest requests.
- All that's said under Memory, and that refreshes don't add up in memory.

As a check on the claims' own wording, generated sessions of several viewers, with refreshes, hides
and unhides, are compared with a slow model. To check it all, run `stet prove --thorough` and then
`stet test --thorough --scripts`.

The proofs are about calls that return, so they don't rule out a panic, a slow reply, or a request that's
stopped for lack of memory. They take the store's word for what its tables do, and that its session
ids come in order. They start from an empty store, and nothing checks that data which is already on
disk keeps these rules.

The rest of this section gives the proofs in full, for a reader who needs their exact terms.

### Proved of the saved data

These hold after every request, and after expiry.
- Each position gets a video that its session had pinned at the time. No video comes twice in a
  session, however often it's refreshed.
- No run of positions has more of a creator or topic than a required rule allows, counting those that
  a hide has emptied.
- An episode comes after every earlier one of its series that was pinned when its position was
  filled, apart from those whose creator was hidden at the time.
- Within a session, a series never goes back to a lower episode number.
- While a session lasts, its viewer, expiry, sources, rules and served positions don't change, and
  no change takes away more than one hide.
- A session that ends leaves nothing behind but its commits, and a commit is never forgotten.

The last two are also checked on every change, and nothing is saved if one is broken.

### Proved of each position that a page fills

- No video waits for a hidden creator's episode.
- An optional rule is broken only if no video that could come next keeps every rule. A rule is kept
  ahead of all those listed after it.
- Among the videos that do equally well by the rules, the position goes to the source that's due
  soonest, then to the source named first, and then to the best rank.
- So a source is never behind another by more than rounding explains, which is half a video each. That
  holds as long as it has had a video that fits at every position since the last `open` or `refresh`,
  with no hide or unhide along the way.
- The feed ends only if no video could come next. It's called `blocked` exactly when some video is
  held back by required rules alone, and then it names just the required rules that hold one back.
- It's called `exhausted` only if it has served every pinned video whose creator isn't hidden. That
  leaves out the passed episodes that a refresh or an unhide unpinned.
- Between one hide, unhide or refresh and the next, page sizes and rewinds don't change the feed. So
  the next one starts from the same feed, if it comes once the same number of positions are filled.

### Proved of each operation

These hold if the server has room for the change, and can save it.

**Lists.** A list is what was last put under its name, until it's removed. No other request changes it.

**`open`** succeeds exactly if its lists exist.
- It pins their videos in rank order, less just those that its own viewer has committed.
- It closes a session only if that viewer has 100, and then only their oldest. The only other request
  that ends a session is its own `close`.

**`page`** succeeds exactly if the session exists and the cursor isn't past what it has served.
- Each item has that position's saved video and list, and names exactly the rules that it breaks. If
  its creator is hidden, it has none of those.
- It fills no position past the page, and no other request fills any.

**`refresh`** succeeds exactly if the session exists, has served fewer than 16,000 positions, and its
lists all exist.
- It pins what `open` would, less just the served videos and the passed episodes, and replies with the
  right `position` and `left`.
- It writes off just enough turns that no source is behind another by more than rounding explains. A
  source that wasn't that far behind loses none, so repeating a refresh at once writes off no more.
- It changes nothing but that session's pinned videos and counts. No other request writes off turns,
  and the only other that changes what a session has pinned is its own `unhide`.

**`hide`** succeeds exactly if the session exists, and either that creator is already hidden or fewer
than 16,000 are. It hides just that creator, in just that session. No other request hides anyone.

**`unhide`** succeeds exactly if the session exists.
- It unhides just that creator, in just that session. No other request undoes a hide while the session
  lasts.
- It unpins that creator's passed episodes and changes nothing else. If the creator wasn't hidden, it
  changes nothing at all.
- Hiding a creator who wasn't hidden, and unhiding them at once, leaves every session's pinned videos,
  counts, positions and hides as they were. With a rewind or a refresh in between, that's only tested.

**`commit`** succeeds exactly if the session exists and has served every video named. It then records
just those, for that session's viewer. No other request records any.
