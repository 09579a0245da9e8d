// Proves that page sizes and rewinds don't change the feed. Nothing here runs in the server.
import ./fairness { is_blended }
import ./pages { Page, PageSize }
import ./plan { Candidate, Plan }
import ./video { Name }

pub data Ask { cursor: Size, size: PageSize }

// Two clients start from the same feed, and each asks for any pages at all. If they then ask for
// the same page, they get the same reply.
pub fn page_sizes_dont_matter(
  plan: Plan,
  hidden: Set<Name>,
  start: List<Candidate>,
  my_asks: [Ask],
  your_asks: [Ask],
  last: Ask,
) -> Bool {
  claim result

  var mine = feed_after(plan, hidden, start, my_asks)
  var yours = feed_after(plan, hidden, start, your_asks)
  if last.cursor > min(mine.size, yours.size) { return true }

  my_page = serve_from(plan, hidden, edit mine, last, start)
  your_page = serve_from(plan, hidden, edit yours, last, start)
  proof if mine.size <= yours.size {
    pages_agree(plan, hidden, start.size, last, mine, my_page, yours, your_page)
  } else {
    pages_agree(plan, hidden, start.size, last, yours, your_page, mine, my_page)
  }

  my_page == your_page
}

// If the two have read as far as each other, they have the same feed. A refresh, a hide or an
// unhide there gives both the same plan and hides, so they start from the same feed again.
pub fn same_position_same_feed(
  plan: Plan,
  hidden: Set<Name>,
  start: List<Candidate>,
  my_asks: [Ask],
  your_asks: [Ask],
) -> Bool {
  claim result

  mine = feed_after(plan, hidden, start, my_asks)
  yours = feed_after(plan, hidden, start, your_asks)
  if mine.size != yours.size { return true }

  proof fairness.blends_agree(plan, hidden, start.size, mine, yours)
  mine == yours
}

spec fn grew_from(plan: Plan, hidden: Set<Name>, feed: [Candidate], start: [Candidate]) -> Bool {
  start.size <= feed.size
    and feed[..start.size] == start
    and is_blended(plan, hidden, feed, start.size)
}

// The server refuses a cursor that's past the feed.
fn feed_after(
  plan: Plan,
  hidden: Set<Name>,
  start: List<Candidate>,
  asks: [Ask],
) -> List<Candidate> {
  claim grew_from(plan, hidden, result, start)

  var feed = copy start
  for ask in asks {
    if ask.cursor <= feed.size { _ = serve_from(plan, hidden, edit feed, ask, start) }
  }

  feed
}

fn serve_from(
  plan: Plan,
  hidden: Set<Name>,
  edit feed: List<Candidate>,
  ask: Ask,
  start: [Candidate],
) -> Page {
  require ask.cursor <= feed.size
  proved require grew_from(plan, hidden, feed, start)
  claim grew_from(plan, hidden, feed, start)
  claim result.is_cut_from(plan, hidden, feed, ask.cursor, ask.size)

  pages.serve(plan, hidden, edit feed, ask.cursor, ask.size)
}

proof fn pages_agree(
  plan: Plan,
  hidden: Set<Name>,
  start: Size,
  ask: Ask,
  short: [Candidate],
  a: Page,
  long: [Candidate],
  b: Page,
) {
  require start <= short.size <= long.size, short[..start] == long[..start]
  require is_blended(plan, hidden, short, start), is_blended(plan, hidden, long, start)
  require a.is_cut_from(plan, hidden, short, ask.cursor, ask.size)
  require b.is_cut_from(plan, hidden, long, ask.cursor, ask.size)
  claim a == b

  fairness.blends_agree(plan, hidden, start, short, long)
}
