// Cuts a feed into the pages that a client sees.
import json { Json }
import ./blend
import ./fairness { Ending, is_blended, is_fair_ending }
import ./plan { Candidate, Plan }
import ./pool
import ./soundness { is_sound }
import ./spacing
import ./video { Name, Video }

const max_page_items = 100

pub type PageSize = Int where 1 <= it <= max_page_items

// A position whose creator was hidden after it was served has only `position` and `hidden`.
pub data Item {
  position: Size,
  hidden: Bool = false,
  video: Video? = none,
  list: Name? = none,
  relaxed: List<Name> = [],  // the optional rules that it breaks
}

pub Item is Json { omits_defaults = true }

pub data Page {
  items: List<Item>,
  next: Size,    // the cursor for the following page
  end: Ending?,  // why the page is short, if it is
}

// Whether the item is a true account of that position, and keeps a hidden creator's video back.
spec fn shows(item: Item, plan: Plan, hidden: Set<Name>, feed: [Candidate], position: Int) -> Bool {
  Candidate { source, video } = feed[position]
  item.position == position
    and item.hidden == hidden.has(video.creator)
    and if item.hidden {
      item.video is none and item.list is none and item.relaxed.is_empty()
    } else {
      item.video == video
        and source < plan.sources.size
        and item.list == plan.sources[source].list
        and item.relaxed == spacing.names_broken(plan.rules, feed[..position], video)
    }
}

// Whether the page shows the feed from `cursor` on, and is full unless the feed has ended.
pub spec fn Page.is_cut_from(
  self,
  plan: Plan,
  hidden: Set<Name>,
  feed: [Candidate],
  cursor: Int,
  size: Int,
) -> Bool {
  0 <= cursor
    and @next == cursor + @items.size
    and @next <= feed.size
    and (every i, item in @items { shows(item, plan, hidden, feed, cursor + i) })
    and match @end {
      none => @items.size == size
      some(reason) =>
        @items.size < size and @next == feed.size and is_fair_ending(plan, hidden, feed, reason)
    }
}

// Whether serving the page took the feed from `before` to `after`. It grows by the rules, and only
// as far as the page, since a position that was filled early would miss a hide that came in
// between.
pub spec fn Page.is_served_from(
  self,
  plan: Plan,
  hidden: Set<Name>,
  before: [Candidate],
  after: [Candidate],
  cursor: Int,
  size: Int,
) -> Bool {
  after.size == max(before.size, @next)
    and after[..before.size] == before
    and is_blended(plan, hidden, after, before.size)
    and @is_cut_from(plan, hidden, after, cursor, size)
}

// Returns the page that begins at position `cursor`, and adds any new positions to the feed.
pub fn serve(
  plan: Plan,
  hidden: Set<Name>,
  edit feed: List<Candidate>,
  cursor: Size,
  size: PageSize,
) -> Page {
  require cursor <= feed.size
  claim if is_sound(plan, hidden, old feed) { is_sound(plan, hidden, feed) }
  claim result.is_served_from(plan, hidden, old feed, feed, cursor, size)

  // Whatever makes videos wait, a viewer loses only those whose creator they hid.
  claim if result.end is some(:exhausted) {
    every candidate in plan.candidates {
      pool.is_placed(feed, candidate.video.id) or hidden.has(candidate.video.creator)
    }
  }

  end = blend.extend(plan, hidden, edit feed, cursor + size)
  prove every candidate in plan.candidates {
    if not pool.is_placed(feed, candidate.video.id) and not hidden.has(candidate.video.creator) {
      end is not some(:exhausted)
    }
  } by {
    pool.something_is_ready(plan.candidates, hidden, feed, candidate)
  }

  next = min(cursor + size, feed.size)
  items = List.filled_by(next - cursor, i => item_at(plan, hidden, feed, cursor + i))
  Page { items, next, end }
}

fn item_at(plan: Plan, hidden: Set<Name>, feed: [Candidate], position: Size) -> Item {
  entry = feed[position]
  if hidden.has(entry.video.creator) { return Item { position, hidden: true } }

  Item {
    position,
    video: entry.video,
    list: plan.sources[entry.source].list,
    relaxed: spacing.broken_by(plan.rules, feed[..position], entry.video),
  }
}
