// Cuts a feed into the pages that a client sees.
import json { Json }
import ./blend { Ending }
import ./plan { Candidate, Plan }
import ./spacing
import ./video { Name, Video }

const max_page_size = 100

pub type PageSize = Int where 1 <= it <= max_page_size

pub data Item {
  position: Size,
  video: Video,
  list: Name,
  relaxed: List<Name> = [],  // the optional rules that it breaks
}

pub Item is Json { omits_defaults = true }

pub data Page {
  items: List<Item>,
  next: Size,    // the cursor for the following page
  end: Ending?,  // why the page is short, if it is
}

// Returns the page that begins at position `cursor`, and adds any new positions to the feed.
pub fn serve(plan: Plan, edit feed: List<Candidate>, cursor: Size, size: PageSize) -> Page {
  require cursor <= feed.size

  end = blend.extend(plan, edit feed, cursor + size)
  next = min(cursor + size, feed.size)
  Page { items: List.filled_by(next - cursor, i => item_at(plan, feed, cursor + i)), next, end }
}

fn item_at(plan: Plan, feed: [Candidate], position: Size) -> Item {
  entry = feed[position]
  Item {
    position,
    video: entry.video,
    list: plan.sources[entry.source].list,
    relaxed: spacing.broken_by(plan.rules, feed[..position], entry.video),
  }
}
