// What's true of the saved data, and of each change to it. Nothing here runs in the server.
part of state

const max_feed_positions = 1 << 48  // No list is longer.

// Whether the session's saved positions are just these, numbered from 0 with no gaps.
spec fn State.has_feed(self, id: Str, feed: [Candidate]) -> Bool {
  feed.size <= max_feed_positions
    and every position: Int { @served.row((id, position)) == feed.get(position) }
}

spec fn State.feed_of(self, id: Str) -> List<Candidate> { feed_from(@served, id, 0) }

// The session's saved positions, from `start` up to the first that's missing.
spec fn feed_from(served: Positions, id: Str, start: Int) -> List<Candidate> {
  opaque

  decreases max_feed_positions - start

  if not (0 <= start < max_feed_positions) { return [] }
  entry = served.row((id, start)) else return []
  [entry] + feed_from(served, id, start + 1)
}

spec fn State.hidden_in(self, id: Str) -> Set<Name> { @sessions.row(id)?.hidden else Set() }

// A session's saved feed is sound for its plan and hides, and an id that has no plan has no feed.
spec fn State.is_valid_at(self, id: Str) -> Bool {
  feed = @feed_of(id)
  @has_feed(id, feed)
    and if @plans.row(id) is some(pinned) {
      is_sound(pinned, @hidden_in(id), feed)
    } else {
      feed.is_empty()
    }
}

pub spec fn State.is_valid(self) -> Bool {
  every id: Text { @is_valid_at(id) }
}

pub proof fn starts_valid() { claim State {}.is_valid() }

proof fn feed_is_known(state: State, id: Str, feed: [Candidate], start: Int) {
  require state.has_feed(id, feed), 0 <= start <= feed.size
  claim feed_from(state.served, id, start) == feed[start..]
  decreases feed.size - start

  if start < feed.size { feed_is_known(state, id, feed, start + 1) }
}

// Whether every other session has the same plan, hides and positions in both.
spec fn State.differs_only_in(self, before: State, id: Str) -> Bool {
  (every other: Text { other == id or @plans.row(other) == before.plans.row(other) })
    and @sessions.differs_only_at(before.sessions, id)
    and every key: (Text, Int) { key.0 == id or @served.row(key) == before.served.row(key) }
}

proof fn stays_valid(before: State, after: State, id: Str) {
  require after.differs_only_in(before, id)
  claim if before.is_valid() and after.is_valid_at(id) { after.is_valid() }

  prove every other: Text {
    if other != id and before.is_valid_at(other) { after.is_valid_at(other) }
  } by {
    feed_is_known(after, other, before.feed_of(other), 0)
  }
}

pub spec fn State.is_hidden(self, id: Str, creator: Name) -> Bool {
  @sessions.row(id) is some(session) and session.hidden.has(creator)
}

spec fn State.is_served_before(self, id: Str, position: Int, video: Str) -> Bool {
  any at in 0..position {
    @served.row((id, at)) is some(entry) and entry.video.id == video
  }
}

// Each position that a change adds has a video that its session had pinned. This is about a change,
// and not a feed, since a refresh replaces what's pinned.
spec fn State.adds_only_pinned(self, before: State) -> Bool {
  every id: Text {
    every position: Int {
      if @served.row((id, position)) is some(entry) and not before.has_position(id, position) {
        before.plans.row(id) is some(pinned) and pinned.candidates.has(entry)
      }
    }
  }
}

// Each episode that a change adds comes after all of the earlier ones that its session has pinned,
// apart from those whose creator was already hidden. This is about a change, and not a feed, so
// that a later hide can't excuse an episode that came too soon.
spec fn State.adds_episodes_in_order(self, before: State) -> Bool {
  every id: Text {
    every position: Int {
      if @served.row((id, position)) is some(entry) and not before.has_position(id, position) {
        @plans.row(id) is some(pinned) and every other in pinned.candidates {
          if is_earlier_episode(other.video, entry.video) {
            @is_served_before(id, position, other.video.id)
              or before.is_hidden(id, other.video.creator)
          }
        }
      }
    }
  }
}

// A hide that's undone at once leaves every session's plan, positions and hides as they were, and a
// page depends on nothing else.
pub fn undoing_leaves_no_trace(edit state: State, id: Str, creator: Name) fails Problem {
  claim if (old state).is_valid() and not (old state).is_hidden(id, creator) {
    identical(state.served, (old state).served) and every any_id: Text {
      state.plan_of(any_id) == (old state).plan_of(any_id) and every name: Name {
        state.is_hidden(any_id, name) == (old state).is_hidden(any_id, name)
      }
    }
  }

  state.hide(id, creator)
  state.unhide(id, creator)
}
