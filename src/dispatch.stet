// Passes each request to the State's method for it. The claims here say which requests may change
// what, and each method's own claims say how.
import server/saved_state { Tx }
import ./problem { Problem }
import ./protocol { Opened, Reply, Request }
import ./state { State }
import ./video { Name }

// Edits a draft of the State, which is discarded if the request is refused.
pub fn apply(edit state: State, edit tx: Tx, request: Request) -> Reply fails Problem {
  // Only a commit makes a video count as seen.
  claim if request is not :commit(_) {
    every viewer: Name {
      every video: Name {
        state.has_seen(viewer, video) == (old state).has_seen(viewer, video)
      }
    }
  }

  // A list is what was last put under its name, until it's removed.
  claim every name: Name {
    state.list_named(name) == match request {
      :put_list(put) if put.list == name => some(put.videos)
      :remove_list(remove) if remove.list == name => none
      else => (old state).list_named(name)
    }
  }

  // No request ends a session but its own close, or an open for its viewer.
  claim every viewer: Name {
    every id: Text {
      if (old state).is_session_of(viewer, id) and not state.is_session_of(viewer, id) {
        (request is :close(close) and close.session == id)
          or (request is :open(open) and open.viewer == viewer)
      }
    }
  }

  // Only a page fills positions, so none gets around the blend's rules or misses a hide.
  claim every id: Text {
    every position: Int {
      if state.has_position(id, position) and not (old state).has_position(id, position) {
        request is :page(get) and get.session == id
      }
    }
  }

  // Only its own refresh or unhide changes what a session has pinned, and only a refresh its
  // counts.
  claim every id: Text {
    if (old state).plan_of(id) is some(was) and state.plan_of(id) is some(now) and now != was {
      (request is :refresh(refresh) and refresh.session == id)
        or (request is :unhide(unhide) and unhide.session == id and now.forfeits == was.forfeits)
    }
  }

  // A creator is hidden only if the client asked, so nothing else lets an episode be passed.
  claim every id: Text {
    every creator: Name {
      if state.is_hidden(id, creator) and not (old state).is_hidden(id, creator) {
        request is :hide(hide) and hide.session == id and hide.creator == creator
      }
    }
  }

  // While a session lasts, nothing undoes a hide but an unhide of that creator in that session.
  claim every viewer: Name {
    every id: Text {
      every creator: Name {
        if state.is_session_of(viewer, id) and (old state).is_hidden(id, creator) {
          state.is_hidden(id, creator)
            or (request is :unhide(unhide) and unhide.session == id and unhide.creator == creator)
        }
      }
    }
  }

  match request {
    :put_list(put) => state.put_list(put.list, put.videos)
    :remove_list(remove) => state.remove_list(remove.list)
    :open(open) => {
      session = tx.new_id()
      state.open(session, open.viewer, open.sources, open.rules, tx.now)
      return :opened(Opened { session })
    }
    :page(get) => return :page(state.page(get.session, get.cursor, get.size))
    :refresh(refresh) => return :refreshed(state.refresh(refresh.session))
    :hide(hide) => state.hide(hide.session, hide.creator)
    :unhide(unhide) => state.unhide(unhide.session, unhide.creator)
    :commit(commit) => state.commit(commit.session, commit.videos)
    :close(close) => state.close(close.session)
  }

  :ok
}
