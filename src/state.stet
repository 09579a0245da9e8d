// The stored data, and the rules that every change to it has to follow.
import server/saved_state
import server/store
import ./video { Name, Ranking }

data RankedList { videos: Ranking }

pub type State { lists: store.Table<Name, RankedList> = store.Table() }

pub State is store.Tables

pub const database = saved_state.Database<State>.new()

pub State is saved_state.Stored {
  fn rules(_before: State, _after: State, edit _tx: saved_state.Tx) {}
}

pub fn State.put_list(edit self, name: Name, take videos: Ranking) {
  @lists.put(name, RankedList { videos })
}
