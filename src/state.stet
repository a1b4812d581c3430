// The stored data.
import server/saved_state
import server/store
import ./routers { Router }

pub type State {
  // The key is the feed's name and the router's address, as in "acme:10.0.0.1".
  pub routers: store.Table<Text, Router> = store.Table(),
}

pub State is store.Tables

pub const database = saved_state.Database<State>.new()

pub State is saved_state.Stored {
  fn rules(_before: State, _after: State, edit _tx: saved_state.Tx) {}
}
