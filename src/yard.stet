// The yard's saved state, and the rules that every change to it has to follow.
import server/saved_state
import server/store
import ./cherries { Load }
import ./rejection { Rejection }
import ./requests { ContainerId }

// Every simulated minute rewrites all of the loaded containers in one change.
const max_loaded = 2_000

pub type Yard { loads: store.Table<ContainerId, Load> = store.Table(max_rows: max_loaded) }

pub Yard is store.Tables

pub const database = saved_state.Database<Yard>.new()

pub Yard is saved_state.Stored {
  fn rules(_before: Yard, _after: Yard, edit _tx: saved_state.Tx) {}
}

pub fn Yard.load(edit self, id: ContainerId, load: Load) {
  if @loads.has(id) { fail Rejection.loaded }
  if @loads.size() >= max_loaded { fail Rejection.full }
  @loads.insert(id, load)
}
