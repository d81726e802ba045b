// The yard's saved state, and the rules that every change to it has to follow.
import server/saved_state
import server/store
import ./containers { Container }
import ./rejection { Rejection }
import ./requests { ContainerId }

// Every simulated minute rewrites all of the loaded containers in one change.
const max_loaded = 2_000

pub type Yard {
  pub readonly now: Size = 0,  // Simulated minutes since the yard was created.
  containers: store.Table<ContainerId, Container> = store.Table(max_rows: max_loaded),
}

pub Yard is store.Tables

pub const database = saved_state.Database<Yard>.new()

pub Yard is saved_state.Stored {
  fn rules(_before: Yard, _after: Yard, edit _tx: saved_state.Tx) {}
}

pub fn Yard.container(self, id: ContainerId) -> Container {
  @containers.get(id) else fail Rejection.missing
}

pub fn Yard.load(edit self, id: ContainerId, container: Container) {
  if @containers.has(id) { fail Rejection.loaded }
  if @containers.size() >= max_loaded { fail Rejection.full }
  @containers.insert(id, container)
}

pub fn Yard.advance(edit self, minutes: Size) {
  for id in @containers.all().keys() {
    _ = @containers.update(id, container => {
      for _ in 0..minutes { container = container.after_minute() }
    })
  }

  @now += minutes
}
