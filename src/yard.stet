// The yard's saved state, and the rules that every change to it has to follow.
import server/saved_state
import server/store
import ./containers { Container }
import ./rejection { Rejection }
import ./requests { Command, ContainerId, Order }

// Every simulated minute rewrites all of the loaded containers in one change.
const max_loaded = 2_000

pub type Yard {
  pub readonly now: Size = 0,  // Simulated minutes since the yard was created.
  containers: store.Table<ContainerId, Container> = store.Table(max_rows: max_loaded),
  last_orders: store.Table<ContainerId, Order> = store.Table(),
}

pub Yard is store.Tables

pub const database = saved_state.Database<Yard>.new()

pub Yard is saved_state.Stored {
  fn rules(_before: Yard, _after: Yard, edit _tx: saved_state.Tx) {}
}

// ## Reports

pub data Report { id: ContainerId, now: Size, sequence: Size, container: Container }

pub fn Yard.report(self, id: ContainerId) -> Report {
  last_order = @last_orders.get(id) else fail Rejection.missing
  container = @containers.get(id) else fail Rejection.missing
  Report { id, now: @now, sequence: last_order.sequence, container }
}

// ## Commands

// Carries out the container's next order. A repeat of its last one succeeds and does nothing.
pub fn Yard.carry_out(edit self, id: ContainerId, order: Order) {
  last_order = @last_orders.get(id)
  if last_order == order { return }
  if order.sequence != (last_order?.sequence else 0) + 1 { fail Rejection.out_of_order }
  @apply(id, order.command)
  @last_orders.put(id, order)
}

fn Yard.apply(edit self, id: ContainerId, command: Command) {
  match command {
    :load(load, fruit, settings) => {
      var container = Container(load, fruit)
      container.set(settings)
      @load(id, container)
    }
    :set(settings) => @edit_container(id, container => container.set(settings))
    :unplug => @edit_container(id, container => { container.is_plugged_in = false })
    :plug => @edit_container(id, container => { container.is_plugged_in = true })
    :open => @edit_container(id, container => container.ask_to_open())
    :close => @edit_container(id, container => container.close())
  }
}

fn Yard.edit_container(edit self, id: ContainerId, make_edit: fn(edit Container) fails Rejection) {
  if not @containers.update(id, container => make_edit(edit container)) { fail Rejection.missing }
}

fn Yard.load(edit self, id: ContainerId, container: Container) {
  if @containers.has(id) { fail Rejection.loaded }
  if @containers.size() >= max_loaded { fail Rejection.full }
  @containers.insert(id, container)
}

// ## Time

pub fn Yard.advance(edit self, minutes: Size) {
  for id in @containers.all().keys() {
    _ = @containers.update(id, container => {
      for _ in 0..minutes { container = container.after_minute() }
    })
  }

  @now += minutes
}
