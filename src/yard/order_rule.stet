// What each command does to its container, and when it's accepted. Yard.carry_out is proved to
// follow this.
part of yard

spec fn Yard.last_sequence(self, id: ContainerId) -> Int {
  @histories.row(id)?.last_order.sequence else 0
}

spec fn Yard.allows(self, id: ContainerId, command: Command) -> Bool {
  match (command, @trips.row(id)) {
    (:load(load, _, settings), none) => @trips.count_in(:all) < 2_000 and suits(settings, load)
    (:load(_, _, _), some(_)) | (_, none) => false
    (:set(settings), some(trip)) => suits(settings, trip.container.climate.load)
    (:gas(mix), some(trip)) => trip.container.door is :locked or is_fit_to_breathe(mix)
    (_, some(_)) => true
  }
}

spec fn suits(settings: Settings, load: Load) -> Bool {
  if settings.temperature is some(target) { load.freezing_limit <= target <= load.warm_limit }
}

spec fn is_fit_to_breathe(air: Air) -> Bool { air.oxygen >= 19.5 and air.carbon_dioxide <= 0.5 }

spec fn is_outcome(command: Command, before: Trip?, after: Trip?) -> Bool {
  match (command, before, after) {
    (:load(load, fruit, settings), none, some(trip)) => is_freshly_loaded(
      trip.container, load, fruit, settings,
    ) and trip.tally == Tally {}
    (:end, some(_), none) => true
    (:set(_) | :unplug | :plug | :open | :close | :gas(_), some(trip), some(later)) =>
      has_obeyed(command, trip.container, later.container) and later.tally == trip.tally
    else => false
  }
}

spec fn is_freshly_loaded(
  container: Container,
  load: Load,
  fruit: Ambient,
  settings: Settings,
) -> Bool {
  container.climate.load == load
    and container.climate.fruit == fruit
    and container.climate.air == Air { oxygen: 20.9, carbon_dioxide: 0.04 }
    and container.is_plugged_in
    and container.door is :locked
    and has_settings(container, settings, Targets {}, 20)
}

// A command changes just what it names. None touches the fruit or the load, and only GAS the air.
spec fn has_obeyed(command: Command, before: Container, after: Container) -> Bool {
  has_power = match command {
    :plug => true
    :unplug => false
    else => before.is_plugged_in
  }

  door_is_right = match command {
    :open => after.door is :airing | :open
    :close => after.door is :locked
    :gas(mix) if before.door is :airing => after.door is :open and is_fit_to_breathe(mix)
    else => after.door == before.door
  }

  settings = if command is :set(given) { given } else { Settings {} }
  inside: Air = if command is :gas(mix) { mix } else { before.climate.air }

  after.climate.fruit == before.climate.fruit
    and after.climate.air == inside
    and after.climate.load == before.climate.load
    and after.is_plugged_in == has_power
    and door_is_right
    and has_settings(after, settings, before.targets, before.climate.ambient)
}

// Whatever the settings leave out is as in `targets` and `ambient`.
spec fn has_settings(
  container: Container,
  settings: Settings,
  targets: Targets,
  ambient: Ambient,
) -> Bool {
  container.targets.temperature == (settings.temperature else targets.temperature)
    and container.targets.oxygen == (settings.oxygen else targets.oxygen)
    and container.targets.carbon_dioxide == (settings.carbon_dioxide else targets.carbon_dioxide)
    and container.climate.ambient == (settings.ambient else ambient)
}

spec fn Yard.differs_only_in(self, earlier: Yard, id: ContainerId) -> Bool {
  same_containers = every other: ContainerId {
    if other != id {
      @trips.row(other) == earlier.trips.row(other)
        and @histories.row(other) == earlier.histories.row(other)
    }
  }

  same_logs = every key: EntryKey {
    if key.0 != id { @log.row(key) == earlier.log.row(key) }
  }

  @now == earlier.now and same_containers and same_logs
}

// ## Rules for every change

spec fn Yard.follows_orders_since(self, earlier: Yard) -> Bool {
  every id: ContainerId {
    if @histories.row(id) == earlier.histories.row(id) {
      @has_aged(earlier, id, @now - earlier.now)
    } else {
      @last_sequence(id) == earlier.last_sequence(id) + 1
        and @histories.row(id) is some(history)
        and is_outcome(history.last_order.command, earlier.trips.row(id), @trips.row(id))
        and @now == earlier.now
    }
  }
}

spec fn Yard.doors_wait_for_orders_since(self, earlier: Yard) -> Bool {
  every id: ContainerId {
    is_new = @last_sequence(id) != earlier.last_sequence(id)
    command = @histories.row(id)?.last_order.command
    match (earlier.door(id), @door(id)) {
      (:locked, :airing | :open) => is_new and command is some(:open)
      (:airing | :open, :locked) => is_new and command is some(:close | :end)
      (:open, :airing) => false
      else => true
    }
  }
}

// A change that takes no time can give a container unfit air only if it leaves the door locked.
spec fn Yard.keeps_unfit_air_locked_since(self, earlier: Yard) -> Bool {
  every id: ContainerId {
    if @now == earlier.now and @door(id) is not :locked and @trips.row(id) is some(trip) {
      inside = trip.container.climate.air
      earlier.trips.row(id)?.container.climate.air == inside or is_fit_to_breathe(inside)
    }
  }
}

// A container that isn't on a trip counts as locked, so no trip can begin unlocked.
spec fn Yard.door(self, id: ContainerId) -> Door { @trips.row(id)?.container.door else :locked }
