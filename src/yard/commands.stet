// Carries out the numbered commands. order_rule.stet says what each one is proved to do.
part of yard

// Carries out the container's next order. A repeat of its last one succeeds and does nothing.
pub fn Yard.carry_out(edit self, id: ContainerId, order: Order) {
  // **An order** changes nothing unless it has the next number, and it then uses that number up.
  spec is_next = order.sequence == (old self).last_sequence(id) + 1
  claim if fails or not is_next { identical(self, old self) }
  claim if succeeds { @histories.row(id)?.last_order == order }

  // It's never refused without a reason.
  spec is_repeat = (old @histories).row(id)?.last_order == order
  claim succeeds == (is_repeat or (is_next and (old self).allows(id, order.command)))

  // It does what it says to its own container, and nothing to any other.
  claim if succeeds and is_next {
    is_outcome(order.command, (old @trips).row(id), @trips.row(id))
  }

  claim @differs_only_in(old self, id)

  claim @keeps_alarms_since(old self)
  claim if (old self).alarms_are_sound() { @has_records_after_command(old self) }

  // UNPLUG leaves the very container that the estimate starts from.
  claim if succeeds and is_next and order.command is :unplug {
    (old @trips).row(id) is some(trip) and @trips.row(id)?.container == trip.container.unplugged()
  }

  // **GAS** leaves the fruit's temperature, every log and every alarm record as they were.
  claim if order.command is :gas(_) {
    @trips.row(id)?.container.climate.fruit == (old @trips).row(id)?.container.climate.fruit
      and identical(@log, old @log)
      and identical(@listed, old @listed)
      and every key: TripKey { @record_of(key) == (old self).record_of(key) }
  }

  history = @histories.get(id)
  if history?.last_order == order { return }
  last_sequence = history?.last_order.sequence else 0
  if order.sequence != last_sequence + 1 { fail Rejection.out_of_order }

  var trip_count = history?.trip_count else 0
  match order.command {
    :load(load, fruit, settings) => {
      var container = Container(load, fruit)
      container.set(settings)
      trip_count += 1
      @start_trip(id, Trip(trip_count, @now, container))
    }
    :set(settings) => @edit_container(id, container => container.set(settings))
    :unplug => @edit_container(id, container => { container = container.unplugged() })
    :plug => @edit_container(id, container => { container = container.plugged_in() })
    :open => @edit_container(id, container => container.ask_to_open())
    :close => @edit_container(id, container => container.close())
    :end => @end_trip(id)
    :gas(mix) => @edit_container(id, container => container.gas(mix))
  }

  @histories.put(id, History { last_order: order, trip_count })
}

fn Yard.edit_container(edit self, id: ContainerId, make_edit: fn(edit Container) fails Rejection) {
  claim @keeps_alarms_since(old self)
  claim every key: TripKey { @record_of(key) == (old self).record_of(key) }

  var trip = @trips.get(id) else fail Rejection.empty
  make_edit(edit trip.container)
  trip.watch.drop_forecast()
  @trips.put(id, trip)
}

fn Yard.start_trip(edit self, id: ContainerId, trip: Trip) {
  if @trips.has(id) { fail Rejection.loaded }
  if @trips.size() >= max_loaded { fail Rejection.full }
  @trips.insert(id, trip)
}

fn Yard.end_trip(edit self, id: ContainerId) {
  // A trip that ends is logged up to its last minute.
  claim if (old self).logs_are_exact() and (old @trips).row(id) is some(trip) {
    @is_logged_until(id, trip, @now)
  }

  // Its last entry has the minutes that were left over, just as they were counted.
  claim if (old @trips).row(id) is some(trip) and trip.tally.minutes > 0 {
    @log.row((id, trip.number, (@now - trip.start) / 15 + 1)) is some(entry)
      and entry.tally == trip.tally
      and trip.is_read_by(entry)
  }

  claim @keeps_alarms_since(old self)

  trip = @trips.get(id) else fail Rejection.empty
  if trip.closing_entry(@now) is some(entry) {
    @log.insert((id, trip.number, @whole_intervals(trip) + 1), entry)
  }

  key: TripKey = (id, trip.number)
  @ended_limits.insert(key, trip.container.climate.load.limits())
  record = trip.watch.record.ended()
  @ended_records.insert(key, record)
  @relist(key, trip.watch.record, record)
  @trips.remove(id)
}
