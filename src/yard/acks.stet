// Carries out an ACK, and keeps the list of trips that need attention.
part of yard

// Notes that someone has seen a trip's alarms up to that minute.
pub fn Yard.acknowledge(edit self, id: ContainerId, number: Int, upto: Size) {
  // **An ACK** is accepted for any trip and any minute that there has been.
  claim succeeds == (1 <= number <= (old self).trip_count(id) and upto <= old @now)
  claim if fails { identical(self, old self) }

  // It raises `acked` in that trip's record, and changes nothing else in any.
  claim if succeeds {
    every key: TripKey {
      before = (old self).record_of(key)
      acked = if key == (id, number) { max(before.acked, upto) } else { before.acked }
      @record_of(key) == Record { ..before, acked }
    }
  }

  claim @keeps_alarms_since(old self)
  claim @now == old @now and identical(@log, old @log) and @has_only_aged_since(old self)

  record = @record(id, number)
  if upto > @now { fail Rejection.range }

  if @trips.get(id)?.number == number {
    _ = @trips.update(id, trip => trip.watch.acknowledge(upto))
  } else {
    @ended_records.put((id, number), record.acknowledged(upto))
  }

  @relist((id, number), record, record.acknowledged(upto))
}

// Keeps the list in step with a change to a trip's record.
fn Yard.relist(edit self, key: TripKey, earlier: Record, record: Record) {
  claim identical(self, Yard { ..old self, listed: @listed })
  claim every other: TripKey {
    if other != key { @listed.row(other) == (old @listed).row(other) }
  }

  claim if ((old @listed).row(key) is not none) == earlier.is_outstanding() {
    (@listed.row(key) is not none) == record.is_outstanding()
  }

  match (earlier.needs_attention(), record.needs_attention()) {
    (false, true) => @listed.put(key, Listing {})
    (true, false) => @listed.remove(key)
    else => {}
  }
}
