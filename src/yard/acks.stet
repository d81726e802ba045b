// Carries out an ACK, and keeps the list of trips that need attention.
part of yard

// Notes that someone has seen a trip's alarms up to that minute.
pub fn Yard.acknowledge(edit self, key: TripKey, upto: Size) {
  // **An ACK** is accepted for any trip and any minute that there has been.
  claim succeeds == ((old self).has_begun(key) and upto <= old @now)
  claim if fails { identical(self, old self) }

  // It raises `acked` in that trip's record, and changes nothing else in any.
  claim if succeeds {
    every each: TripKey {
      before = (old self).record_of(each)
      acked = if each == key { max(before.acked, upto) } else { before.acked }
      @record_of(each) == Record { ..before, acked }
    }
  }

  claim @keeps_alarms_since(old self)
  claim @now == old @now and identical(@log, old @log) and @has_only_aged_since(old self)

  record = @record(key)
  if upto > @now { fail Rejection.range }

  if @running_trip(key) is not none {
    _ = @trips.update(key.0, trip => trip.watch.acknowledge(upto))
  } else {
    @ended_records.put(key, record.acknowledged(upto))
  }

  @relist(key, record, record.acknowledged(upto))
}

// Keeps the list in step with a change to a trip's record.
fn Yard.relist(edit self, key: TripKey, earlier: Record, record: Record) {
  claim identical(self, Yard { ..old self, listed: @listed })
  claim every other: TripKey {
    if other != key { @listed.row(other) == (old @listed).row(other) }
  }

  claim if ((old @listed).row(key) is not none) == earlier.is_outstanding() {
    (@listed.row(key) is not none) == record.is_outstanding()
  }

  match (earlier.needs_attention(), record.needs_attention()) {
    (false, true) => @listed.put(key, Listing {})
    (true, false) => @listed.remove(key)
    else => {}
  }
}
