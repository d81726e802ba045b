import ./alarms { Record }
import ./talk
import ./trips { Tally }

expect shown(Celsius.units(-4_000)) == "0.00"

test "an entry shows each of its values under its own name" {
  tally = Tally {
    minutes: 15,
    unplugged: 1,
    vented: 2,
    scrubbed: 3,
    open: 4,
    coldest_supply: -1.25,
  }

  entry = Entry { end: 90, tally, fruit: 0.126, air: Air { oxygen: 5, carbon_dioxide: 12 } }
  expect entry_line(6, entry)
    == "entry=6 end=90 minutes=15 fruit=0.13 o2=5.00 co2=12.00 min_supply=-1.25"
      + " unplugged=1 vented=2 scrubbed=3 open=4"
}

test "the longest replies fit in a datagram" (container: Container) {
  huge = 1 << 55
  tally = Tally {
    minutes: 15,
    unplugged: 15,
    vented: 15,
    scrubbed: 15,
    open: 15,
    coldest_supply: -4,
  }

  entry = Entry { end: huge, tally, fruit: -20, air: Air { oxygen: 10, carbon_dioxide: 10 } }
  var page = LogPage {
    key: ("C".repeat(32), huge),
    limits: each(none, some(Limits { freezing: -4, warm: 30 })),
    entry_count: huge,
    entries: List.filled(reports.entries_per_page, (huge, entry)),
  }

  room = talk.max_datagram_size - "OK #{"t".repeat(32)} \n".size
  expect log_page(page).size <= room

  page.entries.truncate(reports.entries_per_status)
  expect status(Status { now: huge, sequence: huge, container, log: page }).size <= room
}

test "the longest replies about alarms fit in a datagram" {
  huge = 1 << 55
  summary = Summary {
    is_active: each(false, true),
    first: huge,
    last: huge,
    minutes: huge,
    worst: -20,
  }

  record = Record {
    checked: huge,
    acked: huge - 1,
    too_warm: summary,
    too_cold: summary,
    low_o2: summary,
    high_co2: summary,
    needs_power: summary,
    door_open: summary,
    door_waiting: summary,
  }

  report = TripRecord { key: ("C".repeat(32), huge), now: huge, record }
  page = AlarmPage { now: huge, listed: huge, trips: List.filled(reports.trips_per_page, report) }
  room = talk.max_datagram_size - "OK #{"t".repeat(32)} \n".size
  expect trip_record(report).size <= room and alarm_page(page).size <= room
}
