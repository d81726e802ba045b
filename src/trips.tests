test "an entry sums up its own fifteen minutes" (first: Container) {
  var trip = Trip(1, 0, first)
  for end in [15, 30] {
    var seen: List<Container> = [trip.container]
    for now in end - 14..end {
      expect trip.pass_minute(now) is none
      seen.push(trip.container)
    }

    entry = trip.pass_minute(end)
    supplies = seen.filter_map(container => supply_of(container))
    tally = Tally {
      minutes: 15,
      unplugged: seen.count(container => not container.is_plugged_in),
      vented: seen.count(container => container.activity().vents()),
      scrubbed: seen.count(container => container.activity().scrubs()),
      open: seen.count(container => container.door is :open),
      coldest_supply: supplies.min(),
    }

    climate = seen[14].after_minute().climate
    expect entry == Entry { end, tally, fruit: climate.fruit, air: climate.air }
  }
}

fn supply_of(container: Container) -> Supply? {
  if container.activity() is :running(supply, _) { supply } else { none }
}
