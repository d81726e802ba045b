// Asking to open the door, and airing the container out.
import server/scenarios { power_loss, start }
import ../main { with_server }
import ./client { advance_to_day, ask, body, entries, fields, tell, tell_all }

with scenarios

test "a stale container is aired out before its door opens" {
  with_server(() => {
    tell("LOAD C1 seq=1 kg=20000 fruit=0")
    tell("ADVANCE 600")
    expect fields(ask("OPEN C1 seq=2"), "door vent") == "airing on"
    tell("ADVANCE 615")
    expect fields(ask("STATUS C1"), "door") == "airing"
    tell("ADVANCE 630")
    expect fields(ask("STATUS C1"), "door supply vent") == "open off off"
    expect fields(ask("CLOSE C1 seq=3"), "door") == "locked"
  })
}

test "a load that's asked to open while it's hot is still cooled, and its door opens" {
  with_server(() => {
    tell_all(["LOAD C1 seq=1 kg=28000 fruit=32 ambient=35", "ADVANCE 60", "OPEN C1 seq=2"])
    advance_to_day(2)
    status = ask("STATUS C1")
    expect fields(status, "fruit").to_float() is some(fruit) and 23 < fruit < 25
    expect fields(status, "door") == "airing"
    advance_to_day(4)
    expect fields(ask("STATUS C1"), "door") == "open"
  })
}

test "airing doesn't hold fruit above its warm limit behind a door that can't open" {
  with_server(() => {
    tell("LOAD C seq=1 kg=28000 fruit=29.5 target=29.5 warm_limit=30 ambient=40")
    tell_all(["ADVANCE 1440", "OPEN C seq=2"])
    advance_to_day(7)
    expect fields(ask("STATUS C"), "fruit o2 co2 door") == "30.00 19.14 1.80 airing"
    expect body("RECORD C trip=1")
      == "alarm=door_waiting active=yes first=1621 last=10080 minutes=8460"
  })
}

test "a load that the vent can clear is aired at once, though it's above its warm limit" {
  with_server(() => {
    tell_all(["LOAD G seq=1 kg=20000 fruit=10", "GAS G seq=2 o2=5 co2=12", "OPEN G seq=3"])
    tell("ADVANCE 64")
    expect fields(ask("STATUS G"), "door vent") == "airing on"
    tell("ADVANCE 65")
    expect fields(ask("STATUS G"), "fruit door") == "9.61 open"
  })
}

test "airing can freeze a small load with close limits, which then has an alarm" {
  with_server(() => {
    tell("LOAD B seq=1 kg=1000 fruit=0 warm_limit=0 freezing_limit=-1 ambient=-20")
    tell_all(["GAS B seq=2 o2=5 co2=12", "OPEN B seq=3", "ADVANCE 84"])
    expect fields(ask("STATUS B"), "door vent") == "airing on"
    tell("ADVANCE 85")
    expect fields(ask("STATUS B"), "door") == "open"
    expect body("RECORD B trip=1")
      == "alarm=too_cold active=yes first=47 last=85 minutes=39 worst=-1.36"
  })
}

test "a request to open outlasts other commands and a power failure" {
  with_server(() => {
    tell_all(["LOAD C1 seq=1 kg=20000 fruit=0", "ADVANCE 600", "OPEN C1 seq=2"])
    tell_all(["UNPLUG C1 seq=3", "SET C1 seq=4 target=1", "ADVANCE 700"])
    power_loss()
    start([])
    expect fields(ask("PLUG C1 seq=5"), "door vent") == "airing on"
    tell("ADVANCE 760")
    expect fields(ask("STATUS C1"), "door") == "open"
  })
}

test "an OPEN that arrives again after CLOSE leaves the door locked" {
  with_server(() => {
    tell_all(["LOAD C1 seq=1 kg=20000 fruit=0", "OPEN C1 seq=2", "CLOSE C1 seq=3"])
    expect ask("OPEN C1 seq=2") == "ERR out_of_order"
    expect fields(ask("STATUS C1"), "door") == "locked"
  })
}

test "a container can be unplugged with its door open, and its unit stays off until that's shut" {
  with_server(() => {
    tell_all(["LOAD C1 seq=1 kg=20000 fruit=9", "OPEN C1 seq=2", "ADVANCE 5"])
    expect fields(ask("UNPLUG C1 seq=3"), "door power supply") == "open off off"
    tell("ADVANCE 15")
    expect fields(ask("PLUG C1 seq=4"), "door power supply") == "open on off"
    tell("ADVANCE 22")
    expect fields(ask("CLOSE C1 seq=5"), "door power supply") == "locked on -1.50"
    tell("ADVANCE 30")
    expect entries(ask("STATUS C1"), "open unplugged min_supply") == ["15 10 off", "7 0 -1.50"]
  })
}

test "a trip can end with its door open or airing, and the next one starts locked" {
  (door, minute, last_entry) = each(("open", 15, "19 4 4 0"), ("airing", 600, "604 4 0 4"))
  with_server(() => {
    tell_all(["LOAD C1 seq=1 kg=20000 fruit=0", "ADVANCE {minute}", "OPEN C1 seq=2"])
    tell("ADVANCE {minute + 4}")
    expect fields(ask("STATUS C1"), "door") == door
    ended = ask("END C1 seq=3")
    expect fields(ended, "ended") == "yes"
    expect entries(ended, "end minutes open vented").last() == last_entry
    expect fields(ask("LOAD C1 seq=4 kg=20000 fruit=0"), "trip door o2") == "2 locked 20.90"
  })
}

// At minute 164 the carbon dioxide is at 0.5019%.
test "a door stays locked on air that only looks fit once it's rounded" {
  with_server(() => {
    tell_all(["LOAD C1 seq=1 kg=20000 fruit=0", "ADVANCE 164"])
    expect fields(ask("OPEN C1 seq=2"), "door co2") == "airing 0.50"
  })
}
