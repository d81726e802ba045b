// The estimate of how long a load can safely stay unplugged.
import server/scenarios
import ../main { with_server }
import ./client { advance_to_day, ask, body, fields, number, tell, tell_all }

with scenarios

test "an unplugged load reaches its limit just when the estimate said" {
  with_server(() => {
    tell("LOAD C1 seq=1 kg=20000 fruit=4 ambient=28")
    minutes = number(ask("UNPLUG C1 seq=2"), "safe_unplugged")
    tell("ADVANCE {minutes - 60}")
    expect fields(ask("STATUS C1"), "safe_unplugged") == "60"
    tell("ADVANCE {minutes}")
    expect fields(ask("STATUS C1"), "fruit safe_unplugged hazard") == "5.00 0 too_warm"
  })
}

// By hand: 19.9 kW through the door and 0.7 kW of breathing add a degree in about 61 minutes.
test "an open door shortens the estimate, and the load reaches its limit just when that said" {
  with_server(() => {
    tell_all(["LOAD C1 seq=1 kg=20000 fruit=4 ambient=28", "OPEN C1 seq=2"])
    expect fields(ask("UNPLUG C1 seq=3"), "door safe_unplugged hazard") == "open 61 too_warm"
    tell("ADVANCE 60")
    expect fields(ask("STATUS C1"), "fruit safe_unplugged") == "4.98 1"
    tell("ADVANCE 62")
    expect fields(ask("STATUS C1"), "fruit safe_unplugged") == "5.01 0"
  })
}

test "an unplugged load can't suffocate with its door open, but can while it waits to be aired" {
  with_server(() => {
    for id in ["open", "airing"] { tell("LOAD {id} seq=1 kg=20000 fruit=0 ambient=0") }
    tell_all(["OPEN open seq=2", "ADVANCE 600", "OPEN airing seq=2"])
    expect fields(ask("UNPLUG open seq=3"), "door safe_unplugged hazard") == "open 10080 none"
    expect fields(ask("UNPLUG airing seq=3"), "door hazard") == "airing high_co2"
  })
}

test "a load that came in too warm counts as safe once it has been cooled" {
  with_server(() => {
    expect fields(ask("LOAD C1 seq=1 kg=20000 fruit=6"), "safe_unplugged hazard") == "0 too_warm"
    tell("ADVANCE 600")
    expect number(ask("STATUS C1"), "safe_unplugged") > 0
  })
}

test "a load with the default limits that's plugged in at the last minute stays within them" {
  with_server(() => {
    tell("LOAD E seq=1 kg=28000 fruit=0 ambient=50")
    expect fields(ask("UNPLUG E seq=2"), "safe_unplugged") == "3127"
    advance_to_day(2)
    tell_all(["ADVANCE 3127", "PLUG E seq=3"])
    advance_to_day(5)
    expect body("RECORD E trip=1") == "alarm=needs_power active=no first=3008 last=3127 minutes=120"
  })
}

test "a load with close limits can drift past one after it's plugged in, and then has an alarm" {
  with_server(() => {
    tell("LOAD D seq=1 kg=28000 fruit=-0.5 target=-0.5 freezing_limit=-1 warm_limit=0 ambient=25")
    expect fields(ask("UNPLUG D seq=2"), "safe_unplugged") == "500"
    tell_all(["ADVANCE 450", "PLUG D seq=3"])
    advance_to_day(3)
    expect body("RECORD D trip=1").lines()[0]
      == "alarm=too_warm active=no first=1226 last=3098 minutes=1873 worst=0.02"
  })
}
