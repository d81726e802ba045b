// How the unit trades gas targets against cooling.
import server/scenarios
import ../main { with_server }
import ./client { advance_to_day, ask, body, fields, tell, tell_all }

with scenarios

// Returns the readings of the container that a request loads, a fortnight later.
fn readings_after_fortnight(id: Str, load: Str) -> Text {
  tell("LOAD {id} seq=1 {load}")
  advance_to_day(14)
  fields(ask("STATUS {id}"), "fruit o2 co2")
}

test "a load whose target is its freezing limit gets its gas targets" {
  with_server(() => {
    load = "kg=20000 fruit=0 target=-1.5 ambient=30 target_co2=5 target_o2=10"
    expect readings_after_fortnight("A", load) == "-0.36 10.29 5.00"
  })
}

test "a load whose target is a freezing limit other than the default gets its gas targets" {
  with_server(() => {
    load = "kg=20000 fruit=0 target=-1 freezing_limit=-1 ambient=28 target_co2=5 target_o2=10"
    expect readings_after_fortnight("A2", load) == "0.09 10.44 4.89"
  })
}

test "gas targets don't hold fruit above its warm limit, but get the cooling that's to spare" {
  with_server(() => {
    load = "kg=28000 fruit=0 warm_limit=0.5 ambient=35 target_o2=20 target_co2=0.5"
    [fruit, oxygen, carbon_dioxide] =
      readings_after_fortnight("B", load).words().list()[..] else panic("there are three readings")
    expect fruit == "0.50"
    expect oxygen.to_float() is some(percent) and percent >= 19.9
    expect carbon_dioxide.to_float() is some(percent) and percent <= 0.7
  })
}

test "gas targets can leave a load no time for a move, which raises no alarm while it has power" {
  with_server(() => {
    tell("LOAD A seq=1 kg=28000 fruit=0 warm_limit=0.5 ambient=35 target_o2=20 target_co2=0.5")
    advance_to_day(3)
    expect fields(ask("STATUS A"), "fruit power safe_unplugged") == "0.50 on 0"
    expect ask("ALARMS") == "OK now=4320 listed=0"
  })
}

test "gas targets don't vent fruit below its freezing limit, but get the heat that's to spare" {
  with_server(() => {
    tell("LOAD B seq=1 kg=1000 fruit=0 warm_limit=0 freezing_limit=-1 ambient=-20 target_o2=20")
    tell_all(["GAS B seq=2 o2=5 co2=12", "ADVANCE 60"])
    expect fields(ask("STATUS B"), "fruit o2 co2 vent") == "-0.99 18.68 1.71 off"
    tell("ADVANCE 1440")
    expect fields(ask("STATUS B"), "fruit o2 co2") == "-0.55 20.03 0.72"
    expect body("RECORD B trip=1") == ""
  })
}

test "a frozen load in a freezing yard is scrubbed for its gas target, but not vented" {
  with_server(() => {
    tell(
      "LOAD H seq=1 kg=4000 fruit=-2 warm_limit=0 freezing_limit=-0.5 ambient=-20 target_co2=0.5"
    )
    expect fields(ask("GAS H seq=2 o2=5 co2=12"), "vent scrubber") == "off on"
  })
}

test "a frozen load in a yard above its freezing limit is vented for its gas targets" {
  with_server(() => {
    tell("LOAD F seq=1 kg=20000 fruit=-2 ambient=10 target_o2=20")
    expect fields(ask("GAS F seq=2 o2=5 co2=12"), "vent") == "on"
    tell("ADVANCE 60")
    expect fields(ask("STATUS F"), "fruit o2 co2") == "-1.67 20.02 0.71"
  })
}

test "a load whose target is its warm limit gets its gas targets" {
  with_server(() => {
    load = "kg=20000 fruit=6 target=5 ambient=30 target_co2=5 target_o2=10"
    expect readings_after_fortnight("D", load) == "5.00 10.12 5.00"
  })
}

test "a load with the default targets settles at them" {
  with_server(() => {
    expect readings_after_fortnight("E", "kg=20000 fruit=4 ambient=28") == "0.00 5.13 11.99"
  })
}
