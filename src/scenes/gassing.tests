// Replacing the air in a container with GAS.
import tasks
import server/scenarios { kill, start }
import ../main { with_server }
import ./client { ask, body, fields, tell, tell_all }

with scenarios

test "a load is gassed at once and only once, and goes on from its new air" {
  with_server(() => {
    for id in ["A", "B"] { tell("LOAD {id} seq=1 kg=20000 fruit=0") }
    gassing = "GAS A seq=2 o2=8 co2=10"
    expect fields(ask(gassing), "seq now target_o2 target_co2 fruit o2 co2 safe_unplugged hazard")
      == "2 0 5.00 12.00 0.00 8.00 10.00 5026 low_o2"
    tell("ADVANCE 600")
    expect fields(ask("STATUS A"), "o2 co2") == "7.19 10.88"
    expect fields(ask("STATUS B"), "o2 co2") == "19.25 1.68"

    kill()
    start([])
    expect fields(ask(gassing), "o2 co2") == "7.19 10.88"
    expect ask("GAS A seq=2 o2=5 co2=12") == "ERR out_of_order"
    expect fields(ask("GAS A seq=3 o2=5 co2=12"), "o2 co2 safe_unplugged") == "5.00 12.00 3591"
    expect ask(gassing) == "ERR out_of_order"
    tell("ADVANCE 1440")
    expect fields(ask("STATUS A"), "entries o2 co2") == "96 5.82 11.38"
  })
}

test "gassing shows in the log only by the next entry's readings" {
  with_server(() => {
    tell_all(["LOAD C seq=1 kg=20000 fruit=0", "ADVANCE 22"])
    expect fields(ask("GAS C seq=2 o2=6 co2=9"), "entries") == "1"
    tell("ADVANCE 30")
    expect body("LOG C trip=1 after=0") == """
      entry=1 end=15 minutes=15 fruit=0.00 o2=20.86 co2=0.08 min_supply=-0.86 unplugged=0 vented=0 scrubbed=0 open=0
      entry=2 end=30 minutes=15 fruit=0.00 o2=5.99 co2=9.01 min_supply=-0.85 unplugged=0 vented=0 scrubbed=0 open=0
      """
  })
}

test "gassing needs no power, and alarms see the new air at their next check" {
  with_server(() => {
    tell("LOAD G seq=1 kg=28000 fruit=20 target=20 warm_limit=30 ambient=20")
    tell_all(["UNPLUG G seq=2", "ADVANCE 100"])
    expect fields(ask("STATUS G"), "safe_unplugged") == "695"
    expect fields(ask("GAS G seq=3 o2=3 co2=15"), "fruit o2 co2 power safe_unplugged hazard")
      == "20.23 3.00 15.00 off 87 low_o2"
    expect ask("ALARMS") == "OK now=100 listed=0"
    tell("ADVANCE 101")
    expect body("ALARMS") == "container=G trip=1 active=needs_power past=none"

    tell("ADVANCE 400")
    expect fields(ask("GAS G seq=4 o2=18 co2=0"), "safe_unplugged") == "710"
    expect body("ALARMS") == "container=G trip=1 active=low_o2,needs_power past=none"
    tell("ADVANCE 401")
    expect body("ALARMS") == "container=G trip=1 active=none past=low_o2,needs_power"
    expect ask("RECORD G trip=1") == """
      OK container=G trip=1 now=401 checked=401 acked=0
      alarm=low_o2 active=no first=188 last=400 minutes=213 worst=0.58
      alarm=needs_power active=no first=101 last=400 minutes=300
      """
  })
}

test "a GAS is refused if its mix is bad, or its container is empty" {
  with_server(() => {
    tell("LOAD E seq=1 kg=20000 fruit=0")
    for mix in [
      "o2=2.99 co2=12", "o2=20.01 co2=0", "o2=5 co2=15.01", "o2=5 co2=-0.01", "o2=9.01 co2=12",
    ] {
      expect ask("GAS E seq=2 {mix}") == "ERR range"
    }

    for mix in ["o2=5", "o2=5 co2=12 target=1"] { expect ask("GAS E seq=2 {mix}") == "ERR syntax" }
    expect fields(ask("GAS E seq=2 o2=6 co2=15"), "vent scrubber") == "on on"
    tell("END E seq=3")
    expect ask("GAS E seq=4 o2=5 co2=12") == "ERR empty"
    expect ask("GAS N seq=1 o2=5 co2=12") == "ERR empty"
  })
}

test "nobody is gassed behind an open door, and the refused command's number is still free" {
  with_server(() => {
    tell_all(["LOAD C1 seq=1 kg=20000 fruit=0", "OPEN C1 seq=2"])
    before = ask("STATUS C1")
    expect ask("GAS C1 seq=3 o2=5 co2=12") == "ERR door_open"
    expect ask("STATUS C1") == before
    expect fields(ask("GAS C1 seq=3 o2=20 co2=0"), "door o2 co2") == "open 20.00 0.00"
    tell("CLOSE C1 seq=4")
    expect fields(ask("GAS C1 seq=5 o2=5 co2=12"), "door o2 co2") == "locked 5.00 12.00"

    // A repeat is confirmed, and does nothing, whatever the air has become.
    expect fields(ask("OPEN C1 seq=6"), "door") == "airing"
    expect fields(ask("GAS C1 seq=7 o2=19.5 co2=0.5"), "door") == "open"
    tell("ADVANCE 40")
    opened = ask("STATUS C1")
    expect fields(opened, "door o2") == "open 20.90"
    expect ask("GAS C1 seq=7 o2=19.5 co2=0.5") == opened
  })
}

test "a load that's airing isn't gassed until the request to open is withdrawn" {
  with_server(() => {
    tell_all(["LOAD A seq=1 kg=20000 fruit=0", "GAS A seq=2 o2=8 co2=10", "OPEN A seq=3"])
    expect ask("GAS A seq=4 o2=5 co2=12") == "ERR door_open"
    expect fields(ask("STATUS A"), "seq o2 co2 door") == "3 8.00 10.00 airing"
    tell_all(["CLOSE A seq=4", "GAS A seq=5 o2=5 co2=12", "ADVANCE 30"])
    expect fields(ask("STATUS A"), "o2 co2 door") == "5.81 11.38 locked"

    expect fields(ask("OPEN A seq=6"), "door") == "airing"
    expect ask("GAS A seq=7 o2=19.49 co2=0") == "ERR door_open"
    expect fields(ask("GAS A seq=7 o2=19.5 co2=0.5"), "door") == "open"
  })
}

test "a mix that's fit to breathe opens a door only if that was asked for" {
  with_server(() => {
    tell("LOAD C1 seq=1 kg=20000 fruit=0")
    expect fields(ask("GAS C1 seq=2 o2=20 co2=0"), "door") == "locked"
    tell_all(["GAS C1 seq=3 o2=5 co2=12", "UNPLUG C1 seq=4", "OPEN C1 seq=5"])
    expect fields(ask("GAS C1 seq=6 o2=20 co2=0"), "door power") == "open off"
  })
}

test "a GAS that races with the door's opening is refused, and doesn't delay that" {
  with_server(() => {
    tell_all(["LOAD C1 seq=1 kg=20000 fruit=0", "GAS C1 seq=2 o2=20 co2=0.6", "OPEN C1 seq=3"])
    requests = ["ADVANCE 20", "GAS C1 seq=4 o2=3 co2=15"]
    replies = simulate(only: [], () => tasks.map_index(2, i => ask(requests[i], "client-{i}")))

    expect replies[1] == "ERR door_open"
    expect fields(ask("STATUS C1"), "seq door") == "3 open"
  })
}

test "whatever fails while copies of a GAS arrive, the load is gassed just once" {
  with_server(() => {
    for id in ["A", "twin"] { tell("LOAD {id} seq=1 kg=20000 fruit=9") }
    tell("GAS twin seq=2 o2=8 co2=10")
    gassing = "GAS A seq=2 o2=8 co2=10"
    replies = simulate(() => tasks.map_index(2, i => ask(gassing, "client-{i}")))

    found = fields(ask("STATUS A", "later"), "seq o2")
    is_confirmed = replies.any(reply => reply.starts_with("OK"))
    expect found == "2 8.00" or (found == "1 20.90" and not is_confirmed)
    for request in [gassing, "ADVANCE 30"] { expect ask(request, "later").starts_with("OK ") }
    expect ask(gassing, "later") == ask("STATUS twin", "later").replace("twin", "A")
  })
}
