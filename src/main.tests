// These tests run the real main on a simulated network, disk and clock. So do those in scenes/,
// which has a file for each subject.
import tasks
import server/scenarios { checkpoint, kill, power_loss, send_sigterm, set_disk_fault, start, wait }
import ./scenes/client {
  advance_to_day, ask, body, exchange, fields, number, tell, tell_all, tell_on_slow_disk,
}

with scenarios

pub fn with_server(speed: Speed = 0, scenario: fn()) {
  scenarios.run(main, settings: ["--port", "8090", "--speed", "{speed}"], scenario)
}

test "a reply repeats its request's tag" {
  with_server(() => {
    expect exchange("yard", "#a1 TIME\n") == "OK #a1 now=0\n"
    expect exchange("yard", "#a2 DANCE") == "ERR #a2 unknown\n"
  })
}

test "a verb that lacks its words is a syntax error, and any other first word is unknown" {
  with_server(() => {
    for verb in "ADVANCE STATUS LOG LOAD SET UNPLUG PLUG OPEN CLOSE GAS END RECORD ACK".words() {
      expect ask(verb) == "ERR syntax"
    }

    expect ask("TIME 5") == "ERR syntax"
    expect ask("time") == "ERR unknown"
    expect exchange("yard", "#t") == "ERR #t unknown\n"
  })
}

test "a datagram that isn't a request gets no reply" {
  with_server(() => {
    expect exchange("yard", "ERR #a unknown\n") == ""
    expect exchange("yard", ['#', 0xff]) == ""
    expect exchange("yard", "#a DANCE".pad_end(1_401)) == ""
    expect exchange("yard", "#a DANCE".pad_end(1_400)) == "ERR #a unknown\n"
  })
}

test "a shutdown is prompt and clean" {
  with_server(speed: each(0, 60), () => {
    since = checkpoint()
    send_sigterm()
    expect since.exit_codes() == [0] and checkpoint().at - since.at < 1000
  })
}

test "a loaded container survives a power failure" {
  with_server(() => {
    tell("LOAD C1 seq=1 kg=20000 fruit=9")
    tell("ADVANCE 100")
    before = ask("STATUS C1")
    power_loss()
    start([])
    expect ask("STATUS C1") == before
    expect ask("LOAD C1 seq=2 kg=100 fruit=0") == "ERR loaded"
  })
}

// ## Loading and time

// By hand: 1,050 W through the walls and 690 W of breathing add a degree in about 720 minutes.
test "a container reports its load, targets, readings and what it's doing" {
  with_server(() => {
    expect ask("STATUS C1") == "ERR missing"
    expect ask("LOAD C1 seq=1 kg=20000 fruit=4 ambient=28 target=-0.5") == """
      OK container=C1 trip=1 entries=0 seq=1 now=0
      kg=20000 freezing_limit=-1.50 warm_limit=5.00
      target=-0.50 target_o2=5.00 target_co2=12.00
      fruit=4.00 o2=20.90 co2=0.04 ambient=28.00
      door=locked power=on supply=-1.50 vent=off scrubber=off
      safe_unplugged=724 hazard=too_warm
      """
  })
}

// By hand: 10 kW of cooling, less about 2.3 kW of breathing, takes 3.7 degrees off in ten hours.
test "as time passes the fruit cools, and the warmer load uses more oxygen" {
  with_server(() => {
    tell("LOAD cold seq=1 kg=20000 fruit=1")
    tell("LOAD warm seq=1 kg=20000 fruit=20")
    expect ask("ADVANCE 600") == "OK now=600"
    expect fields(ask("STATUS cold"), "fruit o2 co2") == "0.12 19.16 1.78"
    expect fields(ask("STATUS warm"), "fruit o2 co2") == "16.34 12.85 8.09"
  })
}

// By hand: in stale air the fruit gives off about 4.5 kW, so 10 kW takes four degrees off in a day.
test "a hot load is cooled in a yard that's a little colder, though it asks for fresh air" {
  with_server(() => {
    tell("LOAD C1 seq=1 kg=28000 fruit=33 ambient=30 target_o2=20")
    tell("ADVANCE 1440")
    expect fields(ask("STATUS C1"), "fruit").to_float() is some(fruit) and 28 < fruit < 30
  })
}

test "time never goes back, or more than a day ahead" {
  with_server(() => {
    expect ask("ADVANCE 1441") == "ERR range"
    expect ask("ADVANCE 1440") == "OK now=1440"
    expect ask("ADVANCE 7") == "OK now=1440"
  })
}

test "clients that advance the time at once don't overshoot" {
  with_server(() => {
    replies = simulate(only: [], () => tasks.map_index(3, i => ask("ADVANCE 40", "client-{i}")))
    expect replies.all(reply => reply == "OK now=40")
  })
}

test "time passes by itself at the chosen speed, but not while the server is down" {
  with_server(speed: 6, () => {
    wait(35s)
    expect ask("TIME") == "OK now=3"
    send_sigterm()
    wait(1m)
    start([])
    wait(15s)
    expect ask("TIME") == "OK now=4"
  })
}

test "time stands still while the disk is full, and polls are still answered" {
  with_server(speed: 6, () => {
    tell("LOAD C1 seq=1 kg=20000 fruit=9")
    set_disk_fault(:full)
    wait(35s)
    expect ask("ADVANCE 5") == "ERR down"
    expect fields(ask("STATUS C1"), "now fruit") == "0 9.00"
    set_disk_fault(:ok)
    wait(20s)
    expect fields(ask("STATUS C1"), "now fruit") == "2 8.99"
  })
}

// ## Alarms

const forgotten_plug_alarms = """
  alarm=too_warm active=no first=732 last=1055 minutes=324 worst=5.37
  alarm=needs_power active=no first=605 last=1000 minutes=396
  """

test "a forgotten plug is on the record after the load has been cooled again" {
  with_server(() => {
    expect ask("RECORD A trip=1") == "ERR missing"
    tell("LOAD A seq=1 kg=20000 fruit=4 ambient=28")
    expect fields(ask("UNPLUG A seq=2"), "safe_unplugged") == "724"
    tell_all(["ADVANCE 1000", "PLUG A seq=3", "ADVANCE 1440"])
    record = "OK container=A trip=1 now=1440 checked=1440 acked=0\n{forgotten_plug_alarms}"
    expect ask("RECORD A trip=1") == record

    tell_all(["END A seq=4", "LOAD A seq=5 kg=20000 fruit=0"])
    kill()
    start([])
    expect ask("RECORD A trip=1") == record
    expect ask("RECORD A trip=2") == "OK container=A trip=2 now=1440 checked=0 acked=0"
    for trip in [0, 3] { expect ask("RECORD A trip={trip}") == "ERR missing" }
  })
}

test "only an unplugged load needs power, and a restart doesn't delay that" {
  with_server(() => {
    tell("LOAD A seq=1 kg=20000 fruit=4 ambient=28")
    tell("LOAD B seq=1 kg=20000 fruit=5 target=5")
    tell_all(["UNPLUG A seq=2", "ADVANCE 604"])
    kill()
    start([])
    tell("ADVANCE 606")
    expect body("RECORD A trip=1") == "alarm=needs_power active=yes first=605 last=606 minutes=2"
    expect number(ask("STATUS B"), "safe_unplugged") < 120 and body("RECORD B trip=1") == ""
  })
}

test "a command that changes how long an unplugged load has tells at the next check" {
  with_server(() => {
    tell_all(["LOAD A seq=1 kg=20000 fruit=4.9 ambient=-10", "UNPLUG A seq=2", "ADVANCE 2"])
    tell_all(["SET A seq=3 ambient=50", "ADVANCE 4", "SET A seq=4 ambient=-10", "ADVANCE 6"])
    expect body("RECORD A trip=1") == "alarm=needs_power active=no first=3 last=4 minutes=2"

    tell_all(["LOAD B seq=1 kg=20000 fruit=4 ambient=28", "UNPLUG B seq=2", "ADVANCE 8"])
    tell_all(["OPEN B seq=3", "ADVANCE 11", "CLOSE B seq=4", "ADVANCE 13"])
    expect body("RECORD B trip=1") == "alarm=needs_power active=no first=9 last=11 minutes=3"
  })
}

test "a door that never gets aired raises an alarm after three hours" {
  with_server(() => {
    tell("LOAD W seq=1 kg=28000 fruit=22 target=22 warm_limit=25 ambient=30")
    tell_all(["ADVANCE 600", "OPEN W seq=2", "ADVANCE 780"])
    expect ask("ALARMS") == "OK now=780 listed=0"
    expect body("RECORD W trip=1") == ""
    tell("ADVANCE 1440")
    expect body("RECORD W trip=1")
      == "alarm=door_waiting active=yes first=781 last=1440 minutes=660"
  })
}

test "a load that's held at its limit has an alarm only until it gets there" {
  with_server(() => {
    tell("LOAD D seq=1 kg=20000 fruit=6 target=5 ambient=30")
    tell("LOAD E seq=1 kg=20000 fruit=4 ambient=28")
    tell("LOAD F seq=1 kg=20000 fruit=-2 ambient=-10")
    advance_to_day(14)
    expect fields(ask("ALARMS"), "now listed") == "20160 2"
    expect fields(ask("STATUS D"), "fruit hazard") == "5.00 too_warm"
    expect body("RECORD D trip=1")
      == "alarm=too_warm active=no first=1 last=723 minutes=723 worst=5.99"
    expect body("RECORD E trip=1") == ""
    expect body("RECORD F trip=1")
      == "alarm=too_cold active=no first=1 last=123 minutes=123 worst=-2.00"
  })
}

test "a load that suffocated keeps its record once its trip has ended" {
  with_server(() => {
    tell("LOAD G seq=1 kg=28000 fruit=20 target=20 warm_limit=30 ambient=20")
    tell_all(["UNPLUG G seq=2", "ADVANCE 1440", "END G seq=3", "ADVANCE 1500"])
    expect body("ALARMS") == "container=G trip=1 active=none past=low_o2,high_co2,needs_power"
    expect ask("RECORD G trip=1") == """
      OK container=G trip=1 now=1500 checked=1440 acked=0
      alarm=low_o2 active=no first=872 last=1440 minutes=569 worst=0.12
      alarm=high_co2 active=no first=796 last=1440 minutes=645 worst=20.82
      alarm=needs_power active=no first=676 last=1440 minutes=765
      """
  })
}

test "a door's time goes on through a power failure, and through being shut between two checks" {
  with_server(() => {
    tell_all(["LOAD B seq=1 kg=20000 fruit=0", "OPEN B seq=2", "ADVANCE 20"])
    tell_all(["CLOSE B seq=3", "OPEN B seq=4"])
    power_loss()
    start([])
    tell("ADVANCE 32")
    expect body("RECORD B trip=1") == "alarm=door_open active=yes first=31 last=32 minutes=2"

    // The next trip starts afresh.
    tell_all(["END B seq=5", "LOAD B seq=6 kg=20000 fruit=0", "OPEN B seq=7", "ADVANCE 63"])
    expect body("RECORD B trip=2") == "alarm=door_open active=yes first=63 last=63 minutes=1"
  })
}

// ## Acknowledging

test "an ACK only ever raises what's been seen, and uses up no number" {
  with_server(() => {
    tell_all(["LOAD C1 seq=1 kg=20000 fruit=10", "ADVANCE 20"])
    if each(false, true) { tell_all(["END C1 seq=2", "LOAD C1 seq=3 kg=1 fruit=0"]) }
    (status, alarms) = (ask("STATUS C1"), body("RECORD C1 trip=1"))

    expect ask("ACK C1 trip=1 upto=21") == "ERR range"
    for trip in [0, 3] { expect ask("ACK C1 trip={trip} upto=21") == "ERR missing" }
    for (upto, acked) in [(5, 5), (20, 20), (20, 20), (5, 20)] {
      expect ask("ACK C1 trip=1 upto={upto}")
        == "OK container=C1 trip=1 now=20 checked=20 acked={acked}\n{alarms}"
    }

    expect ask("STATUS C1") == status
  })
}

test "a copy of a refused ADVANCE or ACK is carried out once its minute is in range" {
  with_server(() => {
    tell_all(["LOAD A seq=1 kg=20000 fruit=4 ambient=28", "UNPLUG A seq=2"])
    expect ask("ADVANCE 1500") == "ERR range"
    tell("ADVANCE 150")
    expect ask("ACK A trip=1 upto=1500") == "ERR range"

    expect ask("ADVANCE 1500") == "OK now=1500"
    tell("END A seq=3")
    expect body("ALARMS") == "container=A trip=1 active=none past=too_warm,needs_power"
    tell("ACK A trip=1 upto=1500")
    expect ask("ALARMS") == "OK now=1500 listed=0"
  })
}

test "whatever fails, a confirmed ACK is kept" {
  has_ended = each(false, true)
  with_server(() => {
    tell_all(["LOAD C1 seq=1 kg=20000 fruit=10", "ADVANCE 5"])
    if has_ended { tell("END C1 seq=2") }
    reply = simulate(() => ask("ACK C1 trip=1 upto=4"))

    acked = number(ask("RECORD C1 trip=1", "later"), "acked")
    expect acked == 4 or (acked == 0 and not reply.starts_with("OK"))
  })
}

test "neither a repeat nor a poll confirms an ACK that isn't on disk yet" {
  with_server(() => {
    tell_all(["LOAD C1 seq=1 kg=20000 fruit=10", "ADVANCE 5"])
    tell_on_slow_disk("ACK C1 trip=1 upto=4", meanwhile: () => {
      expect number(ask("RECORD C1 trip=1"), "acked") == 0
    })

    power_loss()
    start([])
    expect number(ask("RECORD C1 trip=1", "later"), "acked") == 4
  })
}

// ## The list of trips that need attention

test "a forgotten plug stays listed, through its trip's end and crashes, until it has been seen" {
  with_server(() => {
    tell_all(["LOAD A seq=1 kg=20000 fruit=4 ambient=28", "UNPLUG A seq=2", "ADVANCE 604"])
    expect ask("ALARMS") == "OK now=604 listed=0"
    tell("ADVANCE 605")
    expect body("ALARMS") == "container=A trip=1 active=needs_power past=none"
    tell_all(["ADVANCE 1000", "PLUG A seq=3"])
    expect body("ALARMS") == "container=A trip=1 active=too_warm,needs_power past=none"
    tell("ADVANCE 1001")
    expect ask("ALARMS")
      == "OK now=1001 listed=1\ncontainer=A trip=1 active=too_warm past=needs_power"

    tell_all(["ADVANCE 1440", "END A seq=4", "LOAD A seq=5 kg=20000 fruit=0"])
    kill()
    start([])
    expect body("ALARMS") == "container=A trip=1 active=none past=too_warm,needs_power"
    tell("ACK A trip=1 upto=1000")
    expect body("ALARMS") == "container=A trip=1 active=none past=too_warm"
    expect ask("ACK A trip=1 upto=1441") == "ERR range"
    expect ask("ACK A trip=3 upto=0") == "ERR missing"

    tell("ACK A trip=1 upto=1440")
    kill()
    start([])
    expect ask("ALARMS") == "OK now=1440 listed=0"
    expect ask("ACK A trip=1 upto=1000")
      == "OK container=A trip=1 now=1440 checked=1440 acked=1440\n{forgotten_plug_alarms}"
    expect fields(ask("STATUS A"), "seq") == "5"
  })
}

test "an ACK neither hides an active alarm, nor covers one that comes back" {
  with_server(() => {
    tell_all(["LOAD B seq=1 kg=20000 fruit=0 ambient=30", "OPEN B seq=2", "ADVANCE 30"])
    expect ask("ALARMS") == "OK now=30 listed=0"
    for request in ["ADVANCE 31", "ACK B trip=1 upto=31", "CLOSE B seq=3"] {
      tell(request)
      expect body("ALARMS") == "container=B trip=1 active=door_open past=none"
    }

    tell("ADVANCE 32")
    expect ask("ALARMS") == "OK now=32 listed=0"
    tell_all(["OPEN B seq=4", "ADVANCE 70", "CLOSE B seq=5", "ADVANCE 71"])
    expect body("ACK B trip=1 upto=31") == "alarm=door_open active=no first=31 last=70 minutes=9"
    expect body("ALARMS") == "container=B trip=1 active=none past=door_open"
  })
}

test "ending a trip whose alarms have been seen takes it off the list at once" {
  with_server(() => {
    tell_all(["LOAD C seq=1 kg=20000 fruit=10", "ADVANCE 5", "ACK C trip=1 upto=5", "END C seq=2"])
    expect ask("ALARMS") == "OK now=5 listed=0"
  })
}

// Returns the named fields of each trip that a request lists.
fn listed(request: Str, names: Str) -> Text {
  body(request).lines().map(line => fields(line, names)).join(", ")
}

test "the list of trips that need attention comes in pages" {
  with_server(() => {
    for n in 1..=10 { tell("LOAD C{n} seq=1 kg=20000 fruit=10") }
    expect ask("ALARMS") == "OK now=0 listed=0"
    tell("ADVANCE 1")
    for request in ["ALARMS", "ALARMS after=C7 trip=1"] {
      expect number(ask(request), "listed") == 10
    }

    expect listed("ALARMS", "container") == "C1, C10, C2, C3, C4, C5, C6, C7"
    expect listed("ALARMS after=C7 trip=1", "container") == "C8, C9"
    expect ask("ALARMS after=Z trip=1") == "OK now=1 listed=10"
    expect ask("ALARMS after=C7") == "ERR syntax"
  })
}

test "trips that need attention are listed in ASCII order of ids, and then in order of trips" {
  with_server(() => {
    for id in ["a", "B-", "9", "-"] { tell("LOAD {id} seq=1 kg=20000 fruit=10") }
    for trip in 1..=10 {
      tell("LOAD B seq={trip * 2 - 1} kg=20000 fruit=10")
      tell_all(["ADVANCE {trip}", "END B seq={trip * 2}"])
    }

    expect listed("ALARMS", "container trip") == "- 1, 9 1, B 1, B 2, B 3, B 4, B 5, B 6"
    expect listed("ALARMS after=B trip=8", "container trip") == "B 9, B 10, B- 1, a 1"
    expect listed("ALARMS after=B- trip=0", "container trip") == "B- 1, a 1"
  })
}

test "whatever fails while clients advance, end and acknowledge at once, no alarm is lost" {
  with_server(() => {
    tell_all(["LOAD C seq=1 kg=20000 fruit=10", "ADVANCE 5"])
    requests = ["ADVANCE 25", "END C seq=2", "ACK C trip=1 upto=5"]
    _ = simulate(() => tasks.map_index(3, i => ask(requests[i], "client-{i}")))

    // Each is sent again. The trip has then ended, perhaps after minutes that nobody has seen.
    for request in requests { expect ask(request, "later").starts_with("OK ") }
    last = number(ask("STATUS C", "later").lines().last() else "", "end")
    expect fields(ask("RECORD C trip=1", "later"), "checked acked active first last minutes")
      == "{last} 5 no 1 {last} {last}"
    unseen = "listed=1\ncontainer=C trip=1 active=none past=too_warm"
    expect ask("ALARMS", "later") == "OK now=25 {if last > 5 { unseen } else { "listed=0" }}"
  })
}

// ## Gassing

test "a load is gassed at once and only once, and goes on from its new air" {
  with_server(() => {
    for id in ["A", "B"] { tell("LOAD {id} seq=1 kg=20000 fruit=0") }
    gassing = "GAS A seq=2 o2=8 co2=10"
    expect fields(ask(gassing), "seq now target_o2 target_co2 fruit o2 co2 safe_unplugged hazard")
      == "2 0 5.00 12.00 0.00 8.00 10.00 5026 low_o2"
    tell("ADVANCE 600")
    expect fields(ask("STATUS A"), "o2 co2") == "7.19 10.88"
    expect fields(ask("STATUS B"), "o2 co2") == "19.25 1.68"

    kill()
    start([])
    expect fields(ask(gassing), "o2 co2") == "7.19 10.88"
    expect ask("GAS A seq=2 o2=5 co2=12") == "ERR out_of_order"
    expect fields(ask("GAS A seq=3 o2=5 co2=12"), "o2 co2 safe_unplugged") == "5.00 12.00 3591"
    expect ask(gassing) == "ERR out_of_order"
    tell("ADVANCE 1440")
    expect fields(ask("STATUS A"), "entries o2 co2") == "96 5.82 11.38"
  })
}

test "gassing shows in the log only by the next entry's readings" {
  with_server(() => {
    tell_all(["LOAD C seq=1 kg=20000 fruit=0", "ADVANCE 22"])
    expect fields(ask("GAS C seq=2 o2=6 co2=9"), "entries") == "1"
    tell("ADVANCE 30")
    expect body("LOG C trip=1 after=0") == """
      entry=1 end=15 minutes=15 fruit=0.00 o2=20.86 co2=0.08 min_supply=-0.86 unplugged=0 vented=0 scrubbed=0 open=0
      entry=2 end=30 minutes=15 fruit=0.00 o2=5.99 co2=9.01 min_supply=-0.85 unplugged=0 vented=0 scrubbed=0 open=0
      """
  })
}

test "gassing needs no power, and alarms see the new air at their next check" {
  with_server(() => {
    tell("LOAD G seq=1 kg=28000 fruit=20 target=20 warm_limit=30 ambient=20")
    tell_all(["UNPLUG G seq=2", "ADVANCE 100"])
    expect fields(ask("STATUS G"), "safe_unplugged") == "695"
    expect fields(ask("GAS G seq=3 o2=3 co2=15"), "fruit o2 co2 power safe_unplugged hazard")
      == "20.23 3.00 15.00 off 87 low_o2"
    expect ask("ALARMS") == "OK now=100 listed=0"
    tell("ADVANCE 101")
    expect body("ALARMS") == "container=G trip=1 active=needs_power past=none"

    tell("ADVANCE 400")
    expect fields(ask("GAS G seq=4 o2=18 co2=0"), "safe_unplugged") == "710"
    expect body("ALARMS") == "container=G trip=1 active=low_o2,needs_power past=none"
    tell("ADVANCE 401")
    expect body("ALARMS") == "container=G trip=1 active=none past=low_o2,needs_power"
    expect ask("RECORD G trip=1") == """
      OK container=G trip=1 now=401 checked=401 acked=0
      alarm=low_o2 active=no first=188 last=400 minutes=213 worst=0.58
      alarm=needs_power active=no first=101 last=400 minutes=300
      """
  })
}

test "a GAS is refused if its mix is bad, or its container is empty" {
  with_server(() => {
    tell("LOAD E seq=1 kg=20000 fruit=0")
    for mix in [
      "o2=2.99 co2=12", "o2=20.01 co2=0", "o2=5 co2=15.01", "o2=5 co2=-0.01", "o2=9.01 co2=12",
    ] {
      expect ask("GAS E seq=2 {mix}") == "ERR range"
    }

    for mix in ["o2=5", "o2=5 co2=12 target=1"] { expect ask("GAS E seq=2 {mix}") == "ERR syntax" }
    expect fields(ask("GAS E seq=2 o2=6 co2=15"), "vent scrubber") == "on on"
    tell("END E seq=3")
    expect ask("GAS E seq=4 o2=5 co2=12") == "ERR empty"
    expect ask("GAS N seq=1 o2=5 co2=12") == "ERR empty"
  })
}

test "nobody is gassed behind an open door, and the refused command's number is still free" {
  with_server(() => {
    tell_all(["LOAD C1 seq=1 kg=20000 fruit=0", "OPEN C1 seq=2"])
    before = ask("STATUS C1")
    expect ask("GAS C1 seq=3 o2=5 co2=12") == "ERR door_open"
    expect ask("STATUS C1") == before
    expect fields(ask("GAS C1 seq=3 o2=20 co2=0"), "door o2 co2") == "open 20.00 0.00"
    tell("CLOSE C1 seq=4")
    expect fields(ask("GAS C1 seq=5 o2=5 co2=12"), "door o2 co2") == "locked 5.00 12.00"

    // A repeat is confirmed, and does nothing, whatever the air has become.
    expect fields(ask("OPEN C1 seq=6"), "door") == "airing"
    expect fields(ask("GAS C1 seq=7 o2=19.5 co2=0.5"), "door") == "open"
    tell("ADVANCE 40")
    opened = ask("STATUS C1")
    expect fields(opened, "door o2") == "open 20.90"
    expect ask("GAS C1 seq=7 o2=19.5 co2=0.5") == opened
  })
}

test "a load that's airing isn't gassed until the request to open is withdrawn" {
  with_server(() => {
    tell_all(["LOAD A seq=1 kg=20000 fruit=0", "GAS A seq=2 o2=8 co2=10", "OPEN A seq=3"])
    expect ask("GAS A seq=4 o2=5 co2=12") == "ERR door_open"
    expect fields(ask("STATUS A"), "seq o2 co2 door") == "3 8.00 10.00 airing"
    tell_all(["CLOSE A seq=4", "GAS A seq=5 o2=5 co2=12", "ADVANCE 30"])
    expect fields(ask("STATUS A"), "o2 co2 door") == "5.81 11.38 locked"

    expect fields(ask("OPEN A seq=6"), "door") == "airing"
    expect ask("GAS A seq=7 o2=19.49 co2=0") == "ERR door_open"
    expect fields(ask("GAS A seq=7 o2=19.5 co2=0.5"), "door") == "open"
  })
}

test "a mix that's fit to breathe opens a door only if that was asked for" {
  with_server(() => {
    tell("LOAD C1 seq=1 kg=20000 fruit=0")
    expect fields(ask("GAS C1 seq=2 o2=20 co2=0"), "door") == "locked"
    tell_all(["GAS C1 seq=3 o2=5 co2=12", "UNPLUG C1 seq=4", "OPEN C1 seq=5"])
    expect fields(ask("GAS C1 seq=6 o2=20 co2=0"), "door power") == "open off"
  })
}

test "a GAS that races with the door's opening is refused, and doesn't delay that" {
  with_server(() => {
    tell_all(["LOAD C1 seq=1 kg=20000 fruit=0", "GAS C1 seq=2 o2=20 co2=0.6", "OPEN C1 seq=3"])
    requests = ["ADVANCE 20", "GAS C1 seq=4 o2=3 co2=15"]
    replies = simulate(only: [], () => tasks.map_index(2, i => ask(requests[i], "client-{i}")))

    expect replies[1] == "ERR door_open"
    expect fields(ask("STATUS C1"), "seq door") == "3 open"
  })
}

test "whatever fails while copies of a GAS arrive, the load is gassed just once" {
  with_server(() => {
    for id in ["A", "twin"] { tell("LOAD {id} seq=1 kg=20000 fruit=9") }
    tell("GAS twin seq=2 o2=8 co2=10")
    gassing = "GAS A seq=2 o2=8 co2=10"
    replies = simulate(() => tasks.map_index(2, i => ask(gassing, "client-{i}")))

    found = fields(ask("STATUS A", "later"), "seq o2")
    is_confirmed = replies.any(reply => reply.starts_with("OK"))
    expect found == "2 8.00" or (found == "1 20.90" and not is_confirmed)
    for request in [gassing, "ADVANCE 30"] { expect ask(request, "later").starts_with("OK ") }
    expect ask(gassing, "later") == ask("STATUS twin", "later").replace("twin", "A")
  })
}
