// A trip's alarms, from its record to the list of those that need attention.
import tasks
import server/scenarios { kill, power_loss, start }
import ../main { with_server }
import ./client { advance_to_day, ask, body, fields, number, tell, tell_all, tell_on_slow_disk }

with scenarios

const forgotten_plug_alarms = """
  alarm=too_warm active=no first=732 last=1055 minutes=324 worst=5.37
  alarm=needs_power active=no first=605 last=1000 minutes=396
  """

test "a forgotten plug is on the record after the load has been cooled again" {
  with_server(() => {
    expect ask("RECORD A trip=1") == "ERR missing"
    tell("LOAD A seq=1 kg=20000 fruit=4 ambient=28")
    expect fields(ask("UNPLUG A seq=2"), "safe_unplugged") == "724"
    tell_all(["ADVANCE 1000", "PLUG A seq=3", "ADVANCE 1440"])
    record = "OK container=A trip=1 now=1440 checked=1440 acked=0\n{forgotten_plug_alarms}"
    expect ask("RECORD A trip=1") == record

    tell_all(["END A seq=4", "LOAD A seq=5 kg=20000 fruit=0"])
    kill()
    start([])
    expect ask("RECORD A trip=1") == record
    expect ask("RECORD A trip=2") == "OK container=A trip=2 now=1440 checked=0 acked=0"
    for trip in [0, 3] { expect ask("RECORD A trip={trip}") == "ERR missing" }
  })
}

test "only an unplugged load needs power, and a restart doesn't delay that" {
  with_server(() => {
    tell("LOAD A seq=1 kg=20000 fruit=4 ambient=28")
    tell("LOAD B seq=1 kg=20000 fruit=5 target=5")
    tell_all(["UNPLUG A seq=2", "ADVANCE 604"])
    kill()
    start([])
    tell("ADVANCE 606")
    expect body("RECORD A trip=1") == "alarm=needs_power active=yes first=605 last=606 minutes=2"
    expect number(ask("STATUS B"), "safe_unplugged") < 120 and body("RECORD B trip=1") == ""
  })
}

test "a command that changes how long an unplugged load has tells at the next check" {
  with_server(() => {
    tell_all(["LOAD A seq=1 kg=20000 fruit=4.9 ambient=-10", "UNPLUG A seq=2", "ADVANCE 2"])
    tell_all(["SET A seq=3 ambient=50", "ADVANCE 4", "SET A seq=4 ambient=-10", "ADVANCE 6"])
    expect body("RECORD A trip=1") == "alarm=needs_power active=no first=3 last=4 minutes=2"

    tell_all(["LOAD B seq=1 kg=20000 fruit=4 ambient=28", "UNPLUG B seq=2", "ADVANCE 8"])
    tell_all(["OPEN B seq=3", "ADVANCE 11", "CLOSE B seq=4", "ADVANCE 13"])
    expect body("RECORD B trip=1") == "alarm=needs_power active=no first=9 last=11 minutes=3"
  })
}

test "a door that never gets aired raises an alarm after three hours" {
  with_server(() => {
    tell("LOAD W seq=1 kg=28000 fruit=22 target=22 warm_limit=25 ambient=30")
    tell_all(["ADVANCE 600", "OPEN W seq=2", "ADVANCE 780"])
    expect ask("ALARMS") == "OK now=780 listed=0"
    expect body("RECORD W trip=1") == ""
    tell("ADVANCE 1440")
    expect body("RECORD W trip=1")
      == "alarm=door_waiting active=yes first=781 last=1440 minutes=660"
  })
}

test "a load that's held at its limit has an alarm only until it gets there" {
  with_server(() => {
    tell("LOAD D seq=1 kg=20000 fruit=6 target=5 ambient=30")
    tell("LOAD E seq=1 kg=20000 fruit=4 ambient=28")
    tell("LOAD F seq=1 kg=20000 fruit=-2 ambient=-10")
    advance_to_day(14)
    expect fields(ask("ALARMS"), "now listed") == "20160 2"
    expect fields(ask("STATUS D"), "fruit hazard") == "5.00 too_warm"
    expect body("RECORD D trip=1")
      == "alarm=too_warm active=no first=1 last=723 minutes=723 worst=5.99"
    expect body("RECORD E trip=1") == ""
    expect body("RECORD F trip=1")
      == "alarm=too_cold active=no first=1 last=123 minutes=123 worst=-2.00"
  })
}

test "a load that suffocated keeps its record once its trip has ended" {
  with_server(() => {
    tell("LOAD G seq=1 kg=28000 fruit=20 target=20 warm_limit=30 ambient=20")
    tell_all(["UNPLUG G seq=2", "ADVANCE 1440", "END G seq=3", "ADVANCE 1500"])
    expect body("ALARMS") == "container=G trip=1 active=none past=low_o2,high_co2,needs_power"
    expect ask("RECORD G trip=1") == """
      OK container=G trip=1 now=1500 checked=1440 acked=0
      alarm=low_o2 active=no first=872 last=1440 minutes=569 worst=0.12
      alarm=high_co2 active=no first=796 last=1440 minutes=645 worst=20.82
      alarm=needs_power active=no first=676 last=1440 minutes=765
      """
  })
}

test "a door's time goes on through a power failure, and through being shut between two checks" {
  with_server(() => {
    tell_all(["LOAD B seq=1 kg=20000 fruit=0", "OPEN B seq=2", "ADVANCE 20"])
    tell_all(["CLOSE B seq=3", "OPEN B seq=4"])
    power_loss()
    start([])
    tell("ADVANCE 32")
    expect body("RECORD B trip=1") == "alarm=door_open active=yes first=31 last=32 minutes=2"

    // The next trip starts afresh.
    tell_all(["END B seq=5", "LOAD B seq=6 kg=20000 fruit=0", "OPEN B seq=7", "ADVANCE 63"])
    expect body("RECORD B trip=2") == "alarm=door_open active=yes first=63 last=63 minutes=1"
  })
}

// ## Acknowledging

test "an ACK only ever raises what's been seen, and uses up no number" {
  with_server(() => {
    tell_all(["LOAD C1 seq=1 kg=20000 fruit=10", "ADVANCE 20"])
    if each(false, true) { tell_all(["END C1 seq=2", "LOAD C1 seq=3 kg=1 fruit=0"]) }
    (status, alarms) = (ask("STATUS C1"), body("RECORD C1 trip=1"))

    expect ask("ACK C1 trip=1 upto=21") == "ERR range"
    for trip in [0, 3] { expect ask("ACK C1 trip={trip} upto=21") == "ERR missing" }
    for (upto, acked) in [(5, 5), (20, 20), (20, 20), (5, 20)] {
      expect ask("ACK C1 trip=1 upto={upto}")
        == "OK container=C1 trip=1 now=20 checked=20 acked={acked}\n{alarms}"
    }

    expect ask("STATUS C1") == status
  })
}

test "a copy of a refused ADVANCE or ACK is carried out once its minute is in range" {
  with_server(() => {
    tell_all(["LOAD A seq=1 kg=20000 fruit=4 ambient=28", "UNPLUG A seq=2"])
    expect ask("ADVANCE 1500") == "ERR range"
    tell("ADVANCE 150")
    expect ask("ACK A trip=1 upto=1500") == "ERR range"

    expect ask("ADVANCE 1500") == "OK now=1500"
    tell("END A seq=3")
    expect body("ALARMS") == "container=A trip=1 active=none past=too_warm,needs_power"
    tell("ACK A trip=1 upto=1500")
    expect ask("ALARMS") == "OK now=1500 listed=0"
  })
}

test "whatever fails, a confirmed ACK is kept" {
  has_ended = each(false, true)
  with_server(() => {
    tell_all(["LOAD C1 seq=1 kg=20000 fruit=10", "ADVANCE 5"])
    if has_ended { tell("END C1 seq=2") }
    reply = simulate(() => ask("ACK C1 trip=1 upto=4"))

    acked = number(ask("RECORD C1 trip=1", "later"), "acked")
    expect acked == 4 or (acked == 0 and not reply.starts_with("OK"))
  })
}

test "neither a repeat nor a poll confirms an ACK that isn't on disk yet" {
  with_server(() => {
    tell_all(["LOAD C1 seq=1 kg=20000 fruit=10", "ADVANCE 5"])
    tell_on_slow_disk("ACK C1 trip=1 upto=4", meanwhile: () => {
      expect number(ask("RECORD C1 trip=1"), "acked") == 0
    })

    power_loss()
    start([])
    expect number(ask("RECORD C1 trip=1", "later"), "acked") == 4
  })
}

// ## The list of trips that need attention

test "a forgotten plug stays listed, through its trip's end and crashes, until it has been seen" {
  with_server(() => {
    tell_all(["LOAD A seq=1 kg=20000 fruit=4 ambient=28", "UNPLUG A seq=2", "ADVANCE 604"])
    expect ask("ALARMS") == "OK now=604 listed=0"
    tell("ADVANCE 605")
    expect body("ALARMS") == "container=A trip=1 active=needs_power past=none"
    tell_all(["ADVANCE 1000", "PLUG A seq=3"])
    expect body("ALARMS") == "container=A trip=1 active=too_warm,needs_power past=none"
    tell("ADVANCE 1001")
    expect ask("ALARMS")
      == "OK now=1001 listed=1\ncontainer=A trip=1 active=too_warm past=needs_power"

    tell_all(["ADVANCE 1440", "END A seq=4", "LOAD A seq=5 kg=20000 fruit=0"])
    kill()
    start([])
    expect body("ALARMS") == "container=A trip=1 active=none past=too_warm,needs_power"
    tell("ACK A trip=1 upto=1000")
    expect body("ALARMS") == "container=A trip=1 active=none past=too_warm"
    expect ask("ACK A trip=1 upto=1441") == "ERR range"
    expect ask("ACK A trip=3 upto=0") == "ERR missing"

    tell("ACK A trip=1 upto=1440")
    kill()
    start([])
    expect ask("ALARMS") == "OK now=1440 listed=0"
    expect ask("ACK A trip=1 upto=1000")
      == "OK container=A trip=1 now=1440 checked=1440 acked=1440\n{forgotten_plug_alarms}"
    expect fields(ask("STATUS A"), "seq") == "5"
  })
}

test "an ACK neither hides an active alarm, nor covers one that comes back" {
  with_server(() => {
    tell_all(["LOAD B seq=1 kg=20000 fruit=0 ambient=30", "OPEN B seq=2", "ADVANCE 30"])
    expect ask("ALARMS") == "OK now=30 listed=0"
    for request in ["ADVANCE 31", "ACK B trip=1 upto=31", "CLOSE B seq=3"] {
      tell(request)
      expect body("ALARMS") == "container=B trip=1 active=door_open past=none"
    }

    tell("ADVANCE 32")
    expect ask("ALARMS") == "OK now=32 listed=0"
    tell_all(["OPEN B seq=4", "ADVANCE 70", "CLOSE B seq=5", "ADVANCE 71"])
    expect body("ACK B trip=1 upto=31") == "alarm=door_open active=no first=31 last=70 minutes=9"
    expect body("ALARMS") == "container=B trip=1 active=none past=door_open"
  })
}

test "ending a trip whose alarms have been seen takes it off the list at once" {
  with_server(() => {
    tell_all(["LOAD C seq=1 kg=20000 fruit=10", "ADVANCE 5", "ACK C trip=1 upto=5", "END C seq=2"])
    expect ask("ALARMS") == "OK now=5 listed=0"
  })
}

// Returns the named fields of each trip that a request lists.
fn listed(request: Str, names: Str) -> Text {
  body(request).lines().map(line => fields(line, names)).join(", ")
}

test "the list of trips that need attention comes in pages" {
  with_server(() => {
    for n in 1..=10 { tell("LOAD C{n} seq=1 kg=20000 fruit=10") }
    expect ask("ALARMS") == "OK now=0 listed=0"
    tell("ADVANCE 1")
    for request in ["ALARMS", "ALARMS after=C7 trip=1"] {
      expect number(ask(request), "listed") == 10
    }

    expect listed("ALARMS", "container") == "C1, C10, C2, C3, C4, C5, C6, C7"
    expect listed("ALARMS after=C7 trip=1", "container") == "C8, C9"
    expect ask("ALARMS after=Z trip=1") == "OK now=1 listed=10"
    expect ask("ALARMS after=C7") == "ERR syntax"
  })
}

test "trips that need attention are listed in ASCII order of ids, and then in order of trips" {
  with_server(() => {
    for id in ["a", "B-", "9", "-"] { tell("LOAD {id} seq=1 kg=20000 fruit=10") }
    for trip in 1..=10 {
      tell("LOAD B seq={trip * 2 - 1} kg=20000 fruit=10")
      tell_all(["ADVANCE {trip}", "END B seq={trip * 2}"])
    }

    expect listed("ALARMS", "container trip") == "- 1, 9 1, B 1, B 2, B 3, B 4, B 5, B 6"
    expect listed("ALARMS after=B trip=8", "container trip") == "B 9, B 10, B- 1, a 1"
    expect listed("ALARMS after=B- trip=0", "container trip") == "B- 1, a 1"
  })
}

test "whatever fails while clients advance, end and acknowledge at once, no alarm is lost" {
  with_server(() => {
    tell_all(["LOAD C seq=1 kg=20000 fruit=10", "ADVANCE 5"])
    requests = ["ADVANCE 25", "END C seq=2", "ACK C trip=1 upto=5"]
    _ = simulate(() => tasks.map_index(3, i => ask(requests[i], "client-{i}")))

    // Each is sent again. The trip has then ended, perhaps after minutes that nobody has seen.
    for request in requests { expect ask(request, "later").starts_with("OK ") }
    last = number(ask("STATUS C", "later").lines().last() else "", "end")
    expect fields(ask("RECORD C trip=1", "later"), "checked acked active first last minutes")
      == "{last} 5 no 1 {last} {last}"
    unseen = "listed=1\ncontainer=C trip=1 active=none past=too_warm"
    expect ask("ALARMS", "later") == "OK now=25 {if last > 5 { unseen } else { "listed=0" }}"
  })
}
