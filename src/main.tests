// These tests run the real main on a simulated network, disk and clock. So do those in scenes/,
// which has a file for each subject.
import tasks
import server/scenarios { checkpoint, power_loss, send_sigterm, set_disk_fault, start, wait }
import ./scenes/client { ask, exchange, fields, tell }

with scenarios

pub fn with_server(speed: Speed = 0, scenario: fn()) {
  scenarios.run(main, settings: ["--port", "8090", "--speed", "{speed}"], scenario)
}

test "a reply repeats its request's tag" {
  with_server(() => {
    expect exchange("yard", "#a1 TIME\n") == "OK #a1 now=0\n"
    expect exchange("yard", "#a2 DANCE") == "ERR #a2 unknown\n"
  })
}

test "a verb that lacks its words is a syntax error, and any other first word is unknown" {
  with_server(() => {
    for verb in "ADVANCE STATUS LOG LOAD SET UNPLUG PLUG OPEN CLOSE GAS END RECORD ACK".words() {
      expect ask(verb) == "ERR syntax"
    }

    expect ask("TIME 5") == "ERR syntax"
    expect ask("time") == "ERR unknown"
    expect exchange("yard", "#t") == "ERR #t unknown\n"
  })
}

test "a datagram that isn't a request gets no reply" {
  with_server(() => {
    expect exchange("yard", "ERR #a unknown\n") == ""
    expect exchange("yard", ['#', 0xff]) == ""
    expect exchange("yard", "#a DANCE".pad_end(1_401)) == ""
    expect exchange("yard", "#a DANCE".pad_end(1_400)) == "ERR #a unknown\n"
  })
}

test "a shutdown is prompt and clean" {
  with_server(speed: each(0, 60), () => {
    since = checkpoint()
    send_sigterm()
    expect since.exit_codes() == [0] and checkpoint().at - since.at < 1000
  })
}

test "a loaded container survives a power failure" {
  with_server(() => {
    tell("LOAD C1 seq=1 kg=20000 fruit=9")
    tell("ADVANCE 100")
    before = ask("STATUS C1")
    power_loss()
    start([])
    expect ask("STATUS C1") == before
    expect ask("LOAD C1 seq=2 kg=100 fruit=0") == "ERR loaded"
  })
}

// ## Loading and time

// By hand: 1,050 W through the walls and 690 W of breathing add a degree in about 720 minutes.
test "a container reports its load, targets, readings and what it's doing" {
  with_server(() => {
    expect ask("STATUS C1") == "ERR missing"
    expect ask("LOAD C1 seq=1 kg=20000 fruit=4 ambient=28 target=-0.5") == """
      OK container=C1 trip=1 entries=0 seq=1 now=0
      kg=20000 freezing_limit=-1.50 warm_limit=5.00
      target=-0.50 target_o2=5.00 target_co2=12.00
      fruit=4.00 o2=20.90 co2=0.04 ambient=28.00
      door=locked power=on supply=-1.50 vent=off scrubber=off
      safe_unplugged=724 hazard=too_warm
      """
  })
}

// By hand: 10 kW of cooling, less about 2.3 kW of breathing, takes 3.7 degrees off in ten hours.
test "as time passes the fruit cools, and the warmer load uses more oxygen" {
  with_server(() => {
    tell("LOAD cold seq=1 kg=20000 fruit=1")
    tell("LOAD warm seq=1 kg=20000 fruit=20")
    expect ask("ADVANCE 600") == "OK now=600"
    expect fields(ask("STATUS cold"), "fruit o2 co2") == "0.12 19.16 1.78"
    expect fields(ask("STATUS warm"), "fruit o2 co2") == "16.34 12.85 8.09"
  })
}

// By hand: in stale air the fruit gives off about 4.5 kW, so 10 kW takes four degrees off in a day.
test "a hot load is cooled in a yard that's a little colder, though it asks for fresh air" {
  with_server(() => {
    tell("LOAD C1 seq=1 kg=28000 fruit=33 ambient=30 target_o2=20")
    tell("ADVANCE 1440")
    expect fields(ask("STATUS C1"), "fruit").to_float() is some(fruit) and 28 < fruit < 30
  })
}

test "time never goes back, or more than a day ahead" {
  with_server(() => {
    expect ask("ADVANCE 1441") == "ERR range"
    expect ask("ADVANCE 1440") == "OK now=1440"
    expect ask("ADVANCE 7") == "OK now=1440"
  })
}

test "clients that advance the time at once don't overshoot" {
  with_server(() => {
    replies = simulate(only: [], () => tasks.map_index(3, i => ask("ADVANCE 40", "client-{i}")))
    expect replies.all(reply => reply == "OK now=40")
  })
}

test "time passes by itself at the chosen speed, but not while the server is down" {
  with_server(speed: 6, () => {
    wait(35s)
    expect ask("TIME") == "OK now=3"
    send_sigterm()
    wait(1m)
    start([])
    wait(15s)
    expect ask("TIME") == "OK now=4"
  })
}

test "time stands still while the disk is full, and polls are still answered" {
  with_server(speed: 6, () => {
    tell("LOAD C1 seq=1 kg=20000 fruit=9")
    set_disk_fault(:full)
    wait(35s)
    expect ask("ADVANCE 5") == "ERR down"
    expect fields(ask("STATUS C1"), "now fruit") == "0 9.00"
    set_disk_fault(:ok)
    wait(20s)
    expect fields(ask("STATUS C1"), "now fruit") == "2 8.99"
  })
}
