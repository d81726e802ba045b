// Numbered commands, and what repeats, races and failures do to them.
import tasks
import server/scenarios { power_loss, set_disk_fault, start, wait }
import ../main { with_server }
import ./client { ask, fields, tell, tell_all, tell_on_slow_disk }

with scenarios

test "targets can be changed, but not to outside the load's limits" {
  with_server(() => {
    tell("LOAD C1 seq=1 kg=20000 fruit=0 freezing_limit=-2")
    expect ask("SET C1 seq=2 target=-2.01 target_co2=3") == "ERR unsafe_target"
    expect ask("SET C1 seq=2 target=5.01") == "ERR unsafe_target"
    reply = ask("SET C1 seq=2 target=-2 target_o2=8 ambient=31")
    expect fields(reply, "target target_o2 target_co2 ambient supply")
      == "-2.00 8.00 12.00 31.00 -2.00"
  })
}

test "an unplugged load warms up, and cools again once it's plugged in" {
  with_server(() => {
    tell("LOAD C1 seq=1 kg=20000 fruit=0")
    expect fields(ask("UNPLUG C1 seq=2"), "power supply vent scrubber") == "off off off off"
    tell("ADVANCE 600")
    expect fields(ask("PLUG C1 seq=3"), "power fruit supply") == "on 0.65 -1.50"
  })
}

test "a repeated command is confirmed again, and a late or early one is refused" {
  with_server(() => {
    expect ask("UNPLUG C1 seq=1") == "ERR empty"
    for _ in 0..2 { tell("LOAD C1 seq=1 kg=20000 fruit=0") }
    expect ask("PLUG C1 seq=3") == "ERR out_of_order"
    tell("UNPLUG C1 seq=2")
    tell("PLUG C1 seq=3")
    expect ask("UNPLUG C1 seq=2") == "ERR out_of_order"
    expect ask("UNPLUG C1 seq=3") == "ERR out_of_order"
    expect fields(ask("STATUS C1"), "seq power") == "3 on"
  })
}

test "a repeat has to give the same values, but may write them differently" {
  with_server(() => {
    tell_all(["LOAD A seq=1 kg=100 fruit=0", "SET A seq=2 target=1 ambient=30"])
    tell("SET A ambient=30.00 target=1.0 seq=2")
    expect ask("SET A seq=2 target=1") == "ERR out_of_order"
    expect fields(ask("SET A seq=3"), "seq target ambient") == "3 1.00 30.00"
  })
}

test "a LOAD is checked for its ranges, then its number, then its target, then its container" {
  with_server(() => {
    tell("LOAD A seq=1 kg=100 fruit=0")
    expect ask("LOAD A seq=3 kg=0 fruit=0 target=6") == "ERR range"
    expect ask("LOAD A seq=3 kg=100 fruit=0 target=6") == "ERR out_of_order"
    expect ask("LOAD A seq=2 kg=100 fruit=0 target=6") == "ERR unsafe_target"
    expect ask("LOAD A seq=2 kg=100 fruit=0") == "ERR loaded"
  })
}

test "when clients send different commands with the same number, only one succeeds" {
  with_server(() => {
    tell("LOAD C1 seq=1 kg=20000 fruit=0")
    replies = simulate(
      only: [],
      () => tasks.map_index(3, i => ask("SET C1 seq=2 target={i}", "client-{i}")),
    )
    expect replies.count(reply => reply == "ERR out_of_order") == 2
    expect replies.has(ask("STATUS C1"))
  })
}

test "whatever fails, a confirmed command is kept, and any other can be sent again" {
  with_server(() => {
    tell("LOAD C1 seq=1 kg=20000 fruit=0")
    reply = simulate(() => ask("UNPLUG C1 seq=2"))

    found = fields(ask("STATUS C1", "later"), "seq power")
    expect found == "2 off" or (found == "1 on" and not reply.starts_with("OK"))
    expect fields(ask("UNPLUG C1 seq=2", "later"), "seq power") == "2 off"
  })
}

test "neither a repeat nor a poll confirms a command that isn't on disk yet" {
  with_server(() => {
    tell("LOAD C1 seq=1 kg=20000 fruit=0")
    tell_on_slow_disk("UNPLUG C1 seq=2", meanwhile: () => {
      expect fields(ask("STATUS C1"), "seq power") == "1 on"
    })

    power_loss()
    start([])
    expect fields(ask("STATUS C1", "later"), "seq power") == "2 off"
  })
}

test "a command that can't be saved isn't confirmed, and can be sent again" {
  with_server(() => {
    tell("LOAD C1 seq=1 kg=20000 fruit=0")
    set_disk_fault(:full)
    expect ask("OPEN C1 seq=2") == "ERR down"
    expect fields(ask("STATUS C1"), "seq door") == "1 locked"
    set_disk_fault(:ok)
    wait(10s)
    expect fields(ask("OPEN C1 seq=2"), "seq door") == "2 open"
  })
}

test "a copy of a refused command is carried out if it arrives when its number is next" {
  with_server(() => {
    tell("LOAD C1 seq=1 kg=20000 fruit=0")
    expect ask("OPEN C1 seq=3") == "ERR out_of_order"
    tell("UNPLUG C1 seq=2")
    expect fields(ask("OPEN C1 seq=3"), "seq door") == "3 open"
  })
}
