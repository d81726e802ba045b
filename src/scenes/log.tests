// The trip log, and the limits that it shows.
import tasks
import server/scenarios { kill, start }
import ../main { with_server }
import ./client { ask, entries, fields, number, tell, tell_all }

with scenarios

test "the log has an entry for each interval since loading, plugged in or not" {
  with_server(() => {
    tell("ADVANCE 7")
    tell("LOAD C1 seq=1 kg=20000 fruit=9")
    tell_all(["ADVANCE 27", "UNPLUG C1 seq=2", "ADVANCE 55", "PLUG C1 seq=3", "ADVANCE 81"])
    expect entries(ask("LOG C1 trip=1 after=0"), "entry end minutes unplugged min_supply")
      == ["1 22 15 0 -1.50", "2 37 15 10 -1.50", "3 52 15 15 off", "4 67 15 3 -1.50"]
  })
}

test "each trip's log shows supply air at its own load's freezing limit, however hot the load" {
  with_server(() => {
    tell("LOAD C1 seq=1 kg=28000 fruit=50 ambient=50 freezing_limit=-3.99")
    tell_all(["ADVANCE 20", "END C1 seq=2"])
    tell("LOAD C1 seq=3 kg=28000 fruit=50 ambient=50 freezing_limit=-0.01")
    tell_all(["ADVANCE 40", "END C1 seq=4"])
    expect entries(ask("LOG C1 trip=1 after=0"), "min_supply") == ["-3.99", "-3.99"]
    expect entries(ask("LOG C1 trip=2 after=0"), "min_supply") == ["-0.01", "-0.01"]
  })
}

test "a container that's plugged in again within the minute logs no unplugged time" {
  with_server(() => {
    tell_all(["LOAD C1 seq=1 kg=20000 fruit=9", "UNPLUG C1 seq=2", "PLUG C1 seq=3"])
    tell("ADVANCE 15")
    expect entries(ask("STATUS C1"), "minutes unplugged") == ["15 0"]
  })
}

test "a door that's opened and shut within the minute logs no open time" {
  with_server(() => {
    tell("LOAD A seq=1 kg=20000 fruit=0")
    expect fields(ask("OPEN A seq=2"), "door") == "open"
    tell_all(["CLOSE A seq=3", "ADVANCE 15"])
    expect entries(ask("STATUS A"), "minutes open") == ["15 0"]
  })
}

test "a status ends with the last hour's entries, and the whole log comes in pages" {
  with_server(() => {
    tell_all(["LOAD C1 seq=1 kg=1 fruit=9", "LOAD C10 seq=1 kg=1 fruit=9", "ADVANCE 150"])
    expect entries(ask("STATUS C1"), "entry") == ["7", "8", "9", "10"]
    expect entries(ask("LOG C1 trip=1 after=0"), "entry").join(" ") == "1 2 3 4 5 6 7 8"
    expect entries(ask("LOG C1 trip=1 after=8"), "entry") == ["9", "10"]
    expect ask("LOG C1 trip=1 after=10")
      == "OK container=C1 trip=1 entries=10 freezing_limit=-1.50 warm_limit=5.00"
    expect ask("LOG C1 trip=2 after=0") == "ERR missing"
  })
}

test "whatever fails while time passes, no entry is lost or repeated" {
  with_server(() => {
    tell_all(["LOAD C1 seq=1 kg=20000 fruit=9", "ADVANCE 5", "UNPLUG C1 seq=2"])

    _ = simulate(() => ask("ADVANCE 35"))

    expect ask("ADVANCE 45", "later") == "OK now=45"
    expect entries(ask("LOG C1 trip=1 after=0", "later"), "entry end unplugged")
      == ["1 15 10", "2 30 15", "3 45 15"]
  })
}

test "a trip that's ended while time passes is logged up to that minute, and no further" {
  with_server(() => {
    tell_all(["LOAD C1 seq=1 kg=20000 fruit=9", "ADVANCE 5"])
    requests = ["ADVANCE 50", "END C1 seq=2", "END C1 seq=2"]
    replies = simulate(only: [], () => tasks.map_index(3, i => ask(requests[i], "client-{i}")))
    expect replies.all(reply => reply.starts_with("OK "))

    // A repeat is answered with the time that it is by then.
    ended_at = min(number(replies[1], "now"), number(replies[2], "now"))
    tell("ADVANCE 90")
    ends: List<Text> = [15, 30, 45].filter(end => end < ended_at).map(end => "{end}")
    expect entries(ask("LOG C1 trip=1 after=0"), "end") == ends + ["{ended_at}"]
  })
}

test "an ended trip keeps its log, down to its last few minutes" {
  with_server(() => {
    tell_all(["LOAD C1 seq=1 kg=20000 fruit=9", "ADVANCE 20"])
    for _ in 0..2 {
      expect fields(ask("END C1 seq=2"), "trip entries ended") == "1 2 yes"
    }

    expect ask("PLUG C1 seq=3") == "ERR empty"
    expect ask("LOAD C1 seq=1 kg=20000 fruit=9") == "ERR out_of_order"

    tell_all(["LOAD C1 seq=3 kg=500 fruit=2", "ADVANCE 35", "END C1 seq=4"])
    expect entries(ask("LOG C1 trip=1 after=0"), "entry end minutes") == ["1 15 15", "2 20 5"]
    expect entries(ask("LOG C1 trip=2 after=0"), "entry end minutes") == ["1 35 15"]
  })
}

test "each trip's log shows its own limits, while it runs and after it has ended" {
  first = "OK container=C trip=1 entries=2 freezing_limit=-2.25 warm_limit=4.00"
  second = "OK container=C trip=2 entries=0 freezing_limit=-1.50 warm_limit=5.00"
  with_server(() => {
    tell("LOAD C seq=1 kg=20000 fruit=0 freezing_limit=-2.25 warm_limit=4")
    tell_all(["ADVANCE 20", "END C seq=2", "LOAD C seq=3 kg=100 fruit=0"])
    kill()
    start([])
    expect ask("LOG C trip=1 after=0").lines()[0] == first
    expect ask("LOG C trip=1 after=2") == first
    expect ask("LOG C trip=2 after=0") == second
    expect ask("END C seq=4") == "OK container=C trip=2 entries=0 seq=4 now=20\nended=yes"
    expect ask("LOG C trip=1 after=2") == first
    expect ask("LOG C trip=2 after=0") == second
  })
}

test "whatever fails while a trip ends, an auditor who polls its log sees its limits" {
  with_server(() => {
    tell("LOAD C seq=1 kg=20000 fruit=0 freezing_limit=-2.25 warm_limit=4")
    requests = ["END C seq=2", "LOG C trip=1 after=0"]
    replies = simulate(() => tasks.map_index(2, i => ask(requests[i], "client-{i}")))

    expected = "OK container=C trip=1 entries=0 freezing_limit=-2.25 warm_limit=4.00"
    expect replies[1] == expected or not replies[1].starts_with("OK")
    expect ask("LOG C trip=1 after=0", "later") == expected
  })
}
