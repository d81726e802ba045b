#!/usr/bin/env python3
"""Runs the built server with a full yard for a simulated day, killing it partway through."""
from yard_server import ask, send, server_until_killed, server_until_stopped

CONTAINERS = [f"CHRU{number:028}" for number in range(2_000)]
DAY = 24 * 60


def ask_fields(request):
    """Returns the fields of each line of a reply, which has to be OK."""
    reply = ask(request)
    assert reply.startswith("OK "), f"{request}: {reply}"
    return [dict(word.split("=") for word in line.split()) for line in reply[3:].splitlines()]


def wait_for_minute(minute):
    while int(ask_fields("TIME")[0]["now"]) < minute:
        pass


def read_log(container):
    entries = []
    while page := ask_fields(f"LOG {container} trip=1 after={len(entries)}")[1:]:
        entries += page
    return entries


def fill_yard():
    for index, container in enumerate(CONTAINERS):
        ask_fields(f"LOAD {container} seq=1 kg=28000 fruit={index % 71 - 20} ambient=50")
        ask_fields(f"{'UNPLUG' if index % 2 else 'OPEN'} {container} seq=2")
    assert ask("LOAD extra seq=1 kg=1 fruit=0") == "ERR full"


def check_logs():
    for index, container in enumerate(CONTAINERS):
        entries = read_log(container)
        assert [int(entry["end"]) for entry in entries] == list(range(15, DAY + 1, 15)), container
        assert {entry["unplugged" if index % 2 else "open"] for entry in entries} == {"15"}


def read_listed():
    heading, *page = ask_fields("ALARMS")
    lines = []
    while page:
        lines += page
        page = ask_fields(f"ALARMS after={page[-1]['container']} trip={page[-1]['trip']}")[1:]
    assert len(lines) == int(heading["listed"])
    return lines


def check_alarms():
    """Every open door has had its alarm, and no check was lost or repeated in the crash."""
    troubled = []
    for index, container in enumerate(CONTAINERS):
        heading, *alarms = ask_fields(f"RECORD {container} trip=1")
        assert int(heading["checked"]) == DAY, container
        doors = [(it["first"], it["minutes"]) for it in alarms if it["alarm"] == "door_open"]
        assert doors == ([] if index % 2 else [("31", str(DAY - 30))]), container
        if alarms:
            troubled.append(container)
    assert [line["container"] for line in read_listed()] == troubled


def gas_loads():
    """Every load is gassed, but those whose doors are open only with air that's fit to breathe."""
    for index, container in enumerate(CONTAINERS):
        o2, co2 = ("6.00", "15.00") if index % 2 else ("20.00", "0.00")
        if index % 2 == 0:
            assert ask(f"GAS {container} seq=3 o2=6 co2=15") == "ERR door_open"
        readings = ask_fields(f"GAS {container} seq=3 o2={o2} co2={co2}")[3]
        assert (readings["o2"], readings["co2"]) == (o2, co2), container


def acknowledge_ended_trips():
    now = ask_fields("TIME")[0]["now"]
    lines = [line for line in read_listed() if line["container"] != "extra"]

    # A cold load that's unplugged outlasts the day, so not every trip has had an alarm.
    troubled = [each for each in CONTAINERS if ask_fields(f"RECORD {each} trip=1")[1:]]
    assert [line["container"] for line in lines] == troubled
    assert {line["active"] for line in lines} == {"none"}
    for container in CONTAINERS:
        ask_fields(f"ACK {container} trip=1 upto={now}")
    assert [line for line in read_listed() if line["container"] != "extra"] == []


def end_trips():
    for container in CONTAINERS:
        ask_fields(f"END {container} seq=4")
    for container in CONTAINERS:
        heading = ask_fields(f"LOG {container} trip=1 after=0")[0]
        assert (heading["freezing_limit"], heading["warm_limit"]) == ("-1.50", "5.00"), container


with server_until_killed():
    fill_yard()
    send(f"ADVANCE {DAY}")
    wait_for_minute(DAY // 2)

with server_until_stopped():
    assert ask(f"ADVANCE {DAY}") == f"OK now={DAY}"
    check_logs()
    check_alarms()
    gas_loads()

with server_until_stopped(speed=3_600):
    wait_for_minute(DAY + 30)
    ask_fields(f"END {CONTAINERS[0]} seq=4")
    ask_fields("LOAD extra seq=1 kg=1 fruit=0")

with server_until_killed():
    end_trips()
    acknowledge_ended_trips()
