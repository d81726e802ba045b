#!/usr/bin/env python3
"""Runs the built server on yards that earlier versions saved.

Each archive leaves out the two files that only reserve room on the disk.
"""
import os
import pathlib
import shutil
import zipfile

from yard_server import ask, server_until_killed


def unpack(name):
    if os.path.exists("data"):
        shutil.rmtree("data")
    with zipfile.ZipFile(pathlib.Path(__file__).parent / "data" / name) as archive:
        archive.extractall("data")


def expect_reply(request, expected):
    reply = ask(request)
    assert reply == f"OK {expected}", f"{request}: {reply}"


def upgrade_yard_without_limits():
    """The program at commit ea1bf3f, whose trips didn't keep their limits, was killed after these:

        LOAD C seq=1 kg=20000 fruit=0 freezing_limit=-2.25 warm_limit=4
        ADVANCE 20
        END C seq=2
        LOAD C seq=3 kg=100 fruit=0
    """
    first_trip = """\
container=C trip=1 entries=2 freezing_limit=unknown warm_limit=unknown
entry=1 end=15 minutes=15 fruit=0.00 o2=20.86 co2=0.08 min_supply=-0.86 unplugged=0 vented=0 scrubbed=0 open=0
entry=2 end=20 minutes=5 fruit=0.00 o2=20.84 co2=0.10 min_supply=-0.85 unplugged=0 vented=0 scrubbed=0 open=0"""
    second_trip = "container=C trip=2 entries=0 freezing_limit=-1.50 warm_limit=5.00"

    def check_logs():
        expect_reply("LOG C trip=1 after=0", first_trip)
        expect_reply("LOG C trip=2 after=0", second_trip)

    unpack("yard_without_limits.zip")
    with server_until_killed():
        check_logs()
        expect_reply("END C seq=4", "container=C trip=2 entries=0 seq=4 now=20\nended=yes")
        check_logs()

    with server_until_killed():
        check_logs()


def upgrade_yard_without_alarms():
    """The program at commit 4c05277, which had no alarms, was killed after these:

        LOAD A seq=1 kg=20000 fruit=4 ambient=28
        UNPLUG A seq=2
        LOAD H seq=1 kg=20000 fruit=10
        ADVANCE 660
        END H seq=2
    """
    unplugged_record = """\
container=A trip=1 now=1000 checked=340 acked=0
alarm=too_warm active=yes first=732 last=1000 minutes=269 worst=5.37
alarm=needs_power active=yes first=661 last=1000 minutes=340"""

    unpack("yard_without_alarms.zip")
    with server_until_killed():
        expect_reply("ALARMS", "now=660 listed=0")
        expect_reply("ADVANCE 1000", "now=1000")
        expect_reply("RECORD H trip=1", "container=H trip=1 now=1000 checked=0 acked=0")
        expect_reply("RECORD A trip=1", unplugged_record)
        expect_reply("ACK H trip=1 upto=700", "container=H trip=1 now=1000 checked=0 acked=700")

    with server_until_killed():
        expect_reply("RECORD H trip=1", "container=H trip=1 now=1000 checked=0 acked=700")
        line = "container=A trip=1 active=too_warm,needs_power past=none"
        expect_reply("ALARMS", f"now=1000 listed=1\n{line}")


def upgrade_yard_without_gas():
    """The program at commit 12cd1a9, which had no GAS, was killed after these:

        LOAD G seq=1 kg=28000 fruit=20 target=20 warm_limit=30 ambient=20
        UNPLUG G seq=2
        LOAD E seq=1 kg=100 fruit=0
        END E seq=2
        ADVANCE 100
    """
    unpack("yard_without_gas.zip")
    with server_until_killed():
        expect_reply("END E seq=2", "container=E trip=1 entries=0 seq=2 now=100\nended=yes")
        assert "safe_unplugged=695 " in ask("UNPLUG G seq=2")
        assert "safe_unplugged=87 " in ask("GAS G seq=3 o2=3 co2=15")

    # The forecast that the earlier version saved no longer counts.
    with server_until_killed():
        expect_reply("ADVANCE 101", "now=101")
        expect_reply("ALARMS", "now=101 listed=1\ncontainer=G trip=1 active=needs_power past=none")


def upgrade_yard_gassed_while_airing():
    """The program at commit 071b250, which gassed a load that was airing, was killed after these:

        LOAD A seq=1 kg=20000 fruit=0
        GAS A seq=2 o2=8 co2=10
        OPEN A seq=3
        GAS A seq=4 o2=5 co2=12
        ADVANCE 30
    """
    unpack("yard_gassed_while_airing.zip")

    # A GAS that would now be refused is still confirmed as a repeat, and does nothing.
    with server_until_killed():
        repeat = ask("GAS A seq=4 o2=5 co2=12")
        assert {"OK", "seq=4", "o2=17.78", "co2=2.40", "door=airing"} <= set(repeat.split()), repeat
        assert ask("GAS A seq=5 o2=5 co2=12") == "ERR door_open"
        expect_reply("ADVANCE 90", "now=90")
        opened = ask("STATUS A")
        assert "door=open " in opened and ask("GAS A seq=4 o2=5 co2=12") == opened, opened


os.umask(0o077)
upgrade_yard_without_limits()
upgrade_yard_without_alarms()
upgrade_yard_without_gas()
upgrade_yard_gassed_while_airing()
