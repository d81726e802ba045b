#!/usr/bin/env python3
"""Checks how the built server exits when it can't start."""
import subprocess

from yard_server import PORT, ask, command, server_until_stopped


def exit_code(**options):
    return subprocess.run(command(**options), capture_output=True, timeout=120).returncode


assert exit_code(speed=3_601) == 2

# A second server can't share the first one's data folder, and doesn't disturb it.
with server_until_stopped():
    assert exit_code(port=PORT + 1) == 3
    assert ask("TIME") == "OK now=0"
