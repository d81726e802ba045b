"""Starts the built server and talks to it, for the scripts in this folder."""
import contextlib
import itertools
import os
import socket
import subprocess

PORT = int(os.environ["PORT"])
UNAWAITED = "#unawaited"

tags = itertools.count()
client = socket.socket(type=socket.SOCK_DGRAM)
client.connect(("127.0.0.1", PORT))
client.settimeout(120)


def command(speed=0, port=PORT):
    return [os.environ["PROGRAM"], "--port", str(port), "--speed", str(speed)]


@contextlib.contextmanager
def server_until_killed(speed=0):
    """Runs the server on the folder data, and kills it at the end of the block, as in a crash."""
    server = subprocess.Popen(command(speed), stdout=subprocess.PIPE)
    try:
        assert server.stdout.readline() == b"ready\n"
        yield server
    finally:
        server.kill()
        server.wait()


@contextlib.contextmanager
def server_until_stopped(speed=0):
    """The same, but the block ends with a shutdown, which has to be clean."""
    with server_until_killed(speed) as server:
        yield
        server.terminate()
        assert server.wait(30) == 0


def send(request):
    """Sends a request, and doesn't wait for its reply."""
    client.send(f"{UNAWAITED} {request}".encode())


def ask(request):
    """Returns the reply without its tag or its last newline."""
    tag = f"#{next(tags)}"
    client.send(f"{tag} {request}".encode())
    while True:
        reply = client.recv(65_536).decode()
        assert len(reply) <= 1_400 and reply.endswith("\n"), reply
        verdict, reply_tag, rest = reply[:-1].split(" ", 2)
        if reply_tag != UNAWAITED:
            assert reply_tag == tag, f"{request}: {reply}"
            return f"{verdict} {rest}"
