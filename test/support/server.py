"""Starts the built server and talks to it, for the scripts in test/.

The test runner sets PROGRAM and PORT, and starts each script in an empty folder of its own.
"""
import os
import socket
import subprocess
from contextlib import contextmanager
from pathlib import Path

PROJECT = Path(__file__).resolve().parents[2]
SAMPLE_CATALOG = PROJECT / "catalog.json"
PORT = int(os.environ["PORT"])
REGISTERS = [f"register-{n}" for n in range(50)]


def token(name):
    return f"secret-token-of-{name}"


def launch(catalog, data, stderr=None, **settings):
    tokens = {
        "REGISTER_TOKENS": ",".join(f"{name}:{token(name)}" for name in REGISTERS),
        "OFFICE_TOKENS": f"office:{token('office')}",
    }
    return subprocess.Popen(
        [os.environ["PROGRAM"], "--listen", f"127.0.0.1:{PORT}", "--catalog", catalog, "--data", data],
        env={**os.environ, **tokens, **settings},
        stdout=subprocess.PIPE,
        stderr=stderr,
    )


@contextmanager
def serving(catalog, data, **settings):
    """Runs the server for a `with` block, and then kills it unless it has been stopped."""
    server = launch(catalog, data, **settings)
    try:
        assert server.stdout.readline().startswith(b"listening"), "the server didn't start"
        yield server
    finally:
        server.kill()
        server.wait()


def stop(server):
    server.terminate()
    assert server.wait(20) == 0, "the server didn't stop cleanly"


def fields(line):
    return dict(word.split("=", 1) for word in line.split() if "=" in word)


class Client:
    def __init__(self, name):
        connection = socket.create_connection(("127.0.0.1", PORT), timeout=60)
        self.stream = connection.makefile("rw", encoding="utf-8")
        self.ok(f"HELLO {token(name)}")

    def send(self, request):
        """Returns the reply's lines."""
        print(request, file=self.stream, flush=True)
        lines = [self.stream.readline().rstrip()]
        while lines[-1].startswith(("BUNDLE", "LINE", "REFUND")):
            lines.append(self.stream.readline().rstrip())
        return lines

    def ok(self, *requests):
        """Sends requests that have to be accepted, and returns the last one's fields."""
        for request in requests:
            last = self.send(request)[-1]
            assert last.startswith("OK"), f"{request} gave {last}"
        return fields(last)
