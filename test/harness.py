"""Starts the built server and talks to it, for the Python scripts in test/ and slow/."""
import contextlib
import os
import socket
import subprocess

BELL = os.path.join(os.path.dirname(__file__), "../examples/bell.py")
BELL_ANSWERS = ["b is 7.30 ns behind a", "S = 2.75, where a local theory allows at most 2"]


@contextlib.contextmanager
def run_server(program):
    """Runs the server on a free port while the block lasts, and gives that port."""
    server = subprocess.Popen([program, "--listen", "127.0.0.1:0"], stdout=subprocess.PIPE, text=True)
    try:
        yield int(server.stdout.readline().split(":")[-1])
    finally:
        server.terminate()
        server.wait()


class Client:
    """One connection. It waits up to `timeout` seconds for each reply."""

    def __init__(self, port, timeout=120):
        self.socket = socket.create_connection(("127.0.0.1", port), timeout=timeout)
        self.replies = self.socket.makefile()

    def __enter__(self):
        return self

    def __exit__(self, *_):
        self.replies.close()
        self.socket.close()

    def send(self, command):
        """Sends a command, and returns its reply's line, whether that's `ok` or `err`."""
        self.socket.sendall(f"{command}\n".encode())
        return self.replies.readline()

    def ask(self, *commands):
        """Sends commands that all have to be accepted, and returns the fields of the last reply."""
        for command in commands:
            reply = self.send(command)
            assert reply.startswith("ok"), (command, reply)
        return dict(field.split("=") for field in reply.split()[1:])
