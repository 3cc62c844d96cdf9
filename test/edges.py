#!/usr/bin/env python3
"""Checks what takes real sockets: a caller that closes its sending side, and a server that can't start."""
import os
import socket
import subprocess

from harness import Client, run_server

PROGRAM = os.environ["PROGRAM"]

with run_server(PROGRAM) as port:
    # A blank line gets no reply, and a last line without a newline isn't run.
    with Client(port) as leaving:
        leaving.socket.sendall(b"seed 5\n\nwindow 3")
        leaving.socket.shutdown(socket.SHUT_WR)
        assert leaving.replies.read() == "ok\n"
    with Client(port) as later:
        status = later.ask("status")
        assert (status["seed"], status["window"]) == ("5", "20.0"), status

    for options, code in [([], 2), (["--listen", "nonsense"], 2), (["--listen", f"127.0.0.1:{port}"], 1)]:
        run = subprocess.run([PROGRAM, *options], capture_output=True, timeout=60)
        assert run.returncode == code and run.stderr and not run.stdout, run
