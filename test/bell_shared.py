#!/usr/bin/env python3
"""Runs the Bell example while someone else uses its bench. The runs go side by side, in real time."""
import concurrent.futures
import os
import socket
import subprocess
import sys

BELL = os.path.join(os.path.dirname(__file__), "../examples/bell.py")
PORT = int(os.environ["PORT"])
ANSWERS = ["b is 7.30 ns behind a", "S = 2.75, where a local theory allows at most 2"]


def connect():
    return socket.create_connection(("127.0.0.1", PORT), timeout=120).makefile("rw")


def ask(stream, command):
    print(command, file=stream, flush=True)
    return stream.readline()


def run_bell(bench, scan, commands):
    """Relays the example's lines, so that the other's commands come just before its nth scan."""
    with socket.create_server(("127.0.0.1", 0)) as relay:
        relay.settimeout(120)
        arguments = [sys.executable, BELL, str(relay.getsockname()[1]), bench]
        bell = subprocess.Popen(arguments, stdout=subprocess.PIPE, stderr=subprocess.PIPE, text=True)
        client, _ = relay.accept()

    with client, connect() as own, connect() as other:
        ask(other, f"bench {bench}")
        scans = 0
        for line in client.makefile():
            scans += line.startswith("scan ")
            if line.startswith("scan ") and scans == scan:
                for command in commands:
                    assert ask(other, command).startswith("ok"), command
            client.sendall(ask(own, line.strip()).encode())

    printed, error = bell.communicate()
    return bell.returncode, printed.splitlines(), error


def check(bench, scan, commands, setting):
    """The example has to name the setting, and give no answer from that scan."""
    code, printed, error = run_bell(bench, scan, commands)
    if code != 1 or printed != ANSWERS[: scan - 1] or f"{setting}=" not in error:
        return f"{commands} before scan {scan}: exit code {code}, {printed}, {error!r}"


CASES = [
    (2, ["delay b 5"], "delay_b"),
    (2, ["reset"], "source"),
    (2, ["light a 900000"], "light_a"),
    (2, ["seed 42"], "place"),
]

server = subprocess.Popen([os.environ["PROGRAM"], "--listen", f"127.0.0.1:{PORT}"], stdout=subprocess.PIPE)
try:
    server.stdout.readline()
    with concurrent.futures.ThreadPoolExecutor(len(CASES)) as pool:
        runs = [pool.submit(check, f"bench-{at}", *case) for at, case in enumerate(CASES)]
    failures = [run.result() for run in runs if run.result()]
    sys.exit("\n".join(failures) or None)
finally:
    server.terminate()
    server.wait()
