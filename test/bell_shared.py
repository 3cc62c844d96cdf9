#!/usr/bin/env python3
"""Runs the Bell example while someone else uses its bench. The runs go side by side, in real time."""
import concurrent.futures
import os
import socket
import subprocess
import sys

from harness import BELL, BELL_ANSWERS, Client, run_server


def run_bell(port, bench, commands, when, scan):
    """Relays the example's lines, so that the other's commands come before or during its nth scan."""
    with socket.create_server(("127.0.0.1", 0)) as relay:
        relay.settimeout(120)
        arguments = [sys.executable, BELL, str(relay.getsockname()[1]), bench]
        bell = subprocess.Popen(arguments, stdout=subprocess.PIPE, stderr=subprocess.PIPE, text=True)
        client, _ = relay.accept()

    with client, Client(port) as own, Client(port) as other:
        other.ask(f"bench {bench}")
        scans = 0
        for line in client.makefile():
            scans += line.startswith("scan ")
            is_due = line.startswith("scan ") and scans == scan
            if is_due and when == "before":
                other.ask(*commands)
            reply = own.send(line.strip())
            if is_due and when == "during":
                for command in commands:
                    other.send(command)  # The scan refuses some of them.
            client.sendall(reply.encode())

    printed, error = bell.communicate()
    return bell.returncode, printed.splitlines(), error


def check(port, bench, commands, settings, when, scan):
    """Returns what went wrong, if anything did."""
    code, printed, error = run_bell(port, bench, commands, when, scan)
    is_right = code == 0 and printed == BELL_ANSWERS
    has_stopped = code == 1 and printed == BELL_ANSWERS[: scan - 1] and error and "Traceback" not in error
    setting = settings[scan - 1] if when == "before" else None
    if not (has_stopped and f"{setting}=" in error if setting else is_right or has_stopped):
        return f"{commands} {when} scan {scan}: exit code {code}, {printed}, {error!r}"


# Each command that changes a bench, and the setting that the example has to name if that comes
# just before its first scan, or its second.
MEDDLING = [
    (["source 100001"], ["source", "source"]),
    (["light a 900000"], ["light_a", "light_a"]),
    (["light b 2000000"], ["light_b", "light_b"]),
    (["delay a 1"], ["delay_a", "delay_a"]),
    (["delay b 5"], ["delay_b", "delay_b"]),
    (["window 7"], ["window", "window"]),
    (["seed 7"], ["seed", "seed"]),
    (["seed 42"], [None, "place"]),
    (["reset"], ["source", "source"]),
    (["count 60", "stop"], ["place", "place"]),
    (["scan 0.001 0 0", "wait"], ["place", "place"]),
    (["count 60"], [None, None]),
    (["rotate a 90"], [None, None]),
    (["light a 2000000", "light a 0"], [None, None]),
    (["light a 2000000", "light a 0", "restart a"], [None, None]),
]
CASES = [(*each, when, scan) for each in MEDDLING for when in ["before", "during"] for scan in [1, 2]]

with run_server(os.environ["PROGRAM"]) as port:
    with concurrent.futures.ThreadPoolExecutor(len(CASES)) as pool:
        runs = [pool.submit(check, port, f"bench-{at}", *case) for at, case in enumerate(CASES)]
failures = [run.result() for run in runs if run.result()]
sys.exit("\n".join(failures) or None)
