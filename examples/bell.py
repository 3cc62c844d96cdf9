#!/usr/bin/env python3
"""Finds the cable delay, and then runs a CHSH Bell test. Usage: bell.py PORT [BENCH]"""
import secrets
import socket
import sys

stream = socket.create_connection(("127.0.0.1", int(sys.argv[1]))).makefile("rw")


def ask(command):
    """Sends a command, and returns the fields of its reply."""
    print(command, file=stream, flush=True)
    reply = stream.readline()
    if not reply.startswith("ok"):
        sys.exit(f"{command}: {reply or 'the server closed the connection'}")
    return dict(field.split("=") for field in reply.split()[1:])


def scan(angles_a, angles_b, expected):
    """Counts at each pair of angles, and returns the table if it was taken as expected."""
    number = ask(f"scan {expected['seconds']} {angles_a} {angles_b}")["scan"]
    ask("wait")
    table = ask(f"table {number}")
    # A change that someone else makes before the scan leaves it valid.
    changed = [f"{name}={table[name]}" for name in expected if float(table[name]) != expected[name]]
    if changed:
        sys.exit(f"someone else used the bench, and the scan was taken with {' '.join(changed)}")
    if table["valid"] != "yes":
        sys.exit(f"the scan is invalid: {table}")
    return table


# Everyone who gives the same name shares a bench, so the default is one that nobody else has.
bench = sys.argv[2] if len(sys.argv) > 2 else f"bell-{secrets.token_hex(8)}"
ask(f"bench {bench}")
# A scan that was left running would refuse the reset, so this waits first.
for command in ["wait", "reset", "seed 42", "source 100000"]:
    ask(command)
setup = dict(
    seconds=0.5, delay_a=0, delay_b=0, window=20, source=100000, light_a=0, light_b=0, seed=42, place=1
)

histogram = ask(f"histogram {scan(0, 0, setup)['counts']} -20 0.1 401")
bins = [int(pairs) for pairs in histogram["bins"].split(",")]
# The tallest bin is noisy, so this takes the middle of the peak around it.
tallest = bins.index(max(bins))
peak = range(tallest - 15, tallest + 16)
delay = -20 + 0.1 * sum(at * bins[at] for at in peak) / sum(bins[at] for at in peak)
print(f"b is {delay:.2f} ns behind a")
setup.update(delay_a=round(delay, 1), window=1, place=2)
ask(f"delay a {setup['delay_a']}")
ask(f"window {setup['window']}")

table = scan("0:135:45", "22.5:157.5:45", setup)
columns = [table[name].split(",") for name in ["angle_a", "angle_b", "pairs"]]
pairs = {(float(a), float(b)): int(total) for a, b, total in zip(*columns)}


def correlation(a, b):
    agree = pairs[a, b] + pairs[a + 90, b + 90]
    differ = pairs[a, b + 90] + pairs[a + 90, b]
    return (agree - differ) / (agree + differ)


s = correlation(0, 22.5) - correlation(0, 67.5) + correlation(45, 22.5) + correlation(45, 67.5)
print(f"S = {s:.2f}, where a local theory allows at most 2")
