#!/usr/bin/env python3
"""Finds the cable delay, and then runs a CHSH Bell test. Usage: bell.py PORT [BENCH]"""
import secrets
import socket
import sys

stream = socket.create_connection(("127.0.0.1", int(sys.argv[1]))).makefile("rw")


def ask(command):
    """Sends a command, and returns the fields of its reply."""
    print(command, file=stream, flush=True)
    reply = stream.readline()
    if not reply.startswith("ok"):
        sys.exit(f"{command}: {reply or 'the server closed the connection'}")
    return dict(field.split("=") for field in reply.split()[1:])


def measure(a, b):
    """Counts for half a second at these angles."""
    for command in [f"rotate a {a}", f"rotate b {b}", "wait"]:
        ask(command)
    number = ask("count 0.5")["count"]
    ask("wait")
    result = ask(f"result {number}")
    if result["valid"] != "yes":
        sys.exit(f"the count is invalid: {result}")
    return result


# Everyone who gives the same name shares a bench, so the default is one that nobody else has.
bench = sys.argv[2] if len(sys.argv) > 2 else f"bell-{secrets.token_hex(8)}"
ask(f"bench {bench}")
for command in ["wait", "seed 42", "source 100000", "delay a 0", "delay b 0", "window 20"]:
    ask(command)

histogram = ask(f"histogram {measure(0, 0)['count']} -20 0.1 401")
bins = [int(pairs) for pairs in histogram["bins"].split(",")]
# The tallest bin is noisy, so this takes the middle of the peak around it.
tallest = bins.index(max(bins))
peak = range(tallest - 15, tallest + 16)
delay = -20 + 0.1 * sum(at * bins[at] for at in peak) / sum(bins[at] for at in peak)
print(f"b is {delay:.2f} ns behind a")
ask(f"delay a {delay:.1f}")
ask("window 1")

pairs = {
    (a, b): int(measure(a, b)["pairs"])
    for a in [0, 45, 90, 135]
    for b in [22.5, 67.5, 112.5, 157.5]
}


def correlation(a, b):
    agree = pairs[a, b] + pairs[a + 90, b + 90]
    differ = pairs[a, b + 90] + pairs[a + 90, b]
    return (agree - differ) / (agree + differ)


s = correlation(0, 22.5) - correlation(0, 67.5) + correlation(45, 22.5) + correlation(45, 67.5)
print(f"S = {s:.2f}, where a local theory allows at most 2")
