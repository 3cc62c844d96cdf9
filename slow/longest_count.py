#!/usr/bin/env python3
"""Takes the longest, brightest count, and asks for the largest replies. Usage: longest_count.py PROGRAM"""
import socket
import subprocess
import sys

server = subprocess.Popen([sys.argv[1], "--listen", "127.0.0.1:0"], stdout=subprocess.PIPE, text=True)
try:
    port = int(server.stdout.readline().split(":")[-1])
    stream = socket.create_connection(("127.0.0.1", port), timeout=120).makefile("rw")

    def ask(command):
        print(command, file=stream, flush=True)
        reply = stream.readline()
        assert reply.startswith("ok"), (command, reply)
        return dict(field.split("=") for field in reply.split()[1:])

    for command in ["source 2000000", "window 500", "count 60", "wait"]:
        ask(command)
    longest = ask("result 1")
    assert longest["valid"] == "yes" and int(longest["pairs"]) > 20_000_000, longest
    bins = ask("histogram 1 -500 0.1 10001")["bins"].split(",")
    assert sum(map(int, bins)) == int(longest["pairs"])
    assert len(ask("pairs 1")["times"].split(",")) == 1000

    # With one detector off, the other's detections must not pile up past the connection's memory.
    for command in ["light b 1", "count 10", "wait"]:
        ask(command)
    result = ask("result 2")
    assert int(result["singles_a"]) > 5_000_000 and result["singles_b"] == "0", result

    # The longest count is worked out again as the oldest of 100, while the newest is running.
    for command in ["count 0.001", "wait"] * 97 + ["count 60", "source 0"]:
        ask(command)
    assert ask("result 1") == longest
    assert sum(map(int, ask("histogram 1 -500 0.1 10001")["bins"].split(","))) == int(longest["pairs"])
    print("passed")
finally:
    server.terminate()
    server.wait()
