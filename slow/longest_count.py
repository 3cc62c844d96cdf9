#!/usr/bin/env python3
"""Takes the longest, brightest count, and asks for the largest replies. Usage: longest_count.py PROGRAM"""
import os
import sys

sys.path.insert(0, os.path.join(os.path.dirname(__file__), "../test"))
from harness import Client, run_server

with run_server(sys.argv[1]) as port:
    ask = Client(port).ask
    ask("source 2000000", "window 500", "count 60", "wait")
    longest = ask("result 1")
    assert longest["valid"] == "yes" and int(longest["pairs"]) > 20_000_000, longest
    bins = ask("histogram 1 -500 0.1 10001")["bins"].split(",")
    assert sum(map(int, bins)) == int(longest["pairs"])
    assert len(ask("pairs 1")["times"].split(",")) == 1000

    # With one detector off, the other's detections must not pile up past the connection's memory.
    ask("light b 1", "count 10", "wait")
    result = ask("result 2")
    assert int(result["singles_a"]) > 5_000_000 and result["singles_b"] == "0", result

    # The longest count is worked out again as the oldest of 100, while the newest is running.
    ask(*["count 0.001", "wait"] * 97, "count 60", "source 0")
    assert ask("result 1") == longest
    assert sum(map(int, ask("histogram 1 -500 0.1 10001")["bins"].split(","))) == int(longest["pairs"])
    print("passed")
