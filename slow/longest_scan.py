#!/usr/bin/env python3
"""Takes the longest, brightest scan, and reads its table while others work. Usage: longest_scan.py PROGRAM"""
import concurrent.futures
import os
import sys
import time

sys.path.insert(0, os.path.join(os.path.dirname(__file__), "../test"))
from harness import Client, run_server

with run_server(sys.argv[1]) as port:

    def connect():
        return Client(port, timeout=900).ask

    bright = connect()
    bright("source 2000000", "window 500", "scan 60 0 0:0.09:0.01")

    # Meanwhile, two other benches are adjusted in every 10 ms, which makes the largest records.
    fiddler = connect()
    fiddled = ["first", "second"]
    for bench in fiddled:
        fiddler(f"bench {bench}", "scan 60 0 0:0.09:0.01")
    while bright("status")["scanning"] == "yes":
        for bench in fiddled:
            fiddler(f"bench {bench}", "restart a")
        time.sleep(0.004)
    for bench in fiddled:
        assert fiddler(f"bench {bench}", "wait", "result 1", "table 1", "table 1")["valid"] == "yes"

    # Several callers ask for the bright table at once, and another goes on measuring.
    other = connect()
    other("bench other")
    began = time.monotonic()
    slowest_status = slowest_result = 0
    with concurrent.futures.ThreadPoolExecutor() as pool:
        tables = [pool.submit(ask, "table 1") for ask in [bright] + [connect() for _ in range(4)]]
        while not all(table.done() for table in tables):
            asked = time.monotonic()
            other("status")
            slowest_status = max(slowest_status, time.monotonic() - asked)
            number = other("count 0.1")["count"]
            other("wait")
            asked = time.monotonic()
            other(f"result {number}")
            slowest_result = max(slowest_result, time.monotonic() - asked)
    took = time.monotonic() - began
    print(f"tables: {took:.1f} s, slowest status: {slowest_status:.3f} s, result: {slowest_result:.3f} s")
    assert slowest_status < 1 and slowest_result < took / 5

    table = tables[0].result()
    assert all(each.result() == table for each in tables)
    pairs = table["pairs"].split(",")
    assert table["valid"] == "yes" and len(pairs) == 10 and min(map(int, pairs)) > 20_000_000, table
    assert bright("result 10")["pairs"] == pairs[9]
    print("passed")
