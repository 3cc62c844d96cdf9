#!/usr/bin/env python3
"""Follows README.md as a newcomer would, on one server: runs its client, and types its sessions."""
import os
import re
import subprocess

from harness import Client, run_server

with open(os.path.join(os.path.dirname(__file__), "../README.md"), encoding="utf-8") as readme:
    blocks = re.findall(r"^```\w*\n(.*?)^```$", readme.read(), re.MULTILINE | re.DOTALL)
[client] = [block for block in blocks if block.startswith("python3 ")]
printed, *sessions = [block for block in blocks if block.startswith("> ")]
assert sessions

with run_server(os.environ["PROGRAM"]) as port:
    run = subprocess.run(client.replace("5025", str(port)), shell=True, capture_output=True, text=True)
    assert run.returncode == 0 and run.stdout == printed, run

    for session in sessions:
        with Client(port) as student:
            commands = re.findall(r"^> (.*)", session, re.MULTILINE)
            typed = "".join(f"> {command}\n{student.send(command)}" for command in commands)
            assert typed == session, typed
