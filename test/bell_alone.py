#!/usr/bin/env python3
"""Runs the Bell example in real time, for three students at once, each alone at a bench. Two get
new benches, and the third gets one where stray light was left on."""
import os
import subprocess
import sys

from harness import BELL, BELL_ANSWERS, Client, run_server

with run_server(os.environ["PROGRAM"]) as port:
    with Client(port) as earlier:
        for command in ["bench used", "light a 900000", "light b 900000"]:
            assert earlier.send(command) == "ok\n", command

    students = [
        subprocess.Popen([sys.executable, BELL, str(port), *bench], stdout=subprocess.PIPE, text=True)
        for bench in [[], [], ["used"]]
    ]
    for student in students:
        printed, _ = student.communicate()
        assert student.returncode == 0 and printed.splitlines() == BELL_ANSWERS, (student, printed)
