#!/usr/bin/env python3
"""Fills the built server's history, and follows it with the demo console."""
import os
import pathlib
import re
import statistics
import subprocess
import sys
import time

PROJECT = pathlib.Path(__file__).resolve().parent.parent
sys.dont_write_bytecode = True
sys.path.insert(0, str(PROJECT / "demo"))
from console import Console

PORT = int(os.environ["PORT"])


def start(port):
    server = subprocess.Popen(
        [os.environ["PROGRAM"], "--listen", f"127.0.0.1:{port}", "--timeout", "10m",
         "--data", f"data-{port}", "--organ", PROJECT / "organs" / "village.json"],
        stdout=subprocess.PIPE)
    children.append(server)
    assert server.stdout.readline().startswith(b"listening on")
    console = Console(("127.0.0.1", port), "organist")
    assert console.send("on principal-8") == "ok\n"
    return server, console


def playing_is_as_quick_when_the_history_is_full(to_empty, to_full):
    for _ in range(100_000 - 1):
        assert to_full.send("on principal-8") == "ok\n"

    # The two servers take turns, so that a busy machine slows both alike.
    times = {to_empty: [], to_full: []}
    for verb in ["press", "release"] * 500:
        for console in times:
            began = time.perf_counter()
            assert console.send(f"{verb} great 60") == "ok\n"
            times[console].append(time.perf_counter() - began)
    empty, full = (1e6 * statistics.median(each) for each in times.values())
    print(f"a key takes {empty:.0f} us with an empty history, and {full:.0f} us with a full one")
    assert full < 3 * empty


def the_demo_prints_it_live(console, watcher):
    def next_line():
        return re.sub(r"^(request \d+) \d+", r"\1 T", watcher.stdout.readline())

    assert next_line() == "lost 1000\n"
    for number in range(1001, 101_001):
        assert next_line().startswith(f"request {number} T organist ")
        if number > 100_000:
            kinds = [next_line().split()[0] for _ in range(3)]
            assert kinds in (["down", "speak", "wind"], ["up", "silent", "wind"]), kinds

    assert console.send("on tuba") == "error no-such-knob tuba\n"
    assert next_line() == "request 101001 T organist on tuba\n"
    assert next_line() == "error no-such-knob tuba\n"


# Waking a process on another core can take ten times as long as a request, so all share one.
if hasattr(os, "sched_setaffinity"):
    os.sched_setaffinity(0, {max(os.sched_getaffinity(0))})

children = []
try:
    server, organist = start(PORT)
    playing_is_as_quick_when_the_history_is_full(start(PORT + 1)[1], organist)
    demo = subprocess.Popen(
        [sys.executable, PROJECT / "demo" / "console.py", f"127.0.0.1:{PORT}", "--watch"],
        stdout=subprocess.PIPE, text=True)
    children.append(demo)
    the_demo_prints_it_live(organist, demo)
    server.kill()
    assert demo.stdout.read() == "" and demo.wait(30) == 1
finally:
    for child in children:
        child.kill()
