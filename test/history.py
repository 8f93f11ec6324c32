#!/usr/bin/env python3
"""Fills the built server's history, and follows it with the demo console."""
import re
import statistics
import subprocess
import sys
import time

sys.dont_write_bytecode = True
from harness import Client, run


def playing_is_as_quick_when_the_history_is_full(to_empty, to_full):
    to_empty.play("on principal-8")
    to_full.play(*["on principal-8"] * 100_000)

    # The two servers take turns, so that a busy machine slows both alike.
    times = {to_empty: [], to_full: []}
    for verb in ["press", "release"] * 500:
        for console in times:
            began = time.perf_counter()
            console.play(f"{verb} great 60")
            times[console].append(time.perf_counter() - began)
    empty, full = (1e6 * statistics.median(each) for each in times.values())
    print(f"a key takes {empty:.0f} us with an empty history, and {full:.0f} us with a full one")
    assert full < 3 * empty


def the_demo_prints_it_live(console, watcher):
    def next_line():
        return re.sub(r"^(request \d+) \d+", r"\1 T", watcher.stdout.readline())

    assert next_line() == "lost 1000\n"
    for number in range(1001, 101_001):
        assert next_line().startswith(f"request {number} T organist ")
        if number > 100_000:
            kinds = [next_line().split()[0] for _ in range(3)]
            assert kinds in (["down", "speak", "wind"], ["up", "silent", "wind"]), kinds

    assert console.send("on tuba") == "error no-such-knob tuba"
    assert next_line() == "request 101001 T organist on tuba\n"
    assert next_line() == "error no-such-knob tuba\n"


def a_full_history(server):
    empty = server.another(server.folder / "empty")
    for each in [server, empty]:
        each.start(timeout="10m")
    organist = Client(server, "organist")
    playing_is_as_quick_when_the_history_is_full(Client(empty, "organist"), organist)
    demo = server.start_demo("--watch", stdout=subprocess.PIPE, text=True)
    the_demo_prints_it_live(organist, demo)
    server.process.kill()
    assert demo.stdout.read() == "" and demo.wait(30) == 1


run(a_full_history)
