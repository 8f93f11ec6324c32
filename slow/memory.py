#!/usr/bin/env python3
"""Tries the memory that README.md asks for. To run it:

    stet build && PROGRAM=tmp/main PORT=9000 slow/memory.py
"""
import pathlib
import sys

sys.dont_write_bytecode = True
sys.path.insert(0, str(pathlib.Path(__file__).resolve().parent.parent / "test"))
from harness import Client, play_the_village_organ, run
from organs import LARGEST, VILLAGE


def the_village_organ_with_one_piston(server):
    play_the_village_organ(server, "96M")


def at_its_fullest(server, organ, memory):
    """Fills every piston three times, the history to both of its limits, and every session."""
    server.start(organ, memory, "10m")
    a = Client(server, "a" * 32)
    a.draw_all(organ)
    stores = [f"store {piston}" for piston in range(1, 10_000)]
    a.play(*stores, "cancel", "on " + organ["stops"][0]["name"])

    # Each entry has 10 keys, 10 pipes and 100 characters.
    chord = organ["keyboards"][0]["name"] + "".join(f" {note:09}" for note in range(60, 70))
    a.play(*[f"press {chord}", f"release {chord}"] * 75_000, "recall 9999", *stores, *stores)
    for keyboard in organ["keyboards"]:
        notes = range(keyboard["low"], keyboard["high"] + 1)
        a.play(f"press {keyboard['name']} " + " ".join(map(str, notes)))
    for _ in range(255):
        assert Client(server, "reader").send("state").startswith("ok / at ")
    status = pathlib.Path(f"/proc/{server.process.pid}/status").read_text()
    print(f"under {memory}, it took", int(status.split("VmHWM:")[1].split()[0]) // 1024, "MB")

    server.stop()
    server.start(organ, memory)
    Client(server, "a").play("recall 9999")


def the_village_organ(server):
    at_its_fullest(server, VILLAGE, "128M")


def the_largest_organ(server):
    at_its_fullest(server, LARGEST, "1200M")


run(the_village_organ_with_one_piston, the_village_organ, the_largest_organ)
