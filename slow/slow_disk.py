#!/usr/bin/env python3
"""The cases of a slow disk that take too long for the gate. To run them:

    stet build && PROGRAM=tmp/main PORT=9000 slow/slow_disk.py
"""
import pathlib
import sys

sys.dont_write_bytecode = True
sys.path.insert(0, str(pathlib.Path(__file__).resolve().parent.parent / "test"))
from harness import Client, run, undisturbed_player
from organs import VILLAGE


def many_stores(server):
    server.start()
    a, b = Client(server, "a"), Client(server, "b")
    a.play("on " + " ".join(stop["name"] for stop in VILLAGE["stops"]))
    b.play("press great 60")
    pipes = b.send("pipes")
    with b.repeating("pipes") as replies:
        server.slow_down("fsync", "delay_exit=4s")
        a.patience = 100
        a.play(*["store 1"] * 30_000)
    assert replies == {pipes} and b.vanishings() == [] and server.delays() > 0
    assert max(a.longest_silence, b.longest_silence) < 2


def a_very_long_sync(server):
    with undisturbed_player(server) as a:
        server.slow_down("fdatasync", "delay_exit=70s:when=1")
        a.patience = 100
        a.play("store 1")
    assert server.delays() > 0


run(many_stores, a_very_long_sync)
