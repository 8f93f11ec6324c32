#!/usr/bin/env python3
"""Plays the built server over real sockets, with the largest organ."""
import json
import os
import pathlib
import random
import subprocess
import sys
import time

sys.dont_write_bytecode = True
sys.path.insert(0, str(pathlib.Path(__file__).resolve().parent.parent / "demo"))
from console import Console
from organs import ALL_NOTES, KEYBOARDS, KNOBS, LARGEST, RANKS

ADDRESS = ("127.0.0.1", int(os.environ["PORT"]))


def start(timeout):
    server = subprocess.Popen(
        [os.environ["PROGRAM"], "--listen", "%s:%d" % ADDRESS, "--organ", "organ.json",
         "--timeout", timeout], stdout=subprocess.PIPE)
    assert server.stdout.readline().startswith(b"listening on")
    return server


def ask(console, command):
    """Returns the lines that follow "ok"."""
    began = time.monotonic()
    status, *lines = console.send(command).splitlines()
    assert status == "ok", (command, status)
    verb = command.split()[0]
    slowest[verb] = max(slowest.get(verb, 0), round(1000 * (time.monotonic() - began), 1))
    return lines


def everything_at_once():
    console = Console(ADDRESS, "organist")
    for at in range(0, len(KNOBS), 200):
        ask(console, "on " + " ".join(KNOBS[at:at + 200]))
    ask(console, "store 9999")
    assert len(ask(console, "layout")) == 1 + 32 + 512 + 8 + len(KNOBS)
    for keyboard in KEYBOARDS:
        ask(console, f"press {keyboard} {ALL_NOTES}")
    assert ask(console, "pipes") == [f"{rank} {ALL_NOTES}" for rank in RANKS]
    # Three stops have this pipe, and each is reached from 5 keys of each of the 8 keyboards.
    assert len(ask(console, "why rank-0 60")) == 3 * 5 * 8
    time.sleep(0.5)
    assert all(int(line.split()[1]) < 2500 for line in ask(console, "wind"))

    others = [Console(ADDRESS, f"console-{n}") for n in range(255)]
    for other in others:
        ask(other, f"press keyboard-0 {ALL_NOTES}")
    reasons = ask(console, "why rank-0 60")
    assert reasons[1000:] == [f"more {3 * 5 * (8 + 255) - 1000}"]

    at, *state = ask(console, "state")
    assert at == "at %d" % (8 + 1 + 8 + 255)
    assert state == (
        [f"down {name} keyboard-0 {ALL_NOTES}" for name in sorted(f"console-{n}" for n in range(255))]
        + [f"down organist {keyboard} {ALL_NOTES}" for keyboard in KEYBOARDS]
        + ["on " + " ".join(KNOBS)] + [f"speak {rank} {ALL_NOTES}" for rank in RANKS])

    noise = random.Random(1)
    for size in [0, 1, 8192, 8193, 65000] + [30] * 50:
        others[0].socket.send(noise.randbytes(size))
    ask(console, "ping")


def every_console_latches_every_key():
    console, *others = [Console(ADDRESS, f"console-{n:03}") for n in range(256)]
    for other in others:
        for keyboard in KEYBOARDS:
            ask(other, f"press {keyboard} {ALL_NOTES}")
    ask(console, "recall 9999")
    for keyboard in KEYBOARDS:
        ask(console, f"latch {keyboard}")
    for other in others:
        ask(other, "latch keyboard-0")
        ask(other, f"release keyboard-0 {ALL_NOTES}")
    ask(others[0], f"release keyboard-1 {ALL_NOTES}")

    # All the others' latches caught keyboard-0 too, so only keyboard-1 has keys that come up.
    newest = int(ask(console, "state")[0].split()[1])
    ask(console, "bye")
    assert ask(others[0], f"history {newest}")[1:] == [f"up console-001 keyboard-1 {ALL_NOTES}"]
    ask(others[0], "unlatch keyboard-0")
    assert ask(others[0], f"history {newest + 1}")[1:] == [
        f"up console-{n:03} keyboard-0 {ALL_NOTES}" for n in range(1, 256)]


def large_entries_fill_the_history():
    console = Console(ADDRESS, "organist")
    newest = int(ask(console, "state")[0].split()[1])
    for verb in ["press", "release"] * 16:
        ask(console, f"{verb} keyboard-0 {ALL_NOTES}")
    # Each has 128 keys and 65,536 pipes, so there's room for 30.
    lost, heading, keys, *lines, more = ask(console, "history 0")
    assert (lost, more) == (f"lost {newest + 2}", "more 29")
    assert heading.startswith(f"request {newest + 3} ")
    assert keys == f"down organist keyboard-0 {ALL_NOTES}"
    assert lines[:512] == [f"speak {rank} {ALL_NOTES}" for rank in RANKS]
    assert [line.split()[:2] for line in lines[512:]] == [["wind", f"bellows-{n}"] for n in range(32)]


def a_burst_is_played_in_order():
    console = Console(ADDRESS, "organist")
    console.socket.settimeout(10)
    for number in range(1, 101):
        verb = "press" if number % 2 else "release"
        console.socket.send(f"{console.token} {number} {verb} keyboard-0 60".encode())
    assert [console.socket.recv(99) for _ in range(100)] == [b"%d ok\n" % n for n in range(1, 101)]


def a_console_vanishes():
    console = Console(ADDRESS, "organist")
    ask(console, "recall 9999")
    assert ask(console, "drawn") == KNOBS
    ask(console, "press keyboard-0 60")
    assert len(ask(console, "pipes")) == 512
    time.sleep(3)
    assert ask(Console(ADDRESS, "monitor"), "pipes") == []


slowest = {}
pathlib.Path("organ.json").write_text(json.dumps(LARGEST))
server = start("10m")
try:
    everything_at_once()
    server.kill()
    server.wait()
    server = start("10m")
    every_console_latches_every_key()
    server.kill()
    server.wait()
    server = start("3s")
    a_console_vanishes()
    a_burst_is_played_in_order()
    large_entries_fill_the_history()
    server.terminate()
    assert server.wait(10) == 0
finally:
    server.kill()
print("slowest replies, in ms:", slowest)
