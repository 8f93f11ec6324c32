#!/usr/bin/env python3
"""Plays the built server over real sockets, with the largest organ."""
import random
import sys
import time

sys.dont_write_bytecode = True
from harness import Client, run
from organs import ALL_NOTES, KEYBOARDS, KNOBS, LARGEST, RANKS

slowest = {}  # in ms, for each command


def ask(console, command):
    """Returns the lines that follow "ok"."""
    began = time.monotonic()
    status, *lines = console.send(command).split(" / ")
    assert status == "ok", (command, status)
    verb = command.split()[0]
    slowest[verb] = max(slowest.get(verb, 0), round(1000 * (time.monotonic() - began), 1))
    return lines


def everything_at_once(server):
    console = Client(server, "organist")
    for at in range(0, len(KNOBS), 200):
        ask(console, "on " + " ".join(KNOBS[at:at + 200]))
    ask(console, "store 9999")
    assert len(ask(console, "layout")) == 1 + 32 + 512 + 8 + len(KNOBS)
    for keyboard in KEYBOARDS:
        ask(console, f"press {keyboard} {ALL_NOTES}")
    assert ask(console, "pipes") == [f"{rank} {ALL_NOTES}" for rank in RANKS]
    # Three stops have this pipe, and each is reached from 5 keys of each of the 8 keyboards.
    assert len(ask(console, "why rank-0 60")) == 3 * 5 * 8
    time.sleep(0.5)
    assert all(int(line.split()[1]) < 2500 for line in ask(console, "wind"))

    others = [Client(server, f"console-{n}") for n in range(255)]
    for other in others:
        ask(other, f"press keyboard-0 {ALL_NOTES}")
    reasons = ask(console, "why rank-0 60")
    assert reasons[1000:] == [f"more {3 * 5 * (8 + 255) - 1000}"]

    at, *state = ask(console, "state")
    assert at == "at %d" % (8 + 1 + 8 + 255)
    assert state == (
        [f"down {name} keyboard-0 {ALL_NOTES}" for name in sorted(f"console-{n}" for n in range(255))]
        + [f"down organist {keyboard} {ALL_NOTES}" for keyboard in KEYBOARDS]
        + ["on " + " ".join(KNOBS)] + [f"speak {rank} {ALL_NOTES}" for rank in RANKS])

    noise = random.Random(1)
    for size in [0, 1, 8192, 8193, 65000] + [30] * 50:
        others[0].socket.send(noise.randbytes(size))
    ask(console, "ping")


def every_console_latches_every_key(server):
    console, *others = [Client(server, f"console-{n:03}") for n in range(256)]
    for other in others:
        for keyboard in KEYBOARDS:
            ask(other, f"press {keyboard} {ALL_NOTES}")
    ask(console, "recall 9999")
    for keyboard in KEYBOARDS:
        ask(console, f"latch {keyboard}")
    for other in others:
        ask(other, "latch keyboard-0")
        ask(other, f"release keyboard-0 {ALL_NOTES}")
    ask(others[0], f"release keyboard-1 {ALL_NOTES}")

    # All the others' latches caught keyboard-0 too, so only keyboard-1 has keys that come up.
    newest = int(ask(console, "state")[0].split()[1])
    ask(console, "bye")
    assert ask(others[0], f"history {newest}")[1:] == [f"up console-001 keyboard-1 {ALL_NOTES}"]
    ask(others[0], "unlatch keyboard-0")
    assert ask(others[0], f"history {newest + 1}")[1:] == [
        f"up console-{n:03} keyboard-0 {ALL_NOTES}" for n in range(1, 256)]


def large_entries_fill_the_history(server):
    console = Client(server, "organist")
    newest = int(ask(console, "state")[0].split()[1])
    for verb in ["press", "release"] * 16:
        ask(console, f"{verb} keyboard-0 {ALL_NOTES}")
    # Each has 128 keys and 65,536 pipes, so there's room for 30.
    lost, heading, keys, *lines, more = ask(console, "history 0")
    assert (lost, more) == (f"lost {newest + 2}", "more 29")
    assert heading.startswith(f"request {newest + 3} ")
    assert keys == f"down organist keyboard-0 {ALL_NOTES}"
    assert lines[:512] == [f"speak {rank} {ALL_NOTES}" for rank in RANKS]
    assert [line.split()[:2] for line in lines[512:]] == [["wind", f"bellows-{n}"] for n in range(32)]


def a_burst_is_played_in_order(server):
    verbs = ["press", "release"] * 50
    replies = Client(server, "organist").send_burst(
        [f"{number} {verb} keyboard-0 60" for number, verb in enumerate(verbs, 1)])
    assert replies == [b"%d ok\n" % number for number in range(1, 101)], replies


def a_console_vanishes(server):
    console = Client(server, "organist")
    ask(console, "recall 9999")
    assert ask(console, "drawn") == KNOBS
    ask(console, "press keyboard-0 60")
    assert len(ask(console, "pipes")) == 512
    time.sleep(3)
    assert ask(Client(server, "monitor"), "pipes") == []


def three_runs_on_one_data_folder(server):
    """The first stores every knob on a piston, which the others recall after it's killed."""
    server.start(LARGEST, timeout="10m")
    everything_at_once(server)
    server.stop()
    server.start(LARGEST, timeout="10m")
    every_console_latches_every_key(server)
    server.stop()
    server.start(LARGEST)
    a_console_vanishes(server)
    a_burst_is_played_in_order(server)
    large_entries_fill_the_history(server)
    server.process.terminate()
    assert server.process.wait(10) == 0
    print("slowest replies, in ms:", slowest)


run(three_runs_on_one_data_folder)
