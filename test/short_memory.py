#!/usr/bin/env python3
"""Plays the built server under memory limits. It has to go on answering, or exit and say why."""
import contextlib
import random
import subprocess
import sys

sys.dont_write_bytecode = True
from harness import Client, play_the_village_organ, run
from organs import ALL_NOTES, KEYBOARDS, LARGEST


@contextlib.contextmanager
def answering_or_exiting(server):
    """A request that gets no reply fails the test, unless the server has ended as it should."""
    try:
        yield
    except ConnectionRefusedError:
        expect_exit(server)


def expect_exit(server, within=20):
    code = server.process.wait(within)
    assert code == 1 and "memory is short" in server.log.read_text(), (code, server.log.read_text())


def the_history_does_not_fit(server):
    with answering_or_exiting(server):
        play_the_village_organ(server, "64M")
    server.stop()
    server.start(memory="64M")
    Client(server, "a").play("recall 1")


def the_history_fits(server):
    # Without --thorough this gets a build that takes more memory. slow/memory.py tries 96M.
    play_the_village_organ(server, "112M")


def the_pistons_do_not_fit(server):
    server.start(LARGEST, "512M")
    a = Client(server, "a")
    a.draw_all(LARGEST)
    replies = {a.send(f"store {piston}") for piston in range(1, 6001)}
    assert replies == {"ok", "error not-saved"}, replies
    a.play("press keyboard-0 60", "store 1")
    server.stop()
    server.start(LARGEST, "512M")
    Client(server, "a").play("recall 1", "press keyboard-0 60")


def any_load(seed):
    """Draws a limit, and a mix of all that takes memory: entries, pistons, sessions and replies."""
    def case(server):
        draw = random.Random(seed)
        server.start(LARGEST, f"{draw.randint(16, 40)}M", "10m")
        consoles, stored = [Client(server, "a")], []
        commands = [
            lambda: f"store {draw.randint(1, 9999)}",
            lambda: f"{draw.choice(['press', 'release'])} {draw.choice(KEYBOARDS)} 60",
            lambda: f"{draw.choice(['press', 'release'])} keyboard-0 {ALL_NOTES}",
            lambda: draw.choice(["state", "pipes", "layout", "history 0", "on tuba"]),
        ]
        weights = [draw.random() ** 4 for _ in commands]
        with answering_or_exiting(server):
            consoles[0].draw_all(LARGEST)
            for _ in range(600):
                if draw.random() < 0.05:
                    consoles.append(Client(server, "other"))
                command = draw.choices(commands, weights)[0]()
                if draw.choice(consoles).send(command) == "ok" and command.startswith("store"):
                    stored.append(command.replace("store", "recall"))
        server.stop()
        server.start(LARGEST)
        Client(server, "a").play(*stored)
    return case


def a_restart_under_any_lower_limit(server):
    server.start(LARGEST)
    a = Client(server, "a")
    a.draw_all(LARGEST)
    a.play(*(f"store {piston}" for piston in range(1, 501)))

    # It has to exit unasked, until the limit is high enough for it to take a key.
    for megabytes in range(16, 100, 4):
        server.stop()
        server.launch(LARGEST, f"{megabytes}M")
        try:
            expect_exit(server, within=5)
        except subprocess.TimeoutExpired:
            break
    assert server.process.poll() is None
    with answering_or_exiting(server):
        Client(server, "a").play("press keyboard-0 60")


run(the_history_does_not_fit, the_history_fits, the_pistons_do_not_fit,
    a_restart_under_any_lower_limit, *map(any_load, range(16)))
