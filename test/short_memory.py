#!/usr/bin/env python3
"""Plays the built server under memory limits. It has to go on answering, or exit and say why."""
import contextlib
import sys

sys.dont_write_bytecode = True
from harness import VILLAGE, Client, run
from largest import ORGAN as LARGEST


@contextlib.contextmanager
def answering_or_exiting(server):
    """A request that gets no reply fails the test, unless the server has ended as it should."""
    try:
        yield
    except ConnectionRefusedError:
        expect_exit(server)


def expect_exit(server):
    code = server.process.wait(20)
    assert code == 1 and "memory is short" in server.log.read_text(), (code, server.log.read_text())


def play_the_village_organ(server, memory):
    server.start(memory=memory)
    a, b = Client(server, "a"), Client(server, "b")
    a.draw_all(VILLAGE)
    a.play("store 1")
    b.play("press pedal 40")
    with b.repeating("ping") as replies:
        a.play(*["press great 60", "release great 60"] * 125_000)
    assert replies == {"ok"}, replies


def the_history_does_not_fit(server):
    with answering_or_exiting(server):
        play_the_village_organ(server, "64M")
    server.stop()
    server.start(memory="64M")
    Client(server, "a").play("recall 1")


def the_history_fits(server):
    play_the_village_organ(server, "96M")


def the_pistons_do_not_fit(server):
    server.start(LARGEST, "512M")
    a = Client(server, "a")
    a.draw_all(LARGEST)
    replies = {a.send(f"store {piston}") for piston in range(1, 6001)}
    assert replies == {"ok", "error not-saved"}, replies
    a.play("press keyboard-0 60", "store 1")
    server.stop()
    server.start(LARGEST, "512M")
    Client(server, "a").play("recall 1", "press keyboard-0 60")


run(the_history_does_not_fit, the_history_fits, the_pistons_do_not_fit)
