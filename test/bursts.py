#!/usr/bin/env python3
"""Sends the built server datagrams closer together than the simulated network can."""
import sys
import time

sys.dont_write_bytecode = True
from harness import Client, run


def a_store_is_repeated_at_once(server):
    server.start(timeout="1m")
    replies = sorted(Client(server, "organist").send_burst(["1 store 1", "2 ping", "1 store 1"]))
    # The repeat is busy, unless the disk was quicker than it.
    assert replies in ([b"1 busy\n", b"1 ok\n", b"2 ok\n"], [b"1 ok\n", b"1 ok\n", b"2 ok\n"]), replies


def noise_does_not_put_off_an_expiry(server):
    server.start(timeout="500ms")
    for size in [5, 9000]:
        console, deadline = Client(server, f"noisy-{size}"), time.monotonic() + 15
        while f"console noisy-{size} vanished" not in server.log.read_text():
            assert time.monotonic() < deadline, f"it outlasted its timeout, in noise of {size} bytes"
            console.socket.send(b"x" * size)
            time.sleep(0.005)


run(a_store_is_repeated_at_once, noise_does_not_put_off_an_expiry)
