#!/usr/bin/env python3
"""Sends the built server datagrams closer together than the simulated network can."""
import os
import pathlib
import select
import subprocess
import sys
import time

PROJECT = pathlib.Path(__file__).resolve().parent.parent
sys.dont_write_bytecode = True
sys.path.insert(0, str(PROJECT / "demo"))
from console import Console

ADDRESS = ("127.0.0.1", int(os.environ["PORT"]))


def start(timeout):
    server = subprocess.Popen(
        [os.environ["PROGRAM"], "--listen", "%s:%d" % ADDRESS, "--timeout", timeout,
         "--organ", PROJECT / "organs" / "village.json"],
        stdout=subprocess.PIPE, stderr=subprocess.PIPE)
    assert server.stdout.readline().startswith(b"listening on")
    return server


def a_store_is_repeated_at_once(server):
    console = Console(ADDRESS, "organist")
    console.socket.settimeout(30)
    for request in ["1 store 1", "2 ping", "1 store 1"]:
        console.socket.send(f"{console.token} {request}".encode())
    replies = sorted(console.socket.recv(99) for _ in range(3))
    # The repeat is busy, unless the disk was quicker than it.
    assert replies in ([b"1 busy\n", b"1 ok\n", b"2 ok\n"], [b"1 ok\n", b"1 ok\n", b"2 ok\n"]), replies


def noise_does_not_put_off_an_expiry(server):
    for size in [5, 9000]:
        console = Console(ADDRESS, f"noisy-{size}")
        log, deadline = b"", time.monotonic() + 15
        while b"console noisy-%d vanished" % size not in log:
            assert time.monotonic() < deadline, f"it outlasted its timeout, in noise of {size} bytes"
            console.socket.send(b"x" * size)
            if select.select([server.stderr], [], [], 0.005)[0]:
                log += os.read(server.stderr.fileno(), 65536)


for timeout, check in [("1m", a_store_is_repeated_at_once),
                       ("500ms", noise_does_not_put_off_an_expiry)]:
    server = start(timeout)
    try:
        check(server)
    finally:
        server.kill()
        server.wait()
