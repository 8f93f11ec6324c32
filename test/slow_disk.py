#!/usr/bin/env python3
"""Plays the built server while its calls on files are slow. slow/slow_disk.py has longer cases."""
import subprocess
import sys
import time

sys.dont_write_bytecode = True
from harness import Client, run, skip_without_strace, undisturbed_player


def a_stalled_write(server):
    with undisturbed_player(server) as a:
        server.slow_down("pwrite64", "delay_enter=4s")
        a.play("store 1")
    a.play("cancel", "recall 1")
    assert a.send("drawn") == "ok / principal-8" and server.delays() > 0


def a_slow_sync_that_fails(server):
    with undisturbed_player(server) as a:
        server.slow_down("fsync,fdatasync", "error=EIO:delay_enter=4s:when=1")
        reply = a.send("store 1")
        assert reply == "error maybe-saved", reply
        a.play("ping")


def one_console_has_really_gone(server):
    server.start()
    a, b, c = (Client(server, name) for name in "abc")
    a.play("on principal-8")
    b.play("press great 60")
    with b.repeating("pipes") as replies:
        server.slow_down("pwrite64", "delay_enter=4s")
        c.play("press great 64")
        a.play("store 1")
        time.sleep(3.5)
    assert replies <= {"ok / principal 60", "ok / principal 60 64"}, replies
    assert b.send("pipes") == "ok / principal 60"
    assert b.vanishings() == [["up c great 64"]]


def a_log_on_the_slow_disk(server):
    with undisturbed_player(server) as a, a.repeating("ping") as replies:
        server.slow_down("write,writev", "delay_enter=4s", server.log)
        Client(server, "idle")
        server.wait_for_log("console idle vanished")
        time.sleep(1)  # for strace to record the delay
    assert replies == {"ok"}, replies
    assert server.delays() > 0


def the_demo_console_waits_for_a_long_save(server):
    server.start()
    server.slow_down("fdatasync", "delay_exit=12s:when=1")
    demo = server.start_demo(stdin=subprocess.PIPE, stdout=subprocess.PIPE, stderr=subprocess.PIPE)
    ending = *demo.communicate(b"store 1\nping\n", timeout=40), demo.returncode
    assert ending == (b"ok\nok\n", b"", 0), ending
    assert server.delays() > 0


skip_without_strace()
run(a_stalled_write, a_slow_sync_that_fails, one_console_has_really_gone, a_log_on_the_slow_disk,
    the_demo_console_waits_for_a_long_save)
