#!/usr/bin/env python3
"""Types into the demo console, and checks what it prints and how it ends."""
import os
import random
import re
import signal
import socket
import subprocess
import sys
import time

sys.dont_write_bytecode = True
from harness import Client, run
from organs import ALL_NOTES, KEYBOARDS, KNOBS, LARGEST, RANKS

LOCALES = [{"LC_ALL": "C"}, {"PYTHONIOENCODING": "utf-8"}, {"PYTHONIOENCODING": "latin-1"}]


class Demo:
    def __init__(self, server, locale={}, flags=()):
        self.process = server.start_demo(
            *flags, stdin=subprocess.PIPE, stdout=subprocess.PIPE, stderr=subprocess.PIPE,
            env={**os.environ, **locale})

    def type(self, *lines):
        self.process.stdin.write(b"".join(line + b"\n" for line in lines))
        self.process.stdin.flush()

    def wait_until_playing(self):
        self.type(b"press great 60")
        assert os.read(self.process.stdout.fileno(), 3) == b"ok\n"

    def finish(self):
        """Ends its input, and returns its exit code and the lines of its output and its errors."""
        output, errors = self.process.communicate(timeout=30)
        return self.process.returncode, output.decode().splitlines(), errors.decode().splitlines()

    def expect_failure(self):
        """It has to end by itself. Returns the lines of its output."""
        code = self.process.wait(20)
        output, errors = (pipe.read().decode().splitlines()
                          for pipe in (self.process.stdout, self.process.stderr))
        assert code == 1 and len(errors) == 1, (code, errors)
        return output


def odd_input(locale):
    def case(server):
        server.start()
        demo = Demo(server, locale)
        demo.type(b"on principal-8", b"press great 60", b"on fl\xfbte", b"on " + b"a" * 9000)
        for _ in range(14):
            time.sleep(0.3)
            demo.type(b"")
        demo.type(b"pipes")
        ending = demo.finish()
        assert ending == (0, ["ok", "ok", *["error bad-command"] * 2, "ok", "principal 60"], []), ending
        assert Client(server, "other").send("pipes") == "ok"
    return case


def any_input(seed):
    """Types each kind of line for longer than the timeout, over a held key."""
    def case(server):
        draw, refused = random.Random(seed), ["error bad-command"]
        kinds = [
            lambda: (bytes(draw.choices(b" \t\r", k=draw.choice([0, 1, 9000]))), []),
            lambda: (b"x" + draw.randbytes(draw.randint(1, 40)).replace(b"\n", b""), refused),
            lambda: (b"on " + draw.choice([b"a", "é".encode()]) * draw.randint(4000, 9000), refused),
            lambda: (b"press great " + b"60".zfill(draw.choice([8156, 8193, 10**6])), refused),
            lambda: (b"press great " + b"60".zfill(draw.randint(2, 8152)), ["ok"]),
        ]
        server.start(timeout="2s")
        demo, expected = Demo(server, LOCALES[seed % 3]), ["ok", "ok"]
        demo.type(b"on principal-8", b"press great 60")
        for kind in draw.sample(kinds, len(kinds)):
            until, interval = time.monotonic() + 2.5, draw.choice([0.01, 0.3])
            while time.monotonic() < until:
                line, printed = kind()
                demo.type(line)
                expected += printed
                time.sleep(interval)
        demo.type(b"pipes", b"release great 60", b"pipes")
        ending = demo.finish()
        assert ending == (0, expected + ["ok", "principal 60", "ok", "ok"], []), ending
        assert Client(server, "other").vanishings() == []
    return case


def long_replies_are_joined(server):
    """Each of these polls comes in over 150 parts."""
    server.start(LARGEST, timeout="10m")
    organist = Client(server, "organist")
    organist.draw_all(LARGEST)
    organist.play(*(f"press {keyboard} {ALL_NOTES}" for keyboard in KEYBOARDS))
    demo = Demo(server)
    demo.type(b"pipes", b"state")
    pipes = [f"{rank} {ALL_NOTES}" for rank in RANKS]
    state = (["at 16"] + [f"down organist {keyboard} {ALL_NOTES}" for keyboard in KEYBOARDS]
             + ["on " + " ".join(KNOBS)] + [f"speak {line}" for line in pipes])
    assert demo.finish() == (0, ["ok", *pipes, "ok", *state], [])


def the_server_stops(server):
    server.start()
    demo = Demo(server)
    demo.wait_until_playing()
    server.process.terminate()
    assert demo.expect_failure() == []


def the_server_restarts(server):
    server.start()
    demo = Demo(server)
    demo.wait_until_playing()
    server.process.kill()
    server.process.wait()
    server.start()
    assert demo.expect_failure() == []


def freeze(process):
    process.send_signal(signal.SIGSTOP)
    os.waitpid(process.pid, os.WUNTRACED)  # A thread that's waiting for the disk can delay it.


def any_loss(loss, next_input):
    """However it lost the organ, and whatever it was about to do, it stops there and fails."""
    def case(server):
        print(f"port {server.address[1]}: {loss}, and then {next_input}", flush=True)
        server.start(timeout="1s" if loss == "timeout" else "3s")
        demo = Demo(server)
        demo.wait_until_playing()
        freeze(demo.process)
        if loss == "timeout":
            server.wait_for_log("console demo vanished")
        elif loss == "silence":
            freeze(server.process)
        else:
            server.process.kill()
            server.process.wait()
        if loss == "restart":
            server.start()
        if next_input is None:
            demo.process.stdin.close()
        else:
            demo.type(*next_input)
        demo.process.send_signal(signal.SIGCONT)
        assert demo.expect_failure() == []
    return case


def a_typed_ending(typed, code, printed):
    def case(server):
        server.start()
        demo = Demo(server)
        for line in typed:
            demo.type(line)
            time.sleep(0.7)  # It would ping meanwhile.
        ending = demo.finish()
        assert ending[:2] == (code, printed) and len(ending[2]) == code, ending
    return case


def the_reply_to_bye_is_lost(server):
    with socket.socket(socket.AF_INET, socket.SOCK_DGRAM) as organ:
        organ.bind(server.address)
        organ.settimeout(20)
        demo = Demo(server)
        demo.process.stdin.close()
        request, sender = organ.recvfrom(99)
        organ.sendto(b"ok token\n", sender)
        while not request.endswith(b"bye"):
            request = organ.recv(99)
            if request.endswith(b"ping"):
                organ.sendto(request.split()[1] + b" ok\n", sender)
        organ.sendto(organ.recv(99).split()[1] + b" no-session\n", sender)
        assert demo.process.wait(20) == 0


def ctrl_c_ends_the_live_view(server):
    server.start()
    Client(server, "a").play("on mixture")
    # A shell's background job ignores SIGINT, and the demo console would inherit that.
    signal.signal(signal.SIGINT, signal.default_int_handler)
    demo = Demo(server, flags=["--watch"]).process
    entry = demo.stdout.readline() + demo.stdout.readline()
    assert re.fullmatch(rb"request 1 \d+ a on mixture\non mixture\n", entry), entry
    demo.send_signal(signal.SIGINT)
    ending = demo.wait(20), demo.stdout.read(), demo.stderr.read()
    assert ending == (0, b"", b""), ending


def no_organ(server):
    assert Demo(server).expect_failure() == []


run(the_server_stops, the_server_restarts, no_organ, the_reply_to_bye_is_lost,
    ctrl_c_ends_the_live_view, long_replies_are_joined,
    *map(odd_input, LOCALES), *map(any_input, range(4)),
    *(any_loss(loss, next_input) for loss in ["stop", "restart", "timeout", "silence"]
      for next_input in [None, [], [b"ping", b"pipes"], [b"bye"]]),
    a_typed_ending([b"on tuba"], 0, ["error no-such-knob tuba"]),
    a_typed_ending([b"bye", b""], 0, ["ok"]),
    a_typed_ending([b"bye", b"pipes"], 1, ["ok"]))
