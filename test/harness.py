"""What the scripts in test/ and slow/ share: a built server, and consoles that time its replies."""
import concurrent.futures
import contextlib
import json
import multiprocessing
import os
import pathlib
import shutil
import socket
import subprocess
import sys
import tempfile
import threading
import time

from organs import VILLAGE

DEMO = pathlib.Path(__file__).resolve().parent.parent / "demo" / "console.py"
PROGRAM = os.path.abspath(os.environ["PROGRAM"])
LANES = 4  # how many cases run at once, each on its own port


class Server:
    """The built server, with a folder of its own for its data and its log."""

    def __init__(self, port, folder):
        self.address, self.folder, self.log = ("127.0.0.1", port), folder, folder / "log"
        self.children = []

    def spawn(self, arguments, **options):
        self.children.append(subprocess.Popen(arguments, **options))
        return self.children[-1]

    def another(self, folder):
        """A second server, on a port of its own. Stopping this one stops that too."""
        folder.mkdir(exist_ok=True)
        other = Server(self.address[1] + LANES, folder)
        other.children, other.log = self.children, folder / "other-log"
        return other

    def launch(self, organ=VILLAGE, memory=None, timeout="3s"):
        (self.folder / "organ.json").write_text(json.dumps(organ))
        with self.log.open("w") as log:
            self.process = self.spawn(
                [PROGRAM, "--listen", "%s:%d" % self.address, "--organ", "organ.json",
                 "--timeout", timeout],
                cwd=self.folder, stdout=subprocess.PIPE, stderr=log,
                env={**os.environ, "STET_MEMORY": memory} if memory else None)

    def start(self, *arguments, **options):
        self.launch(*arguments, **options)
        assert self.process.stdout.readline().startswith(b"listening on"), self.log.read_text()

    def start_demo(self, *flags, **options):
        return self.spawn([sys.executable, DEMO, "%s:%d" % self.address, *flags], **options)

    def stop(self):
        for child in reversed(self.children):
            child.kill()
            child.wait()

    def wait_for_log(self, text):
        deadline = time.monotonic() + 30
        while text not in self.log.read_text():
            assert time.monotonic() < deadline, self.log.read_text()
            time.sleep(0.1)

    def slow_down(self, calls, fault, path=None):
        """From now on these system calls have this fault, in the words of strace's `inject`."""
        tracer = self.spawn(
            ["strace", "-f", "-p", str(self.process.pid), "-o", self.folder / "trace",
             "-e", f"trace={calls}", "-e", f"inject={calls}:{fault}", *(["-P", path] if path else [])],
            stderr=subprocess.PIPE, text=True)
        said = tracer.stderr.readline()
        assert "attached" in said, said

    def delays(self):
        return (self.folder / "trace").read_text().count("(DELAYED)")


def skip_without_strace():
    with subprocess.Popen(["sleep", "1"]) as target:
        can_attach = shutil.which("strace") and subprocess.run(
            ["strace", "-p", str(target.pid)], capture_output=True).returncode == 0
    if not can_attach:
        reason = "it needs strace, and permission to attach it, to slow the disk"
        pathlib.Path(os.environ["SKIP_FILE"]).write_text(reason)
        sys.exit()


class Client:
    """Repeats a request twice a second until it gets a reply other than `busy`."""

    def __init__(self, server, name):
        self.socket = socket.socket(socket.AF_INET, socket.SOCK_DGRAM)
        self.socket.setsockopt(socket.SOL_SOCKET, socket.SO_RCVBUF, 1 << 20)
        self.socket.connect(server.address)
        self.socket.settimeout(0.5)
        self.patience = 30  # in seconds, for each request
        self.number = 0
        self.longest_silence = 0
        self.token = self._ask(f"hello pipe-organ-action/1 {name}", "ok ")

    def send(self, command):
        """Returns the reply, with " / " between its lines."""
        self.number += 1
        return self._ask(f"{self.token} {self.number} {command}", f"{self.number} ")

    def _ask(self, request, prefix):
        heard, parts = time.monotonic(), {}
        for _ in range(2 * self.patience):
            self.socket.send(request.encode())
            with contextlib.suppress(socket.timeout):
                while True:
                    datagram = self.socket.recv(2048).decode()
                    self.longest_silence = max(self.longest_silence, time.monotonic() - heard)
                    heard, reply = time.monotonic(), datagram[len(prefix):]
                    if not datagram.startswith(prefix) or reply == "busy\n":
                        continue
                    if reply.startswith("part "):
                        heading, text = reply.split("\n", 1)
                        index, count = map(int, heading[5:].split("/"))
                        parts[index] = text
                        if len(parts) < count:
                            continue
                        reply = "".join(parts[at] for at in sorted(parts))
                    return " / ".join(reply.splitlines())
        raise TimeoutError(f"no reply to {request[:60]}")

    def send_burst(self, requests):
        """Sends requests that have their own numbers, once each, and then reads as many datagrams."""
        for request in requests:
            self.socket.send(f"{self.token} {request}".encode())
        self.socket.settimeout(self.patience)
        try:
            return [self.socket.recv(2048) for _ in requests]
        finally:
            self.socket.settimeout(0.5)

    def play(self, *commands):
        for command in commands:
            reply = self.send(command)
            assert reply == "ok", (command, reply)

    def draw_all(self, organ):
        knobs = [knob["name"] for knob in organ["stops"] + organ["couplers"]]
        self.play(*("on " + " ".join(knobs[at:at + 200]) for at in range(0, len(knobs), 200)))

    @contextlib.contextmanager
    def repeating(self, command):
        """Sends a command twice a second meanwhile, and yields the set of its replies."""
        replies, is_over = set(), threading.Event()

        def repeat():
            while not is_over.wait(0.5):
                replies.add(self.send(command))
            replies.add(self.send(command))

        with concurrent.futures.ThreadPoolExecutor() as pool:
            repeater = pool.submit(repeat)
            try:
                yield replies
            finally:
                is_over.set()
            repeater.result()

    def vanishings(self):
        """The `up` lines of each `vanish` in the history."""
        entries, seen, is_behind = [], 0, True
        while is_behind:
            status, *lines = self.send(f"history {seen}").split(" / ")
            assert status == "ok", status
            is_behind = False
            for line in lines:
                kind, word = line.split()[:2]
                if kind in ("request", "vanish"):
                    seen = int(word)
                    entries.append((kind, []))
                elif kind == "up":
                    entries[-1][1].append(line)
                is_behind = kind == "more"
        return [ups for kind, ups in entries if kind == "vanish"]


@contextlib.contextmanager
def undisturbed_player(server):
    """Yields console `a`, while `b` holds middle C and has to be answered as usual."""
    server.start()
    a, b = Client(server, "a"), Client(server, "b")
    a.play("on principal-8")
    b.play("press great 60")
    with b.repeating("pipes") as replies:
        yield a
    assert replies == {"ok / principal 60"}, replies
    assert max(a.longest_silence, b.longest_silence) < 2, (a.longest_silence, b.longest_silence)
    assert b.vanishings() == []


def play_the_village_organ(server, memory):
    """Fills the history under this memory limit, while a second console has to be answered."""
    server.start(memory=memory)
    a, b = Client(server, "a"), Client(server, "b")
    a.draw_all(VILLAGE)
    a.play("store 1")
    b.play("press pedal 40")
    with b.repeating("ping") as replies:
        a.play(*["press great 60", "release great 60"] * 125_000)
    assert replies == {"ok"}, replies


def run(*cases):
    """Runs the cases in a process for each lane, each case with a Server that it has to start."""
    def run_lane(lane):
        port = int(os.environ["PORT"]) + lane
        # Waking a process on another core can take ten times as long as a request. Going by the
        # port spreads out the scripts that have only one case.
        if hasattr(os, "sched_setaffinity"):
            cores = sorted(os.sched_getaffinity(0))
            os.sched_setaffinity(0, {cores[port % len(cores)]})
        for case in cases[lane::LANES]:
            with tempfile.TemporaryDirectory(dir=".") as folder:
                server = Server(port, pathlib.Path(folder).resolve())
                try:
                    case(server)
                finally:
                    server.stop()

    lanes = [multiprocessing.get_context("fork").Process(target=run_lane, args=[lane])
             for lane in range(LANES)]
    for lane in lanes:
        lane.start()
    for lane in lanes:
        lane.join()
    sys.exit(any(lane.exitcode for lane in lanes))
