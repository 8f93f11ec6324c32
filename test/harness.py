"""What the scripts in test/ and slow/ share: a built server, and consoles that time its replies."""
import concurrent.futures
import contextlib
import os
import pathlib
import queue
import shutil
import socket
import subprocess
import sys
import tempfile
import threading
import time

PROJECT = pathlib.Path(__file__).resolve().parent.parent
VILLAGE = PROJECT / "organs" / "village.json"
PROGRAM = os.path.abspath(os.environ["PROGRAM"])


class Server:
    """The built server, with a folder of its own for its data and its log."""

    def __init__(self, port, folder):
        self.address, self.folder, self.log = ("127.0.0.1", port), folder, folder / "log"
        self.children = []

    def spawn(self, arguments, **options):
        self.children.append(subprocess.Popen(arguments, **options))
        return self.children[-1]

    def start(self):
        with self.log.open("w") as log:
            self.process = self.spawn(
                [PROGRAM, "--listen", "%s:%d" % self.address, "--organ", VILLAGE],
                cwd=self.folder, stdout=subprocess.PIPE, stderr=log)
        assert self.process.stdout.readline().startswith(b"listening on"), self.log.read_text()

    def stop(self):
        for child in reversed(self.children):
            child.kill()
            child.wait()

    def slow_down(self, calls, fault, path=None):
        """From now on these system calls have this fault, in the words of strace's `inject`."""
        tracer = self.spawn(
            ["strace", "-f", "-p", str(self.process.pid), "-o", self.folder / "trace",
             "-e", f"trace={calls}", "-e", f"inject={calls}:{fault}", *(["-P", path] if path else [])],
            stderr=subprocess.PIPE, text=True)
        said = tracer.stderr.readline()
        assert "attached" in said, said

    def delays(self):
        return (self.folder / "trace").read_text().count("(DELAYED)")


def skip_without_strace():
    if not shutil.which("strace"):
        pathlib.Path(os.environ["SKIP_FILE"]).write_text("it needs strace, to slow the disk")
        sys.exit()


class Client:
    """Repeats a request twice a second until it gets a reply other than `busy`."""

    def __init__(self, server, name):
        self.socket = socket.socket(socket.AF_INET, socket.SOCK_DGRAM)
        self.socket.setsockopt(socket.SOL_SOCKET, socket.SO_RCVBUF, 1 << 20)
        self.socket.connect(server.address)
        self.socket.settimeout(10)
        self.socket.send(f"hello pipe-organ-action/1 {name}".encode())
        self.token = self.socket.recv(99).split()[1].decode()
        self.socket.settimeout(0.5)
        self.number = 0
        self.longest_silence = 0

    def send(self, command):
        """Returns the reply, with " / " between its lines."""
        self.number += 1
        heard, parts = time.monotonic(), {}
        while time.monotonic() - heard < 30:
            self.socket.send(f"{self.token} {self.number} {command}".encode())
            with contextlib.suppress(socket.timeout):
                while True:
                    number, reply = self.socket.recv(2048).decode().split(" ", 1)
                    self.longest_silence = max(self.longest_silence, time.monotonic() - heard)
                    heard = time.monotonic()
                    if int(number) != self.number or reply == "busy\n":
                        continue
                    if reply.startswith("part "):
                        heading, text = reply.split("\n", 1)
                        index, count = map(int, heading[5:].split("/"))
                        parts[index] = text
                        if len(parts) < count:
                            continue
                        reply = "".join(parts[at] for at in sorted(parts))
                    return " / ".join(reply.splitlines())
        raise TimeoutError(f"no reply to {command}")

    def play(self, *commands):
        for command in commands:
            reply = self.send(command)
            assert reply == "ok", (command, reply)

    @contextlib.contextmanager
    def repeating(self, command):
        """Sends a command twice a second meanwhile, and yields the set of its replies."""
        replies, is_over = set(), threading.Event()

        def repeat():
            while not is_over.wait(0.5):
                replies.add(self.send(command))
            replies.add(self.send(command))

        with concurrent.futures.ThreadPoolExecutor() as pool:
            repeater = pool.submit(repeat)
            try:
                yield replies
            finally:
                is_over.set()
            repeater.result()

    def vanishings(self):
        """The `up` lines of each `vanish` in the history."""
        entries, seen, is_behind = [], 0, True
        while is_behind:
            status, *lines = self.send(f"history {seen}").split(" / ")
            assert status == "ok", status
            is_behind = False
            for line in lines:
                kind, word = line.split()[:2]
                if kind in ("request", "vanish"):
                    seen = int(word)
                    entries.append((kind, []))
                elif kind == "up":
                    entries[-1][1].append(line)
                is_behind = kind == "more"
        return [ups for kind, ups in entries if kind == "vanish"]


@contextlib.contextmanager
def undisturbed_player(server):
    """Yields console `a`, while `b` holds middle C and has to be answered as usual."""
    server.start()
    a, b = Client(server, "a"), Client(server, "b")
    a.play("on principal-8")
    b.play("press great 60")
    with b.repeating("pipes") as replies:
        yield a
    assert replies == {"ok / principal 60"}, replies
    assert max(a.longest_silence, b.longest_silence) < 2, (a.longest_silence, b.longest_silence)
    assert b.vanishings() == []


def run(*cases):
    """Runs the cases, four at a time, each with a Server that it has to start."""
    ports = queue.Queue()
    for offset in range(4):
        ports.put(int(os.environ["PORT"]) + offset)

    def run_case(case):
        with tempfile.TemporaryDirectory(dir=".") as folder:
            server = Server(ports.get(), pathlib.Path(folder).resolve())
            try:
                case(server)
            finally:
                server.stop()
                ports.put(server.address[1])

    with concurrent.futures.ThreadPoolExecutor(4) as pool:
        outcomes = [(case, pool.submit(run_case, case)) for case in cases]
    failures = [f"{case.__name__}: {outcome.exception()!r}"
                for case, outcome in outcomes if outcome.exception()]
    sys.exit("\n".join(failures) or 0)
