#!/usr/bin/env python3
"""console.py HOST:PORT [--watch]

A small console. It sends each line of its input as a command, and prints the reply.
With --watch, it prints the organ's history as it's made, until it's interrupted.
"""
import queue
import socket
import sys
import threading
import time

MAX_REQUEST = 8192  # in bytes. The organ ignores a longer datagram.
PING_INTERVAL = 0.5
BAD_COMMAND = "error bad-command\n"


class Console:
    def __init__(self, address, name):
        self.socket = socket.socket(socket.AF_INET, socket.SOCK_DGRAM)
        self.socket.setsockopt(socket.SOL_SOCKET, socket.SO_RCVBUF, 1 << 20)
        self.socket.connect(address)
        self.socket.settimeout(0.25)
        self.number = 0
        welcome = self._ask(f"hello pipe-organ-action/1 {name}", "")
        if not welcome.startswith("ok "):
            raise ConnectionError(welcome.strip())
        self.token = welcome.split()[1]

    def send(self, command):
        request = f"{self.token} {self.number + 1} {command}"
        if len(request.encode()) > MAX_REQUEST:
            return BAD_COMMAND
        self.number += 1
        return self._ask(request, f"{self.number} ")

    def _ask(self, request, prefix):
        """Sends the request until its whole reply has arrived."""
        self.asked_at = time.monotonic()
        parts = {}
        for _ in range(40):
            self.socket.send(request.encode())
            for reply in self._replies(prefix):
                if reply.startswith("part "):
                    heading, text = reply.split("\n", 1)
                    index, count = map(int, heading[5:].split("/"))
                    parts[index] = text
                    if len(parts) == count:
                        return "".join(parts[i] for i in sorted(parts))
                elif reply != "busy\n":
                    return reply
        raise TimeoutError("the organ doesn't answer")

    def _replies(self, prefix):
        """Yields replies until there's a pause, skipping late ones to other requests."""
        while True:
            try:
                text = self.socket.recv(2048).decode()
            except socket.timeout:
                return
            if text.startswith(prefix):
                yield text[len(prefix):]


def watch(console):
    """Prints every entry that's kept, and then each new one."""
    seen = 0
    while True:
        status, *lines = console.send(f"history {seen}").splitlines()
        if status != "ok":  # After a restart the numbers begin again, so it can't just go on.
            sys.exit(f"stopped after entry {seen}: {status}")
        is_behind = False
        for line in lines:
            kind, word = line.split()[:2]
            if kind == "more":
                is_behind = True
                continue
            if kind == "lost":
                seen += int(word)
            elif kind in ("request", "vanish"):
                seen = int(word)
            print(line)
        sys.stdout.flush()
        if not is_behind:
            time.sleep(0.05)


def read_input(lines):
    """Queues each line as bytes, so that no locale can refuse one, and then None."""
    try:
        # Python aborts at its exit if a thread is reading sys.stdin's own buffer.
        for line in open(0, "rb", closefd=False):
            lines.put(line)
    finally:
        lines.put(None)


def play(console):
    """Sends each line of the input, and pings whenever it has sent nothing for a while."""
    lines = queue.Queue(1)
    threading.Thread(target=read_input, args=[lines], daemon=True).start()

    def until_ping():
        return max(0, console.asked_at + PING_INTERVAL - time.monotonic())

    while True:
        if until_ping() == 0:
            console.send("ping")
        try:
            line = lines.get(timeout=until_ping())
        except queue.Empty:
            continue
        if line is None:
            console.send("bye")
            return
        try:
            command = line.decode().strip()
        except UnicodeDecodeError:
            print(BAD_COMMAND, end="", flush=True)
            continue
        if command:
            print(console.send(command), end="", flush=True)


def main():
    if len(sys.argv) < 2 or sys.argv[2:] not in ([], ["--watch"]):
        sys.exit(__doc__)
    host, port = sys.argv[1].rsplit(":", 1)
    console = Console((host, int(port)), "demo")
    if sys.argv[2:]:
        try:
            watch(console)
        except KeyboardInterrupt:
            return
        except (ConnectionError, TimeoutError) as error:
            sys.exit(f"lost the organ: {error}")
    play(console)


if __name__ == "__main__":
    main()
