#!/usr/bin/env python3
"""console.py HOST:PORT [--watch]

A small console. It sends each line of its input as a command, and prints the reply.
With --watch, it prints the organ's history as it's made, until it's interrupted.
It exits with 1 if it loses its session or the organ.
"""
import contextlib
import queue
import socket
import sys
import threading
import time

MAX_REQUEST = 8192  # in bytes. The organ ignores a longer datagram.
PING_INTERVAL = 0.5
BAD_COMMAND = "error bad-command\n"


class Console:
    def __init__(self, address, name):
        self.socket = socket.socket(socket.AF_INET, socket.SOCK_DGRAM)
        self.socket.setsockopt(socket.SOL_SOCKET, socket.SO_RCVBUF, 1 << 20)
        self.socket.connect(address)
        self.socket.settimeout(0.25)
        self.number = 0
        welcome = self._ask(f"hello pipe-organ-action/1 {name}", "")
        if not welcome.startswith("ok "):
            raise ConnectionError(welcome.strip())
        self.token = welcome.split()[1]

    def send(self, command):
        request = f"{self.token} {self.number + 1} {command}"
        if len(request.encode()) > MAX_REQUEST:
            return BAD_COMMAND
        self.number += 1
        return self._ask(request, f"{self.number} ")

    def _ask(self, request, prefix):
        """Sends the request until its whole reply has arrived, or 10 s pass without a `busy`."""
        self.asked_at, self.tries = time.monotonic(), 0
        parts = {}
        while self.tries < 40:
            self.tries += 1
            self.socket.send(request.encode())
            for reply in self._replies(prefix):
                if reply.startswith("part "):
                    heading, text = reply.split("\n", 1)
                    index, count = map(int, heading[5:].split("/"))
                    parts[index] = text
                    if len(parts) == count:
                        return "".join(parts[i] for i in sorted(parts))
                elif reply == "busy\n":
                    self.tries = 0
                else:
                    return reply
        raise TimeoutError("the organ doesn't answer")

    def _replies(self, prefix):
        """Yields replies until there's a pause, skipping late ones to other requests."""
        while True:
            try:
                text = self.socket.recv(2048).decode()
            except socket.timeout:
                return
            if text.startswith(prefix):
                yield text[len(prefix):]


def watch(console):
    """Prints every entry that's kept, and then each new one."""
    seen = 0
    while True:
        status, *lines = console.send(f"history {seen}").splitlines()
        if status != "ok":  # After a restart the numbers begin again, so it can't just go on.
            sys.exit(f"stopped after entry {seen}: {status}")
        is_behind = False
        for line in lines:
            kind, word = line.split()[:2]
            if kind == "more":
                is_behind = True
                continue
            if kind == "lost":
                seen += int(word)
            elif kind in ("request", "vanish"):
                seen = int(word)
            print(line)
        sys.stdout.flush()
        if not is_behind:
            time.sleep(0.05)


def read_input(lines):
    """Queues each line as bytes, so that no locale can refuse one, and then None or the failure."""
    try:
        # Python aborts at its exit if a thread is reading sys.stdin's own buffer.
        for line in open(0, "rb", closefd=False):
            lines.put(line)
        lines.put(None)
    except (OSError, MemoryError) as error:
        lines.put(error)


def play(console):
    """Sends each line of the input, and pings whenever it has sent nothing for a while."""
    lines, has_left = queue.Queue(1), False
    threading.Thread(target=read_input, args=[lines], daemon=True).start()

    def send(command):
        reply = console.send(command)
        if reply != "no-session\n":
            return reply
        if command == "bye" and console.tries > 1:  # The first one's reply was lost.
            return "ok\n"
        sys.exit("lost the session: it timed out, or the organ has restarted")

    def until_ping():
        return None if has_left else max(0, console.asked_at + PING_INTERVAL - time.monotonic())

    while True:
        if until_ping() == 0:
            send("ping")
        try:
            line = lines.get(timeout=until_ping())
        except queue.Empty:
            continue
        if line is None:
            break
        if isinstance(line, Exception):
            sys.exit(f"can't read the input: {line!r}")
        try:
            command = line.decode().strip()
        except UnicodeDecodeError:
            print(BAD_COMMAND, end="", flush=True)
            continue
        if command and has_left:
            sys.exit("there's a command after bye")
        if command:
            print(send(command), end="", flush=True)
            has_left = command == "bye"
    if not has_left:
        send("bye")


def main():
    if len(sys.argv) < 2 or sys.argv[2:] not in ([], ["--watch"]):
        sys.exit(__doc__)
    host, port = sys.argv[1].rsplit(":", 1)
    try:
        console = Console((host, int(port)), "demo")
        if sys.argv[2:]:
            with contextlib.suppress(KeyboardInterrupt):
                watch(console)
        else:
            play(console)
    except BrokenPipeError:
        sys.exit("the output was closed")
    except OSError as error:
        sys.exit(f"lost the organ: {error}")


if __name__ == "__main__":
    main()
