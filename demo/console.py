#!/usr/bin/env python3
"""console.py HOST:PORT [--watch]

A small console. It sends each line of its input as a command, and prints the reply.
With --watch, it prints the organ's history as it's made, until it's interrupted.
It exits with 1 if it loses its session or the organ.
"""
import contextlib
import queue
import socket
import sys
import threading
import time

MAX_REQUEST = 8192  # in bytes. The organ ignores a longer datagram.
PING_INTERVAL = 0.5  # These three are in seconds.
REPEAT_INTERVAL = 0.25
PATIENCE = 10
BAD_COMMAND = "error bad-command\n"
NO_SESSION = "no-session\n"


class Console:
    """A session with the organ. It numbers the requests, and repeats each until it's answered."""

    def __init__(self, address, name):
        self.socket = socket.socket(socket.AF_INET, socket.SOCK_DGRAM)
        self.socket.setsockopt(socket.SOL_SOCKET, socket.SO_RCVBUF, 1 << 20)
        self.socket.connect(address)
        self.socket.settimeout(REPEAT_INTERVAL)
        self.number = 0
        welcome, _ = self._ask(f"hello pipe-organ-action/1 {name}", "")
        if not welcome.startswith("ok "):
            raise ConnectionError(welcome.strip())
        self.token = welcome.split()[1]

    def send(self, command):
        """Returns the whole reply."""
        request = f"{self.token} {self.number + 1} {command}"
        if len(request.encode()) > MAX_REQUEST:
            return BAD_COMMAND
        self.number += 1
        reply, was_repeated = self._ask(request, f"{self.number} ")
        if command == "bye" and reply == NO_SESSION and was_repeated:
            return "ok\n"  # The first `bye` ended the session, and its reply was lost.
        return reply

    def until_ping(self):
        """How many seconds are left before the session should be kept alive."""
        return max(0, self._asked_at + PING_INTERVAL - time.monotonic())

    def _ask(self, request, prefix):
        """Returns the whole reply, and whether the request had to be sent more than once."""
        self._asked_at = time.monotonic()
        parts, was_repeated = {}, False
        # Patience goes by the tries and not the clock, so that being suspended doesn't use it up.
        patience = PATIENCE
        while patience > 0:
            patience -= REPEAT_INTERVAL
            self.socket.send(request.encode())
            for reply in self._replies(prefix):
                if reply.startswith("part "):
                    heading, text = reply.split("\n", 1)
                    index, count = map(int, heading[5:].split("/"))
                    parts[index] = text
                    if len(parts) == count:
                        return "".join(parts[i] for i in sorted(parts)), was_repeated
                elif reply == "busy\n":
                    patience = PATIENCE
                else:
                    return reply, was_repeated
            was_repeated = True
        raise TimeoutError("the organ doesn't answer")

    def _replies(self, prefix):
        """Yields replies until there's a pause, skipping late ones to other requests."""
        while True:
            try:
                text = self.socket.recv(2048).decode()
            except socket.timeout:
                return
            if text.startswith(prefix):
                yield text[len(prefix):]


def watch(console):
    """Prints every entry that's kept, and then each new one."""
    seen = 0
    while True:
        status, *lines = console.send(f"history {seen}").splitlines()
        if status != "ok":  # After a restart the numbers begin again, so it can't just go on.
            sys.exit(f"stopped after entry {seen}: {status}")
        is_behind = False
        for line in lines:
            kind, word = line.split()[:2]
            if kind == "more":
                is_behind = True
                continue
            if kind == "lost":
                seen += int(word)
            elif kind in ("request", "vanish"):
                seen = int(word)
            print(line)
        sys.stdout.flush()
        if not is_behind:
            time.sleep(0.05)


def read_input(lines):
    """Queues each line as bytes, so that no locale can refuse one, and then None or the failure."""
    try:
        # Python aborts at its exit if a thread is reading sys.stdin's own buffer.
        for line in open(0, "rb", closefd=False):
            lines.put(line)
        lines.put(None)
    except (OSError, MemoryError) as error:
        lines.put(error)


def input_lines(while_waiting):
    """Yields each line of the input, as bytes.

    Before each wait it calls `while_waiting`, which returns how long to wait at most, or None.
    """
    lines = queue.Queue(1)
    threading.Thread(target=read_input, args=[lines], daemon=True).start()
    while True:
        try:
            line = lines.get(timeout=while_waiting())
        except queue.Empty:
            continue
        if line is None:
            return
        if isinstance(line, Exception):
            sys.exit(f"can't read the input: {line!r}")
        yield line


class Player:
    """Turns typed lines into commands, and ends the program if they can't be carried out."""

    def __init__(self, console):
        self.console, self.has_left = console, False

    def reply_to(self, line):
        try:
            command = line.decode().strip()
        except UnicodeDecodeError:
            return BAD_COMMAND
        return self._send(command) if command else ""

    def keep_alive(self):
        """Pings if it's time to. Returns the seconds until the next ping, or None after `bye`."""
        if self.has_left:
            return None
        if self.console.until_ping() == 0:
            self._send("ping")
        return self.console.until_ping()

    def leave(self):
        if not self.has_left:
            self._send("bye")

    def _send(self, command):
        if self.has_left:
            sys.exit("there's a command after bye")
        reply = self.console.send(command)
        if reply == NO_SESSION:
            sys.exit("lost the session: it timed out, or the organ has restarted")
        self.has_left = command == "bye"
        return reply


def play(console):
    """Sends each line of the input, and prints its reply."""
    player = Player(console)
    for line in input_lines(while_waiting=player.keep_alive):
        print(player.reply_to(line), end="", flush=True)
    player.leave()


def main():
    if len(sys.argv) < 2 or sys.argv[2:] not in ([], ["--watch"]):
        sys.exit(__doc__)
    host, port = sys.argv[1].rsplit(":", 1)
    try:
        console = Console((host, int(port)), "demo")
        if sys.argv[2:]:
            with contextlib.suppress(KeyboardInterrupt):
                watch(console)
        else:
            play(console)
    except BrokenPipeError:
        sys.exit("the output was closed")
    except OSError as error:
        sys.exit(f"lost the organ: {error}")


if __name__ == "__main__":
    main()
