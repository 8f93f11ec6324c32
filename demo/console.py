#!/usr/bin/env python3
"""console.py HOST:PORT [--watch]

A small console. It sends each line of its input as a command, and prints the reply.
With --watch, it prints the organ's history as it's made, until it's interrupted.
"""
import queue
import socket
import sys
import threading
import time


class Console:
    def __init__(self, address, name):
        self.socket = socket.socket(socket.AF_INET, socket.SOCK_DGRAM)
        self.socket.setsockopt(socket.SOL_SOCKET, socket.SO_RCVBUF, 1 << 20)
        self.socket.connect(address)
        self.socket.settimeout(0.25)
        self.number = 0
        welcome = self._ask(f"hello pipe-organ-action/1 {name}", "")
        if not welcome.startswith("ok "):
            raise ConnectionError(welcome.strip())
        self.token = welcome.split()[1]

    def send(self, command):
        self.number += 1
        return self._ask(f"{self.token} {self.number} {command}", f"{self.number} ")

    def _ask(self, request, prefix):
        """Sends the request until its whole reply has arrived."""
        parts = {}
        for _ in range(40):
            self.socket.send(request.encode())
            for reply in self._replies(prefix):
                if reply.startswith("part "):
                    heading, text = reply.split("\n", 1)
                    index, count = map(int, heading[5:].split("/"))
                    parts[index] = text
                    if len(parts) == count:
                        return "".join(parts[i] for i in sorted(parts))
                elif reply != "busy\n":
                    return reply
        raise TimeoutError("the organ doesn't answer")

    def _replies(self, prefix):
        """Yields replies until there's a pause, skipping late ones to other requests."""
        while True:
            try:
                text = self.socket.recv(2048).decode()
            except socket.timeout:
                return
            if text.startswith(prefix):
                yield text[len(prefix):]


def watch(console):
    """Prints every entry that's kept, and then each new one."""
    seen = 0
    while True:
        status, *lines = console.send(f"history {seen}").splitlines()
        if status != "ok":  # After a restart the numbers begin again, so it can't just go on.
            sys.exit(f"stopped after entry {seen}: {status}")
        is_behind = False
        for line in lines:
            kind, word = line.split()[:2]
            if kind == "more":
                is_behind = True
                continue
            if kind == "lost":
                seen += int(word)
            elif kind in ("request", "vanish"):
                seen = int(word)
            print(line)
        sys.stdout.flush()
        if not is_behind:
            time.sleep(0.05)


def main():
    if len(sys.argv) < 2 or sys.argv[2:] not in ([], ["--watch"]):
        sys.exit(__doc__)
    host, port = sys.argv[1].rsplit(":", 1)
    console = Console((host, int(port)), "demo")
    if sys.argv[2:]:
        try:
            watch(console)
        except KeyboardInterrupt:
            return
        except (ConnectionError, TimeoutError) as error:
            sys.exit(f"lost the organ: {error}")
    lines = queue.Queue()

    def read_input():
        for line in sys.stdin:
            lines.put(line.strip())
        lines.put(None)

    threading.Thread(target=read_input, daemon=True).start()
    while True:
        try:
            line = lines.get(timeout=0.5)
        except queue.Empty:
            console.send("ping")
            continue
        if line is None:
            console.send("bye")
            return
        if line:
            print(console.send(line), end="", flush=True)


if __name__ == "__main__":
    main()
