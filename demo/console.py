#!/usr/bin/env python3
"""console.py HOST:PORT

A small console. It sends each line of its input as a command, and prints the reply.
"""
import queue
import socket
import sys
import threading


class Console:
    def __init__(self, address, name):
        self.socket = socket.socket(socket.AF_INET, socket.SOCK_DGRAM)
        self.socket.setsockopt(socket.SOL_SOCKET, socket.SO_RCVBUF, 1 << 20)
        self.socket.connect(address)
        self.socket.settimeout(0.25)
        self.number = 0
        welcome = self._ask(f"hello pipe-organ-action/1 {name}", "")
        if not welcome.startswith("ok "):
            raise ConnectionError(welcome.strip())
        self.token = welcome.split()[1]

    def send(self, command):
        self.number += 1
        return self._ask(f"{self.token} {self.number} {command}", f"{self.number} ")

    def _ask(self, request, prefix):
        """Sends the request until its whole reply has arrived."""
        parts = {}
        for _ in range(40):
            self.socket.send(request.encode())
            for reply in self._replies(prefix):
                if reply.startswith("part "):
                    heading, text = reply.split("\n", 1)
                    index, count = map(int, heading[5:].split("/"))
                    parts[index] = text
                    if len(parts) == count:
                        return "".join(parts[i] for i in sorted(parts))
                elif reply != "busy\n":
                    return reply
        raise TimeoutError("the organ doesn't answer")

    def _replies(self, prefix):
        """Yields replies until there's a pause, skipping late ones to other requests."""
        while True:
            try:
                text = self.socket.recv(2048).decode()
            except socket.timeout:
                return
            if text.startswith(prefix):
                yield text[len(prefix):]


def main():
    host, port = sys.argv[1].rsplit(":", 1)
    console = Console((host, int(port)), "demo")
    lines = queue.Queue()

    def read_input():
        for line in sys.stdin:
            lines.put(line.strip())
        lines.put(None)

    threading.Thread(target=read_input, daemon=True).start()
    while True:
        try:
            line = lines.get(timeout=0.5)
        except queue.Empty:
            console.send("ping")
            continue
        if line is None:
            console.send("bye")
            return
        if line:
            print(console.send(line), end="", flush=True)


if __name__ == "__main__":
    main()
