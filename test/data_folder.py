#!/usr/bin/env python3
"""Checks that the built server keeps its data folder to itself."""
import sys

sys.dont_write_bytecode = True
from harness import Client, run


def two_servers_on_one_folder(server):
    server.start(timeout="1m")
    a = Client(server, "a")
    a.play("on mixture", "store 1")
    second = server.another(server.folder)
    second.launch()
    assert second.process.wait(40) == 3, second.log.read_text()
    a.play("cancel", "recall 1")
    assert a.send("drawn") == "ok / mixture"


run(two_servers_on_one_folder)
