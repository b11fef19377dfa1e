#!/usr/bin/env python3
"""Starts the built relay in ways that can't work, and looks at how it exits."""
import subprocess

from harness import COMMAND, PROGRAM, Relay, read_line


def check_exit(command, code):
    ended = subprocess.run(command, capture_output=True, timeout=30)
    assert ended.returncode == code and ended.stderr and not ended.stdout, ended


check_exit([PROGRAM], 2)
check_exit([PROGRAM, "--listen", "nonsense"], 2)
with Relay(timeout=10) as relay:
    check_exit(COMMAND, 1)

    # The relay that had the port still serves a hunt.
    control, key = relay.open_hunt("hunt")
    client, server = relay.join_run(key)
    client.sendall(b"GET 1234\r\n")
    assert read_line(server) == "GET 1234\r"
    control.sendall(b"fail\n")
    assert read_line(control) == "broken uncut"
