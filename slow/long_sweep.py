#!/usr/bin/env python3
"""Makes the longest sweep that there can be, of 100,000 runs. It takes a few minutes.

    PROGRAM=tmp/main PORT=9000 slow/long_sweep.py
"""
import socket
import statistics
import sys
import time
from pathlib import Path

sys.path.insert(0, str(Path(__file__).resolve().parent.parent / "test"))
from harness import Relay

PLACES = 100_000
REQUEST = b"7" * (PLACES + 1)


def bytes_delivered(key):
    client, server = relay.join_run(key)
    with client, server:
        client.sendall(REQUEST)
        client.shutdown(socket.SHUT_WR)
        return len(server.makefile("rb").read())


def sweep():
    control, key = relay.open_hunt("sweep server=off cut=close")
    lines = (line.strip() for line in control.makefile())
    assert bytes_delivered(key) == len(REQUEST)

    waits = []
    for offset in range(1, PLACES + 1):
        start = time.monotonic()
        control.sendall(b"pass\n")
        assert next(lines) == f"run client:{offset}:close"
        waits.append(time.monotonic() - start)
        assert bytes_delivered(key) == offset

    control.sendall(b"pass\n")
    assert list(lines) == ["clean", f"covered client {PLACES}/{PLACES}"]

    first, last = statistics.median(waits[:5000]), statistics.median(waits[-5000:])
    print(f"the first runs came after {first * 1e6:.0f} us, and the last after {last * 1e6:.0f} us")
    assert last < 3 * first


with Relay(timeout=30) as relay:
    sweep()
