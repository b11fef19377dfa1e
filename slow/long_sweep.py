#!/usr/bin/env python3
"""Makes the longest sweep that there can be, of 100,000 runs. It takes a few minutes.

    PROGRAM=tmp/main PORT=9000 slow/long_sweep.py
"""
import os
import socket
import statistics
import subprocess
import time

PLACES = 100_000
ADDRESS = ("127.0.0.1", int(os.environ["PORT"]))
REQUEST = b"7" * (PLACES + 1)


def dial(greeting):
    connection = socket.create_connection(ADDRESS, timeout=30)
    connection.sendall(f"{greeting}\n".encode())
    return connection


def bytes_delivered(key):
    with dial(f"client {key}") as client, dial(f"server {key}") as server:
        for end in client, server:
            assert end.recv(3) == b"go\n"
        client.sendall(REQUEST)
        client.shutdown(socket.SHUT_WR)
        return len(server.makefile("rb").read())


def sweep():
    control = dial("sweep server=off cut=close")
    lines = (line.strip() for line in control.makefile())
    key = next(lines).removeprefix("key ")
    assert next(lines) == "run uncut" and bytes_delivered(key) == len(REQUEST)

    waits = []
    for offset in range(1, PLACES + 1):
        start = time.monotonic()
        control.sendall(b"pass\n")
        assert next(lines) == f"run client:{offset}:close"
        waits.append(time.monotonic() - start)
        assert bytes_delivered(key) == offset

    control.sendall(b"pass\n")
    assert list(lines) == ["clean", f"covered client {PLACES}/{PLACES}"]

    first, last = statistics.median(waits[:5000]), statistics.median(waits[-5000:])
    print(f"the first runs came after {first * 1e6:.0f} us, and the last after {last * 1e6:.0f} us")
    assert last < 3 * first


command = [os.environ["PROGRAM"], "--listen", "%s:%d" % ADDRESS]
with subprocess.Popen(command, stdout=subprocess.PIPE) as relay:
    try:
        relay.stdout.readline()
        sweep()
    finally:
        relay.terminate()
