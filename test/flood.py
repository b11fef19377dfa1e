#!/usr/bin/env python3
"""Floods the built relay at full loopback speed, which takes sendfile, and times everyone else."""
import contextlib
import os
import socket
import subprocess
import tempfile
import time
from concurrent.futures import ThreadPoolExecutor

ADDRESS = ("127.0.0.1", int(os.environ["PORT"]))
FILE_SIZE = 64 << 20
MAX_DELAY = 0.2


def dial(greeting):
    connection = socket.create_connection(ADDRESS)
    connection.sendall(f"{greeting}\n".encode())
    return connection


class Run:
    """The first run of a replay."""

    def __init__(self, recipe):
        self.control = dial(f"replay {recipe}")
        self.key = self.control.makefile().readline().split()[1]
        self.client, self.server = dial(f"client {self.key}"), dial(f"server {self.key}")
        for end in self.client, self.server:
            assert end.recv(3, socket.MSG_WAITALL) == b"go\n"


def flood(sender, seconds):
    """Raises if a write fails."""
    end = time.monotonic() + seconds
    while time.monotonic() < end:
        os.sendfile(sender.fileno(), cached.fileno(), 0, FILE_SIZE)


def check_prompt(directions, seconds):
    """Sends a byte in each direction every 100 ms."""
    for _ in range(seconds * 10):
        time.sleep(0.1)
        for sender, receiver in directions:
            start = time.monotonic()
            sender.sendall(b"!")
            assert receiver.recv(1) == b"!"
            delay = time.monotonic() - start
            assert delay < MAX_DELAY, f"a byte took {delay * 1000:.0f} ms"


def flood_after_close():
    run = Run("client:5:close")
    flooding = threads.submit(flood, run.client, 5)
    check_prompt([(run.server, run.client)], 5)
    flooding.result()
    assert run.server.makefile("rb").read() == b"xxxxx"


def senders():
    """Yields a connection in each state that one can be in, with a name for that state."""
    yield "no first line", socket.create_connection(ADDRESS)
    yield "refused", dial("client guess")

    run = Run("client:5:600000ms")
    yield "paused", run.client
    yield "waiting", dial(f"server {run.key}")
    yield "control", run.control

    run = Run("client:5:1ms")
    threads.submit(drain, run.server)
    yield "carried", run.client

    run = Run("client:5:close server:5:close")
    yield "cut off", run.server
    yield "cut off after the other side", run.client

    run = Run("client:5:1ms")
    run.server.close()
    yield "receiver gone", run.client

    run = Run("client:0:close server:0:close")
    run.control.sendall(b"pass\n")
    yield "run over", run.client


def drain(receiver):
    while receiver.recv(1 << 20):
        pass


def flood_in_every_state():
    other = Run("client:0:1ms")
    for state, sender in senders():
        print(f"flooding: {state}", flush=True)
        flooding = threads.submit(flood, sender, 1)
        check_prompt([(other.client, other.server), (other.server, other.client)], 1)

        # In some states the relay rightly holds a sender up, or has hung up on it.
        with contextlib.suppress(OSError):
            sender.shutdown(socket.SHUT_WR)
            flooding.result()


command = [os.environ["PROGRAM"], "--listen", "%s:%d" % ADDRESS]
with (
    tempfile.TemporaryFile(buffering=0) as cached,
    ThreadPoolExecutor() as threads,
    subprocess.Popen(command, stdout=subprocess.PIPE) as relay,
):
    try:
        cached.write(b"x" * FILE_SIZE)
        relay.stdout.readline()
        flood_in_every_state()
        flood_after_close()
    finally:
        relay.terminate()
