#!/usr/bin/env python3
"""Floods the built relay at full loopback speed, which takes sendfile, and times everyone else."""
import contextlib
import os
import socket
import tempfile
import time
from concurrent.futures import ThreadPoolExecutor

from harness import Relay

FILE_SIZE = 64 << 20
MAX_DELAY = 0.2


class Run:
    """The first run of a replay."""

    def __init__(self, recipe):
        self.control, self.key = relay.open_hunt(f"replay {recipe}")
        self.client, self.server = relay.join_run(self.key)


def flood(sender, seconds):
    """Raises if a write fails."""
    end = time.monotonic() + seconds
    while time.monotonic() < end:
        os.sendfile(sender.fileno(), cached.fileno(), 0, FILE_SIZE)


def check_prompt(directions, seconds):
    """Sends a byte in each direction every 100 ms."""
    for _ in range(seconds * 10):
        time.sleep(0.1)
        for sender, receiver in directions:
            start = time.monotonic()
            sender.sendall(b"!")
            assert receiver.recv(1) == b"!"
            delay = time.monotonic() - start
            assert delay < MAX_DELAY, f"a byte took {delay * 1000:.0f} ms"


def flood_after_close():
    run = Run("client:5:close")
    flooding = threads.submit(flood, run.client, 5)
    check_prompt([(run.server, run.client)], 5)
    flooding.result()
    assert run.server.makefile("rb").read() == b"xxxxx"


def senders():
    """Yields a connection in each state that one can be in, with a name for that state."""
    yield "no first line", relay.connect()
    yield "refused", relay.dial("client guess")

    run = Run("client:5:600000ms")
    yield "paused", run.client
    yield "waiting", relay.dial(f"server {run.key}")
    yield "control", run.control

    run = Run("client:5:1ms")
    threads.submit(drain, run.server)
    yield "carried", run.client

    run = Run("client:5:close server:5:close")
    yield "cut off", run.server
    yield "cut off after the other side", run.client

    run = Run("client:5:1ms")
    run.server.close()
    yield "receiver gone", run.client

    run = Run("client:0:close server:0:close")
    run.control.sendall(b"pass\n")
    yield "run over", run.client


def drain(receiver):
    while receiver.recv(1 << 20):
        pass


def flood_in_every_state():
    other = Run("client:0:1ms")
    for state, sender in senders():
        print(f"flooding: {state}", flush=True)
        flooding = threads.submit(flood, sender, 1)
        check_prompt([(other.client, other.server), (other.server, other.client)], 1)

        # In some states the relay rightly holds a sender up, or has hung up on it.
        with contextlib.suppress(OSError):
            sender.shutdown(socket.SHUT_WR)
            flooding.result()


with (
    tempfile.TemporaryFile(buffering=0) as cached,
    ThreadPoolExecutor() as threads,
    Relay(timeout=None) as relay,  # With a timeout, sendfile wouldn't block.
):
    cached.write(b"x" * FILE_SIZE)
    flood_in_every_state()
    flood_after_close()
