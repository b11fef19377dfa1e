#!/usr/bin/env python3
"""Freezes the built relay while callers come and go, so that it learns of all they did at once.

This is what guards the measures in src/arrival.stet.
"""
import contextlib
import itertools
import os
import signal
import socket
import time

from harness import Relay, read_line

SIDES = [("server", "client"), ("client", "server")]


@contextlib.contextmanager
def frozen():
    read_line(relay.dial("client guess"))  # By its answer, the relay has taken all that came before.
    relay.process.send_signal(signal.SIGSTOP)
    os.waitpid(relay.process.pid, os.WUNTRACED)
    try:
        yield
    finally:
        relay.process.send_signal(signal.SIGCONT)


def run_goes_to_live_caller(side, other_side, leavers, connected_early):
    """Each leaver sends some bytes or none, and closes. A live caller follows them."""
    control, key = relay.open_hunt("hunt")
    early = {name: relay.connect() for name in connected_early}
    first = relay.dial(f"{side} {key}") if "first" in early else None
    with frozen():
        stranger = relay.connect()  # Now the relay will take new connections before it reads old ones.
        for at, sent in enumerate(leavers):
            leaver = first if first and at == 0 else relay.dial(f"{side} {key}", early.get(at))
            leaver.sendall(sent)
            leaver.close()
        live = relay.dial(f"{side} {key}\nlive", early.get("live"))
        other = relay.dial(f"{other_side} {key}", early.get("other"))
    assert [read_line(other), read_line(other), read_line(live)] == ["go", "live", "go"]


def run_waits_for_live_caller(side, other_side, connected_early):
    control, key = relay.open_hunt("hunt")
    early = {name: relay.connect() for name in connected_early}
    first = relay.dial(f"{side} {key}") if "first" in early else None
    with frozen():
        stranger = relay.connect()
        (first or relay.dial(f"{side} {key}", early.get(0))).close()
        other = relay.dial(f"{other_side} {key}", early.get("other"))
    time.sleep(0.01)
    live = relay.dial(f"{side} {key}\nlive")
    assert [read_line(other), read_line(other), read_line(live)] == ["go", "live", "go"]


def listener_that_dials_second_gets_run(side, other_side):
    control, key = relay.open_hunt("hunt")
    with frozen():
        first = relay.dial(f"{side} {key}\nhello")
        second = relay.dial(f"{other_side} {key}")
        second.shutdown(socket.SHUT_WR)
    assert [read_line(second), read_line(second), read_line(first)] == ["go", "hello", "go"]


def departed_callers():
    for sides in SIDES:
        listener_that_dials_second_gets_run(*sides)
        run_goes_to_live_caller(*sides, [b"old\n"] * 100, [])

        # These have connected before the freeze, in this order. "first" has dialed in as well.
        for early in [], ["first"], [0], ["other", "first"], ["other", 0]:
            run_waits_for_live_caller(*sides, early)
        for early in [], ["first"], ["other", "first"], [0, 1, 2, "live"], ["first", 1, 2, "live"]:
            for count in 1, 2, 3:
                for leavers in itertools.product([b"", b"old\n", b"x" * 60_000], repeat=count):
                    run_goes_to_live_caller(*sides, leavers, early)


def retry_is_refused(crowd_size, is_connected_early):
    """The retry comes before the report, but may be behind a crowd in the system's queue."""
    control, key = relay.open_hunt("replay client:9:1ms")
    for end in relay.join_run(key):
        end.close()
    server = relay.dial(f"server {key}")
    early = relay.connect() if is_connected_early else None
    with frozen():
        control.sendall(b"fa")  # Now the relay will read the report first.
        crowd = [relay.connect() for _ in range(crowd_size)]
        retry = relay.dial(f"client {key}\nretry", early)
        control.sendall(b"il\n")
    assert read_line(retry) == "error a run is under way"
    assert read_line(control) == "run client:9:1ms"
    client = relay.dial(f"client {key}\nreal")
    assert [read_line(client), read_line(server), read_line(server)] == ["go", "go", "real"]


def stray_clients():
    for crowd_size, is_connected_early, _ in itertools.product([0, 5, 100], [False, True], range(5)):
        retry_is_refused(crowd_size, is_connected_early)


with Relay(timeout=10) as relay:
    departed_callers()
    stray_clients()
