#!/usr/bin/env python3
"""A test client and a buggy test server, which hunt for the bug through the relay.

    hunt.py PORT                         hunts
    hunt.py PORT sweep                   tries every place
    hunt.py PORT replay client:8:20ms    sends another command

To test your own code, replace `serve` and `is_served_well`.
"""
import re
import socket
import sys
import threading
import traceback

PORT = int(sys.argv[1])
COMMAND = " ".join(sys.argv[2:]) or "hunt"
PATIENCE = 5  # How many seconds the client waits, on top of a run's pauses.


def serve(connection):
    """Answers a line in capitals. It waits for the whole line, but decodes each piece by itself."""
    line = ""
    while not line.endswith("\r\n"):
        piece = connection.recv(4096)
        if not piece:
            return
        line += piece.decode(errors="replace")
    connection.sendall(line.upper().encode())


def is_served_well(connection, recipe):
    connection.sendall("1250 crêpes to go\r\n".encode())
    answer = connection.makefile("rb").readline()
    expected = "1250 CRÊPES TO GO\r\n".encode()

    # An early close may shorten the answer, but mustn't garble it.
    return expected.startswith(answer) if "close" in recipe else answer == expected


def dial(greeting):
    connection = socket.create_connection(("127.0.0.1", PORT))
    connection.sendall(f"{greeting}\n".encode())
    return connection


def has_started(connection):
    """Takes exactly three bytes, since the stream follows them."""
    try:
        return connection.recv(3, socket.MSG_WAITALL) == b"go\n"
    except OSError:
        return False


def run_server(key):
    while True:
        with dial(f"server {key}") as connection:
            if not has_started(connection):
                return  # The hunt is over.
            try:
                serve(connection)
            except ConnectionError:
                pass  # The relay resets a run that's still going after its report.
            except Exception:
                traceback.print_exc()  # This may be the bug, and the hunt needs more runs.


def run_client(key, recipe):
    with dial(f"client {key}") as connection:
        pauses = sum(int(ms) for ms in re.findall(r"(\d+)ms", recipe))
        connection.settimeout(PATIENCE + pauses / 1000)
        if not has_started(connection):
            sys.exit("the run didn't start")
        try:
            return "pass" if is_served_well(connection, recipe) else "fail"
        except Exception:
            traceback.print_exc()
            return "fail"


with dial(COMMAND) as control:
    for line in control.makefile():
        word, _, rest = line.strip().partition(" ")
        if word == "key":
            key = rest
            threading.Thread(target=run_server, args=[key], daemon=True).start()
        elif word == "run":
            verdict = run_client(key, rest)
            print(f"  {verdict} {rest}")
            control.sendall(f"{verdict}\n".encode())
        else:
            print(line, end="")
