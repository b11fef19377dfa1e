"""Starts the built relay and dials in to it, for the scripts here and in slow/."""
import os
import socket
import subprocess

PROGRAM = os.environ["PROGRAM"]
ADDRESS = ("127.0.0.1", int(os.environ["PORT"]))
COMMAND = [PROGRAM, "--listen", "%s:%d" % ADDRESS]


def read_line(connection):
    """Reads a byte at a time, so that it takes nothing that follows the line."""
    return connection.makefile("rb", buffering=0).readline().decode().removesuffix("\n")


class Relay:
    """Listens for the length of a `with`. `timeout` is for each wait on one of its connections."""

    def __init__(self, timeout):
        self.timeout = timeout

    def __enter__(self):
        self.process = subprocess.Popen(COMMAND, stdout=subprocess.PIPE)
        assert self.process.stdout.readline(), "the relay didn't start"
        return self

    def __exit__(self, *_):
        self.process.terminate()
        self.process.communicate()

    def connect(self):
        connection = socket.create_connection(ADDRESS, self.timeout)
        connection.setsockopt(socket.IPPROTO_TCP, socket.TCP_NODELAY, 1)
        return connection

    def dial(self, greeting, connection=None):
        connection = connection or self.connect()
        connection.sendall(f"{greeting}\n".encode())
        return connection

    def open_hunt(self, command):
        """Returns the control connection and the key, once the first run has been announced."""
        control = self.dial(command)
        key = read_line(control).removeprefix("key ")
        first_run = "run " if command.startswith("replay") else "run uncut"
        assert read_line(control).startswith(first_run)
        return control, key

    def join_run(self, key):
        """Dials in to a run that has been announced, and returns the client and the server."""
        client, server = self.dial(f"client {key}"), self.dial(f"server {key}")
        assert read_line(client) == read_line(server) == "go"
        return client, server
