"""Starts the built server, and talks to it as stations and archivists do."""
import collections
import concurrent.futures
import contextlib
import os
import socket
import subprocess
import time

PORT = int(os.environ["PORT"])
CONNECTIONS = 4
LINES_IN_FLIGHT = 2_000


@contextlib.contextmanager
def running_server(data="data"):
    command = [os.environ["PROGRAM"], "--listen", f"127.0.0.1:{PORT}", "--data", data]
    server = subprocess.Popen(command, stdout=subprocess.PIPE)
    try:
        assert server.stdout.readline().startswith(b"listening"), "the server didn't start"
        yield server
    finally:
        server.kill()
        server.wait()


def connect():
    return socket.create_connection(("127.0.0.1", PORT), timeout=120).makefile("rw")


def send_on_one_connection(lines):
    replies = collections.Counter()
    with connect() as connection:
        for at in range(0, len(lines), LINES_IN_FLIGHT):
            batch = lines[at : at + LINES_IN_FLIGHT]
            connection.write("\n".join(batch) + "\n")
            connection.flush()
            replies.update(connection.readline().rstrip("\n") for _ in batch)
    return replies


def send(lines):
    """Sends pages or declarations over several connections at once, and counts each kind of reply."""
    began = time.time()
    with concurrent.futures.ThreadPoolExecutor(CONNECTIONS) as pool:
        shares = [lines[at::CONNECTIONS] for at in range(CONNECTIONS)]
        replies = sum(pool.map(send_on_one_connection, shares), collections.Counter())
    print(f"{len(lines)} lines sent in {time.time() - began:.1f} s")
    return replies


def read(topic):
    began = time.time()
    with connect() as archivist:
        archivist.write(topic + "\n")
        archivist.flush()
        status, count = archivist.readline().split()
        assert status == "OK", count
        lines = [archivist.readline().rstrip("\n") for _ in range(int(count))]
    print(f"{topic}: {count} lines in {time.time() - began:.2f} s")
    return lines
