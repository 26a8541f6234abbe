"""Starts the built server, and talks to it as stations and archivists do."""
import collections
import concurrent.futures
import contextlib
import os
import socket
import subprocess
import time

PORT = int(os.environ["PORT"])
STATIONS = 4
LINES_IN_FLIGHT = 2_000


@contextlib.contextmanager
def running_server(data="data"):
    command = [os.environ["PROGRAM"], "--listen", f"127.0.0.1:{PORT}", "--data", data]
    server = subprocess.Popen(command, stdout=subprocess.PIPE)
    try:
        assert server.stdout.readline().startswith(b"listening"), "the server didn't start"
        yield server
    finally:
        server.kill()
        server.wait()


def connect():
    return socket.create_connection(("127.0.0.1", PORT), timeout=120).makefile("rw")


def scan_at_one_station(lines):
    replies = collections.Counter()
    with connect() as station:
        for at in range(0, len(lines), LINES_IN_FLIGHT):
            batch = lines[at : at + LINES_IN_FLIGHT]
            station.write("\n".join(batch) + "\n")
            station.flush()
            replies.update(station.readline().rstrip("\n") for _ in batch)
    return replies


def scan(lines):
    """Shares the lines among stations that send them at once, and counts each kind of reply."""
    began = time.time()
    with concurrent.futures.ThreadPoolExecutor(STATIONS) as pool:
        shares = [lines[at::STATIONS] for at in range(STATIONS)]
        replies = sum(pool.map(scan_at_one_station, shares), collections.Counter())
    print(f"{len(lines)} pages in {time.time() - began:.1f} s")
    return replies


def read(topic):
    began = time.time()
    with connect() as archivist:
        archivist.write(topic + "\n")
        archivist.flush()
        status, count = archivist.readline().split()
        assert status == "OK", count
        lines = [archivist.readline().rstrip("\n") for _ in range(int(count))]
    print(f"{topic}: {count} lines in {time.time() - began:.2f} s")
    return lines
