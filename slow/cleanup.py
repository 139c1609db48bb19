#!/usr/bin/env python3
"""Removes tens of millions of rows from the built server. Run `stet build`, and then this."""
import os
import pathlib
import socket
import sys
import tempfile
from concurrent.futures import ProcessPoolExecutor

PROJECT = pathlib.Path(__file__).resolve().parent.parent
sys.path.insert(0, str(PROJECT / "test"))
from exchange import NOW, OPERATOR, add_server, call, report, row, stamp, start

SERVERS = 4
MINUTES = 700
CUTOFF = NOW - 1


def send_largest_reports(name, buyers):
    token = add_server(name, CUTOFF - MINUTES, CUTOFF)
    labels = [(f"region-{n // buyers}", "tv", "video", f"buyer-{n % buyers}") for n in range(10_000)]
    rows = [row(each, 1000, 100, 2000) for each in labels]
    for minute in range(CUTOFF - MINUTES, CUTOFF):
        report(token, minute, rows)


def fill(buyers):
    names = [f"server-{number}" for number in range(SERVERS)]
    with ProcessPoolExecutor(SERVERS) as pool:
        list(pool.map(send_largest_reports, names, [buyers] * SERVERS))


def remove_all():
    removed = call(OPERATOR, "DELETE", f"/reports?before={stamp(CUTOFF)}")
    assert removed == {"reports": SERVERS * MINUTES}, removed


def main():
    with socket.create_server(("127.0.0.1", 0)) as free:
        os.environ["PORT"] = str(free.getsockname()[1])
    os.environ.setdefault("PROGRAM", str(PROJECT / "tmp" / "main"))

    with tempfile.TemporaryDirectory() as folder:
        os.chdir(folder)
        os.environ["DATA"] = "data"
        server = start()
        try:
            fill(buyers=500)
            remove_all()
        finally:
            server.kill()
            server.wait()


if __name__ == "__main__":
    main()
