#!/usr/bin/env python3
"""Asks about a million combinations of labels, or more. Run `stet build`, and then this."""
import contextlib
import os
import pathlib
import socket
import sys
import tempfile
import time

PROJECT = pathlib.Path(__file__).resolve().parent.parent
sys.path.insert(0, str(PROJECT / "test"))
from exchange import NOW, WEEK, add_server, investigate, report, row, start
from exchange import check_servers, check_sums, check_timeline

ROWS = 10_000  # in each minute
UNIT = 1_000_000


@contextlib.contextmanager
def exchange_of(row_at, minutes=100):
    """Runs a new server. `row_at` is given a row's number in the period, and whether it's now."""
    first = NOW - minutes
    with socket.create_server(("127.0.0.1", 0)) as free:
        os.environ["PORT"] = str(free.getsockname()[1])

    with tempfile.TemporaryDirectory() as folder:
        os.chdir(folder)
        server = start()
        try:
            token = add_server("a", first - WEEK, NOW)
            for offset in range(minutes):
                numbers = range(offset * ROWS, (offset + 1) * ROWS)
                report(token, first - WEEK + offset, [row_at(n, False) for n in numbers])
                report(token, first + offset, [row_at(n, True) for n in numbers])
            yield
        finally:
            server.kill()
            server.wait()


def ask(title, options="", minutes=100):
    """Returns the answer, and how many seconds it took."""
    began = time.monotonic()
    answer = investigate(NOW - minutes, NOW, f"periods=1{options}")
    seconds = time.monotonic() - began
    print(f"{title}: answered in {seconds:.1f} s", flush=True)
    check_sums(answer["explanation"])
    return answer, seconds


def padded(width, *numbers):
    return [f"{number:0{width}}" for number in numbers]


def fall(cause, units):
    return {"total": -units * UNIT, "volume": 0, "win_rate": 0, "price": 0, cause: -units * UNIT}


def changes_in(answer):
    """Returns the total's change, each segment's labels and change, and the remainder's change."""
    explanation = answer["explanation"]
    segments = [(segment["labels"], segment["change_micros"]) for segment in explanation["segments"]]
    return explanation["total"]["change_micros"], segments, explanation["remainder"]["change_micros"]


def explain_long_labels(width):
    def row_at(n, is_now):
        labels = padded(width, n % 200, n // 200 % 10, 0, n // 2000)
        return row(labels, 1000, 100, 1000 if is_now and n % 50 == 1 else 2000)

    regions = [({"region": region}, fall("price", 500)) for region in padded(width, 1, 51, 101, 151)]
    with exchange_of(row_at):
        for options in ["", "&interval=1&by=server"]:
            answer, _ = ask(f"labels of {width} bytes{options}", options)
            assert changes_in(answer) == (fall("price", 2000), regions, fall("price", 0))

    check_timeline(answer)
    check_servers(answer)


def explain_the_most_that_fit(width, minutes):
    """These are the sizes that README.md gives."""
    with exchange_of(lambda n, _: row(padded(width, n, n, n, n), 1000, 100, 2000), minutes):
        ask(f"{minutes * ROWS:,} combinations with labels of {width} bytes", minutes=minutes)


def explain_outage(stopped):
    """Returns how many seconds it took."""

    def row_at(n, is_now):
        labels = padded(64, n % 50, n // 50 % 10, n // 500 % 5, n // 2500)
        return row(labels, 1000, 0 if is_now and n // 2500 < stopped else 100, 2000)

    with exchange_of(row_at):
        answer, seconds = ask(f"{stopped} of 400 buyers stopped")

    named = [({"buyer": buyer}, fall("win_rate", 500)) for buyer in padded(64, *range(stopped))[:5]]
    remainder = fall("win_rate", 500 * (stopped - len(named)))
    assert changes_in(answer) == (fall("win_rate", 500 * stopped), named, remainder)
    return seconds


def main():
    os.environ["DATA"] = "data"
    os.environ.setdefault("PROGRAM", str(PROJECT / "tmp" / "main"))
    explain_long_labels(36)
    explain_long_labels(64)
    for width, minutes in [(64, 120), (36, 140), (8, 200)]:
        explain_the_most_that_fit(width, minutes)
    assert explain_outage(49) <= 3 * explain_outage(1), "a wide outage takes too long"


if __name__ == "__main__":
    main()
