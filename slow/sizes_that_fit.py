#!/usr/bin/env python3
"""Asks about as many combinations as README.md says will fit. Run `stet build`, and then this."""
import sys

sys.path.append(f"{sys.path[0]}/../test")
from harness import check_servers, check_timeline, row
from large_exchange import ROWS, ask, changes_in, exchange_of, fall, padded


def explain_long_labels(width):
    def row_at(n, is_now):
        labels = padded(width, n % 200, n // 200 % 10, 0, n // 2000)
        return row(labels, 1000, 100, 1000 if is_now and n % 50 == 1 else 2000)

    regions = [({"region": region}, fall("price", 500)) for region in padded(width, 1, 51, 101, 151)]
    with exchange_of(row_at):
        for options in ["", "&interval=1&by=server"]:
            answer, _ = ask(f"labels of {width} bytes{options}", options)
            assert changes_in(answer) == (fall("price", 2000), regions, fall("price", 0))

    check_timeline(answer)
    check_servers(answer)


def explain_the_most_that_fit(width, minutes):
    """These are the sizes that README.md gives."""
    with exchange_of(lambda n, _: row(padded(width, n, n, n, n), 1000, 100, 2000), minutes):
        ask(f"{minutes * ROWS:,} combinations with labels of {width} bytes", minutes=minutes)


def main():
    explain_long_labels(36)
    explain_long_labels(64)
    for width, minutes in [(64, 120), (36, 140), (8, 200)]:
        explain_the_most_that_fit(width, minutes)


if __name__ == "__main__":
    main()
