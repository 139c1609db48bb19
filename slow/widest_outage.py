#!/usr/bin/env python3
"""Times a question when 49 buyers stop, against when one does. Run `stet build`, and then this."""
import sys

sys.path.append(f"{sys.path[0]}/../test")
from harness import row
from large_exchange import ask, changes_in, exchange_of, fall, padded


def explain_outage(stopped):
    """Returns how many seconds it took."""

    def row_at(n, is_now):
        labels = padded(64, n % 50, n // 50 % 10, n // 500 % 5, n // 2500)
        return row(labels, 1000, 0 if is_now and n // 2500 < stopped else 100, 2000)

    with exchange_of(row_at):
        answer, seconds = ask(f"{stopped} of 400 buyers stopped")

    named = [({"buyer": buyer}, fall("win_rate", 500)) for buyer in padded(64, *range(stopped))[:5]]
    remainder = fall("win_rate", 500 * (stopped - len(named)))
    assert changes_in(answer) == (fall("win_rate", 500 * stopped), named, remainder)
    return seconds


def main():
    assert explain_outage(49) <= 3 * explain_outage(1), "a wide outage takes too long"


if __name__ == "__main__":
    main()
