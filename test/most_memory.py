#!/usr/bin/env python3
"""Asks the built server about the million combinations that take the most memory."""
from harness import NOW, WEEK, Service, add_server, investigate, report, row
from harness import check_servers, check_sums, check_timeline

MINUTES = 50
ROWS = 10_000
FIRST = NOW - MINUTES


def main():
    with Service():
        # Every label is as long as it may be, and is in just one row, so none can be shared.
        token = add_server("a", FIRST - WEEK, NOW)
        for minute in range(FIRST, NOW):
            for when, price in [(minute - WEEK, 3), (minute, 2)]:
                names = [f"{when}-{n}".zfill(63) for n in range(ROWS)]
                rows = [row([kind + name for kind in "rdfb"], 1, 1, price) for name in names]
                report(token, when, rows)

        answer = investigate(FIRST, NOW, "periods=1&interval=1&by=server")
        check_sums(answer["explanation"])
        check_timeline(answer)
        check_servers(answer)
        assert answer["explanation"]["total"]["change_micros"]["total"] == -MINUTES * ROWS


if __name__ == "__main__":
    main()
