#!/usr/bin/env python3
"""Asks about a million combinations of labels in 1,440 intervals. Run `stet build`, and then this."""
import sys
import time

sys.path.append(f"{sys.path[0]}/../test")
from harness import NOW, Service, add_server, investigate, report, row, stamp
from harness import check_servers, check_sums, check_timeline

DAY = 24 * 60
FIRST = NOW - DAY
FALL = FIRST + 600
ROWS = 700  # Each minute has combinations of its own.


def fill():
    token = add_server("one", FIRST - 3 * DAY, NOW)
    for minute in range(FIRST - 3 * DAY, NOW):
        rows = []
        for n in range(minute % DAY * ROWS, (minute % DAY + 1) * ROWS):
            labels = (f"region-{n % 50}", f"device-{n // 50 % 100}", "video", f"buyer-{n // 5000}")
            wins = 31 if minute >= FALL and labels[0] == "region-1" else 101
            rows.append(row(labels, 1000, wins, 2000 + (n + minute // DAY) % 7))
        report(token, minute, rows)


def find_the_fall():
    began = time.monotonic()
    answer = investigate(FIRST, NOW, "step=day&periods=3&interval=1&by=server")
    print(f"answered in {time.monotonic() - began:.1f} s")

    check_sums(answer["explanation"])
    check_timeline(answer)
    check_servers(answer)
    assert len(answer["timeline"]) == DAY
    [segment] = answer["explanation"]["segments"]
    assert segment["labels"] == {"region": "region-1"}
    assert segment["timing"]["main"]["from"] == stamp(FALL)
    assert answer["explanation"]["remainder"]["timing"]["minutes_unusual"] == 0


def main():
    with Service():
        fill()
        find_the_fall()


if __name__ == "__main__":
    main()
