#!/usr/bin/env python3
"""Checks that the built server's work on a question doesn't grow with the number of faults."""
import itertools
import pathlib
import random

from harness import NOW, WEEK, Service, add_server, call, investigate, report, row, stamp
from harness import check_sums

MINUTES = 5
ROWS = 10_000
FIRST = NOW - MINUTES
CELLS = list(itertools.product(range(25), range(4), range(5), range(100)))


def rows_in(offset, price_of):
    cells = CELLS[offset * ROWS : (offset + 1) * ROWS]
    return [row([f"{label:036}" for label in cell], 1, 1, price_of(cell)) for cell in cells]


def cpu_ticks(service):
    """Other scripts run beside this one, so the time on the clock would say little."""
    fields = pathlib.Path(f"/proc/{service.process.pid}/stat").read_text().rpartition(")")[2].split()
    return int(fields[11]) + int(fields[12])


def cost_of(service, token, shape, prices):
    """`shape` has the positions of a fault's labels, and `prices` has each fault's new price."""
    for offset in range(MINUTES):
        rows = rows_in(offset, lambda cell: prices.get(labels_in(shape, cell), 1000))
        call(token, "PUT", "/reports", {"minute": stamp(FIRST + offset), "rows": rows})

    costs = []
    for _ in range(3):
        before = cpu_ticks(service)
        explanation = investigate(FIRST, NOW, "periods=1")["explanation"]
        costs.append(cpu_ticks(service) - before)

    check_sums(explanation)
    assert len(explanation["segments"]) == min(len(prices), 5)
    return min(costs)


def labels_in(shape, cell):
    return tuple(cell[at] for at in shape)


def main():
    with Service() as service:
        token = add_server("a", FIRST - WEEK, NOW)
        for offset in range(MINUTES):
            report(token, FIRST - WEEK + offset, rows_in(offset, lambda _: 1000))
            report(token, FIRST + offset, [])

        lone = cost_of(service, token, (3,), {(0,): 0})
        draw = random.Random(1)
        for shape in [(3,), (0, 1), (2, 3), (0, 1, 2), (0, 2, 3)]:
            # A segment needs 2% of all the change, so there can hardly be more than these.
            faults = draw.sample(sorted({labels_in(shape, cell) for cell in CELLS}), 49)
            wide = cost_of(service, token, shape, {it: draw.choice([0, 2000]) for it in faults})
            print(f"labels {shape}: {wide} ticks, against {lone} for one fault")
            assert wide <= 3 * lone, f"49 faults in labels {shape} take {wide / lone:.1f} times as long"


if __name__ == "__main__":
    main()
