#!/usr/bin/env python3
"""Removes tens of millions of rows from the built server. Run `stet build`, and then this."""
import sys
import time
from concurrent.futures import ProcessPoolExecutor, ThreadPoolExecutor

sys.path.append(f"{sys.path[0]}/../test")
from harness import NOW, OPERATOR, Service, add_server, call, report, row, stamp

SERVERS = 4
MINUTES = 700
CUTOFF = NOW - 1


def send_largest_reports(name, buyers):
    token = add_server(name, CUTOFF - MINUTES, CUTOFF)
    labels = [(f"region-{n // buyers}", "tv", "video", f"buyer-{n % buyers}") for n in range(10_000)]
    rows = [row(each, 1000, 100, 2000) for each in labels]
    for minute in range(CUTOFF - MINUTES, CUTOFF):
        report(token, minute, rows)


def fill(buyers):
    names = [f"server-{number}" for number in range(SERVERS)]
    with ProcessPoolExecutor(SERVERS) as pool:
        list(pool.map(send_largest_reports, names, [buyers] * SERVERS))


def remove_all_while_a_server_reports():
    token = add_server("live", CUTOFF, NOW)
    report(token, CUTOFF, [])
    longest_wait = 0
    with ThreadPoolExecutor() as pool:
        removal = pool.submit(call, OPERATOR, "DELETE", f"/reports?before={stamp(CUTOFF)}")
        while not removal.done():
            sent = time.monotonic()
            report(token, CUTOFF, [], status=200)
            longest_wait = max(longest_wait, time.monotonic() - sent)
            time.sleep(0.1)

    assert removal.result() == {"reports": SERVERS * MINUTES}, removal.result()
    assert longest_wait < 2, longest_wait


def check_cleanup(buyers):
    with Service():
        fill(buyers)
        remove_all_while_a_server_reports()


def main():
    check_cleanup(buyers=1)
    check_cleanup(buyers=500)


if __name__ == "__main__":
    main()
