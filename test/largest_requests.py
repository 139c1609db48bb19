#!/usr/bin/env python3
"""Sends the built server its largest report and longest period, and then restarts and empties it."""
import itertools
import random

from harness import NOW, OPERATOR, WEEK, Service, add_server, call, investigate, report, row, stamp
from harness import check_servers, check_sums, check_timeline


def find_a_fault_beside_a_silent_server():
    first = NOW - 20
    cells = list(itertools.product(["eu", "us", "asia"], ["phone", "tv"], ["video", "banner"], "abcde"))
    noise = random.Random(1)
    for name in ["one", "two", "silent"]:
        token = add_server(name, first - 120, NOW)
        for hours_ago, offset in itertools.product([2, 1, 0], range(15)):
            if name == "silent" and hours_ago == 0 and offset >= 5:
                continue
            rows = []
            for labels in cells:
                is_faulty = hours_ago == 0 and labels[0] == "eu" and labels[2:] == ("video", "c")
                wins = noise.randint(90, 110) // (4 if is_faulty else 1)
                rows.append(row(labels, 1000, wins, noise.randint(1900, 2100)))
            report(token, first - 60 * hours_ago + offset, rows)

    question = (first, first + 15, "step=hour&interval=4&by=server")
    answer = investigate(*question)
    check_sums(answer["explanation"])
    check_timeline(answer)
    check_servers(answer)
    assert [server["server"] for server in answer["servers"]][2:] == ["silent"]
    found = [segment["labels"] for segment in answer["explanation"]["segments"]]
    assert found == [{"region": "eu", "format": "video", "buyer": "c"}], found
    assert [(gap["server"], gap["minutes"]) for gap in answer["missing_data"]] == [("silent", 10)]
    return question, answer


def explain_the_largest_reports():
    """Every row has the largest numbers, and four long labels that no other row has."""
    first = NOW - 24 * 60
    token = add_server("large", first - 60, first + 1)
    rows = [row([f"{number:064}"] * 4, 10**9, 10**9, 10**4) for number in range(10_001)]
    report(token, first, rows, status=400)
    report(token, first - 60, rows[:10_000])
    report(token, first - 60, rows[:10_000], status=200)
    report(token, first, rows[1:])
    call(token, "PUT", "/reports", {"minute": stamp(first), "rows": rows[7:10_000]})

    answer = investigate(first, first + 1, "step=hour&by=server")
    explanation = answer["explanation"]
    check_sums(explanation)
    check_servers(answer)
    assert answer["summary"][-1] == "Server large fell most, from 100000000000 to 99930000000."
    assert len(explanation["segments"]) == 5
    assert explanation["remainder"]["change_micros"]["volume"] == -2 * rows[0]["spend_micros"]


def list_gaps_over_the_longest_period():
    first = NOW - 2 * WEEK
    for number in range(50):
        add_server(f"idle-{number}", first - 8 * WEEK, first + WEEK)

    answer = investigate(first, first + WEEK, "periods=8&interval=7&by=server")
    assert answer["explanation"] is None and answer["timeline"] is None and answer["servers"] is None
    assert [gap["minutes"] for gap in answer["missing_data"]] == [WEEK] * 50 * 9


def main():
    with Service() as service:
        question, answer = find_a_fault_beside_a_silent_server()
        explain_the_largest_reports()
        list_gaps_over_the_longest_period()

        service.kill()
        service.start()
        assert investigate(*question) == answer

        # There are 125 small reports and two large ones, which take several batches.
        assert call(OPERATOR, "DELETE", f"/reports?before={stamp(NOW)}") == {"reports": 127}

        service.process.terminate()
        assert service.process.wait(60) == 0


if __name__ == "__main__":
    main()
