#!/usr/bin/env python3
"""Runs the built server at its largest sizes, on real sockets and files."""
import http.client
import itertools
import json
import os
import random
import subprocess
import time

OPERATOR = "a-long-token-for-the-script"
WEEK = 7 * 24 * 60
NOW = int(time.time()) // 60


def start():
    environment = {**os.environ, "OPERATOR_TOKENS": f"olga:{OPERATOR}"}
    with open("server.log", "a") as log:
        server = subprocess.Popen(
            [os.environ["PROGRAM"]], env=environment, stdout=subprocess.PIPE, stderr=log
        )
    assert server.stdout.readline(), "the server didn't start"
    return server


def call(token, method, path, body=None, status=200):
    connection = http.client.HTTPConnection("127.0.0.1", int(os.environ["PORT"]), timeout=150)
    headers = {"authorization": f"Bearer {token}", "content-type": "application/json"}
    connection.request(method, path, body and json.dumps(body), headers)
    response = connection.getresponse()
    reply = json.load(response)
    connection.close()
    assert response.status == status, (method, path, response.status, reply)
    return reply


def stamp(minute):
    return time.strftime("%Y-%m-%dT%H:%M:%SZ", time.gmtime(minute * 60))


def add_server(name, first, until):
    call(OPERATOR, "PUT", f"/servers/{name}", {"from": stamp(first), "until": stamp(until)})
    return call(OPERATOR, "POST", "/keys", {"role": "server", "name": name}, 201)["token"]


def row(labels, requests, wins, price):
    totals = {"requests": requests, "bids": wins, "wins": wins, "spend_micros": wins * price}
    return dict(zip(["region", "device", "format", "buyer"], labels), **totals)


def report(token, minute, rows, status=201):
    call(token, "POST", "/reports", {"minute": stamp(minute), "rows": rows}, status)


def investigate(first, until, options):
    return call(OPERATOR, "GET", f"/explanation?from={stamp(first)}&until={stamp(until)}&{options}")


def check_sums(explanation):
    parts = [part["change_micros"] for part in explanation["segments"] + [explanation["remainder"]]]
    for name, amount in explanation["total"]["change_micros"].items():
        assert sum(part[name] for part in parts) == amount, name
    for part in parts:
        assert part["volume"] + part["win_rate"] + part["price"] == part["total"]


def check_timeline(answer):
    def parts_of(whole):
        return [whole["total"], *whole["segments"], whole["remainder"]]

    compared = [interval for interval in answer["timeline"] if interval["minutes_compared"]]
    for side in ["baseline", "current"]:
        table = [[part[f"{side}_micros"] for part in parts_of(interval)] for interval in compared]
        figures = [part[side]["spend_micros"] for part in parts_of(answer["explanation"])]
        assert [sum(column) for column in zip(*table)] == figures, side
        assert all(total == sum(rest) for total, *rest in table), side


def check_servers(answer):
    servers = answer["servers"]
    total = answer["explanation"]["total"]["current"]["spend_micros"]
    assert sum(server["current_micros"] for server in servers) == total
    assert servers == sorted(servers, key=lambda server: (server["change_micros"], server["server"]))


def find_a_fault_beside_a_silent_server():
    first = NOW - 20
    cells = list(itertools.product(["eu", "us", "asia"], ["phone", "tv"], ["video", "banner"], "abcde"))
    noise = random.Random(1)
    for name in ["one", "two", "silent"]:
        token = add_server(name, first - 120, NOW)
        for hours_ago, offset in itertools.product([2, 1, 0], range(15)):
            if name == "silent" and hours_ago == 0 and offset >= 5:
                continue
            rows = []
            for labels in cells:
                is_faulty = hours_ago == 0 and labels[0] == "eu" and labels[2:] == ("video", "c")
                wins = noise.randint(90, 110) // (4 if is_faulty else 1)
                rows.append(row(labels, 1000, wins, noise.randint(1900, 2100)))
            report(token, first - 60 * hours_ago + offset, rows)

    question = (first, first + 15, "step=hour&interval=4&by=server")
    answer = investigate(*question)
    check_sums(answer["explanation"])
    check_timeline(answer)
    check_servers(answer)
    assert [server["server"] for server in answer["servers"]][2:] == ["silent"]
    found = [segment["labels"] for segment in answer["explanation"]["segments"]]
    assert found == [{"region": "eu", "format": "video", "buyer": "c"}], found
    assert [(gap["server"], gap["minutes"]) for gap in answer["missing_data"]] == [("silent", 10)]
    return question, answer


def explain_the_largest_reports():
    """Every row has the largest numbers, and four long labels that no other row has."""
    first = NOW - 24 * 60
    token = add_server("large", first - 60, first + 1)
    rows = [row([f"{number:064}"] * 4, 10**9, 10**9, 10**4) for number in range(10_001)]
    report(token, first, rows, status=400)
    report(token, first - 60, rows[:10_000])
    report(token, first - 60, rows[:10_000], status=200)
    report(token, first, rows[1:])
    call(token, "PUT", "/reports", {"minute": stamp(first), "rows": rows[7:10_000]})

    answer = investigate(first, first + 1, "step=hour&by=server")
    explanation = answer["explanation"]
    check_sums(explanation)
    check_servers(answer)
    assert answer["summary"][-1] == "Server large fell most, from 100000000000 to 99930000000."
    assert len(explanation["segments"]) == 5
    assert explanation["remainder"]["change_micros"]["volume"] == -2 * rows[0]["spend_micros"]


def list_gaps_over_the_longest_period():
    first = NOW - 2 * WEEK
    for number in range(50):
        add_server(f"idle-{number}", first - 8 * WEEK, first + WEEK)

    answer = investigate(first, first + WEEK, "periods=8&interval=7&by=server")
    assert answer["explanation"] is None and answer["timeline"] is None and answer["servers"] is None
    assert [gap["minutes"] for gap in answer["missing_data"]] == [WEEK] * 50 * 9


def main():
    server = start()
    try:
        question, answer = find_a_fault_beside_a_silent_server()
        explain_the_largest_reports()
        list_gaps_over_the_longest_period()

        server.kill()
        server.wait()
        server = start()
        assert investigate(*question) == answer

        # There are 125 small reports and two large ones, which take several batches.
        assert call(OPERATOR, "DELETE", f"/reports?before={stamp(NOW)}") == {"reports": 127}

        server.terminate()
        assert server.wait(60) == 0
    finally:
        server.kill()


if __name__ == "__main__":
    main()
