"""What the scripts here and in slow/ share: running the built server, calling it and checking sums.

This has no #! line, so `stet test --scripts` doesn't run it.
"""
import http.client
import json
import os
import pathlib
import socket
import subprocess
import tempfile
import time

OPERATOR = "a-long-token-for-the-script"
WEEK = 7 * 24 * 60
NOW = int(time.time()) // 60

# `stet test --scripts` sets both of these. A script that's run by hand gets the last `stet build`.
os.environ.setdefault("PROGRAM", str(pathlib.Path(__file__).resolve().parents[1] / "tmp" / "main"))
if "PORT" not in os.environ:
    with socket.create_server(("127.0.0.1", 0)) as free:
        os.environ["PORT"] = str(free.getsockname()[1])


class Service:
    """Runs the built server on an empty store, for as long as a `with` block lasts."""

    def __enter__(self):
        self.folder = tempfile.TemporaryDirectory()
        self.start()
        return self

    def __exit__(self, failure, *_):
        self.kill()
        if failure:
            print("The server's log ends:", *self.log().read_text().splitlines()[-20:], sep="\n")
        self.folder.cleanup()

    def log(self):
        return pathlib.Path(self.folder.name, "server.log")

    def start(self):
        program = os.path.abspath(os.environ["PROGRAM"])
        settings = {**os.environ, "DATA": "data", "OPERATOR_TOKENS": f"olga:{OPERATOR}"}
        with self.log().open("a") as log:
            self.process = subprocess.Popen(
                [program], cwd=self.folder.name, env=settings, stdout=subprocess.PIPE, stderr=log
            )
        assert self.process.stdout.readline(), f"the server didn't start: {self.log().read_text()}"

    def kill(self):
        self.process.kill()
        self.process.wait()


def call(token, method, path, body=None, status=200):
    connection = http.client.HTTPConnection("127.0.0.1", int(os.environ["PORT"]), timeout=150)
    headers = {"authorization": f"Bearer {token}", "content-type": "application/json"}
    connection.request(method, path, body and json.dumps(body), headers)
    response = connection.getresponse()
    reply = json.load(response)
    connection.close()
    assert response.status == status, (method, path, response.status, reply)
    return reply


def stamp(minute):
    return time.strftime("%Y-%m-%dT%H:%M:%SZ", time.gmtime(minute * 60))


def add_server(name, first, until):
    call(OPERATOR, "PUT", f"/servers/{name}", {"from": stamp(first), "until": stamp(until)})
    return call(OPERATOR, "POST", "/keys", {"role": "server", "name": name}, 201)["token"]


def row(labels, requests, wins, price):
    totals = {"requests": requests, "bids": wins, "wins": wins, "spend_micros": wins * price}
    return dict(zip(["region", "device", "format", "buyer"], labels), **totals)


def report(token, minute, rows, status=201):
    call(token, "POST", "/reports", {"minute": stamp(minute), "rows": rows}, status)


def investigate(first, until, options):
    return call(OPERATOR, "GET", f"/explanation?from={stamp(first)}&until={stamp(until)}&{options}")


def check_sums(explanation):
    parts = [part["change_micros"] for part in explanation["segments"] + [explanation["remainder"]]]
    for name, amount in explanation["total"]["change_micros"].items():
        assert sum(part[name] for part in parts) == amount, name
    for part in parts:
        assert part["volume"] + part["win_rate"] + part["price"] == part["total"]


def check_timeline(answer):
    def parts_of(whole):
        return [whole["total"], *whole["segments"], whole["remainder"]]

    compared = [interval for interval in answer["timeline"] if interval["minutes_compared"]]
    for side in ["baseline", "current"]:
        table = [[part[f"{side}_micros"] for part in parts_of(interval)] for interval in compared]
        figures = [part[side]["spend_micros"] for part in parts_of(answer["explanation"])]
        assert [sum(column) for column in zip(*table)] == figures, side
        assert all(total == sum(rest) for total, *rest in table), side


def check_servers(answer):
    servers = answer["servers"]
    total = answer["explanation"]["total"]["current"]["spend_micros"]
    assert sum(server["current_micros"] for server in servers) == total
    assert servers == sorted(servers, key=lambda server: (server["change_micros"], server["server"]))
