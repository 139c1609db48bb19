"""An exchange with a million combinations or more, for the scripts that ask about one."""
import contextlib
import time

from harness import NOW, WEEK, Service, add_server, check_sums, investigate, report

ROWS = 10_000  # in each minute
UNIT = 1_000_000


@contextlib.contextmanager
def exchange_of(row_at, minutes=100):
    """Runs a new server. `row_at` is given a row's number in the period, and whether it's now."""
    first = NOW - minutes
    with Service():
        token = add_server("a", first - WEEK, NOW)
        for offset in range(minutes):
            numbers = range(offset * ROWS, (offset + 1) * ROWS)
            report(token, first - WEEK + offset, [row_at(n, False) for n in numbers])
            report(token, first + offset, [row_at(n, True) for n in numbers])
        yield


def ask(title, options="", minutes=100):
    """Returns the answer, and how many seconds it took."""
    began = time.monotonic()
    answer = investigate(NOW - minutes, NOW, f"periods=1{options}")
    seconds = time.monotonic() - began
    print(f"{title}: answered in {seconds:.1f} s", flush=True)
    check_sums(answer["explanation"])
    return answer, seconds


def padded(width, *numbers):
    return [f"{number:0{width}}" for number in numbers]


def fall(cause, units):
    return {"total": -units * UNIT, "volume": 0, "win_rate": 0, "price": 0, cause: -units * UNIT}


def changes_in(answer):
    """Returns the total's change, each segment's labels and change, and the remainder's change."""
    explanation = answer["explanation"]
    segments = [(segment["labels"], segment["change_micros"]) for segment in explanation["segments"]]
    return explanation["total"]["change_micros"], segments, explanation["remainder"]["change_micros"]
