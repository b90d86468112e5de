#!/usr/bin/env python3
"""Times the built server on derived values whose channels seldom or never coincide.

It takes about a minute, so the gate leaves it out. After `stet build`, run it like this:

    PROGRAM=tmp/main DATA=$(mktemp -d) PORT=8080 URL=http://127.0.0.1:8080 slow/out_of_step.py
"""
import sys
import time
from datetime import datetime, timedelta, timezone
from pathlib import Path

sys.path.append(str(Path(__file__).resolve().parent.parent / "test"))
from api import MAX_GAP, call, deploy, issue_keys, post_backward, start

# Times are in milliseconds from the start of 2026.
MINUTE = 60_000
DAY = 1_440 * MINUTE


def stamp(ms):
    moment = datetime(2026, 1, 1, tzinfo=timezone.utc) + timedelta(milliseconds=ms)
    return moment.isoformat(timespec="milliseconds").replace("+00:00", "Z")


def summing(*rules):
    checks = [{"name": rule["kind"], "rule": rule} for rule in rules]
    seasons = [{"months": list(range(1, 13)), "min": -1000, "max": 1000}]
    ranges = [{"name": "range", "rule": {"kind": "range", "seasons": seasons}}]
    return {
        "channels": [{"name": name, "unit": "", "checks": ranges} for name in "xy"],
        "derived": [{"name": "d", "unit": "", "formula": "x + y", "checks": checks}],
    }


def post_ones(keys, sensor, channels, times):
    scans = [{"time": stamp(ms), "values": dict.fromkeys(channels, 1)} for ms in times]
    post_backward(keys, sensor, scans)


def read_d(keys, sensor):
    """Returns each point's time and flag, and the seconds that they took to read."""
    began, points, cursor = time.monotonic(), [], ""
    while cursor is not None:
        page = call(keys["scientist"], "GET", f"/sensors/{sensor}/series/d?cursor={cursor}")
        points += [(point["time"], point["flag"]) for point in page["items"]]
        cursor = page["next"]
    return points, time.monotonic() - began


def read_beside_a_neighbor(keys):
    """Returns the seconds that it takes with the neighbor in step, and then out of step."""
    rule = {"kind": "neighbor", "max_difference": 1, "max_gap_seconds": MAX_GAP}
    deploy(keys, "lag", summing(rule))
    minutes = range(0, 90 * DAY, MINUTE)
    post_ones(keys, "lag-a", "xy", minutes)
    post_ones(keys, "lag-b", "x", minutes)
    post_ones(keys, "lag-b", "y", [ms + 1_000 for ms in minutes])
    points, never_in_step = read_d(keys, "lag-a")
    assert points == [(stamp(ms), "unchecked") for ms in minutes]

    late = 45 * DAY
    post_ones(keys, "lag-b", "y", [late])
    points, once_in_step = read_d(keys, "lag-a")
    assert points == [
        (stamp(ms), "good" if abs(ms - late) <= 31 * DAY else "unchecked") for ms in minutes
    ]

    post_ones(keys, "lag-b", "y", minutes)
    points, in_step = read_d(keys, "lag-a")
    assert points == [(stamp(ms), "good") for ms in minutes]
    return in_step, max(never_in_step, once_in_step)


def read_channels_that_drift(keys):
    deploy(keys, "drift", summing({"kind": "stuck", "count": 500, "max_gap_seconds": 43_200}))
    post_ones(keys, "drift-a", "x", range(0, 365 * DAY, 60_000))
    post_ones(keys, "drift-a", "y", range(0, 365 * DAY, 60_100))
    points, seconds = read_d(keys, "drift-a")
    assert points == [
        (stamp(36_060_000 * i), "unchecked" if i < 499 else "suspect") for i in range(875)
    ]
    return seconds


def main():
    server = start()
    try:
        keys = issue_keys()
        in_step, out_of_step = read_beside_a_neighbor(keys)
        drifting = read_channels_that_drift(keys)
        # An ordinary read, of about 10 s, shows how fast this machine is.
        assert max(out_of_step, drifting) <= 3 * in_step, (in_step, out_of_step, drifting)
    finally:
        server.kill()


main()
