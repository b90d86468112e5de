#!/usr/bin/env python3
"""Runs the built server on a year of readings, and on the largest recipe and bunch it takes."""
import time

from api import MAX_GAP, MAX_VALUES, call, deploy, issue_keys, post_backward, start

FILL = -999
LONG_VALUE = 999_999_999_999.9999  # as many digits as a float keeps


def stamp(step):
    return time.strftime("%Y-%m-%dT%H:%M:%SZ", time.gmtime(1_767_225_600 + 600 * step))


def checks(copies, stuck_count):
    seasons = [{"months": [month], "min": 0, "max": 30} for month in range(1, 13)]
    # The gaps differ, so that one check's searches are no help to another.
    return [
        {"name": f"{rule['kind']}{i}", "rule": rule}
        for i in range(copies)
        for rule in [
            {"kind": "range", "seasons": seasons},
            {"kind": "spike", "threshold": 5, "max_gap_seconds": MAX_GAP - i},
            {"kind": "stuck", "count": stuck_count, "max_gap_seconds": MAX_GAP - i},
            {"kind": "neighbor", "max_difference": 1, "max_gap_seconds": MAX_GAP - i},
        ]
    ]


def post_a_year(keys):
    deploy(keys, "year", {
        "channels": [{"name": "temp", "unit": "C", "checks": checks(1, 36)}],
        "derived": [{"name": "kelvin", "unit": "K", "formula": "temp + 273.15"}],
    })
    scans = [{"time": stamp(i), "values": {"temp": 10 + i % 3}} for i in range(52_560)]
    too_many = {"readings": scans[:MAX_VALUES + 1]}
    call(keys["buoy"], "POST", "/sensors/year-b/readings", too_many, 413)
    post_backward(keys, "year-b", scans)
    scans[40_000]["values"]["temp"] = 25
    post_backward(keys, "year-a", scans)


def count_good(keys, sensor, series):
    path = f"/sensors/{sensor}/series/{series}?quality=good"
    page = call(keys["scientist"], "GET", path)
    good = len(page["items"])
    while page["next"]:
        page = call(keys["scientist"], "GET", f"{path}&cursor={page['next']}")
        good += len(page["items"])
    return good


def read_the_year(keys):
    good = count_good(keys, "year-a", "kelvin")
    # The first 35 and the last are unchecked, and one is a spike.
    assert good == 52_560 - 37, good


def advise(keys, sensor, start, end=None):
    period = {"from": stamp(start), "to": None if end is None else stamp(end)}
    advisory = {**period, "verdict": "bad", "reason": "é" * 1000}
    call(keys["technician"], "POST", f"/sensors/{sensor}/advisories", advisory, 201)


def read_a_year_with_advisories(keys):
    """The recipe is a cheap one, so that the advisories' share of the time shows."""
    deploy(keys, "foul", {"channels": [{"name": "temp", "unit": "C", "checks": checks(1, 2)[:1]}]})
    scans = [{"time": stamp(i), "values": {"temp": 10}} for i in range(52_560)]
    post_backward(keys, "foul-a", scans)
    post_backward(keys, "foul-b", scans)
    for start in reversed(range(0, 52_000, 52)):
        advise(keys, "foul-a", start, start + 3)

    def seconds_to_read(sensor, good):
        began = time.monotonic()
        assert count_good(keys, sensor, "temp") == good
        return time.monotonic() - began

    # It takes the best of three, since the machine may be busy.
    runs = [
        (seconds_to_read("foul-a", 52_560 - 3_000), seconds_to_read("foul-b", 52_560))
        for _ in range(3)
    ]
    advised, unadvised = map(min, zip(*runs))
    assert advised <= 2 * unadvised, runs


def try_the_most_advisory_marks(keys):
    """With no checks to use up a page's work, only the advisories' marks can end it early."""
    channels = [f"c{i}".ljust(64, "_") for i in range(64)]
    formulas = {f"d{i}": "+".join(channels[8 * i:8 * i + 8]) for i in range(8)}
    formulas["total"] = "+".join(formulas)
    deploy(keys, "wide", {
        "channels": [{"name": name, "unit": ""} for name in channels],
        "derived": [{"name": name, "unit": "", "formula": text} for name, text in formulas.items()],
    })
    scans = [{"time": stamp(i), "values": dict.fromkeys(channels, 1)} for i in range(300)]
    post_backward(keys, "wide-a", scans)
    for _ in range(16):
        advise(keys, "wide-a", 0)
    page = call(keys["scientist"], "GET", "/sensors/wide-a/series/total")
    # Each channel has 16 advisories' marks, and one for having no checks.
    assert all(len(point["marked_by"]) == 64 * 17 for point in page["items"])
    assert 0 < len(page["items"]) <= 50 and page["next"]


def largest_recipe(channels, fill=None):
    derived = [f"d{i}" for i in range(32)]
    rest = {"unit": "u" * 64, "checks": checks(4, 500)}
    return {
        "channels": [{"name": name, "fill": fill, **rest} for name in channels],
        "derived": [
            {"name": name, "formula": f"({'+'.join(channels + derived[:i])}) / {64 + i}", **rest}
            for i, name in enumerate(derived)
        ],
    }


def try_the_largest_recipe(keys):
    channels = [f"c{i}" for i in range(64)]
    deploy(keys, "big", largest_recipe(channels))
    scans = [{"time": stamp(i), "values": dict.fromkeys(channels, 99)} for i in range(600)]
    post_backward(keys, "big-a", scans)
    post_backward(keys, "big-b", scans)
    ruling = {"series": "d31", "time": stamp(550), "verdict": "good", "reason": "r" * 2000}
    call(keys["technician"], "POST", "/sensors/big-a/rulings", ruling, 201)
    page = call(keys["scientist"], "GET", f"/sensors/big-a/series/d31?from={stamp(550)}")
    point = page["items"][0]
    # Each of the 95 inputs fails its four range checks and its four stuck checks.
    assert point["flag"] == "suspect" and len(point["marked_by"]) == 95 * 8 + 1

    for _ in range(16):
        advise(keys, "big-a", 0)
    page = call(keys["scientist"], "GET", f"/sensors/big-a/series/d31?from={stamp(550)}")
    point = page["items"][0]
    assert point["flag"] == "bad" and len(point["marked_by"]) == 95 * 8 + 1 + 64 * 16


def try_the_largest_recipe_among_fills(keys):
    """Around one real reading, every check has to look through a whole gap of fills."""
    channels = [f"c{i}" for i in range(64)]
    deploy(keys, "dead", largest_recipe(channels, FILL))
    scans = [{"time": stamp(i), "values": dict.fromkeys(channels, FILL)} for i in range(9_000)]
    post_backward(keys, "dead-b", scans)
    scans[4_500]["values"] = dict.fromkeys(channels, 10)
    post_backward(keys, "dead-a", scans)
    [point] = call(keys["scientist"], "GET", "/sensors/dead-a/series/d31")["items"]
    # Of each series' 16 checks, only the four ranges have enough data.
    assert point["value"] == 10 and point["flag"] == "unchecked"
    assert len(point["marked_by"]) == 96 * 12


def send_the_longest_bodies(keys):
    """Every list, name, text and number is as long as it may be, and the JSON is indented."""
    def name(start):
        return start.ljust(64, "_")

    seasons = [{"months": [month], "min": -LONG_VALUE, "max": LONG_VALUE} for month in range(1, 13)]
    rule = {"kind": "range", "seasons": seasons}
    ranges = [{"name": name(f"r{i}"), "flag": "suspect", "rule": rule} for i in range(16)]
    rest = {"unit": "u" * 64, "checks": ranges}
    sensor, channel = name("long"), name("c0")
    call(keys["manager"], "PUT", f"/types/{sensor}", {
        "channels": [{"name": name(f"c{i}"), "fill": LONG_VALUE, **rest} for i in range(64)],
        "derived": [
            {"name": name(f"d{i}"), "formula": channel.ljust(1000), **rest} for i in range(32)
        ],
    }, 201, indent=2)
    call(keys["manager"], "PUT", f"/sensors/{sensor}", {"type": sensor, "buoy": "buoy"}, 201)

    scans = [
        {"time": stamp(i).replace("Z", ".000000+00:00"), "values": {channel: -LONG_VALUE}}
        for i in range(MAX_VALUES)
    ]
    call(keys["buoy"], "POST", f"/sensors/{sensor}/readings", {"readings": scans}, indent=2)
    ruling = {"series": channel, "time": stamp(0), "verdict": "suspect", "reason": "é" * 1000}
    call(keys["technician"], "POST", f"/sensors/{sensor}/rulings", ruling, 201, indent=2)


def send_a_recipe_that_is_slow_to_read(keys):
    rule = {"kind": "range", "seasons": [{"months": [1] * 2_700_000, "min": 0, "max": 1}]}
    channel = {"name": "temp", "unit": "C", "checks": [{"name": "season", "rule": rule}]}
    call(keys["manager"], "PUT", "/types/slow", {"channels": [channel]}, 400)


def main():
    server = start()
    try:
        keys = issue_keys()
        post_a_year(keys)
        server.kill()
        server.wait()
        server = start()
        read_the_year(keys)
        read_a_year_with_advisories(keys)
        try_the_most_advisory_marks(keys)
        try_the_largest_recipe(keys)
        try_the_largest_recipe_among_fills(keys)
        send_the_longest_bodies(keys)
        send_a_recipe_that_is_slow_to_read(keys)
        server.terminate()
        assert server.wait(30) == 0, "the server didn't stop cleanly"
    finally:
        server.kill()


main()
