#!/usr/bin/env python3
"""Runs the built program on made-up matches over real sockets, and compares it with the truth."""
import json
import os
import pathlib
import subprocess
import sys

sys.dont_write_bytecode = True
sys.path.insert(0, str(pathlib.Path(__file__).resolve().parent.parent / "demo"))
import made_up_match
from run import run


def report_on(feeds):
    command = [os.environ["PROGRAM"], "1001", "ash-bex", "--json", "--check", "goal"]
    return json.loads(run(command, feeds, stdout=subprocess.PIPE, check=True, timeout=120).stdout)


def check_rules(feeds, report):
    timeline = report["timeline"]
    withdrawn = feeds["/matches/1001/corrections"][0]["id"]
    surviving = {
        "arrow": [str(event["id"]) for event in feeds["/matches/1001/events"] if event["id"] != withdrawn],
        "beacon": [action["id"] for action in feeds["/games/ash-bex/actions"]],
    }
    for provider, ids in surviving.items():
        assert [event[provider]["id"] for event in timeline if provider in event] == ids, provider

    offsets = {offset["half"]: offset["beacon_ahead_ms"] for offset in report["offsets"]}
    assert abs(offsets["first"] - 83_000) < 1000 and abs(offsets["second"] + 12_500) < 1000, offsets
    for event in pairs_in(report):
        assert abs(event["beacon"]["time_ms"] - offsets[event["half"]] - event["arrow"]["time_ms"]) <= 3000, event

    reassigned = feeds["/games/ash-bex/amendments"][0]["action"]["id"]
    listed = [(timeline[check["number"] - 1]["beacon"]["id"], check["about"]) for check in report["to_check"]]
    assert [goal for goal, _ in listed] == [f"b{withdrawn}", reassigned] and listed[1][1] == ["player"], listed


def check_accuracy(feeds, report):
    seen_by_arrow = {f"b{event['id']}" for event in feeds["/matches/1001/events"]}
    seen_by_both = seen_by_arrow & {action["id"] for action in feeds["/games/ash-bex/actions"]}
    pairs = pairs_in(report)
    right = sum("b" + event["arrow"]["id"] == event["beacon"]["id"] for event in pairs)
    print(f"{right} of {len(pairs)} pairs are right, and {len(seen_by_both)} could have been made")
    assert right >= 0.99 * len(pairs) and right >= 0.99 * len(seen_by_both)


def pairs_in(report):
    return [event for event in report["timeline"] if "arrow" in event and "beacon" in event]


for seed in range(10):
    feeds = made_up_match.feeds(seed, size=1800 if seed % 2 else 3600)
    report = report_on(feeds)
    check_rules(feeds, report)
    check_accuracy(feeds, report)

# This is ten times as crowded as a real match.
feeds = made_up_match.feeds(size=20_000)
check_rules(feeds, report_on(feeds))
