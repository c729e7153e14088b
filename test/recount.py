#!/usr/bin/env python3
"""Recounts every saying by hand from the printed diary, after five years with gaps in them."""
import os
import re
import subprocess
from datetime import date, timedelta

SEASONS = ["winter", "spring", "summer", "autumn"]
WEATHER = {"frost", "rain", "fair"}


def ask(lines):
    command = [os.environ["PROGRAM"], "--seed", "5"]
    return subprocess.run(command, input=lines, text=True, capture_output=True, check=True).stdout


ask("stay 17\nall\naway 2\n" * 90)
diary = {}
for written, noted in re.findall(r"^([\d-]{10}): (.*)$", ask("diary 9999"), re.M):
    day = date.fromisoformat(written)
    diary[day] = {*noted.split(", "), SEASONS[day.month // 3 % 4]}

sayings = re.findall(r"^No\. (\d+).*: (\d+) hits?, (\d+) miss", ask("sayings"), re.M)
assert len(sayings) >= 5, sayings
for number, hits, misses in sayings:
    evidence = " ".join(ask(f"why {number}").split())
    rule = re.search(r"The rule: (\w+).*? the day after (.*?)(?:, except with (.*?))?\.", evidence)
    weather, conditions, exceptions = rule.groups("")
    morrows = [
        diary.get(day + timedelta(1), set()) & WEATHER
        for day, seen in diary.items()
        if seen.issuperset(conditions.split(" and ")) and seen.isdisjoint(exceptions.split(" or "))
    ]
    verdicts = [weather in came for came in morrows if came]
    assert (int(hits), int(misses)) == (verdicts.count(True), verdicts.count(False)), evidence
