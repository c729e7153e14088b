#!/usr/bin/env python3
"""Keeps five years of notes with 50 taught signs, renames them, and recounts every saying by hand."""
import os
import random
import re
import subprocess
from datetime import date, timedelta

SEASONS = ["winter", "spring", "summer", "autumn"]
RULE = r"The rule: (\w+).*? the day after (.*?)(?:, except with (.*?))?\."


def ask(lines, book="notes.json"):
    command = [os.environ["PROGRAM"], "--notes", "--book", book]
    typed = "\n".join(lines)
    return subprocess.run(command, input=typed, text=True, capture_output=True, check=True).stdout


def printed(book):
    return re.findall(r"^(?:learn |\d{4}-).*$", ask(["signs", "diary 9999"], book), re.M)


# Each name has four words and 30 characters, which is as long as one can be.
mine = [f"thoroughly peculiar omen {a}{b}xyz" for a in "abcde" for b in "abcdefghij"]
signs = ["ringed moon", "heavy dew"] + mine
lines = [f"learn {name}" for name in mine]
lines += [f"learn {name[-5:]} means {name}" for name in mine]

dice, diary, seen = random.Random(1), {}, []
for number in range(5 * 365):
    weather = dice.choice(["fair", "fair", "rain", "frost"])
    if mine[49] in seen:
        weather = "fair" if mine[0] in seen else "frost"
    if mine[1] in seen and mine[2] in seen:
        weather = "rain"
    seen = [sign for sign in signs if dice.random() < 0.2]
    day = date(2015, 1, 1) + timedelta(number)
    diary[day] = {weather, *seen, SEASONS[day.month // 3 % 4]}
    lines.append(f"{day}: {', '.join([weather] + seen)}")

ask(lines)
assert printed("notes.json") == lines

# The same days, noted by the other names, make the same book.
ask(lines[:100] + [line.replace("thoroughly peculiar omen ", "") for line in lines[100:]], "short")
assert open("short").read() == open("notes.json").read()


def recounted_rules():
    rules = []
    numbers = re.findall(r"^No\. (\d+)", ask(["sayings"]), re.M)
    for evidence in re.split(r"^No\. ", ask(f"why {number}" for number in numbers), flags=re.M)[1:]:
        hits, misses = re.search(r": (\d+) hits?, (\d+) miss", evidence).groups()
        prose = " ".join(evidence.split())
        rule = re.search(RULE, prose)
        weather, conditions, exceptions = rule.groups("")
        rules.append(rule.groups(""))
        verdicts = [
            weather in diary[day + timedelta(1)]
            for day, omens in diary.items()
            if day + timedelta(1) in diary
            and omens.issuperset(conditions.split(" and "))
            and omens.isdisjoint(exceptions.split(" or "))
        ]
        assert (int(hits), int(misses)) == (verdicts.count(True), verdicts.count(False)), evidence
        if "(retired)" not in evidence:
            assert int(hits) * 100 >= len(verdicts) * 60 and any(verdicts[-4:]), evidence

        verse = " ".join(re.findall(r"^    .*$", evidence, re.M))
        named = r"thoroughly peculiar omen \w+"
        assert re.findall(named, verse) == re.findall(named, rule.group(0)), evidence
    return rules


# She finds both of the laws above, though she may come on the second a season at a time.
rules = recounted_rules()
assert ("rain", f"{mine[1]} and {mine[2]}", "") in rules, rules
assert any(rule[0::2] == ("frost", mine[0]) and rule[1].endswith(mine[49]) for rule in rules), rules

# A new name for each sign changes only the wording.
pages = ["diary 9999"] + [f"why {number + 1}" for number in range(len(rules))]
before = ask(pages, "short").replace("xyz", "zyx")
ask((f"rename {name} to {name.replace('xyz', 'zyx')}" for name in mine), "short")
assert ask(pages, "short") == before

# These merge an exception into its couplet, a pair into one sign, and others into common signs.
merges = [(mine[0], mine[49]), (mine[2], mine[1]), (mine[3], "heavy dew"), (mine[1], mine[40])]
ask(f"rename {old} to {new}" for old, new in merges)
for old, new in merges:
    diary = {day: {new if omen == old else omen for omen in omens} for day, omens in diary.items()}
assert len(recounted_rules()) == len(rules)

# The merged book can still be copied by its lines.
lines = printed("notes.json")
ask(lines, "copied")
assert printed("copied") == lines
