#!/usr/bin/env python3
"""Fills the built server to its quotas in the most awkward ways, and reads every list. Run it in an
empty folder, with the program's path in PROGRAM and a free port in PORT."""
import datetime
import os
import random
import sys

sys.path.insert(0, os.path.join(os.path.dirname(os.path.abspath(__file__)), "..", "test"))
from client import read, running_server, send

QUOTA = 500_000
QUOTA_PER_DATE = 200
MOVED_EDITIONS = 100
VOLUMES = 2_000
LENGTHS = 50_000
TOPICS = ["ISSUES", "ERAS", "HOLIDAYS", "EXTRAS", "HUNT", "MISTAKES", "NUMBERINGS"]


def date(n):
    return datetime.date.fromordinal(1 + n)


def volumes(days):
    return [f"VOLUME main {date(n * days // VOLUMES)}" for n in range(VOLUMES)]


def lengths(lines):
    issues = sorted({(day, edition) for _, day, _, edition, _ in map(str.split, lines)})
    return [f"LENGTH {day} {edition} 9999" for day, edition in random.Random(1).sample(issues, LENGTHS)]


def fill(name, lines, declarations=()):
    print(name)
    with running_server(name):
        assert send(lines) == {"OK new": len(lines)}
        if len(lines) >= QUOTA:
            assert send(["PAGE 9999-12-31 1 main 1"]) == {"ERR full": 1}
        for topic in TOPICS:
            read(topic)
        if not declarations:
            return

        print(f"{name}, with declarations")
        assert send(declarations) == {"OK changed": len(declarations)}
        assert send(lengths(lines)) == {"OK changed": LENGTHS}
        assert send(["VOLUME late 9999-12-31", "LENGTH 9999-12-31 late 4"]) == {"ERR full": 2}
        for topic in TOPICS:
            read(topic)


def main():
    rng = random.Random(1)
    fill("scattered", [
        f"PAGE {date(7 * n + rng.randrange(7))} {3 * n + rng.randrange(20)} main {rng.randint(1, 9)}"
        for n in range(QUOTA)
    ], volumes(7 * QUOTA))
    fill("crowded", [
        f"PAGE {date(n // QUOTA_PER_DATE)} {n + rng.randrange(300)} e{n % QUOTA_PER_DATE}-{rng.randrange(2)} 2"
        for n in range(QUOTA)
    ], [f"SERIES e{n}-0 s{n}" for n in range(MOVED_EDITIONS)] + [
        f"VOLUME s{n % MOVED_EDITIONS} {date(n)}" for n in range(VOLUMES)
    ])
    # Half of the rows are fuller issues, and half are lone pages with one of their few numbers.
    fill("misdated", [
        f"PAGE {date(n)} {n // 2 % 10 * 5} main {page}"
        for n in range(QUOTA) for page in range(1, 2 + n % 2)
    ], volumes(QUOTA))

    # Each day has two thirds of the editions, and each edition keeps its place in the numbering.
    editions = QUOTA_PER_DATE * 3 // 2
    fill("editions", [
        f"PAGE {date(n)} {editions * n + at} e{at} 1"
        for n in range(QUOTA // QUOTA_PER_DATE) for at in rng.sample(range(editions), QUOTA_PER_DATE)
    ], volumes(QUOTA // QUOTA_PER_DATE))

    # Each edition shares its day's number for three weeks, and is then a lost reel for 51.
    fill("reels", [
        f"PAGE {date(n)} {n} e{at}-{n // 21 % 18} 1"
        for n in range(QUOTA // QUOTA_PER_DATE) for at in range(QUOTA_PER_DATE)
    ])
    fill("thick", [f"PAGE {date(0)} 1 main {page}" for page in range(9_999, 0, -1)])


if __name__ == "__main__":
    main()
