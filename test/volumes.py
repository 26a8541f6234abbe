#!/usr/bin/env python3
"""Has four stations scan a made-up century that restarts yearly and numbers its Sundays apart,
amid the archivists' declarations, and checks the built server's lists against what happened."""
import datetime
import random

from client import read, running_server, send

YEARS = range(1850, 1950)


def days_of(year):
    day = datetime.date(year, 1, 1)
    while day.year == year:
        yield day
        day += datetime.timedelta(1)


def span(first, last):
    return f"{first}" if first == last else f"{first}..{last}"


def publish(days, edition, label, may_end, rng):
    """Numbers a volume's days from 1, and loses some runs of them. Returns the stations' lines, and
    HUNT's, each with its first date."""
    lines, hunt, at = [], [], 0
    while at < len(days):
        is_near_an_end = at < 2 or at >= len(days) - 2
        lost = days[at : at + rng.choice([1, 1, 2, 9])]
        if rng.randrange(3 if is_near_an_end else 30) == 0 and (may_end or not is_near_an_end):
            dates = span(lost[0], lost[-1])
            if at + len(lost) < len(days):
                numbers = span(at + 1, at + len(lost))
                hunt.append((lost[0], f"issues {dates} numbers={numbers} count={len(lost)}{label}"))
            elif may_end:
                hunt.append((lost[0], f"unsure {dates} days={len(lost)} from={at + 1}{label}"))
            at += len(lost)
        if at < len(days):
            lines += [f"PAGE {days[at]} {at + 1} {edition} {page}" for page in (1, 2)]
        at += 1
    return lines, hunt


def main():
    rng = random.Random(1)
    declarations, pages, hunt = ["SERIES sunday sun"], [], []
    for year in YEARS:
        for name, edition, label in [("main", "main", ""), ("sun", "sunday", " series=sun")]:
            days = [day for day in days_of(year) if (day.weekday() == 6) == (name == "sun")]
            declarations.append(f"VOLUME {name} {year}-01-01")
            lines, lost = publish(days, edition, label, YEARS[0] < year < YEARS[-1], rng)
            pages += lines
            hunt += lost

    lines = declarations + pages
    rng.shuffle(lines)
    with running_server("volumes"):
        assert send(lines) == {"OK new": len(pages), "OK changed": len(declarations)}

    # The first server was killed, so this one has only what was on disk.
    with running_server("volumes"):
        assert len(read("NUMBERINGS")) == len(declarations)
        assert [line.split()[2:] for line in read("ERAS")] == [
            ["Mon,Tue,Wed,Thu,Fri,Sat"],
            ["Sun", "series=sun"],
        ]
        found, expected = read("HUNT"), [line for _, line in sorted(hunt)]
        assert found == expected, sorted(set(found) ^ set(expected))[:10]
        for topic in ["MISTAKES", "HOLIDAYS", "EXTRAS"]:
            assert read(topic) == []


if __name__ == "__main__":
    main()
