#!/usr/bin/env python3
"""Has four stations scan a made-up century in random order, and checks the built server's lists
against what really happened."""
import datetime
import random

from client import read, running_server, send

# The year in which each era ends, its weekdays (Monday is 0) and its pages in an issue.
ERAS = [(1865, [3], 4), (1880, [1, 4], 4), (1910, range(6), 8), (1950, range(7), 16)]
ERA_NAMES = ["Thu", "Tue,Fri", "Mon,Tue,Wed,Thu,Fri,Sat", "Mon,Tue,Wed,Thu,Fri,Sat,Sun"]


def publish():
    """Returns the stations' lines, and the lines that each list should have."""
    rng = random.Random(1)
    lines, truth = [], {"HOLIDAYS": [], "EXTRAS": [], "HUNT": [], "MISTAKES": []}
    misprints, misdated, lost_on, last_to_bear = [], [], {}, {}
    day, number = datetime.date(1850, 1, 1), 0
    for end, weekdays, size in ERAS:
        while day.year < end:
            day += datetime.timedelta(1)
            if day.weekday() not in weekdays:
                continue
            if (day.month, day.day) == (7, 4):
                truth["HOLIDAYS"].append(f"holiday {day} days=1")
                continue

            # Accidents keep apart, and away from holidays and new eras, so that each has one answer.
            number += 1
            event = rng.randrange(6) if number % 5 == 0 and day.month in (3, 4, 5, 9, 10) else None
            printed, pages = number, list(range(1, size + 1))
            if event == 0:
                pages = []
                lost_on[number] = day
                truth["HUNT"].append(f"issues {day} numbers={number} count=1")
            elif event == 1:
                printed = abs(number + rng.choice([-100, -10, -1, 1, 2, 3, 90, 50_000]))
                if printed != number:
                    misprints.append((day, printed, number))
            elif event == 2:
                pages.remove(2)
                truth["HUNT"].append(f"pages {day} {number} main lost=2")
            elif event == 3:
                pages += pages
            elif event == 4 and rng.randrange(8) == 0:
                lines += [f"PAGE {day} {number} extra {page}" for page in (1, 2)]
                truth["EXTRAS"].append(f"extra {day} {number} extra")
            elif event == 5:
                pages.remove(3)
                wrong_day = day.replace(year=day.year + 1000)
                lines.append(f"PAGE {wrong_day} {number} main 3")
                truth["HUNT"].append(f"pages {day} {number} main lost=3")
                misdated.append((wrong_day, number))
            if pages:
                last_to_bear[printed] = day
            lines += [f"PAGE {day} {printed} main {page}" for page in pages]

    for day, printed, number in misprints:
        hint = f" lost-on={lost_on[printed]}" if printed in lost_on else ""
        truth["MISTAKES"].append(f"misprint {day} {printed} main probably={number}{hint}")

    # A later misprint may bear a misdated page's number, and is then the nearest issue that does.
    for day, number in misdated:
        truth["MISTAKES"].append(f"misdated {day} {number} main page=3 probably={last_to_bear[number]}")

    rng.shuffle(lines)
    return lines, truth


def main():
    lines, truth = publish()
    with running_server():
        replies = send(lines)
        assert replies == {"OK new": len(set(lines)), "OK rescan": len(lines) - len(set(lines))}

    # The first server was killed, so this one has only what was on disk.
    with running_server():
        assert sum(int(line.split("=")[1]) for line in read("ISSUES")) == len(set(lines))
        assert [line.split()[2] for line in read("ERAS")] == ERA_NAMES
        for topic, expected in truth.items():
            found = read(topic)
            assert found == expected, sorted(set(found) ^ set(expected))[:10]


if __name__ == "__main__":
    main()
