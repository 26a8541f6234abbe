#!/usr/bin/env python3
"""Has four stations scan a daily of uneven size, amid as many lengths as there's room for, and
checks the built server's lists against what happened."""
import datetime
import random

from client import read, running_server, send

QUOTA = 50_000
EDITION = "e" * 32


def publish(rng):
    """Returns the stations' lines, the lengths and HUNT's lines."""
    pages, lengths, hunt = [], [], []
    for number in range(QUOTA):
        day = datetime.date(1850, 1, 1) + datetime.timedelta(number)
        scanned = rng.choice([1, 2, 2, 4])
        length = rng.choice([scanned] * 8 + [scanned + 2, 9_999])
        pages += [f"PAGE {day} {number} {EDITION} {page + 1}" for page in range(scanned)]
        lengths.append(f"{day} {EDITION} {length}")
        if length > scanned:
            hunt.append(f"pages {day} {number} {EDITION} lost={scanned + 1}..{length}")
    return pages, lengths, hunt


def main():
    rng = random.Random(1)
    pages, lengths, hunt = publish(rng)
    lines = pages + [f"LENGTH {it}" for it in lengths]
    rng.shuffle(lines)
    with running_server("lengths"):
        assert send(lines) == {"OK new": len(pages), "OK changed": QUOTA}

    # The first server was killed, so this one has only what was on disk.
    with running_server("lengths"):
        assert send(["LENGTH 1850-01-01 main 4"]) == {"ERR full": 1}
        assert read("NUMBERINGS") == [f"length {it}" for it in lengths]
        found = read("HUNT")
        assert found == hunt, sorted(set(found) ^ set(hunt))[:10]
        assert send([f"LENGTH 1850-01-01 {EDITION} 12"]) == {"OK changed": 1}


if __name__ == "__main__":
    main()
