#!/usr/bin/env python3
"""Packs a made-up city with the built program, and checks the file with a reader of its own.

The reader, the correction and the timing here are written from FORMAT.md and README.md. For a
larger city, pass the number of streets.
"""
import collections
import filecmp
import math
import os
import random
import subprocess
import sys
import zlib

STREETS = int(sys.argv[1]) if len(sys.argv) > 1 else 20_000
SHAPES = 24
TOLERANCE = 5


def make_city(rng):
    """Most streets follow one of a few shapes, with noise. 1% are odd, and 3% close for a while."""
    def shape():
        peaks = [(rng.uniform(*hours) * 4, rng.uniform(3, 8), rng.uniform(0.2, 1.5))
                 for hours in [(7, 10), (16, 20)]]
        return [1 + sum(height * math.exp(-((q - at) / width) ** 2) for at, width, height in peaks)
                for q in range(96)]

    shapes, city = [shape() for _ in range(SHAPES)], {}
    for number in range(STREETS):
        base = 8 + min(rng.lognormvariate(3.5, 0.9), 600)
        day = [round(base * factor + rng.uniform(-3, 3)) for factor in rng.choice(shapes)]
        if rng.random() < 0.01:
            day[rng.randrange(96)] += rng.randrange(100, 4000)
        if rng.random() < 0.03:
            start = rng.randrange(96)
            for q in range(start, start + rng.choice([1, 8, 32])):
                day[q % 96] = None
        city[f"{number}. Sokak"] = day
    return city


def corrected(day):
    if max(time or 0 for time in day) <= 900:
        return day
    return [None if day[q] is None else
            min(900 * wait + day[(q + wait) % 96]
                for wait in range(96) if day[(q + wait) % 96] is not None)
            for q in range(96)]


def decode(data):
    assert data[:5] == b"STPK\x01" and zlib.crc32(data[:-4]) == int.from_bytes(data[-4:], "little")
    at = 5

    def take(size):
        nonlocal at
        at += size
        return data[at - size:at]

    def number(size):
        return int.from_bytes(take(size), "little")

    def column():
        count, width = number(4), number(1)
        bits = take((count * width + 7) // 8)
        return [int.from_bytes(bits[bit // 8:bit // 8 + 5], "little") >> bit % 8 & (1 << width) - 1
                for bit in range(0, count * width, width)]

    assert number(2) == TOLERANCE
    names = take(number(4))
    ends, bases, profiles, closures, shared, own, patterns = [column() for _ in range(7)]
    assert at == len(data) - 4
    city = {}
    for start, end, base, profile, closure in zip([0] + ends, ends, bases, profiles, closures):
        first = profile * 96
        if first < len(shared):
            day = [(base * share + 32767) // 65535 for share in shared[first:first + 96]]
        else:
            day = own[first - len(shared):first - len(shared) + 96]
        closed = patterns[closure * 96:closure * 96 + 96]
        city[names[start:end].decode()] = [None if shut else time for shut, time in zip(closed, day)]
    return city, collections.Counter(profile for profile in profiles if profile * 96 < len(shared))


def is_closed(day, second):
    return day[second // 900 % 96] is None


def enter_and_leave(day, now):
    while is_closed(day, now):
        now += 1
    this = now // 900
    following = next(q for q in range(this + 1, this + 97) if day[q % 96] is not None)
    change = day[following % 96] - day[this % 96]
    return now, now + day[this % 96] + change * (now - this * 900) // ((following - this) * 900)


def arrival(days, now):
    for day in days:
        _, now = enter_and_leave(day, now)
    return moment(now)


def warning(city, route, start):
    """A list of the one line about a closing that's too near to call, or an empty list."""
    early, late, near = start, start, None
    for name in route:
        day = city[name]
        near = near or next((f"{name} closes at {moment(second)}"
                             for second in range(early + 1, late + 1)
                             if is_closed(day, second) and not is_closed(day, second - 1)), None)
        entered, left = enter_and_leave(day, early)
        early, late = max(left - TOLERANCE, entered), enter_and_leave(day, late)[1] + TOLERANCE
    ends = f"The route may end from {moment(early)} to {moment(late)}."
    return [f"Too near to call: {near}. {ends}"] if near else []


def moment(seconds):
    return clock(seconds % 86400) + (f"+{seconds // 86400}d" if seconds >= 86400 else "")


def clock(seconds):
    return f"{seconds // 3600:02}:{seconds // 60 % 60:02}:{seconds % 60:02}"


def table_lines(streets):
    yield ",".join(["street", *(clock(q * 900)[:5] for q in range(96))]) + "\n"
    for name, day in streets:
        yield ",".join([name, *("closed" if time is None else str(time) for time in day)]) + "\n"


def save_table(path, streets):
    with open(path, "w") as table:
        table.writelines(table_lines(streets))


def run(*arguments):
    return subprocess.check_output([os.environ["PROGRAM"], *arguments], encoding="utf-8")


rng = random.Random(1)
given = make_city(rng)
save_table("city.csv", given.items())

report = run("pack", "city.csv", "-o", "city.pack", "-t", str(TOLERANCE)).splitlines()
with open("city.pack", "rb") as packed:
    stored, sharers = decode(packed.read())
print(*report[-6:], sep="\n")

assert stored.keys() == given.keys()
corrections, worst = [], 0
for name, day in given.items():
    assert corrected(stored[name]) == stored[name], name
    for q, (was, wanted, kept) in enumerate(zip(day, corrected(day), stored[name])):
        assert kept is None if was is None else abs(kept - wanted) <= TOLERANCE, (name, q)
        worst = max(worst, abs((kept or 0) - (wanted or 0)))
        if was != wanted:
            corrections.append(f"corrected {name} at {clock(q * 900)[:5]}: {was}s -> {wanted}s")
assert corrections and report[:-6] == corrections
assert report[-5:] == [
    f"Packed {STREETS:,} streets into {os.path.getsize('city.pack'):,} bytes.",
    f"  shared profiles:       {len(sharers):,}",
    f"  streets that share:    {sum(sharers.values()):,}",
    f"  exceptions:            {STREETS - sum(sharers.values()):,}",
    f"  largest error:         {worst}s",
]
assert run("unpack", "city.pack") == "".join(table_lines(sorted(stored.items())))

# At this size the search works on samples and on several cores, and neither may change the file.
save_table("shuffled.csv", rng.sample(list(given.items()), STREETS))
run("pack", "shuffled.csv", "-o", "shuffled.pack", "-t", str(TOLERANCE))
assert filecmp.cmp("city.pack", "shuffled.pack", shallow=False)

# A packer that made every street an exception would pass all of the above. This counts only the
# most used profiles, since in a large city even the odd streets have twins to share with.
assert sum(count for _, count in sharers.most_common(2 * SHAPES)) >= 0.988 * STREETS
assert min(sharers.values()) >= 2
assert os.path.getsize("city.pack") * 12 < os.path.getsize("city.csv")

for _ in range(3):
    route, start = rng.sample(list(given), 300), rng.randrange(86400)
    totals = run("route", "city.pack", "--at", clock(start), "--compare", "city.csv", *route)
    totals = totals.splitlines()[1 + len(route):]
    assert totals[0].endswith(f"arriving at {arrival([stored[name] for name in route], start)}.")
    near = warning(stored, route, start)
    assert totals[1:1 + len(near)] == near
    by_original = totals[1 + len(near)]
    assert f"arriving at {arrival([given[name] for name in route], start)} (" in by_original
    assert not any("wasn't packed" in line for line in totals)

# Few streets ever close, so these routes keep to those that do, and reach their second street at
# about the time it closes. The last runs for many days.
closing, warned = [name for name, day in given.items() if None in day], set()
for length in [5] * 60 + [3000]:
    route = rng.choices(closing, k=length)
    first, second = stored[route[0]], stored[route[1]]
    quarter = next(q for q in range(96) if second[q] is None and second[q - 1] is not None)
    start = (quarter * 900 - (first[quarter - 1] or 0) + rng.randint(-10, 10)) % 86400
    lines = run("route", "city.pack", "--at", clock(start), *route).splitlines()
    near = warning(stored, route, start)
    assert lines[2 + length:] == near
    warned.add(bool(near))
assert warned == {True, False}
