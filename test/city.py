#!/usr/bin/env python3
"""Packs made-up cities with the built program, and checks the files with a reader of its own.

The reader, the correction and the timing here are written from FORMAT.md and README.md. For a
larger city, pass the number of streets.
"""
import collections
import filecmp
import math
import os
import random
import subprocess
import sys
import zlib

STREETS = int(sys.argv[1]) if len(sys.argv) > 1 else 20_000
SHAPES = 24
TOLERANCE = 5
PERCENT = 10


def make_city(rng, noise):
    """Most streets follow one of a few shapes, with noise. 1% are odd, and 3% close for a while."""
    def shape():
        peaks = [(rng.uniform(*hours) * 4, rng.uniform(3, 8), rng.uniform(0.2, 1.5))
                 for hours in [(7, 10), (16, 20)]]
        return [1 + sum(height * math.exp(-((q - at) / width) ** 2) for at, width, height in peaks)
                for q in range(96)]

    shapes, city = [shape() for _ in range(SHAPES)], {}
    for number in range(STREETS):
        base = 8 + min(rng.lognormvariate(3.5, 0.9), 600)
        day = [round(noise(base * factor)) for factor in rng.choice(shapes)]
        if rng.random() < 0.01:
            day[rng.randrange(96)] += rng.randrange(100, 4000)
        if rng.random() < 0.03:
            start = rng.randrange(96)
            for q in range(start, start + rng.choice([1, 8, 32])):
                day[q % 96] = None
        city[f"{number}. Sokak"] = day
    return city


def corrected(day):
    if max(time or 0 for time in day) <= 900:
        return day
    return [None if day[q] is None else
            min(900 * wait + day[(q + wait) % 96]
                for wait in range(96) if day[(q + wait) % 96] is not None)
            for q in range(96)]


def allowance(time, percent, limit):
    larger = max(TOLERANCE, (time or 0) * percent // 100)
    return limit if limit is not None and limit < larger else larger


def raised(time, percent):
    return None if time is None else min(math.ceil(time * (100 + percent) / 100), 65535)


def slowed(city, route, percent):
    return {name: corrected([raised(time, percent) for time in city[name]]) for name in set(route)}


def decode(data, version, percent):
    """Returns each street's times, its profile as `list` shows it, and its margin."""
    assert data[:5] == b"STPK" + bytes([version])
    assert zlib.crc32(data[:-4]) == int.from_bytes(data[-4:], "little")
    at = 5

    def take(size):
        nonlocal at
        at += size
        return data[at - size:at]

    def number(size):
        return int.from_bytes(take(size), "little")

    def column():
        count, width = number(4), number(1)
        bits = take((count * width + 7) // 8)
        items = [int.from_bytes(bits[bit // 8:bit // 8 + 5], "little") >> bit % 8 & (1 << width) - 1
                 for bit in range(0, count * width, width)]
        assert width == max([1, *items]).bit_length()
        return items

    assert number(2) == TOLERANCE
    assert version == 1 or number(1) == percent
    names = take(number(4))
    ends, bases, profiles, closures, shared, own, patterns = [column() for _ in range(7)]
    margins = column() if version == 2 else [TOLERANCE] * len(ends)
    assert at == len(data) - 4 and len(margins) == len(ends)
    city = {}
    for start, end, base, profile, closure in zip([0] + ends, ends, bases, profiles, closures):
        first = profile * 96
        if first < len(shared):
            day = [(base * share + 32767) // 65535 for share in shared[first:first + 96]]
        else:
            day = own[first - len(shared):first - len(shared) + 96]
        closed = patterns[closure * 96:closure * 96 + 96]
        city[names[start:end].decode()] = [None if shut else time for shut, time in zip(closed, day)]
    shown = [profile if profile * 96 < len(shared) else "own" for profile in profiles]
    return city, dict(zip(city, shown)), dict(zip(city, margins))


def is_closed(day, second):
    return day[second // 900 % 96] is None


def enter_and_leave(day, now):
    while is_closed(day, now):
        now += 1
    this = now // 900
    following = next(q for q in range(this + 1, this + 97) if day[q % 96] is not None)
    change = day[following % 96] - day[this % 96]
    return now, now + day[this % 96] + change * (now - this * 900) // ((following - this) * 900)


def leave(days, now):
    for day in days:
        _, now = enter_and_leave(day, now)
    return now


def arrival(days, now):
    return moment(leave(days, now))


def warning(city, margins, route, start):
    """A list of the one line about a closing that's too near to call, or an empty list."""
    early, late, near = start, start, None
    for name in route:
        day, margin = city[name], margins[name]
        near = near or next((f"{name} closes at {moment(second)}"
                             for second in range(early + 1, late + 1)
                             if is_closed(day, second) and not is_closed(day, second - 1)), None)
        entered, left = enter_and_leave(day, early)
        early, late = max(left - margin, entered), enter_and_leave(day, late)[1] + margin
    ends = f"The route may end from {moment(early)} to {moment(late)}."
    return [f"Too near to call: {near}. {ends}"] if near else []


def moment(seconds):
    return clock(seconds % 86400) + (f"+{seconds // 86400}d" if seconds >= 86400 else "")


def clock(seconds):
    return f"{seconds // 3600:02}:{seconds // 60 % 60:02}:{seconds % 60:02}"


def table_lines(streets):
    yield ",".join(["street", *(clock(q * 900)[:5] for q in range(96))]) + "\n"
    for name, day in streets:
        yield ",".join([name, *("closed" if time is None else str(time) for time in day)]) + "\n"


def save_table(path, streets):
    with open(path, "w") as table:
        table.writelines(table_lines(streets))


def pack(name, streets, percent, limits):
    save_table(f"{name}.csv", streets)
    options = ["-t", str(TOLERANCE)]
    if percent:
        with open("limits.csv", "w") as file:
            file.write("street,seconds\n")
            file.writelines(f"{street},{limit}\n" for street, limit in limits)
        options += ["--percent", str(percent), "--limits", "limits.csv"]
    return run("pack", f"{name}.csv", "-o", f"{name}.pack", *options).splitlines()


def run(*arguments):
    return subprocess.check_output([os.environ["PROGRAM"], *arguments], encoding="utf-8")


class PackedCity:
    """Packs the given streets as city.pack, and keeps what was printed and what the file holds."""

    def __init__(self, given, percent, limits):
        self.given, self.percent, self.limits = given, percent, limits
        self.report = pack("city", given.items(), percent, limits.items())
        with open("city.pack", "rb") as packed:
            data = packed.read()
        self.stored, self.profiles, self.margins = decode(data, 2 if percent else 1, percent)
        self.sharers = collections.Counter(
            profile for profile in self.profiles.values() if profile != "own")


def check_stored_times(city):
    assert city.stored.keys() == city.given.keys()
    for name, day in city.given.items():
        assert corrected(city.stored[name]) == city.stored[name], name
        limit = city.limits.get(name)
        slowest = max(time or 0 for time in corrected(day))
        assert city.margins[name] == allowance(slowest, city.percent, limit), name
        for q, (was, wanted, kept) in enumerate(zip(day, corrected(day), city.stored[name])):
            allowed = allowance(wanted, city.percent, limit)
            assert kept is None if was is None else abs(kept - wanted) <= allowed, (name, q)


def check_report(city):
    corrections, worst = [], 0
    for name, day in city.given.items():
        for q, (was, wanted, kept) in enumerate(zip(day, corrected(day), city.stored[name])):
            worst = max(worst, abs((kept or 0) - (wanted or 0)))
            if was != wanted:
                corrections.append(f"corrected {name} at {clock(q * 900)[:5]}: {was}s -> {wanted}s")
    assert corrections and city.report[:-6] == corrections
    assert city.report[-5:] == [
        f"Packed {STREETS:,} streets into {os.path.getsize('city.pack'):,} bytes.",
        f"  shared profiles:       {len(city.sharers):,}",
        f"  streets that share:    {sum(city.sharers.values()):,}",
        f"  exceptions:            {STREETS - sum(city.sharers.values()):,}",
        f"  largest error:         {worst}s",
    ]


def check_sharing(city):
    """A packer that made every street an exception would pass all the other checks."""
    # This counts only the most used profiles, since in a large city even the odd streets have twins
    # to share with. A street with a limit may be held too tightly to share.
    sharing = sum(count for _, count in city.sharers.most_common(2 * SHAPES))
    assert sharing >= 0.988 * STREETS - len(city.limits)
    assert min(city.sharers.values()) >= 2
    assert os.path.getsize("city.pack") * 12 < os.path.getsize("city.csv")


def check_row_order(city, rng):
    """At this size the search uses samples and several cores. Neither may change the file."""
    rows = rng.sample(list(city.given.items()), STREETS)
    pack("shuffled", rows, city.percent, reversed(city.limits.items()))
    assert filecmp.cmp("city.pack", "shuffled.pack", shallow=False)


def check_unpack_and_list(city):
    assert run("unpack", "city.pack") == "".join(table_lines(sorted(city.stored.items())))
    assert run("list", "city.pack").splitlines() == [
        "street,profile,margin",
        *(f"{name},{city.profiles[name]},{city.margins[name]}" for name in sorted(city.stored)),
    ]


def check_comparisons(city, rng):
    for _ in range(3):
        route, start = rng.sample(list(city.given), 300), rng.randrange(86400)
        totals = run("route", "city.pack", "--at", clock(start), "--compare", "city.csv", *route)
        totals = totals.splitlines()[1 + len(route):]
        end = arrival([city.stored[name] for name in route], start)
        assert totals[0].endswith(f"arriving at {end}.")
        near = warning(city.stored, city.margins, route, start)
        assert totals[1:1 + len(near)] == near
        original_end = arrival([city.given[name] for name in route], start)
        assert f"arriving at {original_end} (" in totals[1 + len(near)]
        assert not any("wasn't packed" in line for line in totals)


def check_route(city, route, start, slower):
    """The route is dry if `slower` is 0. Returns whether it got a warning."""
    options = ["--slower", str(slower)] if slower else []
    lines = run("route", "city.pack", "--at", clock(start), *options, *route).splitlines()
    if slower:
        assert lines.pop(0) == f"Slowed by {slower}%."
    days = slowed(city.stored, route, slower)
    end = leave([days[name] for name in route], start)
    assert lines[1 + len(route)].endswith(f"arriving at {moment(end)}.")
    assert end >= leave([city.stored[name] for name in route], start)
    near = warning(days, {name: raised(city.margins[name], slower) for name in route}, route, start)
    assert lines[2 + len(route):] == near
    return bool(near)


def check_near_closings(city, rng, count, draw_slower):
    """Few streets ever close, so these routes keep to those that do.

    Each reaches its second street at about the time it closes. One more runs for many days.
    """
    closing, warned = [name for name, day in city.given.items() if None in day], set()
    for length in [5] * count + [3000]:
        route, slower = rng.choices(closing, k=length), draw_slower()
        first, second = city.stored[route[0]], city.stored[route[1]]
        quarter = next(q for q in range(96) if second[q] is None and second[q - 1] is not None)
        drive = raised(first[quarter - 1] or 0, slower)
        start = (quarter * 900 - drive + rng.randint(-10, 10)) % 86400
        warned.add(check_route(city, route, start, slower))
    assert warned == {True, False}


def check_slowed_jams(city, rng):
    """A corrected street falls as steeply as it may, so its raised times have to be cut."""
    for name in [name for name, day in city.given.items() if corrected(day) != day][:20]:
        jam = max(range(96), key=lambda q: city.stored[name][q] or 0)
        check_route(city, [name], jam * 900 + rng.randrange(900), rng.randint(1, 100))


def check(rng, given, percent, limits):
    city = PackedCity(given, percent, limits)
    print(*city.report[-6:], sep="\n")
    check_stored_times(city)
    check_report(city)
    check_sharing(city)
    check_row_order(city, rng)
    check_unpack_and_list(city)
    check_comparisons(city, rng)
    check_near_closings(city, rng, 60, lambda: 0)

    # The wet routes draw on their own, so that they don't change the next city.
    rain = random.Random(2)
    check_near_closings(city, rain, 40, lambda: rain.randint(1, 100))
    check_slowed_jams(city, rain)


rng = random.Random(1)
check(rng, make_city(rng, lambda time: time + rng.uniform(-3, 3)), 0, {})

# This one's noise is 5% of each time, and one street in 200 is held tight.
noisy = make_city(rng, lambda time: time * rng.uniform(0.95, 1.05))
check(rng, noisy, PERCENT, {name: rng.randrange(20) for name in list(noisy)[::200]})
