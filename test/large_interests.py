#!/usr/bin/env python3
"""Runs $PROGRAM's `interests` on large groups, and checks its figures and its time."""
import csv
import random
import sys

from harness import run_timed, write_register

COUNT = 1000
CIRCLE = 40
SECONDS = 10

# A register is a list with each company's (issued, equity_per_share, [(holder, shares)]). The first
# company is the parent.


def sheets_of(register):
    sheets = {"companies": [], "classes": [], "holdings": [], "statuses": []}
    for i, (issued, weight, stakes) in enumerate(register):
        sheets["companies"].append(f"C{i},,")
        sheets["classes"].append(f"C{i},A,1,{issued},2020-01-01,,{weight}")
        sheets["holdings"] += [f"C{holder},C{i},A,{shares},2020-01-01," for holder, shares in stakes]
    return sheets


def chain(small_holders, outside=10**12):
    """Each company is controlled by the one before it, and `small_holders(i)` hold up to 1% each."""
    register = [(1, 1, [])]
    for i in range(1, COUNT + 1):
        issued = 10**15 - rng.randrange(10**13)
        stakes = [(holder, rng.randrange(1, 10**13)) for holder in small_holders(i) if holder != i]
        rest = issued - sum(shares for _, shares in stakes) - rng.randint(0, outside)
        register.append((issued, 10**9 - rng.randrange(10**6), stakes + [(i - 1, rest)]))
    return register


def circle_of(i):
    first = (i - 1) // CIRCLE * CIRCLE + 1
    return range(first, first + CIRCLE)


def earlier(i):
    return [rng.randrange(i) for _ in range(20)]


def pattern(holders, parents_part):
    """500 companies of up to 100 million shares. The one before and `holders(i)` have up to 3 million
    each, and the parent has `parents_part()` in 1,000 of the rest."""
    register = [(1, 1, [])]
    for i in range(1, 501):
        members = sorted({i - 1, *holders(i)} & set(range(1, 501)) - {i})
        stakes = [(holder, rng.randrange(1, 3_000_000)) for holder in members]
        rest = rng.randrange(60_000, 70_000)
        issued = sum(shares for _, shares in stakes) + 1000 * rest
        register.append((issued, 10**9 - rng.randrange(10**6), stakes + [(0, parents_part() * rest)]))
    return register


def in_circles(size, count):
    return lambda i: [(i - 1) // size * size + rng.randint(1, size) for _ in range(count)]


PATTERNS = {
    "ring": lambda i: [500] if i == 1 else [],
    "neighbors": lambda i: range(i - 5, i + 6),
    "grid": lambda i: [i + 1, i - 22, i + 22],
    "hubs": lambda i: range(1, 10) if i > 9 else rng.sample(range(10, 501), 9),
    "tree": lambda i: [i // 3, rng.randint(1, 500), rng.randint(1, 500)],
    **{f"circles-of-{size}": in_circles(size, 9) for size in [25, 50, 100, 250, 500]},
}


def by_repeating_the_sums(register):
    """Starts from nothing, and sets each interest to the sum of each holder's fraction times the
    interest in that holder, to 60 places, until nothing changes."""
    one = 10**60
    interests = [one] + [0] * (len(register) - 1)
    while True:
        before = list(interests)
        for i, (issued, _, stakes) in list(enumerate(register))[1:]:
            interests[i] = sum(shares * interests[holder] for holder, shares in stakes) // issued
        if interests == before:
            return [interest * 10**6 // one for interest in interests[1:]]


def check(name, register, expected=None):
    write_register(name, sheets_of(register))
    done, seconds = run_timed(f"interests {name} --on 2024-12-31", timeout=6 * SECONDS)
    print(f"{name}: {seconds:.1f} s")
    if done.returncode != 0:
        sys.exit(f"{name}: expected exit code 0, got {done.returncode}: {done.stderr}")
    report = done.stdout.decode()
    printed = [int(row["interest"].replace(".", "")) for row in csv.DictReader(report.splitlines())]
    if printed != (expected or by_repeating_the_sums(register)):
        sys.exit(f"{name}: the interests are wrong")
    if seconds > SECONDS:
        sys.exit(f"{name} may only take {SECONDS} s")


# 1,000 companies, with the largest numbers that a register allows.
rng = random.Random(1)
check("circle-on-top", chain(lambda i: circle_of(i) if i <= CIRCLE else earlier(i)))
check("circle-below", chain(lambda i: circle_of(i) if i > COUNT - CIRCLE else earlier(i)))
check("all-in-circles", chain(circle_of))

# With no outside holder, every interest is exactly 100%. One share less, and none of them is.
closed = chain(lambda i: circle_of(i) if i <= CIRCLE else earlier(i), outside=0)
check("no-outsider", closed, [1_000_000] * COUNT)
issued, weight, stakes = closed[1]
closed[1] = (issued + 1, weight, stakes)
check("one-outsider", closed, [999_999] * COUNT)

# One circle of 500, in which five others hold each company.
woven = [(1, 1, [])]
for i in range(500):
    others = [(1 + (i + step) % 500, 100_000) for step in [1, 7, 31, 101, 211]]
    woven.append((10_000_000 + 7_919 * i, 1, [(0, 9_000_000)] + others))
interests = by_repeating_the_sums(woven)
assert (interests[0], interests[499]) == (944_803, 677_227)
check("woven", woven, interests)

for name, holders in PATTERNS.items():
    check(name, pattern(holders, lambda: rng.randint(750, 1000)))

# If the parent has three shares for each outsider's, every interest is exactly 75%. With one more
# share outside at the top, each falls short of that, by far too little to print.
for name in ["ring", "tree", "circles-of-100", "circles-of-500"]:
    even = pattern(PATTERNS[name], lambda: 750)
    check(f"{name}-on-a-place", even, [750_000] * 500)
    issued, weight, stakes = even[1]
    even[1] = (issued + 1, weight, stakes)
    check(f"{name}-just-under", even, [749_999] * 500)
