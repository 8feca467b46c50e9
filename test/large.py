#!/usr/bin/env python3
"""Runs the built program, $PROGRAM, on registers as large as a trading house's, and larger."""
import datetime
import random
import sys

from harness import run_timed, write_register

START = datetime.date(2000, 1, 1)
DAYS = 9000


def date(day):
    return (START + datetime.timedelta(day)).isoformat()


def group(count, holdings, declared):
    """The sheets of a group in which C0 is the parent, X is an outsider, and each company has issued
    1,000 shares. The companies in `declared` are declared subsidiaries."""
    return {
        "companies": ["X,,"] + [f"C{i},," for i in range(count)],
        "classes": [f"C{i},A,1,1000,{date(0)}," for i in range(count)],
        "holdings": holdings,
        "statuses": [f"C{i},subsidiary,{date(0)}," for i in declared],
    }


def traded_stake(rng, holder, company, low, high, trades):
    """The rows of a stake whose size changes on random days."""
    starts = [0] + sorted(rng.sample(range(1, DAYS), trades))
    ends = [date(day - 1) for day in starts[1:]] + [""]
    return [
        f"{holder},C{company},A,{rng.randint(low, high)},{date(start)},{end}"
        for start, end in zip(starts, ends)
    ]


def web(count):
    """Two earlier companies control each company between them, and any company holds a little."""
    rng = random.Random(1)
    rows = []
    for i in range(1, count):
        for _ in range(2):
            rows += traded_stake(rng, f"C{rng.randrange(i)}", i, 260, 400, 5)
        rows += traded_stake(rng, f"C{rng.randrange(count)}", i, 1, 100, 3)
        rows += traded_stake(rng, "X", i, 1, 100, 3)
    return rows


def tiers(count, width):
    """Three companies from the tier above control each company, and now and then one is replaced."""
    rng = random.Random(3)
    rows = []
    for i in range(1, count):
        start = (i - 1) // width * width + 1
        above = range(start - width, start) if start > 1 else [0]
        for _ in range(3):
            rows += [f"C{rng.choice(above)}{row}" for row in traded_stake(rng, "", i, 200, 300, 3)]
    return rows


def signed_over(row):
    """X holds the shares, and their old holder votes them, unless they're its own."""
    holder, company, rest = row.split(",", 2)
    return f"X,{company},{rest},{'' if holder == company else holder}"


def faults(rng, count):
    """Ways to get most of a register wrong, each as the sheets that replace the sound ones."""
    members = range(1, count)
    yield "late", {
        "statuses": [f"C{i},subsidiary,{date(rng.randrange(DAYS // 2, DAYS))}," for i in members]
    }
    yield "lapsing", {
        "statuses": [
            f"C{i},subsidiary,{date(day)},{date(day + rng.randrange(100))}"
            for i in members
            for day in range(0, DAYS, 2000)
        ]
    }
    yield "overallocated", {
        "classes": [f"C{i},A,1,{rng.randint(1, 500)},{date(0)}," for i in range(count)]
    }
    yield "dissolved", {
        "companies": ["X,,", "C0,,"] + [f"C{i},,{date(rng.randrange(DAYS))}" for i in members]
    }


def run(arguments, exit_code, expected):
    """Returns the size of the report, and the processor time."""
    done, seconds = run_timed(arguments)
    print(f"{arguments}: {seconds:.1f} s, {len(done.stdout):,} bytes")
    if done.returncode != exit_code or expected.encode() not in done.stdout:
        sys.exit(f"expected {expected!r}, got {done.returncode}: {done.stdout[-300:]} {done.stderr}")
    return len(done.stdout), seconds


# 1,000 companies and 20,000 holdings, with a change on most days of 25 years.
sound = group(1000, web(1000), range(1, 1000))
write_register("sound", sound)
_, unit = run("check sound", 0, "Checked 1,001 companies and 19,980 holdings: no findings.")
run("group sound --on 2020-01-01", 0, "controls 999 companies")

# The same, once the issued total of every company has lapsed.
lapsed = [f"C{i},A,1,1000,{date(0)},2019-12-31" for i in range(1000)]
write_register("lapsed", {**sound, "classes": lapsed})
run("group lapsed --on 2020-01-01", 0, "0 companies.\n\nWarning: C1 is left out, but classes.csv")

# The sound one, with one company in fifty undeclared for the whole time.
write_register("undeclared", group(1000, web(1000), [i for i in range(1, 1000) if i % 50]))
run("check undeclared", 1, "19 findings (19 misclassified, 0 overallocated, 0 stale)")

# The sound one, with all of the group's votes signed over to it by X.
signed = {**sound, "holdings": [signed_over(row) for row in sound["holdings"]]}
write_register("signed", signed)
if run("check signed", 0, "19,980 holdings: no findings.")[1] > 3 * unit:
    sys.exit("agreements made the check over three times as slow")
run("group signed --on 2020-01-01", 0, "controls 999 companies")
run("explain signed C999 --on 2020-01-01", 0, ", voted by C0, ")
run("interests signed --on 2020-01-01", 0, ",0.0000,0.0000,100.0000,")

# The same, once X has been dissolved and all of its agreements have lapsed.
partner_gone = ["X,,2019-12-31"] + [f"C{i},," for i in range(1000)]
write_register("unsigned", {**signed, "companies": partner_gone})
run("check unsigned --from 2019-01-01", 1, "(999 misclassified, 0 overallocated, ")

# A group of under a third the size, whose statuses haven't been entered yet.
write_register("unentered", group(300, web(300), []))
if run("check unentered", 1, "299 findings (299 misclassified")[1] > 4 * unit:
    sys.exit("300 undeclared companies took over four times as long as 1,000 sound ones")

# A single chain, 500 deep, that runs against the order of the rows.
rng = random.Random(2)
chain = []
for i in range(1, 500):
    chain += traded_stake(rng, f"C{(i + 1) % 500}", i, 501, 999, 2)
write_register("chain", group(500, chain, range(2, 500)))
run("check chain", 1, "1 finding (1 misclassified, 0 overallocated, 0 stale)")
run("explain chain C1 --on 2020-01-01", 0, "C499 is controlled through")

# Whatever is wrong, it may only add the time that it takes to write the findings down. Times are
# measured against the first register's, so that they mean the same on any machine.
BYTES_PER_UNIT = 12_000_000
slow = []
for shape, count, holdings in [("web", 400, web(400)), ("tiers", 300, tiers(300, 50))]:
    sheets = group(count, holdings, range(1, count))
    write_register(shape, sheets)
    _, when_sound = run(f"check {shape}", 0, "no findings")
    for fault, faulty in faults(random.Random(4), count):
        write_register(f"{shape}-{fault}", {**sheets, **faulty})
        size, seconds = run(f"check {shape}-{fault}", 1, " findings (")
        allowed = 3 * when_sound + unit * max(size / BYTES_PER_UNIT, 0.5)
        if seconds > allowed:
            slow.append(f"{shape}-{fault} took {seconds:.1f} s, but may only take {allowed:.1f}")
if slow:
    sys.exit("\n".join(slow))
