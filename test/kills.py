#!/usr/bin/env python3
"""Kills the built program, $PROGRAM, again and again as it reshuffles a large store, and as it
undoes that, while other runs search it. Every answer is compared with a plain filter of the
records."""
import os
import random
import shutil
import subprocess
import time

PROGRAM = os.environ["PROGRAM"]
COLUMNS = ["photographer", "country", "orientation", "year", "title"]
RECORD_COUNT = 100_000

rng, span_rng = random.Random(1), random.Random(2)
records = [
    [
        f"Person {rng.randrange(2000)}",
        f"Country {rng.randrange(190)}",
        rng.choice(["portrait", "landscape", "square"]),
        str(rng.randrange(1880, 2027)),
        f"Picture {number}",
    ]
    for number in range(RECORD_COUNT)
]


def run(*arguments, stdin=""):
    done = subprocess.run([PROGRAM, *arguments], input=stdin, capture_output=True, text=True)
    assert done.returncode == 0, (arguments, done.stderr)
    return done.stdout


def csv_of(rows):
    return "".join(",".join(row) + "\n" for row in [COLUMNS, *rows])


def check_search(*columns):
    sample = rng.choice(records)
    matches = records
    for column in columns:
        matches = [record for record in matches if record[column] == sample[column]]
    terms = [f"{COLUMNS[column]}={sample[column]}" for column in columns]
    assert run("search", "s", *terms) == csv_of(sorted(matches)), terms


def check_span():
    """Searches for three countries in twenty years, and leaves the tally as it was."""
    countries = {record[1] for record in span_rng.sample(records, 3)}
    low = span_rng.randrange(1870, 2020)
    matches = [each for each in records if each[1] in countries and low <= int(each[3]) < low + 20]
    terms = [f"country={country}" for country in countries] + ["--span", f"year={low}..{low + 19}"]
    shutil.copy("s/tally", "tally")
    assert run("search", "s", *terms) == csv_of(sorted(matches)), terms
    shutil.copy("tally", "s/tally")


def kill_a_tune():
    """Returns the status that it leaves."""
    tune = subprocess.Popen([PROGRAM, "tune", "s", "--pairs", "1"], stdout=subprocess.DEVNULL)
    try:
        check_search(3)
        check_search(*rng.sample(range(4), 2))
        time.sleep(rng.random() * 0.05)
    finally:
        tune.kill()
        tune.wait()

    assert run("check", "s").startswith(f"sound: {RECORD_COUNT:,} records")
    status = run("status", "s")
    check_search(3)
    check_span()
    return status


def change_habit(column):
    os.remove("s/tally")
    for _ in range(20):
        check_search(column)


run("create", "s", "photographer=5", "country=3", "orientation=1", "year=1", "--field", "title")
run("add", "s", stdin=csv_of(records))
for _ in range(20):
    check_search(3)
assert "expected reads: 512.00" in run("status", "s")

kills_halfway = sum("reshuffling to" in kill_a_tune() for _ in range(12))
assert kills_halfway > 0, "no kill came during a reshuffle"
run("tune", "s")
# The searches by country are enough to keep its second bit from year.
assert "bits: photographer=1 country=2 orientation=1 year=6\n" in run("status", "s")
check_search()

kills_going_back, is_going_back = 0, False
for _ in range(12):
    if not is_going_back:
        # Almost give a bit to photographer, and then go back to searching by year.
        run("tune", "s")
        change_habit(0)
        assert "511 of 512 pairs done" in run("tune", "s", "--pairs", "511", "--groups", "1")
        change_habit(3)
    status = kill_a_tune()
    is_going_back = "tune will undo it" in status
    kills_going_back += is_going_back and "511 of 512" not in status

assert kills_going_back > 0, "no kill came while a reshuffle was being undone"
run("tune", "s")
check_search()
