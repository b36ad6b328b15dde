#!/usr/bin/env python3
"""Runs README.md's example with the built program, $PROGRAM, and then repeats its recipes for
backing up and restoring."""
import os
import re
import shutil
import subprocess
from pathlib import Path

PROJECT = Path(__file__).resolve().parent.parent
README = (PROJECT / "README.md").read_text(encoding="utf-8")


def shell(script, **variables):
    """Returns both of its streams, as a terminal would show them."""
    done = subprocess.run(
        ["sh", "-c", script],
        env=os.environ | variables,
        stdout=subprocess.PIPE,
        stderr=subprocess.STDOUT,
        encoding="utf-8",
    )
    assert done.returncode == 0, (script, done.stdout)
    return done.stdout


def records_in(store):
    return shell(f"./attrhash search {store}")


os.symlink(os.environ["PROGRAM"], "attrhash")
shutil.copy(PROJECT / "sample.csv", ".")

steps = re.findall(r"^    \$ (.*)\n((?:    [^$].*\n)*)", README, re.MULTILINE)
assert steps
for command, shown in steps:
    assert shell(command) == re.sub(r"(?m)^    ", "", shown), command

back_up, restore = re.findall(r"```sh\n(.*?)```", README, re.DOTALL)
backups = {}
for country in ["Mali", "Peru"]:
    backups[shell(back_up).split()[-1]] = records_in("pictures")
    shell(f"./attrhash remove pictures country={country}")
assert len(backups) == 2

for backup, records in backups.items():
    for _ in range(2):
        shell(restore, backup=backup)
        assert records_in("pictures") == records
    shutil.rmtree("pictures")  # The next restore has no store to replace.
