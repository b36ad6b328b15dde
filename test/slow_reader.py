#!/usr/bin/env python3
"""Stops reading the output of the built program, $PROGRAM, halfway. Writers mustn't have to wait."""
import os
import subprocess

PROGRAM = os.environ["PROGRAM"]

# A search prints this name and status prints it twice, which is more than a pipe holds.
NAME = "n" * 100_000


def run(*arguments, stdin=""):
    done = subprocess.run(
        [PROGRAM, *arguments], input=stdin, capture_output=True, text=True, timeout=20, check=True
    )
    return done.stdout


run("create", "s", f"{NAME}=2")
run("add", "s", stdin=f"{NAME}\n{'v' * 2_000_000}\n")
run("search", "s", f"{NAME}=x")

for command in ["search", "status", "tune"]:
    printer = subprocess.Popen(
        [PROGRAM, command, "s"], stdout=subprocess.PIPE, stderr=subprocess.DEVNULL
    )
    try:
        assert b"nnn" in printer.stdout.read(8192)
        assert run("add", "s", stdin=f"{NAME}\nw\n") == "added 1 record\n"
        assert run("remove", "s", f"{NAME}=w") == "removed 1 record\n"
        assert printer.poll() is None, f"{command} wasn't held up by its reader"
        printer.stdout.read()
        assert printer.wait() == 0
    finally:
        printer.kill()
        printer.wait()
