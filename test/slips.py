#!/usr/bin/env python3
"""Mistypes one line of a large project, and checks the built program's report and how long it takes."""
import hashlib
import random
import subprocess
import sys
from concurrent.futures import ThreadPoolExecutor

sys.dont_write_bytecode = True
from large import invent

# The SHA-256 of the report when each of these lines has `before` for `after`.
KNOWN_REPORTS = {
    1560: "b77feddd6923f92554c52596032fcad070bb139626c480d5fb4381da48e82601",
    2694: "e5a17ee256d774a9a38bd1febb1244205063f210260df05acef3339305776284",
    9167: "5909b8eadbe0d7c466beaf136bc49895a163bafdff671d5cdb3ed13eb0e962b6",
}


def run_mistyped(lines, line, mistyped, seconds):
    """The limit is on processor time, so that it doesn't matter what else the machine is doing."""
    text = "\n".join(lines[:line - 1] + [mistyped] + lines[line:])
    done = subprocess.run(f'ulimit -t {seconds}; exec "$PROGRAM"', shell=True, input=text, capture_output=True, text=True)
    assert done.returncode >= 0, f"killed, with a limit of {seconds} s, for line {line}, {mistyped}"
    assert (done.returncode, done.stderr) == (1, ""), (mistyped, done.returncode, done.stderr)
    return done.stdout


def check_known(line):
    _, lines = invent(random.Random(1), 4000)
    report = run_mistyped(lines, line, lines[line - 1].replace("after", "before"), 60)
    assert hashlib.sha256(report.encode()).hexdigest() == KNOWN_REPORTS[line], f"the report for line {line} has changed"


def main():
    with ThreadPoolExecutor(3) as pool:
        list(pool.map(check_known, KNOWN_REPORTS))


if __name__ == "__main__":
    main()
