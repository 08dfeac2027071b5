#!/usr/bin/env python3
"""Mistypes one line of a large project, and checks the built program's report and how long it takes."""
import hashlib
import random
import re
import sys
from concurrent.futures import ThreadPoolExecutor
from pathlib import Path

sys.dont_write_bytecode = True
sys.path.insert(0, str(Path(__file__).resolve().parents[1] / "test"))
from program import run
from projects import check_named, check_ranges, invent, with_register_marked

# The SHA-256 of the report when each of these lines has `before` for `after`, less the lines that say where to look.
# A change to the report's words, to the search or to `invent` changes them. If that was meant, and the scripts in test/
# pass, run `PROGRAM=tmp/recollect slow/slips.py --digests` and paste what it prints here.
KNOWN_REPORTS = {
    1560: "b77feddd6923f92554c52596032fcad070bb139626c480d5fb4381da48e82601",
    2694: "e5a17ee256d774a9a38bd1febb1244205063f210260df05acef3339305776284",
    9167: "5909b8eadbe0d7c466beaf136bc49895a163bafdff671d5cdb3ed13eb0e962b6",
}

# Each kind of slip has a pattern for what was meant, and says what's typed in its place.
SLIPS = {
    "direction": (r"after", lambda meant: "before"),
    "year": (r"(?<=[io]n )\d{4}", lambda meant: meant[:2] + meant[3] + meant[2]),
    "count": (r"(?<=age )\d\d|\d\d(?= years)", lambda meant: meant[0]),
    "event": (r"(?<=event )\d{4}", lambda meant: str(int(meant[1:]))),
}


def run_mistyped(lines, line, mistyped, seconds):
    try:
        return run(lines[:line - 1] + [mistyped] + lines[line:], seconds=seconds)
    except Exception as error:
        error.add_note(f"with line {line} typed as {mistyped}")
        raise


def digest_for(line):
    _, lines = invent(random.Random(1), 4000)
    report = run_mistyped(lines, line, lines[line - 1].replace("after", "before"), 60)
    return hashlib.sha256(check_named(report, line).encode()).hexdigest()


def check_known(line):
    assert digest_for(line) == KNOWN_REPORTS[line], f"the report for line {line} has changed"


def print_digests():
    for line in KNOWN_REPORTS:
        print(f'    {line}: "{digest_for(line)}",')


def check_drawn(kind, seed):
    """Returns whether the slip made a conflict. Some fit the other clues by chance."""
    rng = random.Random(f"{kind} {seed}")
    days, lines = invent(rng, 2000)
    pattern, typed_for = SLIPS[kind]
    line = rng.choice([line for line, text in enumerate(lines, 1) if re.search(pattern, text)])
    mistyped = re.sub(pattern, lambda meant: typed_for(meant[0]), lines[line - 1], count=1)
    report = run_mistyped(lines, line, mistyped, 20)
    if "\nCONFLICTS\n" not in report:
        return False
    check_ranges(report, days)
    check_named(report, line)
    return True


def check_mistyped_document():
    days, lines = invent(random.Random(1), 2000)
    line = lines.index(f"Register: [event 100] on {days[100]}") + 1
    report = run_mistyped(with_register_marked(lines), line, "Register: [event 100] on 1985-01-01 (documented)", 30)
    assert "\n1985-01-01: event 100\n    documents alone give 1985-01-01\n" in report, "the document doesn't stand"
    hints = re.findall(r"Without (.*), the other clues", report)
    assert hints and all(str(line) in re.findall(r"\d+", hint) for hint in hints), f"line {line} isn't named"


def main(draw_count=2):
    with ThreadPoolExecutor(3) as pool:
        known = pool.map(check_known, KNOWN_REPORTS)
        document = pool.submit(check_mistyped_document)
        drawn = {kind: pool.map(check_drawn, [kind] * draw_count, range(draw_count)) for kind in SLIPS}
    list(known)  # This raises their failures.
    document.result()
    for kind, conflicted in drawn.items():
        assert sum(conflicted) > 0, f"no mistyped {kind} made a conflict"


if __name__ == "__main__":
    if sys.argv[1:] == ["--digests"]:
        print_digests()
    else:
        main(*map(int, sys.argv[1:]))
