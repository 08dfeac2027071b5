#!/usr/bin/env python3
"""Draws tangled files of clues, and has judge.py check all that the built program says about each."""
import os
import random
import re
import subprocess
import sys
from collections import Counter

sys.dont_write_bytecode = True
from judge import DATINGS, RELATIONS, Clue, agree, range_of


def draw(rng):
    events = "abcdefg"[:rng.randint(3, 7)]
    clues = []
    for line in range(1, rng.randint(len(events), 2 * len(events) + 2) + 1):
        source = rng.choice(["Ann", "Bob", "Cy", "Di", "Register"])
        event, other = rng.sample(events, 2)
        if rng.random() < 0.45:
            clues.append(Clue(line, source, event, rng.choice(list(DATINGS)), None))
        else:
            clues.append(Clue(line, source, event, rng.choice(list(RELATIONS)), other))
    return clues


def draw_retold(rng):
    """Has more narrators repeat one or two of the clues, so that a small conflict can become a large one."""
    clues = draw(rng)
    while len(clues) > 2 and not agree(clues[:-2]):
        clues.pop()
    retold = rng.sample(clues[-2:], rng.randint(1, 2))
    for source in "Ed Flo Gus Hal Ida Jo Kay Len Max Ned".split()[:rng.randint(6, 10)]:
        clues.append(rng.choice(retold)._replace(line=len(clues) + 1, source=source))
    return clues


def typed(clue):
    return f"{clue.source}: [{clue.event}] {clue.phrase}" + (f" [{clue.other}]" if clue.other else "")


def described(first, last):
    if first and last:
        return f"{first}" if first == last else f"{first} to {last}"
    return f"{first} or later" if first else f"{last} or earlier" if last else "undated"


def check_where_to_look(dispute, clues, seen):
    shown = [clue for clue in clues if f"line {clue.line}, {clue.source}:" in dispute]
    events = {event for clue in shown for event in (clue.event, clue.other) if event}
    about = [clue for clue in clues if clue.event in events or clue.other in events]
    lines = [str(clue.line) for clue in shown if len(shown) >= 10 and agree([c for c in about if c != clue])]
    if len(lines) in (0, len(shown)):
        assert "typing slip" not in dispute, "no line should be named"
        seen["no line named"] += len(shown) >= 10
        return
    named = f"line {lines[0]}" if len(lines) == 1 else f"any one of lines {', '.join(lines[:-1])} and {lines[-1]}"
    assert dispute.splitlines()[1:4] == [
        f"    Without {named}, the other clues about these events agree.",
        "    That is where to look for a typing slip. It doesn't say who is right.",
        "",
    ], f"expected {named}"
    seen["one line named"] += len(lines) == 1
    seen["several lines named"] += len(lines) > 1


def check_conflicts(text, clues, seen):
    """Returns the conflicts that are shown."""
    conflicts = []
    for dispute in text.split("\nConflict ")[1:]:
        check_where_to_look(dispute, clues, seen)
        for numbers, notes in re.findall(r"^    Lines (.*) can't \w+ be true\.\n((?:      .*\n)*)", dispute, re.M):
            conflict = [clues[int(line) - 1] for line in re.findall(r"\d+", numbers)]
            assert not agree(conflict), f"lines {numbers} agree"
            expected_notes = ""
            for clue in conflict:
                others = [other for other in conflict if other != clue]
                assert agree(others), f"line {clue.line} is needless among {numbers}"
                assert f"line {clue.line}, {clue.source}:" in dispute, f"line {clue.line} has no source"
                given = described(*range_of(clue.event, others))
                if len(conflict) > 2 and given != "undated":
                    expected_notes += f"      Without line {clue.line}, the others give [{clue.event}] {given}.\n"
            assert notes == expected_notes, expected_notes
            conflicts.append(conflict)
    return conflicts


def check_room(clues, kept, conflicts):
    assert agree(kept), "a conflict was missed"
    for conflict in conflicts:
        for left_out in conflict:
            assert agree(kept + [clue for clue in conflict if clue != left_out]), f"line {left_out.line} has won"
    for source in {clue.source for clue in clues}:
        testimony = [clue for clue in clues if clue.source == source]
        assert agree(kept + testimony) or not agree(testimony), f"there's no room for {source}"


def check_timeline(text, clues, kept):
    quoted = {f"line {clue.line}, {typed(clue)}": clue for clue in kept}
    events, printed = [], set()
    for entry in text.split("\n\n")[1:]:
        heading, *rows = entry.splitlines()
        shown, event = heading.split(": ")
        events.append(event)
        first, last = range_of(event, kept)
        assert shown == described(first, last), f"[{event}] should be {described(first, last)}"

        cited = {"earliest": [], "latest": [], "both": [], "also": []}
        label = None
        for row in rows:
            label = row[:14].strip() or label
            if label != "disputed":
                cited[label].append(quoted[row[14:]])
        assert range_of(event, cited["earliest"] + cited["both"])[0] == first, f"[{event}] lacks a reason"
        assert range_of(event, cited["latest"] + cited["both"])[1] == last, f"[{event}] lacks a reason"
        is_disputed = any(event in (clue.event, clue.other) for clue in clues if clue not in kept)
        assert ("see conflict" in entry) == is_disputed, f"[{event}] is marked wrongly"
        printed.update(*cited.values())
    assert printed == set(kept), "a clue is missing"
    assert sorted(events) == sorted({event for clue in clues for event in (clue.event, clue.other) if event})


def check(clues, seen):
    """Returns the conflicts that are shown."""
    text = "\n".join(map(typed, clues))
    done = subprocess.run([os.environ["PROGRAM"]], input=text, capture_output=True, text=True)
    try:
        assert (done.returncode, done.stderr) == (0 if agree(clues) else 1, "")
        assert done.stdout.endswith("\nNo conflicts.\n") == (done.returncode == 0)
        timeline, _, disputes = done.stdout.removesuffix("\nNo conflicts.\n").partition("\nCONFLICTS\n")
        conflicts = check_conflicts(disputes, clues, seen)
        kept = [clue for clue in clues if not any(clue in conflict for conflict in conflicts)]
        check_room(clues, kept, conflicts)
        check_timeline(timeline, clues, kept)
    except Exception as error:
        error.add_note(f"\n{text}\n\n{done.stdout}{done.stderr}")
        raise
    return conflicts


def main(file_count=120, seed=1):
    rng = random.Random(seed)
    seen = Counter({"no line named": 0, "one line named": 0, "several lines named": 0})
    for draw_file in [draw] * file_count + [draw_retold] * (file_count // 2):
        conflicts = check(draw_file(rng), seen)
        members = [clue for conflict in conflicts for clue in conflict]
        seen["agreement"] += not conflicts
        seen["overlap"] += len(set(members)) < len(members)
        seen["long conflict"] += any(len(conflict) >= 5 for conflict in conflicts)
        seen["self-contradiction"] += any(len({clue.source for clue in conflict}) == 1 for conflict in conflicts)
    assert min(seen.values()) >= 5, f"too few of the files were of some kind: {seen}"


if __name__ == "__main__":
    main(*map(int, sys.argv[1:]))
