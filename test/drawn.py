#!/usr/bin/env python3
"""Draws tangled files of clues, and has judge.py check all that the built program says about each."""
import random
import re
import sys
from collections import Counter

sys.dont_write_bytecode = True
from judge import DATINGS, RELATIONS, Clue, agree, range_of
from program import run


def draw(rng):
    events = "abcdefg"[:rng.randint(3, 7)]
    clues = []
    for line in range(1, rng.randint(len(events), 2 * len(events) + 2) + 1):
        source = rng.choice(["Ann", "Bob", "Cy", "Di", "Register"])
        event, other = rng.sample(events, 2)
        if rng.random() < 0.45:
            clues.append(Clue(line, source, event, rng.choice(list(DATINGS)), None))
        else:
            clues.append(Clue(line, source, event, rng.choice(list(RELATIONS)), other))
    return clues


def draw_retold(rng):
    """Has more narrators repeat one or two of the clues, so that a small conflict can become a large one."""
    clues = draw(rng)
    while len(clues) > 2 and not agree(clues[:-2]):
        clues.pop()
    retold = rng.sample(clues[-2:], rng.randint(1, 2))
    for source in "Ed Flo Gus Hal Ida Jo Kay Len Max Ned".split()[:rng.randint(6, 10)]:
        clues.append(rng.choice(retold)._replace(line=len(clues) + 1, source=source))
    return clues


def typed(clue):
    other = f" [{clue.other}]" if clue.other else ""
    mark = " (documented)" if clue.is_documented else ""
    return f"{clue.source}: [{clue.event}] {clue.phrase}{other}{mark}"


def what_stands(clues):
    """Asks the program which of the documented clues it keeps if they're the whole file, and aren't marked."""
    documents = [clue for clue in clues if clue.is_documented]
    if not documents:
        return []
    disputes = run(typed(clue._replace(is_documented=False)) for clue in documents).partition("\nCONFLICTS\n")[2]
    return [clue for line, clue in enumerate(documents, 1) if f"line {line}, {clue.source}:" not in disputes]


def listed(lines):
    return f"{', '.join(lines[:-1])} and {lines[-1]}"


def described(first, last):
    if first and last:
        return f"{first}" if first == last else f"{first} to {last}"
    return f"{first} or later" if first else f"{last} or earlier" if last else "undated"


def check_where_to_look(dispute, clues, seen):
    shown = [clue for clue in clues if f"line {clue.line}, {clue.source}:" in dispute]
    events = {event for clue in shown for event in (clue.event, clue.other) if event}
    about = [clue for clue in clues if clue.event in events or clue.other in events]
    lines = [str(clue.line) for clue in shown if len(shown) >= 10 and agree([c for c in about if c != clue])]
    if len(lines) in (0, len(shown)):
        assert "typing slip" not in dispute, "no line should be named"
        seen["no line named"] += len(shown) >= 10
        return
    named = f"line {lines[0]}" if len(lines) == 1 else f"any one of lines {listed(lines)}"
    assert dispute.splitlines()[1:4] == [
        f"    Without {named}, the other clues about these events agree.",
        "    That is where to look for a typing slip. It doesn't say who is right.",
        "",
    ], f"expected {named}"
    seen["one line named"] += len(lines) == 1
    seen["several lines named"] += len(lines) > 1


def check_what_is_kept(dispute, standing, seen):
    lines = [str(clue.line) for clue in standing if f"line {clue.line}, {clue.source}:" in dispute]
    if not lines:
        assert "keeps" not in dispute, "no line is kept"
    elif len(lines) == 1:
        assert dispute.endswith(f"\n    Line {lines[0]} is documented, so the timeline keeps it.\n")
    else:
        assert dispute.endswith(f"\n    Lines {listed(lines)} are documented, so the timeline keeps them.\n")
        seen["three lines kept"] += len(lines) >= 3


def check_numbers(numbers, standing, seen):
    """Each of the numbers is a list of its conflicts."""
    assert numbers == sorted(map(sorted, numbers)), "the conflicts are out of order"
    numbered = set()
    for conflicts in numbers:
        recollections = [frozenset(conflict).difference(standing) for conflict in conflicts]
        assert len(set(recollections)) == len(conflicts), "the same recollections are listed twice"
        linked = set(recollections[0])
        for _ in conflicts:
            linked.update(*(members for members in recollections if members & linked))
        assert all(members <= linked for members in recollections), "unrelated conflicts share a number"
        assert not linked & numbered, "a recollection is under two numbers"
        numbered |= linked
    for clue in standing:
        number_count = sum(any(clue in conflict for conflict in conflicts) for conflicts in numbers)
        seen["document under two numbers"] += number_count > 1


def check_conflicts(text, clues, standing, seen):
    """Returns the conflicts that are shown under each number."""
    exception = ", except as noted" if "keeps" in text else ""
    assert not text or text.startswith(f"\nThe timeline uses none of the clues below{exception}.\n")
    disputes = []
    for dispute in text.split("\nConflict ")[1:]:
        check_where_to_look(dispute, clues, seen)
        check_what_is_kept(dispute, standing, seen)
        conflicts = []
        for numbers, notes in re.findall(r"^    Lines (.*) can't \w+ be true\.\n((?:      .*\n)*)", dispute, re.M):
            conflict = [clues[int(line) - 1] for line in re.findall(r"\d+", numbers)]
            assert not agree(conflict), f"lines {numbers} agree"
            expected_notes = ""
            for clue in conflict:
                others = [other for other in conflict if other != clue]
                assert agree(others), f"line {clue.line} is needless among {numbers}"
                assert f"line {clue.line}, {clue.source}:" in dispute, f"line {clue.line} has no source"
                given = described(*range_of(clue.event, others))
                if len(conflict) > 2 and given != "undated":
                    expected_notes += f"      Without line {clue.line}, the others give [{clue.event}] {given}.\n"
            assert notes == expected_notes, expected_notes
            conflicts.append(conflict)
        disputes.append(conflicts)
    check_numbers(disputes, standing, seen)
    return disputes


def check_room(clues, standing, kept, conflicts):
    assert agree(kept), "a conflict was missed"
    for conflict in conflicts:
        for left_out in set(conflict).difference(standing):
            assert agree(kept + [clue for clue in conflict if clue != left_out]), f"line {left_out.line} has won"
    for source in {clue.source for clue in clues}:
        testimony = [clue for clue in clues if clue.source == source]
        assert agree(kept + testimony) or not agree(standing + testimony), f"there's no room for {source}"
        contradicted = {clue for conflict in conflicts if set(conflict) <= set(standing + testimony) for clue in conflict}
        assert agree(kept + [clue for clue in testimony if clue not in contradicted]), f"{source} isn't believed at all"
    for clue in clues:
        assert clue in kept or agree(kept + [clue]) or not agree(standing + [clue]), f"line {clue.line} has lost"


def check_timeline(text, clues, standing, kept, numbers):
    quoted = {f"line {clue.line}, {typed(clue)}": clue for clue in kept}
    events, printed = [], set()
    for entry in text.split("\n\n")[1:]:
        heading, *rows = entry.splitlines()
        shown, event = heading.split(": ")
        events.append(event)
        first, last = range_of(event, kept)
        assert shown == described(first, last), f"[{event}] should be {described(first, last)}"
        documented = described(*range_of(event, standing))
        if documented != "undated":
            assert rows.pop(0) == f"    documents alone give {documented}", f"documents give [{event}] {documented}"

        cited = {"earliest": [], "latest": [], "both": [], "also": []}
        label = None
        for row in rows:
            label = row[:14].strip() or label
            if label != "disputed":
                cited[label].append(quoted[row[14:]])
        assert range_of(event, cited["earliest"] + cited["both"])[0] == first, f"[{event}] lacks a reason"
        assert range_of(event, cited["latest"] + cited["both"])[1] == last, f"[{event}] lacks a reason"
        disputed_in = [str(number) for number, conflicts in enumerate(numbers, 1)
                       if any(event in (clue.event, clue.other) for conflict in conflicts for clue in conflict)]
        assert re.findall(r"see conflict (\d+)", entry) == disputed_in, f"[{event}] is marked wrongly"
        printed.update(*cited.values())
    assert printed == set(kept), "a clue is missing"
    assert sorted(events) == sorted({event for clue in clues for event in (clue.event, clue.other) if event})


def check(clues, seen):
    """Returns the conflicts that are shown."""
    lines, report = list(map(typed, clues)), ""
    try:
        report = run(lines)
        assert report.endswith("\nNo conflicts.\n") == agree(clues), "the verdict is wrong"
        standing = what_stands(clues)
        timeline, _, disputes = report.removesuffix("\nNo conflicts.\n").partition("\nCONFLICTS\n")
        numbers = check_conflicts(disputes, clues, standing, seen)
        conflicts = [conflict for number in numbers for conflict in number]
        kept = [clue for clue in clues if clue in standing or not any(clue in conflict for conflict in conflicts)]
        check_room(clues, standing, kept, conflicts)
        check_timeline(timeline, clues, standing, kept, numbers)
    except Exception as error:
        error.add_note("\n".join(["", *lines, "", report]))
        raise
    return conflicts


def main(file_count=120, seed=1):
    rng = random.Random(seed)
    seen = Counter({"no line named": 0, "one line named": 0, "several lines named": 0})
    for draw_file in [draw] * file_count + [draw_retold] * (file_count // 2):
        conflicts = check(draw_file(rng), seen)
        members = [clue for conflict in conflicts for clue in conflict]
        seen["agreement"] += not conflicts
        seen["overlap"] += len(set(members)) < len(members)
        seen["long conflict"] += any(len(conflict) >= 5 for conflict in conflicts)
        seen["self-contradiction"] += any(len({clue.source for clue in conflict}) == 1 for conflict in conflicts)
    assert min(seen.values()) >= 5, f"too few of the files were of some kind: {seen}"


if __name__ == "__main__":
    main(*map(int, sys.argv[1:]))
