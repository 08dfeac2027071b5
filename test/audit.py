"""Has judge.py check all that the built program says about a drawn file."""
import re
from collections import namedtuple
from concurrent.futures import ThreadPoolExecutor

from judge import agree, range_of
from program import run

# What's under one conflict's number. `named` are the clues to check for a slip, and `standing` those that are kept.
Dispute = namedtuple("Dispute", "conflicts shown named standing")

# A file of clues whose report has passed, with the disputes and all the conflicts that it lists.
Audited = namedtuple("Audited", "clues disputes conflicts")


def typed(clue):
    other = f" [{clue.other}]" if clue.other else ""
    mark = " (documented)" if clue.is_documented else ""
    return f"{clue.source}: [{clue.event}] {clue.phrase}{other}{mark}"


def what_stands(clues):
    """Asks the program which of the documented clues it keeps if they're the whole file, and aren't marked."""
    documents = [clue for clue in clues if clue.is_documented]
    if not documents:
        return []
    disputes = run(typed(clue._replace(is_documented=False)) for clue in documents).partition("\nCONFLICTS\n")[2]
    return [clue for line, clue in enumerate(documents, 1) if f"line {line}, {clue.source}:" not in disputes]


def listed(clues):
    lines = [str(clue.line) for clue in clues]
    return f"{', '.join(lines[:-1])} and {lines[-1]}"


def described(first, last):
    if first and last:
        return f"{first}" if first == last else f"{first} to {last}"
    return f"{first} or later" if first else f"{last} or earlier" if last else "undated"


def check_where_to_look(text, shown, clues):
    """Returns the clues that are named."""
    events = {event for clue in shown for event in (clue.event, clue.other) if event}
    about = [clue for clue in clues if clue.event in events or clue.other in events]
    slips = [clue for clue in shown if len(shown) >= 10 and agree([c for c in about if c != clue])]
    if len(slips) in (0, len(shown)):
        assert "typing slip" not in text, "no line should be named"
        return []
    named = f"line {slips[0].line}" if len(slips) == 1 else f"any one of lines {listed(slips)}"
    assert text.splitlines()[1:4] == [
        f"    Without {named}, the other clues about these events agree.",
        "    That is where to look for a typing slip. It doesn't say who is right.",
        "",
    ], f"expected {named}"
    return slips


def check_what_is_kept(text, kept):
    if not kept:
        assert "keeps" not in text, "no line is kept"
    elif len(kept) == 1:
        assert text.endswith(f"\n    Line {kept[0].line} is documented, so the timeline keeps it.\n")
    else:
        assert text.endswith(f"\n    Lines {listed(kept)} are documented, so the timeline keeps them.\n")


def check_numbers(numbers, standing):
    """Each of the numbers is a list of its conflicts."""
    assert numbers == sorted(map(sorted, numbers)), "the conflicts are out of order"
    numbered = set()
    for conflicts in numbers:
        recollections = [frozenset(conflict).difference(standing) for conflict in conflicts]
        assert len(set(recollections)) == len(conflicts), "the same recollections are listed twice"
        linked = set(recollections[0])
        for _ in conflicts:
            linked.update(*(members for members in recollections if members & linked))
        assert all(members <= linked for members in recollections), "unrelated conflicts share a number"
        assert not linked & numbered, "a recollection is under two numbers"
        numbered |= linked


def check_conflicts(text, clues, standing):
    """Returns a Dispute for each number."""
    exception = ", except as noted" if "keeps" in text else ""
    assert not text or text.startswith(f"\nThe timeline uses none of the clues below{exception}.\n")
    disputes = []
    for dispute in text.split("\nConflict ")[1:]:
        shown = [clue for clue in clues if f"line {clue.line}, {clue.source}:" in dispute]
        named = check_where_to_look(dispute, shown, clues)
        kept = [clue for clue in shown if clue in standing]
        check_what_is_kept(dispute, kept)
        conflicts = []
        for numbers, notes in re.findall(r"^    Lines (.*) can't \w+ be true\.\n((?:      .*\n)*)", dispute, re.M):
            conflict = [clues[int(line) - 1] for line in re.findall(r"\d+", numbers)]
            assert not agree(conflict), f"lines {numbers} agree"
            expected_notes = ""
            for clue in conflict:
                others = [other for other in conflict if other != clue]
                assert agree(others), f"line {clue.line} is needless among {numbers}"
                assert clue in shown, f"line {clue.line} has no source"
                given = described(*range_of(clue.event, others))
                if len(conflict) > 2 and given != "undated":
                    expected_notes += f"      Without line {clue.line}, the others give [{clue.event}] {given}.\n"
            assert notes == expected_notes, expected_notes
            conflicts.append(conflict)
        disputes.append(Dispute(conflicts, shown, named, kept))
    check_numbers([dispute.conflicts for dispute in disputes], standing)
    return disputes


def check_room(clues, standing, kept, conflicts):
    assert agree(kept), "a conflict was missed"
    for conflict in conflicts:
        for left_out in set(conflict).difference(standing):
            assert agree(kept + [clue for clue in conflict if clue != left_out]), f"line {left_out.line} has won"
    for source in {clue.source for clue in clues}:
        testimony = [clue for clue in clues if clue.source == source]
        assert agree(kept + testimony) or not agree(standing + testimony), f"there's no room for {source}"
        contradicted = {clue for conflict in conflicts if set(conflict) <= set(standing + testimony) for clue in conflict}
        assert agree(kept + [clue for clue in testimony if clue not in contradicted]), f"{source} isn't believed at all"
    for clue in clues:
        assert clue in kept or agree(kept + [clue]) or not agree(standing + [clue]), f"line {clue.line} has lost"


def check_timeline(text, clues, standing, kept, numbers):
    quoted = {f"line {clue.line}, {typed(clue)}": clue for clue in kept}
    events, printed = [], set()
    for entry in text.split("\n\n")[1:]:
        heading, *rows = entry.splitlines()
        shown, event = heading.split(": ")
        events.append(event)
        first, last = range_of(event, kept)
        assert shown == described(first, last), f"[{event}] should be {described(first, last)}"
        documented = described(*range_of(event, standing))
        if documented != "undated":
            assert rows.pop(0) == f"    documents alone give {documented}", f"documents give [{event}] {documented}"

        cited = {"earliest": [], "latest": [], "both": [], "also": []}
        label = None
        for row in rows:
            label = row[:14].strip() or label
            if label != "disputed":
                cited[label].append(quoted[row[14:]])
        assert range_of(event, cited["earliest"] + cited["both"])[0] == first, f"[{event}] lacks a reason"
        assert range_of(event, cited["latest"] + cited["both"])[1] == last, f"[{event}] lacks a reason"
        disputed_in = [str(number) for number, conflicts in enumerate(numbers, 1)
                       if any(event in (clue.event, clue.other) for conflict in conflicts for clue in conflict)]
        assert re.findall(r"see conflict (\d+)", entry) == disputed_in, f"[{event}] is marked wrongly"
        printed.update(*cited.values())
    assert printed == set(kept), "a clue is missing"
    assert sorted(events) == sorted({event for clue in clues for event in (clue.event, clue.other) if event})


def check(clues):
    lines, report = list(map(typed, clues)), ""
    try:
        report = run(lines)
        assert report.endswith("\nNo conflicts.\n") == agree(clues), "the verdict is wrong"
        standing = what_stands(clues)
        timeline, _, rest = report.removesuffix("\nNo conflicts.\n").partition("\nCONFLICTS\n")
        disputes = check_conflicts(rest, clues, standing)
        numbers = [dispute.conflicts for dispute in disputes]
        conflicts = [conflict for number in numbers for conflict in number]
        kept = [clue for clue in clues if clue in standing or not any(clue in conflict for conflict in conflicts)]
        check_room(clues, standing, kept, conflicts)
        check_timeline(timeline, clues, standing, kept, numbers)
    except Exception as error:
        error.add_note("\n".join(["", *lines, "", report]))
        raise
    return Audited(clues, disputes, conflicts)


def check_files(files, kinds):
    """Checks each file, and that between them they had five of every kind of case, so that none goes untested.

    `kinds` maps each kind's name to a function that counts it in an Audited file.
    """
    with ThreadPoolExecutor(3) as pool:
        audited = list(pool.map(check, files))
    seen = {kind: sum(map(count, audited)) for kind, count in kinds.items()}
    assert min(seen.values()) >= 5, f"too few of the files were of some kind: {seen}"
