#!/usr/bin/env python3
"""Draws files in which some clues are documented, and checks all that the built program says about each."""
import random
import sys

sys.dont_write_bytecode = True
from audit import check_files
from drawings import draw_marked

KINDS = {
    "quarrel": lambda file: any(all(clue.is_documented for clue in conflict) for conflict in file.conflicts),
    "lines named": lambda file: sum(bool(dispute.named) for dispute in file.disputes),
    "three lines kept": lambda file: sum(len(dispute.standing) >= 3 for dispute in file.disputes),
    "document under two numbers":
        lambda file: sum(sum(clue in dispute.standing for dispute in file.disputes) > 1 for clue in file.clues),
}


def main(file_count=120, seed=1):
    rng = random.Random(seed)
    check_files([draw_marked(rng) for _ in range(file_count)], KINDS)


if __name__ == "__main__":
    main(*map(int, sys.argv[1:]))
