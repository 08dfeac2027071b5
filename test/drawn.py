#!/usr/bin/env python3
"""Draws tangled files of clues, and checks all that the built program says about each."""
import random
import sys

sys.dont_write_bytecode = True
from audit import check_files
from drawings import draw, draw_retold

KINDS = {
    "agreement": lambda file: not file.conflicts,
    "overlap": lambda file: len(set().union(*file.conflicts)) < sum(map(len, file.conflicts)),
    "long conflict": lambda file: any(len(conflict) >= 5 for conflict in file.conflicts),
    "self-contradiction": lambda file: any(len({clue.source for clue in conflict}) == 1 for conflict in file.conflicts),
    "no line named": lambda file: sum(len(dispute.shown) >= 10 and not dispute.named for dispute in file.disputes),
    "one line named": lambda file: sum(len(dispute.named) == 1 for dispute in file.disputes),
    "several lines named": lambda file: sum(len(dispute.named) > 1 for dispute in file.disputes),
}


def main(file_count=120, seed=1):
    rng = random.Random(seed)
    check_files([draw_file(rng) for draw_file in [draw] * file_count + [draw_retold] * (file_count // 2)], KINDS)


if __name__ == "__main__":
    main(*map(int, sys.argv[1:]))
