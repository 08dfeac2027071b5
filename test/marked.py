#!/usr/bin/env python3
"""Marks some clues of drawn.py's files as documented, and checks the reports in the same way."""
import random
import sys
from collections import Counter
from concurrent.futures import ThreadPoolExecutor

sys.dont_write_bytecode = True
from drawn import check, draw, draw_retold


def draw_marked(rng):
    clues = rng.choice([draw, draw, draw_retold])(rng)
    share = rng.choice([0.2, 0.5, 0.8])
    return [clue._replace(is_documented=rng.random() < share) for clue in clues]


def main(file_count=120, seed=1):
    rng = random.Random(seed)
    files = [draw_marked(rng) for _ in range(file_count)]
    counts = [Counter() for _ in files]
    with ThreadPoolExecutor(3) as pool:
        found = list(pool.map(check, files, counts))
    seen = Counter()
    for conflicts, kinds in zip(found, counts):
        seen["three lines kept"] += kinds["three lines kept"]
        seen["document under two numbers"] += kinds["document under two numbers"]
        seen["lines named"] += kinds["one line named"] + kinds["several lines named"]
        seen["quarrel"] += any(all(clue.is_documented for clue in conflict) for conflict in conflicts)
    assert min(seen.values()) >= 5, f"too few of the files were of some kind: {seen}"


if __name__ == "__main__":
    main(*map(int, sys.argv[1:]))
