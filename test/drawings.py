"""Draws small, tangled files of clues, from the phrases that judge.py knows."""
from judge import ALTERNATIVES, DATINGS, RELATIONS, Clue, agree


def draw(rng):
    events = "abcdefg"[:rng.randint(3, 7)]
    clues = []
    for line in range(1, rng.randint(len(events), 2 * len(events) + 2) + 1):
        source = rng.choice(["Ann", "Bob", "Cy", "Di", "Register"])
        event, other = rng.sample(events, 2)
        if rng.random() < 0.45:
            clues.append(Clue(line, source, event, rng.choice(list(DATINGS)), None))
        else:
            clues.append(Clue(line, source, event, rng.choice(list(RELATIONS)), other))
    return clues


def draw_retold(rng):
    """Has more narrators repeat one or two of the clues, so that a small conflict can become a large one."""
    clues = draw(rng)
    while len(clues) > 2 and not agree(clues[:-2]):
        clues.pop()
    retold = rng.sample(clues[-2:], rng.randint(1, 2))
    for source in "Ed Flo Gus Hal Ida Jo Kay Len Max Ned".split()[:rng.randint(6, 10)]:
        clues.append(rng.choice(retold)._replace(line=len(clues) + 1, source=source))
    return clues


def draw_marked(rng):
    clues = rng.choice([draw, draw, draw_retold])(rng)
    share = rng.choice([0.2, 0.5, 0.8])
    return [clue._replace(is_documented=rng.random() < share) for clue in clues]


def draw_unsure(rng):
    clues = rng.choice([draw, draw_retold, draw_marked])(rng)
    return [clue if clue.other or rng.random() < 0.4 else clue._replace(phrase=rng.choice(list(ALTERNATIVES)))
            for clue in clues]
