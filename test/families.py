#!/usr/bin/env python3
"""Draws tables of two or three families, which the built program must refuse within ten seconds."""
import itertools
import os
import random
import subprocess


def mix_ups(sizes, labels_left):
    """Yields each way to say how many of each family's bottles get each family's labels."""
    if not sizes:
        yield []
        return
    for row in itertools.product(*(range(left + 1) for left in labels_left)):
        if sum(row) == sizes[0]:
            for rest in mix_ups(sizes[1:], [left - used for left, used in zip(labels_left, row)]):
                yield [row, *rest]


def lookalikes(families, results, marks):
    """A family's members are all alike, so it's enough to try every mix-up by its numbers."""
    sizes = [families.count(family) for family in range(max(families) + 1)]
    leaders = list(range(len(sizes)))
    for rows in mix_ups(sizes, sizes):
        bottles = [(real, label) for real, row in enumerate(rows) for label, n in enumerate(row) for _ in range(n)]
        if all(
            marks[a, b] or results[a, b] == "untested" or results[x, y] in ("untested", results[a, b])
            for (a, x), (b, y) in itertools.combinations(bottles, 2)
        ):
            for real, label in bottles:
                leaders = [leaders[real] if leader == leaders[label] else leader for leader in leaders]

    groups = {}
    for liquid, family in enumerate(families):
        groups.setdefault(leaders[family], []).append(f"L{liquid}")
    return [names for names in groups.values() if len(names) > 1]


def draw(rng):
    """Returns each liquid's family, and the result and the mark for each pair of families."""
    count = rng.choice([2, 3, 3, 3])
    weights = [rng.random() for _ in range(count)]
    families = [*range(count), *rng.choices(range(count), weights, k=rng.choice([13, 14, 15, 16, 16]) - count)]
    rng.choice([list.sort, rng.shuffle])(families)
    kinds = rng.sample(["untested", "no change", "bubbles", "red"], rng.choice([2, 2, 3, 4]))
    mark_chance = rng.choice([0, 0.3, 0.6])
    results, marks = {}, {}
    for a, b in itertools.combinations_with_replacement(range(count), 2):
        results[a, b] = results[b, a] = rng.choice(kinds)
        marks[a, b] = marks[b, a] = rng.random() < mark_chance
    return families, results, marks


def table_for(families, results, marks):
    lines = [f"liquids: {', '.join(f'L{n}' for n in range(len(families)))}"]
    for (first, a), (second, b) in itertools.combinations(enumerate(families), 2):
        lines.append(f"L{first} + L{second} = {results[a, b]}")
        if marks[a, b]:
            lines.append(f"unsafe: L{first} + L{second}")
    return "\n".join(lines)


for seed in range(300):
    rng = random.Random(seed)
    drawn = draw(rng)
    arguments = rng.choice(["check -", "make - -o out", "class - --sheets 100 -o out"])
    command = [os.environ["PROGRAM"], *arguments.split()]
    done = subprocess.run(command, input=table_for(*drawn), text=True, capture_output=True, timeout=10)
    assert (done.returncode, done.stdout) == (1, ""), seed
    assert [line for line in done.stderr.splitlines() if line.endswith(" apart")] == [
        f"bottles: no available test can tell {', '.join(names[:-1])} and {names[-1]} apart"
        for names in lookalikes(*drawn)
    ], seed

assert not os.path.exists("out")
