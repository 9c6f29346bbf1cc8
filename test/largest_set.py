#!/usr/bin/env python3
"""Has the built program make the largest invented set, and matches its sheets, rows and keys."""
import os
import re
import subprocess
from pathlib import Path

command = [os.environ["PROGRAM"], *"class --liquids 16 --sheets 100 --seed 1 --out set".split()]
done = subprocess.run(command, text=True, stdout=subprocess.PIPE, check=True, timeout=120)
numbers = re.findall(r"\d+", done.stdout.partition("puzzles")[2])
assert len(numbers) == 100


def pages(name):
    """Returns the lines of text on each page."""
    sections = Path("set", name).read_text().split("<section>")[1:]
    return [re.findall(r">([^<]*)</text>", section) for section in sections]


assert [lines[1] for lines in pages("sheets.html")] == [f"Puzzle {number}" for number in numbers]

# An invented name has two words.
listed = " ".join(" ".join(lines[lines.index("P") + 1:]) for lines in pages("answers.html"))
rows = [(number, re.findall(r"\w+ \w+", names)) for number, names in re.findall(r"(\d+) (\D+)", listed)]
assert [number for number, _ in rows] == numbers

first_pages = [lines for lines in pages("keys.html") if lines[2].startswith("Page 1 of ")]
assert len(first_pages) == 100
for (number, answer), lines in zip(rows, first_pages):
    shelf = " ".join(f"{letter} {name}" for letter, name in zip("ABCDEFGHIJKLMNOP", answer))
    assert len(answer) == 16 and lines[1] == f"Puzzle {number}" and " ".join(lines[3:]).startswith(shelf)

answers = [tuple(answer) for _, answer in rows]
assert len(set(answers)) == 100
for previous, answer in zip(answers, answers[1:]):
    assert all(one != other for one, other in zip(previous, answer))
