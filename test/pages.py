#!/usr/bin/env python3
"""Runs the built program on small, large and awkward tables, and parses its pages as XML."""
import os
import re
import subprocess
import xml.etree.ElementTree as xml


def make(*options, table=""):
    """Returns the lines of text on the sheet, and on the key's pages in turn."""
    command = [os.environ["PROGRAM"], "make", *options, "--seed", "1", "--out", "pages"]
    done = subprocess.run(command, input=table.encode(), stdout=subprocess.PIPE, check=True, timeout=50)
    pages = [xml.parse(f"pages/{name}") for name in re.findall(r"\S+\.svg", done.stdout.decode())]
    sheet, *key = [[line.text for line in page.iter("{http://www.w3.org/2000/svg}text")] for page in pages]
    return sheet, sum(key, [])


def chain(names):
    """A table in which each liquid reacts only with the next, in a way of its own."""
    mixes = [f'{a} + {b} = red "{n}"' for n, (a, b) in enumerate(zip(names, names[1:]))]
    return "\n".join([f"liquids: {', '.join(names)}", *mixes, "otherwise = no change"])


for lines in make("--liquids", "3"):
    assert "C" in lines and "D" not in lines

for lines in make("--liquids", "16"):
    assert "P" in lines and "Q" not in lines

awkward = ["<script>", "R&D's", "Cu2+", "thé", "x" * 200]
for lines in make("-", table=chain(awkward + ["bell\a"])):
    assert all(name in lines for name in awkward)

# Past Z, the key's labels still explain the sheet's tubes, and its sentences agree with its labels.
names = [f"liquid{n}" for n in range(28)]
sheet, key = make("-", table=chain(names))
for lines in sheet, key:
    assert "AB" in lines and "liquid27" in lines
holds = dict(zip(key[3:59:2], key[4:59:2]))
assert sorted(holds.values()) == sorted(names)
assert set(re.findall(r"\b([A-Z]+) is (liquid\d+)", " ".join(key))) == set(holds.items())
tubes = re.findall(r'Tube \d+ (\w+) \+ (\w+) (no change|red, "\d+")', " ".join(sheet))
assert len(tubes) == sum(line.startswith("Tube ") for line in sheet) >= 14
for *bottles, seen in tubes:
    first, second = sorted(names.index(holds[bottle]) for bottle in bottles)
    assert seen == (f'red, "{first}"' if second == first + 1 else "no change")
