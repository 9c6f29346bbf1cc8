#!/usr/bin/env python3
"""Has the built program refuse large tables, which mustn't take minutes."""
import itertools
import os
import subprocess

acids = [f"acid{n}" for n in range(8)]
bases = [f"base{n}" for n in range(10)]
mixes = [f"{acid} + {base} = bubbles" for acid in acids for base in bases]
table = "\n".join([f"liquids: {', '.join(acids + bases)}", *mixes, "otherwise = no change"])

command = [os.environ["PROGRAM"], "check", "-"]
done = subprocess.run(command, input=table, text=True, capture_output=True, timeout=30)
assert done.returncode == 1
assert done.stderr.splitlines()[:-1] == [
    f"bottles: no available test can tell {', '.join(names[:-1])} and {names[-1]} apart"
    for names in (acids, bases)
]

# Nor does it take long if no acid may be mixed with a base.
table += "".join(f"\nunsafe: {acid} + {base}" for acid in acids for base in bases)
marked = subprocess.run(command, input=table, text=True, capture_output=True, timeout=30)
assert (marked.returncode, marked.stderr) == (1, done.stderr)

# This table takes minutes without search.without_obvious_dead_ends. Each liquid is untested with the
# next in its family, so none has a twin, and the marks leave no tube that links the two families.
table += "".join(f"\n{one} + {other} = untested" for names in (acids, bases) for one, other in zip(names, names[1:]))
no_twins = subprocess.run(command, input=table, text=True, capture_output=True, timeout=30)
assert (no_twins.returncode, no_twins.stderr.splitlines()[:2]) == (1, done.stderr.splitlines()[:2])

# However many untested pairs there are, the line that names them isn't cut short.
names = [f"solution number {n}" for n in range(30)]
table = f"liquids: {', '.join(names)}\notherwise = untested"
done = subprocess.run(command, input=table, text=True, capture_output=True, timeout=30)
pairs = [f"{first} + {second}" for first, second in itertools.combinations(names, 2)]
assert done.returncode == 1
assert done.stderr.splitlines()[1] == f"bottles: it may help to test {', '.join(pairs)}"

# Three families, where most pairs are untested or marked.
plain = ["water", "salt water", "sugar water", "starch water", "epsom salt water", "glycerin"]
acids = ["vinegar", "lemon juice", "lime juice", "orange juice", "citric acid", "cream of tartar",
         "pickle juice", "apple juice"]
kitchen = [f"{acid} + baking soda water = bubbles" for acid in acids]
kitchen += [f"{other} + {acid} = untested" for acid in acids for other in plain]

a_names, b_names = [f"a{n}" for n in range(1, 6)], [f"b{n}" for n in range(1, 8)]
cleaners = [f"{b} + c1 = bubbles" for b in b_names]
cleaners += [f"unsafe: {b} + {other}" for b in b_names for other in a_names + ["c1"]]

for first, second, last, lines in (plain, acids, "baking soda water", kitchen), (a_names, b_names, "c1", cleaners):
    table = "\n".join([f"liquids: {', '.join(first + second)}, {last}", *lines, "otherwise = no change"])
    for arguments in "check -", "make - -s 1 -o out", "class - --sheets 100 -o out":
        command = [os.environ["PROGRAM"], *arguments.split()]
        done = subprocess.run(command, input=table, text=True, capture_output=True, timeout=10)
        assert (done.returncode, done.stdout) == (1, "")
        assert done.stderr.splitlines()[:2] == [
            f"bottles: no available test can tell {', '.join(first)} and {last} apart",
            f"bottles: no available test can tell {', '.join(second[:-1])} and {second[-1]} apart",
        ]
