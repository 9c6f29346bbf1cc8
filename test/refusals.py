#!/usr/bin/env python3
"""Has the built program refuse large tables, which mustn't take minutes."""
import itertools
import os
import subprocess

acids = [f"acid{n}" for n in range(8)]
bases = [f"base{n}" for n in range(10)]
mixes = [f"{acid} + {base} = bubbles" for acid in acids for base in bases]
table = "\n".join([f"liquids: {', '.join(acids + bases)}", *mixes, "otherwise = no change"])

command = [os.environ["PROGRAM"], "check", "-"]
done = subprocess.run(command, input=table, text=True, capture_output=True, timeout=30)
assert done.returncode == 1
assert done.stderr.splitlines()[:-1] == [
    f"bottles: no available test can tell {', '.join(names[:-1])} and {names[-1]} apart"
    for names in (acids, bases)
]

# Nor does it take long if no acid may be mixed with a base.
table += "".join(f"\nunsafe: {acid} + {base}" for acid in acids for base in bases)
marked = subprocess.run(command, input=table, text=True, capture_output=True, timeout=30)
assert (marked.returncode, marked.stderr) == (1, done.stderr)

# However many untested pairs there are, the line that names them isn't cut short.
names = [f"solution number {n}" for n in range(30)]
table = f"liquids: {', '.join(names)}\notherwise = untested"
done = subprocess.run(command, input=table, text=True, capture_output=True, timeout=30)
pairs = [f"{first} + {second}" for first, second in itertools.combinations(names, 2)]
assert done.returncode == 1
assert done.stderr.splitlines()[1] == f"bottles: it may help to test {', '.join(pairs)}"
