#!/usr/bin/env python3
"""Has Chromium print a set's files, each of whose pages must take exactly one piece of A4."""
import os
import re
import shutil
import subprocess
import sys
from pathlib import Path

if not shutil.which("chromium"):
    Path(os.environ["SKIP_FILE"]).write_text("Chromium isn't installed")
    sys.exit()


def printed(file):
    """Returns each piece of paper's size, in points."""
    options = ["--headless", "--no-sandbox", "--disable-background-networking", "--user-data-dir=profile"]
    pdf = file.with_suffix(".pdf")
    command = ["chromium", *options, f"--print-to-pdf={pdf}", file.resolve().as_uri()]
    subprocess.run(command, capture_output=True, check=True, timeout=60)
    sizes = re.findall(rb"/MediaBox \[0 0 (\S+) (\S+)\]", pdf.read_bytes())
    return [(round(float(width)), round(float(height))) for width, height in sizes]


for shape, name in [("usual", "c"), ("wide", "c" * 200), ("tall", "long name " * 120)]:
    table = f"liquids: a, b, {name}\na + b = red\na + {name} = blue\notherwise = foam"
    command = [os.environ["PROGRAM"], "class", "-", "--sheets", "3", "--seed", "1", "--out", shape]
    subprocess.run(command, input=table, text=True, stdout=subprocess.DEVNULL, check=True, timeout=30)
    for part in "sheets", "answers", "keys":
        file = Path(shape, f"{part}.html")
        html = file.read_text(encoding="utf-8")
        assert not re.search(r"src=|href=|url\(|@import", html), file
        assert printed(file) == [(595, 842)] * html.count("<svg "), file
