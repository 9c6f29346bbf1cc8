#!/usr/bin/env python3
"""Sends the built program's output to a full disk, and to a pipe that nobody reads."""
import os
import signal
import subprocess

table = "liquids: a, b, c\na + b = red\na + c = blue\nb + c = foam"


def run(arguments, output):
    command = [os.environ["PROGRAM"], *arguments.split()]
    done = subprocess.run(command, input=table, text=True, stdout=output, stderr=subprocess.PIPE, timeout=30)
    return done.returncode, done.stderr


reader, closed_pipe = os.pipe()
os.close(reader)
with open("/dev/full", "w") as full_disk:
    for arguments in ["invent", "check -", "make - -o out", "class - --sheets 2 -o out", "--help", "make --help"]:
        assert run(arguments, full_disk) == (2, 'bottles: "standard output": the disk is full\n'), arguments
        assert run(arguments, closed_pipe) == (-signal.SIGPIPE, ""), arguments
