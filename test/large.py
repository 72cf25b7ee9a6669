#!/usr/bin/env python3
"""Stores a million specimens out of order, corrects a third, and checks the whole listing.

Then it gives one of them a long history, and renames a tenth of them.
"""
import os
import resource
import subprocess

PROGRAM = os.environ["PROGRAM"]
COUNT = 1_000_003


def run(*arguments, lines=()):
    command = [PROGRAM, "lab", *arguments]
    return subprocess.run(command, input="".join(lines), check=True, capture_output=True, text=True).stdout


def row(number):
    return f"S{number:07}\t{number % 900}\t{'21.5' if number % 3 == 0 else '20'}\n"


shuffled = [i * 618_033 % COUNT for i in range(COUNT)]
answers = run("batch", lines=(f"record S{n:07} {n % 900} 20\n" for n in shuffled))
assert answers == "".join(f"recorded S{n:07}\n" for n in shuffled)
run("batch", lines=(f"correct S{n:07} {n % 900} 21.5\n" for n in shuffled if n % 3 == 0))

assert run("list") == "".join(row(number) for number in range(COUNT))
for number in [0, 1, COUNT // 2, COUNT - 1]:
    assert run("get", f"S{number:07}") == row(number)
assert len(os.listdir("lab")) <= 9, "the runs weren't merged"

# This is processor time, so that a slow disk doesn't count.
started = resource.getrusage(resource.RUSAGE_CHILDREN).ru_utime
reasons = [f"the area was measured again, time {i:05}" for i in range(10_000)]
run("batch", lines=(f"correct S0000001 5 21 because {reason}\n" for reason in reasons))
assert run("history", "S0000001") == "1\trecorded\t1\t20\t\n" + "".join(
    f"{number}\tcorrected\t5\t21\t{reason}\n" for number, reason in enumerate(reasons, 2)
)
assert resource.getrusage(resource.RUSAGE_CHILDREN).ru_utime - started < 10, "a long history is slow"

moved = [n for n in shuffled if n % 10 == 0]
answers = run("batch", lines=(f"rename S{n:07} T{n:07} because mistyped\n" for n in moved))
assert answers == "".join(f"renamed S{n:07} to T{n:07}\n" for n in moved)
assert run("list") == "S0000001\t5\t21\n" + "".join(
    [row(n) for n in range(2, COUNT) if n % 10 != 0] + ["T" + row(n)[1:] for n in sorted(moved)]
)
