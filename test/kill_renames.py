#!/usr/bin/env python3
"""Kills the built program at random moments as it moves one result along a chain of names."""
import os
import random
import subprocess
import time

PROGRAM = os.environ["PROGRAM"]
ROUNDS = 100
rng = random.Random(1)


def run(*arguments):
    return subprocess.run([PROGRAM, "chain", *arguments], check=True, capture_output=True, text=True).stdout


run("record", "N0", "512.5", "21.3")
at = 0
for _ in range(ROUNDS):
    steps = range(at, at + 200)
    command = [PROGRAM, "chain", "--table-size", str(rng.choice([1, 3, 20])), "batch"]
    with subprocess.Popen(command, stdin=subprocess.PIPE, stdout=subprocess.PIPE) as process:
        deadline = time.monotonic() + 0.03 * rng.random()
        for n in steps:
            if time.monotonic() > deadline:
                break
            os.write(process.stdin.fileno(), f"rename N{n} N{n + 1} because mistyped\n".encode())
            time.sleep(0.0002)
        process.kill()
        answers = process.stdout.read().decode().split("\n")[:-1]

    assert process.returncode == -9, f"it exited with {process.returncode} before the kill"
    assert answers == [f"renamed N{n} to N{n + 1}" for n in steps[:len(answers)]], answers
    rows = run("list").splitlines()
    assert len(rows) == 1, f"the result is under both names or neither: {rows}"
    name, values = rows[0].split("\t", 1)
    assert values == "512.5\t21.3"
    assert int(name[1:]) >= at + len(answers), "an acknowledged rename was lost"
    at = int(name[1:])

for n in range(1, at):
    assert run("history", f"N{n}") == (
        f"1\trecorded\t512.5\t21.3\trenamed from N{n - 1}: mistyped\n"
        f"2\twithdrawn\t\t\trenamed to N{n + 1}: mistyped\n"
    )
print(f"{at} renames survived {ROUNDS} kills")
