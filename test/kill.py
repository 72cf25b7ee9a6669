#!/usr/bin/env python3
"""Kills the built program at random moments as it writes, flushes, merges and recovers."""
import os
import random
import subprocess
import time

PROGRAM = os.environ["PROGRAM"]
ROUNDS = 150
WRITES_PER_ROUND = 1500
rng = random.Random(1)


def listing():
    output = subprocess.run([PROGRAM, "lab", "list"], check=True, capture_output=True, text=True)
    rows = [line.split("\t") for line in output.stdout.splitlines()]
    names = [row[0] for row in rows]
    assert names == sorted(set(names)), "a specimen is out of order or shows up twice"
    return {name: int(strength) for name, strength, _ in rows}


def send_and_kill(writes):
    """Sends the writes a few at a time, and returns how many were acknowledged before the kill."""
    command = [PROGRAM, "lab", "--table-size", str(rng.choice([3, 20, 200])), "batch"]
    with subprocess.Popen(command, stdin=subprocess.PIPE, stdout=subprocess.PIPE) as process:
        deadline = time.monotonic() + rng.choice([0.002, 0.01, 0.05]) * rng.random()
        for at in range(0, len(writes), 5):
            if time.monotonic() > deadline:
                break
            lines = "".join(f"{action} {name} {strength} 20\n" for action, name, strength in writes[at:at + 5])
            os.write(process.stdin.fileno(), lines.encode())
            time.sleep(0.0002)
        process.kill()
        answers = process.stdout.read().decode().split("\n")[:-1]

    assert process.returncode == -9, f"it exited with {process.returncode} before the kill"
    assert answers == [f"{action}ed {name}" for action, name, _ in writes[:len(answers)]], answers
    return len(answers)


subprocess.run([PROGRAM, "lab", "record", "S0", "0", "20"], check=True, capture_output=True)
stored, acknowledged_in_all = {"S0": 0}, 0
for round_number in range(ROUNDS):
    # Every write has its own strength, so a listing shows just which ones were made.
    writes, known = [], set(stored)
    for i in range(WRITES_PER_ROUND):
        name = f"S{rng.randrange(3000)}"
        action = "correct" if name in known else "record"
        writes.append((action, name, 1 + round_number * WRITES_PER_ROUND + i))
        known.add(name)

    acknowledged = send_and_kill(writes)
    acknowledged_in_all += acknowledged
    found = listing()

    # The store has to hold the first so many writes, and at least all that were acknowledged.
    made = max(max(found.values()) - round_number * WRITES_PER_ROUND, 0)
    assert made >= acknowledged, f"round {round_number} lost an acknowledged write"
    stored.update((name, strength) for _, name, strength in writes[:made])
    assert found == stored, f"round {round_number} has a lost or stale result"

# Left alone, a writer clears away all that the kills left behind.
lines = "correct S0 0 20\n" * 3
subprocess.run([PROGRAM, "lab", "--table-size", "1", "batch"], input=lines.encode(), check=True, capture_output=True)
files = os.listdir("lab")
assert all(name == "results.log" or name.endswith(".run") for name in files), files
assert len(files) <= 13, files
assert listing() == {**stored, "S0": 0}
print(f"{acknowledged_in_all} acknowledged writes survived {ROUNDS} kills")
