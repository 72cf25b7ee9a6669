#!/usr/bin/env python3
"""Kills the built program at random moments as it writes, flushes, merges and recovers."""
import os
import random
import subprocess
import time

PROGRAM = os.environ["PROGRAM"]
ROUNDS = 150
WRITES_PER_ROUND = 1500
KINDS = {"record": "recorded", "correct": "corrected", "withdraw": "withdrawn"}
rng = random.Random(1)


def listing():
    output = subprocess.run([PROGRAM, "lab", "list"], check=True, capture_output=True, text=True)
    rows = [line.split("\t") for line in output.stdout.splitlines()]
    names = [row[0] for row in rows]
    assert names == sorted(set(names)), "a specimen is out of order or shows up twice"
    return {name: int(strength) for name, strength, _ in rows}


def line(action, name, serial, reason):
    values = "" if action == "withdraw" else f" {serial} 20"
    return f"{action} {name}{values}{' because ' if reason else ''}{reason}\n"


def check_history(name):
    expected = ""
    for number, (action, _, serial, reason) in enumerate(histories[name], 1):
        values = "\t" if action == "withdraw" else f"{serial}\t20"
        expected += f"{number}\t{KINDS[action]}\t{values}\t{reason}\n"
    output = subprocess.run([PROGRAM, "lab", "history", name], check=True, capture_output=True, text=True)
    assert output.stdout == expected, f"{name} has a lost, doubled or changed revision"


def send_and_kill(writes):
    """Sends the writes a few at a time, and returns how many were acknowledged before the kill."""
    command = [PROGRAM, "lab", "--table-size", str(rng.choice([3, 20, 200])), "batch"]
    with subprocess.Popen(command, stdin=subprocess.PIPE, stdout=subprocess.PIPE) as process:
        deadline = time.monotonic() + rng.choice([0.002, 0.01, 0.05]) * rng.random()
        for at in range(0, len(writes), 5):
            if time.monotonic() > deadline:
                break
            lines = "".join(line(*write) for write in writes[at:at + 5])
            os.write(process.stdin.fileno(), lines.encode())
            time.sleep(0.0002)
        process.kill()
        answers = process.stdout.read().decode().split("\n")[:-1]

    assert process.returncode == -9, f"it exited with {process.returncode} before the kill"
    assert answers == [f"{KINDS[action]} {name}" for action, name, _, _ in writes[:len(answers)]], answers
    return len(answers)


subprocess.run([PROGRAM, "lab", "record", "S0", "0", "20"], check=True, capture_output=True)
stored, acknowledged_in_all = {"S0": 0}, 0
histories = {"S0": [("record", "S0", 0, "")]}
for round_number in range(ROUNDS):
    # Every record and correction has its serial number as its strength, and a withdrawal only follows
    # one of those for another specimen. So a listing shows just which writes were made.
    writes, known, listed = [], set(histories), set(stored)
    for i in range(WRITES_PER_ROUND):
        name, serial = f"S{rng.randrange(3000)}", 1 + round_number * WRITES_PER_ROUND + i
        if i % 5 == 1 and name in listed and name != writes[-1][1]:
            writes.append(("withdraw", name, serial, f"fault {serial}"))
            listed.remove(name)
        else:
            reason = "tested again" if name in known and name not in listed else ""
            writes.append(("correct" if name in known else "record", name, serial, reason))
            listed.add(name)
        known.add(name)

    acknowledged = send_and_kill(writes)
    acknowledged_in_all += acknowledged
    found = listing()

    # The store has to hold the first so many writes, and at least all that were acknowledged.
    made = max(max(found.values()) - round_number * WRITES_PER_ROUND, 0)
    if made < len(writes) and writes[made][0] == "withdraw" and writes[made][1] not in found:
        made += 1
    assert made >= acknowledged, f"round {round_number} lost an acknowledged write"
    for action, name, serial, reason in writes[:made]:
        histories.setdefault(name, []).append((action, name, serial, reason))
        if action == "withdraw":
            del stored[name]
        else:
            stored[name] = serial
    assert found == stored, f"round {round_number} has a lost or stale result"

# A history only grows, so a fault from any round would still show.
for name in histories:
    check_history(name)

# Left alone, a writer clears away all that the kills left behind.
lines = "".join(f"correct S0 0 20 because check {i}\n" for i in range(3))
subprocess.run([PROGRAM, "lab", "--table-size", "1", "batch"], input=lines.encode(), check=True, capture_output=True)
files = os.listdir("lab")
assert all(name == "results.log" or name.endswith(".run") for name in files), files
assert len(files) <= 13, files
assert listing() == {**stored, "S0": 0}
print(f"{acknowledged_in_all} acknowledged writes survived {ROUNDS} kills")
