#!/usr/bin/env python3
"""Kills the built program at random moments as it updates a certificate, and as it recovers."""
import os
import random
import subprocess
import time
from datetime import datetime, timedelta

COMMAND = [os.environ["PROGRAM"], "q"]
rng = random.Random(1)


def run(*arguments, input=""):
    done = subprocess.run([*COMMAND, *arguments], input=input, capture_output=True, text=True)
    assert done.returncode == 0 and done.stderr == "", done
    return done.stdout


def run_and_kill(longest, *arguments):
    """Returns whether the command reported that it was done."""
    process = subprocess.Popen([*COMMAND, *arguments], stdout=subprocess.PIPE)
    time.sleep(rng.uniform(0, longest))
    process.kill()
    output, _ = process.communicate()
    assert process.returncode in (0, -9), process.returncode
    return process.returncode == 0 or output != b""


def any_deadline():
    return datetime(rng.randrange(2027, 2100), 1, 1)


def any_expiry():
    return rng.choice([None, datetime(rng.randrange(2101, 2200), 1, 1)])


def words(*values):
    given = [value for value in values if value is not None]
    return [f"{v.isoformat()}Z" if isinstance(v, datetime) else str(v) for v in given]


def any_update(name, deadline, count, expiry):
    """Returns a command, and the deadline, count and expiry that it should leave."""
    now = any_deadline()
    kind = rng.randrange(4)
    if kind == 0:
        deadline = any_deadline()
        return words("retry", name, deadline, "--now", now), (deadline, count + 1, expiry)
    if kind == 1:
        deadline = now + timedelta(hours=min(2**count, 24))
        return words("retry", name, "--now", now), (deadline, count + 1, expiry)
    if kind == 2:
        expiry = datetime(rng.randrange(2101, 2200), 1, 1)
        return words("set-expiry", name, expiry, "--now", now), (deadline, count, expiry)
    expiry = datetime(2200, 1, 1) + timedelta(minutes=rng.randrange(10**8))
    return words("renewed", name, expiry, "--now", now), (now + (expiry - now) * 2 / 3, 0, expiry)


def listing(queue):
    names = sorted(queue, key=lambda name: (queue[name][0], name))
    return "".join(" ".join(words(name, *queue[name])) + "\n" for name in names)


queue = {f"host{number}.example": (any_deadline(), 0, any_expiry()) for number in range(2000)}
run("init")
lines = [" ".join(words(name, deadline, expiry)) for name, (deadline, _, expiry) in queue.items()]
run("import", input="\n".join(lines))

longest, recoveries = 0.01, 0
for _ in range(200):
    name = run("next").split()[0]
    command, outcome = any_update(name, *queue[name])
    changed = {**queue, name: outcome}
    was_done = run_and_kill(longest, *command)
    if os.path.exists("q/redo.log"):
        recoveries += 1
        run_and_kill(longest, "next")

    # This keeps the kills within a command's running time, however fast the machine is.
    longest = min(longest * (0.8 if was_done else 1.05), 0.2)

    found = run("list")
    if found == listing(changed):
        queue = changed
    else:
        assert not was_done and found == listing(queue), name

    run("check")

print(f"{recoveries} of 200 kills left a log to recover")
