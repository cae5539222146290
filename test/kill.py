#!/usr/bin/env python3
"""Kills the built program at random moments as it reschedules, and as it recovers."""
import os
import random
import subprocess
import time

COMMAND = [os.environ["PROGRAM"], "q"]
rng = random.Random(1)


def run(*arguments, input=""):
    done = subprocess.run([*COMMAND, *arguments], input=input, capture_output=True, text=True)
    assert done.returncode == 0 and done.stderr == "", done
    return done.stdout


def run_and_kill(longest, *arguments):
    """Returns whether the command reported that it was done."""
    process = subprocess.Popen([*COMMAND, *arguments], stdout=subprocess.PIPE)
    time.sleep(rng.uniform(0, longest))
    process.kill()
    output, _ = process.communicate()
    assert process.returncode in (0, -9), process.returncode
    return process.returncode == 0 or output != b""


def any_deadline():
    return f"{rng.randrange(2027, 2100)}-01-01T00:00:00Z"


def listing(queue):
    rows = sorted((deadline, name, count) for name, (deadline, count) in queue.items())
    return "".join(f"{name} {deadline} {count}\n" for deadline, name, count in rows)


queue = {f"host{number}.example": (any_deadline(), 0) for number in range(2000)}
run("init")
run("import", input="".join(f"{name} {deadline}\n" for name, (deadline, _) in queue.items()))

longest, recoveries = 0.01, 0
for _ in range(200):
    name, deadline = run("next").split()[0], any_deadline()
    retried = {**queue, name: (deadline, queue[name][1] + 1)}
    was_done = run_and_kill(longest, "retry", name, deadline)
    if os.path.exists("q/redo.log"):
        recoveries += 1
        run_and_kill(longest, "next")

    # This keeps the kills within a command's running time, however fast the machine is.
    longest = min(longest * (0.8 if was_done else 1.05), 0.2)

    found = run("list")
    if found == listing(retried):
        queue = retried
    else:
        assert not was_done and found == listing(queue), name

    run("check")

print(f"{recoveries} of 200 kills left a log to recover")
