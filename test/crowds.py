#!/usr/bin/env python3
# Times the built program, $PROGRAM, on crowded charts. The time has to grow in step with the pigs.
import os
import resource
import subprocess

EXAMPLE = os.path.join(os.path.dirname(__file__), "..", "example")
with open("flow.csv", "w") as file:
    subprocess.run(["sh", f"{EXAMPLE}/simulate.sh"], stdout=file, check=True)


def seconds_for(pigs, options):
    """The processor time, which leaves out waiting for other work on the machine."""
    command = [os.environ["PROGRAM"], f"{EXAMPLE}/profile.csv", "flow.csv", "-o", "/dev/null"]
    command += options.split() + [f"--pig={pig}" for pig in pigs]
    before = resource.getrusage(resource.RUSAGE_CHILDREN).ru_utime
    subprocess.run(command, stderr=subprocess.DEVNULL, check=True)
    return resource.getrusage(resource.RUSAGE_CHILDREN).ru_utime - before


wrong = []
for name, options, few, many in [
    ("all through the day", "", range(0, 21601, 60), range(0, 21601, 20)),
    ("on one path", "--width 4000", ["45m"] * 50, ["45m"] * 200),
    ("on one path, until the plot is full", "", ["45m"] * 100, ["45m"] * 800),
    ("on one path, in a tall plot", "--width 640 --height 3000", ["45m"] * 100, ["45m"] * 800),
    ("stuck at the first climb", "", ["0,drive=0"] * 200, ["0,drive=0"] * 1600),
    ("at one point, in a large plot", "--width 2500 --height 2500", ["6h"] * 500, ["6h"] * 4000),
    ("in a plot that's soon full", "--width 640 --height 400", ["45m"] * 200, ["45m"] * 1600),
]:
    # A pig in the larger crowd may take up to twice as long. A busy machine can slow one run by
    # nearly that much, so it has to happen three times.
    for _ in range(3):
        costs = [seconds_for(pigs, options) / len(pigs) for pigs in (few, many)]
        if costs[1] <= 2 * costs[0]:
            break
    else:
        wrong.append(f"{name}: {costs[0] * 1000:.2f} ms a pig grows to {costs[1] * 1000:.2f} ms")

assert not wrong, "\n".join(wrong)
