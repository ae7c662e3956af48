#!/usr/bin/env python3
# Takes standard error away from the built program, $PROGRAM, in each way and at each point. It may
# only exit with 0 if all that it had to say was written.
import os
import resource
import signal
import subprocess

with open("line.csv", "w") as file:
    file.write("distance_m,elevation_m\n0,0\n9,0\n")
for name, length, holdup in [("flow", 9, 0), ("long", 99, 0), ("wet", 9, 30), ("both", 99, 30)]:
    with open(f"{name}.csv", "w") as file:
        file.write("time_s,distance_m,holdup,velocity_m_s\n")
        file.writelines(f"{t},{x},{holdup},1\n" for t in (0, 99) for x in (0, length))


def run(options, stderr=subprocess.PIPE, before=None, out="chart.ppm"):
    """Returns the exit code, the table, the chart and the messages."""
    open("chart.ppm", "w").close()
    command = [os.environ["PROGRAM"], "line.csv", "--width=640", "--height=400", "-o", out]
    ended = subprocess.run(
        command + options.split(), stdout=subprocess.PIPE, stderr=stderr, preexec_fn=before
    )
    return ended.returncode, ended.stdout, open("chart.ppm", "rb").read(), ended.stderr


def limit_files_to(size):
    signal.signal(signal.SIGXFSZ, signal.SIG_IGN)
    resource.setrlimit(resource.RLIMIT_FSIZE, (size, size))


reader, dead_pipe = os.pipe()
os.close(reader)
LOSSES = {
    "a full disk": dict(stderr=open("/dev/full", "w")),
    "a closed pipe": dict(stderr=dead_pipe),
    "a read-only file": dict(stderr=open("line.csv")),
    "a closed file": dict(before=lambda: os.close(2)),
}

EVERYTHING = "both.csv --pig 0 --pig 50 --plan 20,until=80,every=60"

wrong = []
for options, wanted_code in [
    ("flow.csv --pig 0", 1),
    ("flow.csv --plan 0,until=0,every=1", 1),
    ("flow.csv --plan 99,until=99,every=1", 1),  # No launch is clear, so there's no pig to report.
    ("long.csv", 1),
    ("wet.csv", 1),
    (EVERYTHING, 1),
    ("flow.csv", 0),
    ("flow.csv --pig soon", 2),
    ("flow.csv --no-such-option", 2),
    ("missing.csv", 2),
]:
    _, table, chart, _ = run(options)
    for loss, how in LOSSES.items():
        ended = run(options, **how)
        if ended[:3] != (wanted_code, table, chart):
            wrong.append((options, loss, ended[0]))

# The disk fills up just before the end of each line, just after it, or never.
said = run(EVERYTHING)[3]
for size in [i + extra for i, byte in enumerate(said) if byte == ord("\n") for extra in (0, 1)]:
    with open("report", "w") as file:
        code = run(EVERYTHING, file, lambda: limit_files_to(size), out="/dev/null")[0]
    if (code, open("report", "rb").read()) != (int(size < len(said)), said[:size]):
        wrong.append((f"room for {size} of {len(said)} bytes", code))

assert not wrong, "\n".join(map(str, wrong))
