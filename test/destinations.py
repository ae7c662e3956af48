#!/usr/bin/env python3
# Sends the chart and the table of the built program, $PROGRAM, to places that a simulated machine
# doesn't have.
import os
import pty

INPUTS = {
    "line.csv": "distance_m,elevation_m\n0,0\n9,0\n",
    "flow.csv": "time_s,distance_m,holdup,velocity_m_s\n0,0,0,1\n0,9,0,1\n9,0,0,1\n9,9,0,1\n",
}


def in_terminal(command, typed=b""):
    """Runs a shell command in a new terminal, and returns its exit code and what was shown."""
    for name, text in INPUTS.items():
        with open(name, "w") as file:
            file.write(text)
    child, terminal = pty.fork()
    if child == 0:
        holdup = 'holdup() { "$PROGRAM" --width 640 --height 400 "$@"; }'
        os.execvp("sh", ["sh", "-c", f"terminal=$(tty); {holdup}; {command}"])
    os.write(terminal, typed)
    shown = b""
    try:
        while piece := os.read(terminal, 65536):
            shown += piece
    except OSError:  # This is how a terminal ends on Linux.
        pass
    os.close(terminal)
    return os.waitstatus_to_exitcode(os.waitpid(child, 0)[1]), shown


def inputs_are_intact():
    return all(open(name, "rb").read() == text.encode() for name, text in INPUTS.items())


def routes_to(place):
    """Each way for a command line to send the chart to a place."""
    return [
        f"-o {place}",
        "-o link",
        f">> {place}",
        f"1<> {place}",
        f"-o /dev/stdout >> {place}",
        f"-o /dev/fd/1 1<> {place}",
        f"-o /dev/fd/3 3>> {place}",
    ]


wrong = []
for place, reason in [
    ("line.csv", b"is an input"),
    ("flow.csv", b"is an input"),
    ("/dev/tty", b"terminal"),
    ('"$terminal"', b"terminal"),
    ("/dev/stderr", b"terminal"),
]:
    for route in routes_to(place):
        code, shown = in_terminal(f"ln -sf {place} link; holdup line.csv flow.csv {route}")
        if code != 2 or reason not in shown or b"P6" in shown or not inputs_are_intact():
            wrong.append((place, route, code, shown[:80]))

# Nor is an input replaced through a hard link.
for name in INPUTS:
    code, shown = in_terminal(f"ln -f {name} hard.ppm; holdup line.csv flow.csv -o hard.ppm")
    if code != 2 or b"is an input" not in shown or not inputs_are_intact():
        wrong.append((name, "a hard link", code, shown[:80]))

in_terminal("holdup line.csv flow.csv -o saved.ppm")
picture = open("saved.ppm", "rb").read()
assert len(picture) == 15 + 640 * 400 * 3

# Anywhere else gets that same picture and nothing more, even from a terminal.
for command in [f"holdup line.csv flow.csv {route}" for route in routes_to("chart.ppm")] + [
    "holdup line.csv flow.csv | cat > chart.ppm",
    "holdup line.csv flow.csv -o /dev/stdout | cat > chart.ppm",
    "cat flow.csv | holdup line.csv /dev/stdin > chart.ppm",
    "holdup line.csv flow.csv -o /dev/null && holdup line.csv flow.csv > chart.ppm",
    "holdup line.csv flow.csv > /dev/null && holdup line.csv flow.csv > chart.ppm",
]:
    code, shown = in_terminal(f"rm -f chart.ppm; ln -sf chart.ppm link; {command}")
    if (code, shown) != (0, b"") or open("chart.ppm", "rb").read() != picture:
        wrong.append((command, code, shown[:80]))

PLAN = "--plan 0,until=0,every=1,slip=0"
ROW = b"0,clear,9,9,0,,0"

# A refusal leaves no table and no chart, though the shell may have made an empty file.
for route, reason in [
    (">> line.csv", b"is an input"),
    ("1<> flow.csv", b"is an input"),
    ("-o chart.ppm >> flow.csv", b"is an input"),
    ("-o line.csv", b"is an input"),
    ("-o /dev/stdout", b"terminal"),
    ("-o chart.ppm > chart.ppm", b"same file"),
    ("-o link >> chart.ppm", b"same file"),
    ("-o /dev/stdout > chart.ppm", b"same file"),
    ("-o /dev/fd/3 > chart.ppm 3>&1", b"same file"),
    ("-o /dev/null > /dev/null", b"same file"),
]:
    code, shown = in_terminal(f": > chart.ppm; holdup line.csv flow.csv {PLAN} {route}")
    is_untouched = inputs_are_intact() and os.path.getsize("chart.ppm") == 0
    if code != 2 or reason not in shown or ROW in shown or not is_untouched:
        wrong.append((route, code, shown[:80]))

for route in ["-o /dev/stdout", "-o /dev/fd/3 3>&1"]:
    _, shown = in_terminal(f"(holdup line.csv flow.csv {PLAN} {route}; echo exit $?) | cat")
    if shown != b"holdup: the table and the chart would go to the same file\r\nexit 2\r\n":
        wrong.append((route, shown[:80]))

# The table may go to a terminal, a pipe or another file, and there's only a chart with -o.
for route in ["", "| cat", "> table.csv && cat table.csv"]:
    for out in ["", "-o chart.ppm"]:
        code, shown = in_terminal(f"rm -f chart.ppm; holdup line.csv flow.csv {PLAN} {out} {route}")
        has_chart = os.path.exists("chart.ppm")
        if code != 0 or ROW not in shown or b"P6" in shown or has_chart != bool(out):
            wrong.append((out, route, code, shown[:80]))

typed = INPUTS["line.csv"].encode() + b"\x04"
code, shown = in_terminal(f"holdup /dev/stdin flow.csv {PLAN}", typed)
if code != 0 or ROW not in shown:
    wrong.append(("a typed profile", code, shown[:200]))

DEAD_PIPE = "rm -f pipe; mkfifo pipe; exec 3<> pipe 4> pipe 3<&-"

# A table that's lost is a failure, whether its disk is full, or its file or its pipe is closed.
for route in ["> /dev/full", ">&-", "-o chart.ppm >&-", ">&4"]:
    code, shown = in_terminal(f"{DEAD_PIPE}; holdup line.csv flow.csv {PLAN} {route}")
    if code != 1 or not shown.startswith(b"holdup: can't write the table: "):
        wrong.append((route, code, shown[:80]))

# So is a lost chart, but a closed pipe on standard output ends the program quietly, with 141.
for route, wanted_code in [("> /dev/full", 1), (">&-", 1), (">&4", 141)]:
    code, shown = in_terminal(f"{DEAD_PIPE}; holdup line.csv flow.csv {route}")
    is_explained = shown.startswith(b"holdup: can't write the chart: ")
    if code != wanted_code or is_explained != (wanted_code == 1):
        wrong.append((route, code, shown[:80]))

assert not wrong, "\n".join(map(str, wrong))
