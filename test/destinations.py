#!/usr/bin/env python3
# Sends the chart of the built program, $PROGRAM, to places that a simulated machine doesn't have.
import os
import pty

INPUTS = {
    "line.csv": "distance_m,elevation_m\n0,0\n9,0\n",
    "flow.csv": "time_s,distance_m,holdup,velocity_m_s\n0,0,0,1\n0,9,0,1\n9,0,0,1\n9,9,0,1\n",
}


def in_terminal(command):
    """Runs a shell command in a new terminal, and returns its exit code and what was shown."""
    for name, text in INPUTS.items():
        with open(name, "w") as file:
            file.write(text)
    child, terminal = pty.fork()
    if child == 0:
        holdup = 'holdup() { "$PROGRAM" --width 640 --height 400 "$@"; }'
        os.execvp("sh", ["sh", "-c", f"terminal=$(tty); {holdup}; {command}"])
    shown = b""
    try:
        while piece := os.read(terminal, 65536):
            shown += piece
    except OSError:  # This is how a terminal ends on Linux.
        pass
    os.close(terminal)
    return os.waitstatus_to_exitcode(os.waitpid(child, 0)[1]), shown


def inputs_are_intact():
    return all(open(name, "rb").read() == text.encode() for name, text in INPUTS.items())


def routes_to(place):
    """Each way for a command line to send the chart to a place."""
    return [
        f"-o {place}",
        "-o link",
        f">> {place}",
        f"1<> {place}",
        f"-o /dev/stdout >> {place}",
        f"-o /dev/fd/1 1<> {place}",
        f"-o /dev/fd/3 3>> {place}",
    ]


wrong = []
for place, reason in [
    ("line.csv", b"is an input"),
    ("flow.csv", b"is an input"),
    ("/dev/tty", b"terminal"),
    ('"$terminal"', b"terminal"),
    ("/dev/stderr", b"terminal"),
]:
    for route in routes_to(place):
        code, shown = in_terminal(f"ln -sf {place} link; holdup line.csv flow.csv {route}")
        if code != 2 or reason not in shown or b"P6" in shown or not inputs_are_intact():
            wrong.append((place, route, code, shown[:80]))

# Anywhere else will do, even from a terminal.
for command in [f"holdup line.csv flow.csv {route}" for route in routes_to("chart.ppm")] + [
    "holdup line.csv flow.csv | cat > chart.ppm",
    "holdup line.csv flow.csv -o /dev/stdout | cat > chart.ppm",
    "cat flow.csv | holdup line.csv /dev/stdin > chart.ppm",
    "holdup line.csv flow.csv -o /dev/null && holdup line.csv flow.csv > chart.ppm",
    "holdup line.csv flow.csv > /dev/null && holdup line.csv flow.csv > chart.ppm",
]:
    code, shown = in_terminal(f"rm -f chart.ppm; ln -sf chart.ppm link; {command}")
    if (code, shown) != (0, b"") or os.path.getsize("chart.ppm") != 15 + 640 * 400 * 3:
        wrong.append((command, code, shown[:80]))

assert not wrong, "\n".join(map(str, wrong))
