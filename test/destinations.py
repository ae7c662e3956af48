#!/usr/bin/env python3
# Sends the chart of the built program, $PROGRAM, to places that a simulated machine doesn't have.
import os
import pty

INPUTS = {
    "line.csv": "distance_m,elevation_m\n0,0\n9,0\n",
    "flow.csv": "time_s,distance_m,holdup,velocity_m_s\n0,0,0,1\n0,9,0,1\n9,0,0,1\n9,9,0,1\n",
}


def in_terminal(command):
    """Runs a shell command in a new terminal, and returns its exit code and what was shown."""
    for name, text in INPUTS.items():
        with open(name, "w") as file:
            file.write(text)
    child, terminal = pty.fork()
    if child == 0:
        holdup = 'holdup() { "$PROGRAM" --width 640 --height 400 "$@"; }'
        os.execvp("sh", ["sh", "-c", f"{holdup}; {command}"])
    shown = b""
    try:
        while piece := os.read(terminal, 65536):
            shown += piece
    except OSError:  # This is how a terminal ends on Linux.
        pass
    os.close(terminal)
    return os.waitstatus_to_exitcode(os.waitpid(child, 0)[1]), shown


code, shown = in_terminal("holdup line.csv flow.csv -o /dev/stdout")
assert code == 2 and b"terminal" in shown, (code, shown[:20])
