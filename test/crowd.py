#!/usr/bin/env python3
"""Takes the built program, $PROGRAM, through an afternoon with five times the spec's twenty students,
kills it partway, and checks that every question is accounted for."""
import contextlib
import fcntl
import json
import os
import pty
import signal
import stat
import struct
import subprocess
import termios
import threading
import time

STUDENTS = 100
TOPICS = ["base case", "segfault", "Q3", "merge conflict", "heap sort", "valgrind", "makefile"]
COMMAND = [os.environ["PROGRAM"], "crowd"]
UP, HOME, END = "\x1b[A", "\x1b[H", "\x1b[F"


def drain(keyboard):
    # On Linux, an error is how a read says that the program has closed the terminal.
    with contextlib.suppress(OSError):
        while os.read(keyboard, 65536):
            pass


def start_and_type(keys):
    keyboard, terminal = pty.openpty()
    fcntl.ioctl(terminal, termios.TIOCSWINSZ, struct.pack("4H", 24, 80, 0, 0))
    program = subprocess.Popen(COMMAND, stdin=terminal, stdout=terminal)
    os.close(terminal)
    screen = b""
    while b"quit" not in screen:
        screen += os.read(keyboard, 65536)

    threading.Thread(target=drain, args=[keyboard], daemon=True).start()
    with open(keyboard, "wb", closefd=False) as typing:
        typing.write(keys.encode())
    return program


def listed():
    return subprocess.run(COMMAND + ["--list"], text=True, capture_output=True).stdout.splitlines()


def arrival(n):
    leaves_at = f"+{30 + 7 * n}" if n % 3 == 0 else ""
    return f"aS{n}\r{leaves_at}\r{TOPICS[n % 7]}\rc{TOPICS[n * n % 7]}\r"


signal.alarm(180)

# Make the last question private, accept three merges from below the rescues, set a stop, accept a
# rescue, call a turn, have the last row but one join it by an override, answer them, and
# withdraw the next.
join = f"{END}{UP} {HOME} o"
program = start_and_type("".join(map(arrival, range(STUDENTS))) + f"p333t+300\r1\r{join}\rw")
while not (before := listed()) or " 0 withdrawn" in before[0]:
    time.sleep(0.1)
program.kill()
program.wait()

answered, withdrawn = int(before[0].split()[2]), int(before[0].split()[4])
split = before.index("Withdrawn:")
still_open, dropped = before[2:split], before[split + 1:]
assert len(dropped) == withdrawn
assert answered > 0 and before[1] == "Still open:", before[:2]
assert answered + withdrawn + len(still_open) == 2 * STUDENTS
with open("crowd/office.json") as file:
    saved = json.load(file)
assert "stops_at" in saved
statuses = [question["status"] for question in saved["questions"]]
# A merge took the last question but one forward, so that row held the one before it.
assert statuses[-3] == "answered" and answered == 2, "it didn't join the turn"
places = {status["waiting"] for status in statuses if "waiting" in status}
assert len(places) < len(still_open), "the merges left no huddle"
assert stat.S_IMODE(os.stat("crowd/office.json").st_mode) == 0o600

assert start_and_type("qeq").wait() == 0
after = listed()
assert after[0].endswith(f" {len(still_open)} to follow up."), after[0]
assert after[1:] == still_open + before[split:] and "[private]" in still_open[-1]
