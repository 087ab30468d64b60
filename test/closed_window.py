#!/usr/bin/env python3
"""Edits answers.json under the built program, answers some more, and closes its terminal."""
import fcntl
import json
import os
import pathlib
import pty
import select
import struct
import subprocess
import termios

PATIENCE_SECONDS = 30
ANSWERS = pathlib.Path("plans/answers.json")
SPARE = pathlib.Path("plans/answers-unsaved-1.json")

pathlib.Path("list.txt").write_text("Search\nBilling\nExport\nDark mode\n")
keyboard, terminal = pty.openpty()
fcntl.ioctl(terminal, termios.TIOCSWINSZ, struct.pack("HHHH", 24, 80, 0, 0))
child = subprocess.Popen(
    [os.environ["PROGRAM"], "plans", "--add", "list.txt"],
    stdin=terminal, stdout=terminal, stderr=terminal, start_new_session=True,
    preexec_fn=lambda: fcntl.ioctl(0, termios.TIOCSCTTY, 0),
)


def press(keys, expected):
    """Types the keys, and waits for the program to draw that word."""
    os.write(keyboard, keys.encode())
    output = b""
    while expected.encode() not in output:
        assert select.select([keyboard], [], [], PATIENCE_SECONDS)[0], output
        output += os.read(keyboard, 1 << 16)


try:
    press("", "Ranking")
    press("1", "2-4?")
    edited = ANSWERS.read_text().replace("Export", "Exports")
    ANSWERS.write_text(edited)
    press("2", SPARE.name)
    press("1", "3-4?")
    os.close(keyboard)
    child.wait(PATIENCE_SECONDS)
finally:
    child.kill()

assert ANSWERS.read_text() == edited
spare = json.loads(SPARE.read_text())
assert len(spare["answers"]) == 3 and "Export" in spare["projects"]
