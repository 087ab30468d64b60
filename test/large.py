#!/usr/bin/env python3
"""Settles the top ten of a long list in the built program, and then resumes, withdraws, sets half
of the list aside, renames a project, brings them back and reverses answers."""
import fcntl
import json
import os
import pty
import select
import struct
import subprocess
import sys
import termios
import threading
import time

COUNT = int(sys.argv[1]) if len(sys.argv) > 1 else 300
PATIENCE_SECONDS = 300
DOWN, CTRL_R, CTRL_U = "\x1b[B", "\x12", "\x15"
ESCAPE = "\x1b[27u"  # A plain one would make the next key count as Alt.


def run(keys, *options):
    """Types the keys and then q, and checks that the terminal is put back."""
    keyboard, terminal = pty.openpty()
    fcntl.ioctl(terminal, termios.TIOCSWINSZ, struct.pack("HHHH", 24, 80, 0, 0))
    mode = termios.tcgetattr(terminal)
    started = time.monotonic()
    child = subprocess.Popen(
        [os.environ["PROGRAM"], "plans", *options],
        stdin=terminal, stdout=terminal, stderr=terminal, start_new_session=True,
        preexec_fn=lambda: fcntl.ioctl(0, termios.TIOCSCTTY, 0),
    )
    typist = threading.Thread(target=os.write, args=(keyboard, (keys + "q").encode()), daemon=True)
    output = b""
    try:
        while child.poll() is None:
            assert time.monotonic() - started < PATIENCE_SECONDS, output[-2000:]
            if select.select([keyboard], [], [], 0.05)[0]:
                output += os.read(keyboard, 1 << 16)
            if typist.ident is None and b"Ranking" in output:
                typist.start()
    finally:
        child.kill()

    assert child.returncode == 0 and b"panic" not in output, output[-2000:]
    assert termios.tcgetattr(terminal) == mode
    print(f"{len(keys)} keys on {COUNT} projects took {time.monotonic() - started:.2f} s")


def ranking():
    with open("plans/ranking.txt") as file:
        return [line.split() for line in file.read().splitlines()[2:2 + COUNT]]


def answers():
    with open("plans/answers.json") as file:
        return json.load(file)["answers"]


names = [f"project-{number}" for number in range(COUNT)]
for path, half in [("a.txt", names[:COUNT // 2]), ("b.txt", names[COUNT // 2:])]:
    with open(path, "w") as file:
        file.write("\n".join(half))

# The project that was added later is on the right, so always choosing it reverses the list.
run("2" * (COUNT + 120), "--add", "a.txt", "--add", "b.txt")
true_top = [[str(index + 1), name] for index, name in enumerate(names[::-1][:10])]
assert ranking()[:10] == true_top and len({name for _, name in ranking()}) == COUNT
given = answers()

run("u")
assert answers() == given[:-1] and ranking()[9][0].endswith("?")

run("2")
assert answers() == given and ranking()[:10] == true_top

toggle_half = "l" + ("\r" + DOWN * 2) * len(names[::2]) + ESCAPE
run(toggle_half)
assert answers() == given

# The rename hides the project from the search, so Enter shows whether it's still selected.
run("2" * 120 + "l" + names[1] + CTRL_R + CTRL_U + "renamed\r\r" + ESCAPE)
with open("plans/ranking.txt") as file:
    aside = file.read().split("\n\nSet aside:\n")[1].split()
assert aside == [names[0], "renamed", *names[2::2]]
assert ranking()[:10] == [[str(index + 1), name] for index, name in enumerate(names[1::2][::-1][:10])]

run(toggle_half + "lrenamed\r" + ESCAPE)
assert ranking()[:10] == true_top and len({name for _, name in ranking()}) == COUNT

# Nothing else implies the newest answer, so it can be reversed any number of times.
*earlier, newest = answers()
run(("w" + CTRL_R) * 5)
assert answers() == [*earlier, {**newest, "first": newest["second"], "second": newest["first"]}]

run("w" + CTRL_R)
assert answers() == [*earlier, newest] and ranking()[:10] == true_top
