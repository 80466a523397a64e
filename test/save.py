#!/usr/bin/env python3
"""Tiles a cupboard in the built program, $PROGRAM, and checks that --save writes a real file."""
import fcntl
import os
import pty
import struct
import subprocess
import termios

keyboard, terminal = pty.openpty()
fcntl.ioctl(terminal, termios.TIOCSWINSZ, struct.pack("4H", 24, 80, 0, 0))
command = [os.environ["PROGRAM"], "--save", "plan.txt"]
program = subprocess.Popen(command, stdin=terminal, stdout=terminal)
os.close(terminal)

shown = b""
while b"Fixtures" not in shown:
    shown += os.read(keyboard, 4096)

form = b"\x15800x500\t\x15800 at 0\t\x15\t\x15" + b"\t" * 8 + b"\x15outside\r"
os.write(keyboard, form + b"f" + b" " * 10 + b"q")
try:
    while os.read(keyboard, 4096):
        pass
except OSError:
    pass  # The program has closed the terminal.

assert program.wait() == 0
with open("plan.txt", encoding="utf-8") as file:
    plan = file.read()
assert "2 whole and 3 cut" in plan and "CUT PIECES" in plan, plan
