#!/usr/bin/env python3
"""Pastes into the built program, $PROGRAM, at a real terminal, which cuts long lines."""
import os
import pty
import subprocess
import termios

END_OF_INPUT = "\x04"


def paste(text):
    keyboard, terminal = pty.openpty()
    modes = termios.tcgetattr(terminal)
    modes[3] &= ~termios.ECHO
    termios.tcsetattr(terminal, termios.TCSANOW, modes)
    command = [os.environ["PROGRAM"], "fraction", "-"]
    process = subprocess.Popen(
        command, stdin=terminal, stdout=subprocess.PIPE, stderr=subprocess.PIPE, text=True
    )
    with open(keyboard, "w") as keys, open(terminal):
        print(text, end=END_OF_INPUT, file=keys, flush=True)
        output, error = process.communicate(timeout=60)
    return process.returncode, output, error


for line_end in ("\n", "\r", "\r\n", END_OF_INPUT):
    assert paste(f"0.{'3' * 4092}{line_end}") == (0, f"{'3' * 4092}/{'1' + '0' * 4092}\n", "")
    for threes in (4093, 4094, 5000):
        code, output, error = paste(f"0.{'3' * threes}{line_end}")
        assert (code, output) == (2, "") and "terminal may have cut" in error, (threes, code, error)
