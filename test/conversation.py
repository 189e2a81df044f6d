#!/usr/bin/env python3
"""Talks to the built program a line at a time."""
import signal
import subprocess

from program import PROGRAM

signal.alarm(120)  # An answer that was left in a buffer would hang the test.

with subprocess.Popen([PROGRAM], stdin=subprocess.PIPE, stdout=subprocess.PIPE, text=True) as editor:

    def exchange(line, expected):
        print(line, file=editor.stdin, flush=True)
        assert any(expected in answer for answer in editor.stdout), expected

    exchange("The door is latched. There is a block of ice.", "The door is latched.")
    exchange("There is a puddle by the door.", "The puddle is by the door.")
    exchange("send", "He thumped the door until the latch dropped.")
    exchange("Nobody heard a sound.", "Nobody heard a sound.")
    exchange("send", "THE LAST CHAPTER")
    editor.communicate("quit\n")
    assert editor.returncode == 0
