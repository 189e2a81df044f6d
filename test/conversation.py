#!/usr/bin/env python3
"""Talks to the built program, $PROGRAM, a line at a time, and then gives it a very large room."""
import os
import signal
import subprocess

signal.alarm(120)  # An answer that was left in a buffer would hang the test.
PROGRAM = os.environ["PROGRAM"]

with subprocess.Popen([PROGRAM], stdin=subprocess.PIPE, stdout=subprocess.PIPE, text=True) as editor:

    def exchange(line, expected):
        print(line, file=editor.stdin, flush=True)
        assert any(expected in answer for answer in editor.stdout), expected

    exchange("The door is latched. There is a block of ice.", "The door is latched.")
    exchange("There is a puddle by the door.", "The puddle is by the door.")
    exchange("send", "He thumped the door until the latch dropped.")
    exchange("Nobody heard a sound.", "Nobody heard a sound.")
    exchange("send", "THE LAST CHAPTER")
    editor.communicate("quit\n")
    assert editor.returncode == 0

room = "".join(
    f"The n{n} door is bolted. The n{n} key is on the table. There is a n{n} string.\n"
    for n in range(700)
)
for revision, expected in [
    ("", "Where I stick is in leaving the n0 door bolted."),
    # Keyholes give every string something to try, which is more than she has time for.
    ("Every door has a keyhole.", "There may well be a way out that I didn't reach."),
]:
    result = subprocess.run(
        [PROGRAM], input=room + revision, capture_output=True, text=True, check=True
    )
    assert expected in " ".join(result.stdout.split()), expected

renaming = " ".join(f"Call the n{n} door the m{n} door." for n in range(700))
result = subprocess.run(
    [PROGRAM], input=f"{room}{renaming}\nsend\nundo\nquit", capture_output=True, text=True, check=True
)
said = " ".join(result.stdout.split())
assert said.count("is now the") == 1400 and "Cut:" not in said
assert "Where I stick is in leaving the m0 door bolted." in said

doors = " and ".join(f"the n{n} door" for n in range(2000))
adjectives = ", ".join(f"n{n}" for n in range(2000))
result = subprocess.run(
    [PROGRAM],
    input=f"The thief has a {adjectives} key, and {doors} are locked. They have a bolt.\nquit",
    capture_output=True,
    text=True,
    check=True,
)
said = " ".join(result.stdout.split())
assert said.count("door is locked. It has a bolt.") == 2000
assert said.count("key is with the thief") == 1 and "scenery" not in said
