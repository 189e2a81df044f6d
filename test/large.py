#!/usr/bin/env python3
"""Gives the built program a very large room, and a very long sentence."""
import signal

from program import answer, crowd

signal.alarm(120)  # This limit is for all of them together.
room = crowd(700)

# The end of the input sends the room.
assert "Where I stick is in leaving the n0 door bolted." in answer(room)

# Keyholes give every string something to try, which is more than she has time for.
said = answer(room + ["Every door has a keyhole."])
assert "There may well be a way out that I didn't reach." in said

renaming = " ".join(f"Call the n{n} door the m{n} door." for n in range(700))
said = answer(room + [renaming, "send", "undo", "quit"])
assert said.count("is now the") == 1400 and "Cut:" not in said
assert "Where I stick is in leaving the m0 door bolted." in said

doors = " and ".join(f"the n{n} door" for n in range(2000))
adjectives = ", ".join(f"n{n}" for n in range(2000))
line = f"The thief has a {adjectives} key, and {doors} are locked. They have a bolt."
said = answer([line, "quit"])
assert said.count("door is locked. It has a bolt.") == 2000
assert said.count("key is with the thief") == 1 and "scenery" not in said
