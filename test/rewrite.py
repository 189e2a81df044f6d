#!/usr/bin/env python3
"""Asks the built program, $PROGRAM, to rewrite rooms that keep her search busy, and large ones."""
import os
import subprocess

OFFER = "For a last chapter, try:"
UNSEEN = "I can't see a rewrite from here, though there may well be one."


def answer(lines, seconds):
    result = subprocess.run(
        [os.environ["PROGRAM"]],
        input="\n".join(lines + ["quit"]),
        capture_output=True,
        text=True,
        check=True,
        timeout=seconds,
    )
    return " ".join(result.stdout.split())


def crowd(count):
    return "".join(
        f"The n{n} door is bolted. The n{n} key is on the table. There is a n{n} string. "
        for n in range(count)
    )


# Each has twelve things, and is too much for `send` as it stands.
for room in [
    "There are five skylights. Every skylight is bolted. There are six chairs. There is ice.",
    "The door is bolted. It has a gap and a keyhole. There are four strings. There is a puddle. "
    "The key is on the table. The pin is by the table. The needle is under the table. "
    "The nail is on the rug. The transom is narrow and latched.",
]:
    assert "whole afternoon" in answer([room, "send"], 60), room
    assert OFFER in answer([room, "rewrite"], 10), room
    said = answer([room, "rewrite", "agree", "send"], 60)
    assert "THE LAST CHAPTER" in said and "Not taken" not in said, said

for count in [5, 33, 700]:
    said = answer([crowd(count), "Every door has a keyhole.", "rewrite"], 10)
    assert OFFER in said or said.endswith(UNSEEN), said[-200:]

assert answer([crowd(700), "rewrite bolt", "agree"], 10).endswith(
    f"{UNSEEN} - I have nothing on offer."
)
