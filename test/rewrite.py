#!/usr/bin/env python3
"""Asks the built program to rewrite rooms that keep her search busy, and large ones."""
from program import answer, crowd

OFFER = "For a last chapter, try:"
UNSEEN = "I can't see a rewrite from here, though there may well be one."

# Each has twelve things, and is too much for `send` as it stands.
for room in [
    "There are five skylights. Every skylight is bolted. There are six chairs. There is ice.",
    "The door is bolted. It has a gap and a keyhole. There are four strings. There is a puddle. "
    "The key is on the table. The pin is by the table. The needle is under the table. "
    "The nail is on the rug. The transom is narrow and latched.",
]:
    assert "whole afternoon" in answer([room, "send"], 60), room
    assert OFFER in answer([room, "rewrite", "quit"], 10), room
    said = answer([room, "rewrite", "agree", "send"], 60)
    assert "THE LAST CHAPTER" in said and "Not taken" not in said, said

for count in [5, 33, 700]:
    said = answer([" ".join(crowd(count)), "Every door has a keyhole.", "rewrite", "quit"], 10)
    assert OFFER in said or said.endswith(UNSEEN), said[-200:]

said = answer([" ".join(crowd(700)), "rewrite bolt", "agree", "quit"], 10)
assert said.endswith(f"{UNSEEN} - I have nothing on offer.")
