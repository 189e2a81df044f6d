"""What the scripts share. Each tries the built program, $PROGRAM."""
import os
import subprocess

PROGRAM = os.environ["PROGRAM"]


def answer(lines, seconds=None):
    """All that the program prints for these lines, with single spaces between its words."""
    result = subprocess.run(
        [PROGRAM],
        input="\n".join(lines),
        capture_output=True,
        text=True,
        check=True,
        timeout=seconds,
    )
    return " ".join(result.stdout.split())


def crowd(count):
    """The lines of a room with that many bolted doors, keys and strings."""
    return [
        f"The n{n} door is bolted. The n{n} key is on the table. There is a n{n} string."
        for n in range(count)
    ]
