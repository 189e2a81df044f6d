#!/bin/sh
# Plays a short game through the built program, $PROGRAM.
set -eu

expect_text() {
  grep -qF -- "$1" out || { echo "expected '$1', but got:"; cat out; exit 1; }
}

"$PROGRAM" > out <<'GAME'
The door is locked. The key is on the table. There is a window.
send
The window is barred.
send
The lock needs a key.
send
GAME
expect_text 'He climbed out through the window.'
expect_text 'the spring lock caught'
expect_text 'I have not found a way'
