# The Editor Finds a Door

Describe a locked room to a weary editor. She writes back with the most boring way that the thief
could have got out and left it so. Revise until only an ingenious way turns up, and you get it as
the detective's closing speech. She knows six of those.

    stet build
    tmp/main

Type simple sentences, and then `send`:

    The door is latched. There is a block of ice. There is a puddle by the door.
    send

She replies that he thumped the door until the latch dropped, and that the ice was for the drinks.
So revise:

    Nobody heard a sound.
    send

She uses nothing that you haven't mentioned, but assumes whatever you haven't ruled out, as by "There
is no spring lock". After each line she shows what she understood. `help` lists the things and
phrases that she knows, and the other commands are `look`, `undo`, `new`, `hint` and `quit`. Nothing
is saved.

## What's proved, and what isn't
**Checked on every run.** Before she sends an escape, a referee replays it from the start.

**Proved:**
- The referee accepts an escape only if its steps name nothing but the room's things, the rules
  allow every step, and the final check of the scene passes.
- That check passes only if the thief is outside, every exit is open, shut and fastened as
  described, every thing is in its place, and the ice has melted just when there's a puddle, and
  just where. NOTES.md says how loosely a place is read.
- He gets out only by an open door, window or chimney that isn't barred or narrow, and by a high one
  only from something that stands by it. He never comes back.
- No step opens an exit that's fastened or sealed, undoes a fastening from outside, or does up a
  lock, bolt or latch that the room doesn't have.
- A sentence that she refuses leaves the room as it was.

**Only tested:**
- The other rules of the tricks, such as what fits through a keyhole.
- That she finds the dullest method. Her search is compared with one that tries every action, on
  small random rooms.
- That your sentences are understood as you meant them, and that her words match the steps and name
  no other object.
- That a description counts the same before a noun as after "is", that denying one means "is not"
  and cuts nothing else, and that "nobody" and "nothing" never become things. The first two are tried
  with every description that she knows.
- That when she finds nothing, she never calls the room impossible.

## Where things are
| In src/ | |
|-|-|
| room, actions, world | The scene, the thief's steps, and when each is allowed |
| referee | Replays an escape |
| ideas, interest, search | What she tries, how dull it is, and the search |
| words, grammar, manuscript, furnish | From a sentence to a revised room |
| describe, narrate, letters, speech, hints | What she writes |
| session, main | The commands and the terminal |
