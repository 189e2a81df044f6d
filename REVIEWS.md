# Reviews

Bugs 1, 2, 4, 12, 14, 15 and 19 have since been fixed, and so has "Remove them" in 22. The rest are
still open.

## 2027-01-07, of 7a14d7a

### What I tried
- About fifty games by hand, most with ordinary sentences that join two things or two clauses.
- 3,000 drawn rooms with odd names and renamings, each through `rewrite`, `agree`, `send`, five
  P.S.s, `hint` and `undo`. No rewrite was refused, cut a thing, missed its speech or took over ten
  seconds. She saw none for two rooms, both of thirteen things, which is allowed. Bug 8 came of this.
- 200,000 lines of jumbled words, CR LF, a byte-order mark, bad UTF-8, her `help` piped back in, a
  sentence of 2,000 things and a room of 1,000. There was no panic, and nothing was slow.

I saw no escape that was wrong for the room that `look` shows. The bugs are all in how she reads a
sentence. Her notes show what she made of it, but she doesn't refuse it.

### Bugs, worst first
Each block is a new game.

**1. A key or a gap goes to the exit of the sentence before.**

    The window is barred.
    The door has a key in the lock.

The key should be in the door's lock. She gives the window a lock, and says "The key is in the lock
of the window." It's the same with "in its lock", and when both exits have locks already. After the
same first line, `There is a door and a gap under it.` puts the gap under the window. README.md says
that what's said of one exit's fitting doesn't go to another's.

**2. "Only" is dropped, and he uses a key that doesn't fit.**

    The door is locked. The lock needs a key. There is an iron key on the table.
    The thief has a brass key. Only the iron key fits the door.
    send

The brass key shouldn't fit, or she should refuse the last sentence (rule 6). She takes it, changes
nothing, and writes "He unlocked the door with the brass key", which can't be done (rule 1). After
`The key only fits the back door.` he likewise unlocks the front door with it.

**3. "Open" or "locked" before an exit is ignored in picking it out, so the wrong one is cut.**

    There is a window and another window. The second window is open.
    Remove the open window.

She should cut the second window, or ask which. She cuts the shut one and leaves the open one.

    The front door is locked. The back door is open.
    Remove all the locked doors.

The back door should stay. She cuts both. With `The locked doors have a keyhole.` as the second line,
she locks the open back door and gives it a keyhole. And after `There is a door. The back door is
locked.`, `Call the locked door the garden door.` renames the one that isn't locked.

**4. Of two things that share a verb or a place, the first can be left out.**

    The thief has a key, and the string and the hairpin are on the table.

The string should be on the table, or the sentence refused (rule 6). She says "The string is with the
thief." `The door has a bolt, and the door and the window are locked.` leaves the door unlocked, and
he walks out of it.

    The door is locked. The lock needs a key. There is a gap under the door.
    There are a key and a letter on the table.
    send

The key should be on the table, as it is with "a key and a pin". She puts it on the floor, has him
push it back under the door, and says that this leaves the room just as described (rule 2).

**5. Denying one description cancels a different one.**

    The door is bolted. The bolt is brass, not wooden. The thief has a magnet.
    send

The bolt is brass, so no magnet should draw it. She has him draw it with the magnet, and her P.S.
suggests "The bolt of the door is brass." After `The window is painted shut, but not boarded up.` he
opens the window and climbs out.

**6. A thing in another room is put on the floor of this one.**

    The door is locked. The lock needs a key. There is a gap under the door.
    The key is in the dining room.
    send

The key should be outside, as it is for "in the hall", or the sentence refused. She says "The key is
on the floor", and he picks it up before he leaves. "In another room" does the same.

**7. The plural of a piece of scenery is taken for another thing.**

    There are two drawers. Both drawers are locked. The key is in the first drawer.

There should be two locked drawers, with the key in one. She makes "the first drawers", "the second
drawers" and a third thing, "the first drawer", which holds the key and isn't locked. `There is a
rug. There are no rugs.` leaves the rug, though NOTES.md says that a plain denial cuts every one.

**8. A number at the start of a name is lost, so she refuses her own P.S.**

    The door is locked. The lock needs a key. There is a gap under the door.
    There is a 2 inch key and a 3 inch key.
    send
    agree

`agree` should write her P.S., "The 2 inch key is in the corner." She answers "Which key: is that the
2 inch key or the 3 inch key?", as she does to "Remove" and "Call" with that name. `The ten foot
ladder is in the corner. The six foot ladder is rickety.` should make two ladders, and makes one,
"the foot ladder".

**9. "Has not ..." is taken, and does nothing.**

    There is ice and a puddle.
    The ice has not melted.

She should cut the puddle, or refuse it as she does "The door has been locked" (rule 6). She says
"That changes nothing", and the ice stays melted. `The door has not been locked.` leaves it locked.

**10. Once the ice is renamed, I can't say by that name that it melted.**

    There is a block of ice. Call the ice the dry ice.
    The dry ice has melted.
    The dry ice is gone.

Each of the last two lines should give a puddle, as it does with "the ice" (rule 17). She refuses the
first, and for the second says "The dry ice is with the thief."

**11. A singular that ends in "s" gets "are".** `There is an atlas on the table.` gets "The atlas are
on the table", where it should be "is".

### For the owner to decide
These look deliberate, or the notes allow them, but each could catch a writer out.
- **Should a denial wait for its thing?** `The door has no spring lock. The door is locked.` forgets
  the first sentence. With "There is no spring lock" first, her letter says "You never said that it
  wasn't a spring lock." "There is no keyhole in the door" is remembered.
- **Should `undo` take back `new`?** One word clears the room for good, and nothing is saved.
- **Should she refuse a denial that she only half knows?** "There are no windows remaining" and
  "There is no more window" leave the window. "There is hardly any string" gives him string, and
  "There is no needle and thread" gives him thread.
- **Should a description in a name come back whenever the name is used?** After "The small window is
  wide", "The small window is latched" makes it narrow again.
- **Should part of a piece of furniture belong to it?** "The desk is locked" doesn't lock "the desk
  drawer", so he takes a key from it. "The wardrobe door" is a way out, and he leaves by it.
- **Is "the kitchen" outside?** It's scenery, so she shows "The kitchen is in the room."
- **Should "locked from the inside" rule out a key from outside?** The words are dropped, and she
  writes "He locked the door from outside with the key."
- **May he have had the key before it was found?** If the door is locked, the lock needs a key and
  the key is outside, she says "I never got him out at all", since he begins in the scene as found.
- **Should she give up with a plain window in the room?** She does on `The door is bolted. There is a
  window. There are six keys and a hairpin outside. There are two skylights and four chairs.`

## 2027-01-07, of b83798e

The code is the same as in the review above. These findings are all new, and carry on its numbers.

### What I tried
That review looked hardest at single sentences, so I began with her search, her letters and `undo`.
- 40,000 drawn rooms. Each P.S. stopped the method that it was for, each hint earned a speech, and
  `look`, typed back, gave the same room. Making a solved room easier in eleven ways, as by a spare
  tool or a wider exit, never lost the escape or turned a rejection into a speech.
- 10,000 drawn games of 25 lines, with cuts, renamings and `undo`. Her notes agreed with `look`, and
  `undo` always gave back the earlier room.
- `send`, `hint` and `rewrite` in rooms made to be hard, and 1,000 undos in a row. No answer took
  over about two seconds. One `rewrite`, in a room of 96 things, peaked at 1.8 GB.
- About sixty games by hand: places at two removes, pronouns, exceptions and the past tense.

### Bugs, worst first
Each block is a new game.

**12. An escape moves the landmark of another thing, and doesn't put it back.** This is the only
escape I saw that's wrong for the room that `look` shows, and nothing warns the writer.

    There is a skylight. The lamp is on the table.
    The armchair is by the lamp. The armchair is nailed down.
    send

The table has to end where it began, as it does with "by the table". What's on it goes along with it
(NOTES.md), so otherwise the armchair is no longer by the lamp (rule 2). She writes "He stood the
table by the skylight", leaves it there, and says that this leaves the room just as described. With
`There is ice. There is a puddle.` added, that rejection takes the place of the speech.

**13. "All but one" includes the one.**

    There is a brass key and an iron key.
    Remove all the keys but the brass key.

The brass key should stay, or the sentence be refused, as it is with "except" (rule 6). She cuts
both. With a shut front door and an open back door, `All the doors but the back door are locked.`
locks both. `There are no keys but the brass key.` moves that key from the table to the floor.

**14. A denial about one door is applied to every door.**

    The front door is locked.
    There is a bolt on the back door, but no lock.

The front door should stay locked, as it does after "The back door has a bolt, but no lock". README.md
says that what's said of one exit's fitting doesn't go to another's. She cuts the front door's lock,
says only "The front door is shut" of it, and he walks out that way.

**15. "They" means only the last of two things.**

    There is a door and a window.
    They are locked.

Both should be locked, or the sentence refused (rule 6). She locks only the window, and he walks out
of the door. It's the same with `There is a door and a window, which are locked.` After `There is a
key and a pin.`, `They are on the table.` moves only the pin.

**16. Ice that's said to have melted stays whole.**

    The door is latched. Nobody heard a sound.
    The ice was by the door before it melted.
    send

There should be a puddle, and so the speech. The second line is her own wording from `look`. She says
"The ice is by the door", and finds no way out. With a plain door she sends an escape that leaves the
ice whole (rule 2). And `The ice was gone.` puts it "with the thief", though `The ice is gone.` gives
a puddle.

**17. "Another" twice in a sentence adds one thing.**

    There is a key in the lock of the door, another key on the table and another key under the chair.

There should be three keys, as there are with three sentences. She makes two, and none is on the
table. After `There is a key.`, `There are another two keys.` adds one, "the second two key".

**18. "Open wide" widens the window.**

    The door is bolted. The window is too narrow.
    The window is open wide.
    send

It should be open and still narrow, as it is after "wide open". She says "The window is open", and he
climbs out through it (rule 1).

**19. The full stop of "Dr." or "Mrs." ends the sentence, and she acts on the halves.**

    The key is on Dr. Black's desk.

The key should be on the desk, or the sentence refused (rule 6). She puts it on a piece of scenery,
"the dr". `Remove Mrs. Peacock's hairpin.` cuts nothing, and adds "the peacock's hairpin".

**20. When furniture is what stops her, she gives a reason that makes no sense.**

    There is a skylight. The key is under the desk.
    send

She should say that she can't get the desk back over the key, which is what the writer needs to know.
She writes "Where I stick is in leaving the desk heavy." With a table it's "in leaving the table in
the room". He never makes the desk light, or takes the table out.

**21. "Its", "his" and "any" become part of a name.**

    The door is locked and its key is on the table.

It should be "the key". She calls it "the its key", and so does the detective: "He unlocked the door
with the its key". If there's a key already, "its key" is a second one. `The thief has his own key.`
gives "the his own key", and `Any key fits the door.` adds "the any key" to a room that had none.

**22. An order that ends in "it" is taken, and does nothing.** After `There is a door.`, `Lock it.`
and `Bolt it.` should be done, as `Open it.` is, or refused (rule 6). She says "That changes nothing",
and the door stays unfastened. `Remove them.` gets the same answer, and so does `Send it.`, just
after she has said "It needs nothing. Send it."

### For the owner to decide
The notes allow these, or they look deliberate, but each could catch a writer out.
- **Should she refuse an unknown word before a fitting?** It has no name to keep it in. `The door has
  a non-magnetic bolt.` and "a copper bolt" are taken, and he draws that bolt with a magnet. "The bolt
  is copper" is refused.
- **Should small words make scenery?** `The thief also has some string.` puts it "in the thief also",
  and "still" does likewise. `There are two doors, one locked and one bolted.` adds "the locked" and
  "the bolted", and fastens neither door. She does say that they're scenery.
- **Should sealing an exit close its gap?** After "The window has a gap" and "The window is bricked
  up", he leads string out under it.
- **Should "to climb" and "for a man" be dropped?** He leaves by a chimney that's "too wide to climb",
  and by a door that's "too low for a man".
- **Is "his pocket" always the thief's?** `There is a corpse. The key is in his pocket.` gives the
  thief the key, and he locks the door with it.
- **Should "it" outlast a refused sentence?** After "There is a window", `The door is made of oak. It
  is locked.` refuses the first sentence and locks the window.
- **Should "not bolted" add a bolt?** After "The door has no bolt", it gets "It has a bolt."
