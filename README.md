# The Editor Finds a Door

Describe a locked room to a weary editor. She writes back with the most boring way that the thief
could have got out and left it so. Revise until only an ingenious way turns up, and you get it as
the detective's closing speech. She knows six of those.

    stet build
    tmp/main

Type simple sentences, and then `send`:

    The door is latched. There is a block of ice. There is a puddle by the door.
    send

She replies that he thumped the door until the latch dropped, and that the ice was for the drinks.
So revise:

    Nobody heard a sound.
    send

She uses nothing that you haven't mentioned, but assumes whatever you haven't ruled out, as by "There
is no spring lock". After each line she shows what she understood. `help` lists the things and
phrases that she knows, and the other commands are `look`, `undo`, `new`, `hint`, `rewrite`, `agree`
and `quit`. Nothing is saved.

`rewrite METHOD` offers sentences that would earn your room the speech for that method. The methods
are `lever` (the pin in the key), `ropeway`, and the four with ice: `step`, `latch`, `barricade` and
`bolt`. Plain `rewrite` aims at any that you haven't found. `agree` writes down her latest offer,
whether it came from a rewrite, a hint or a P.S., so long as the room hasn't changed since:

    The door is bolted.
    rewrite bolt
    agree
    send

She has a rewrite for any room of up to twelve things. In a larger one she may not see one, and with
more than a hundred she doesn't look.

To change a name, such as one that she chose, write

    Call the new door the garden door.

Only the name changes, and it keeps its main word. She refuses a name that another thing has, one
that she would misread when you typed it back, and one that would change the thing: make the window
narrow before you call it "the small window". Fittings, the puddle and the thief can't be renamed.

A word that she doesn't know is taken for a name, or part of one. At the end of a denial, "left",
"here", "anywhere" and "at all" add nothing, so "There are no windows left" cuts the windows. With any
other word there she takes you to mean something else: "There is no window seat" cuts no window, and
nor does "There are no windows remaining".

"They" means every thing in the last list. Put ", and" between two clauses that both have lists, or
she may refuse because she can't tell which things share the verb. She also refuses "Only the iron
key fits the door": say which key doesn't fit.

Two simple rules have their limits:
- The full stop of "Mr.", "Mrs.", "Ms." and "Dr." never ends a sentence, so end one with "!" or a new
  line if its last word is one of those. Every other full stop does, as in "Prof." or "St.".
- A comma is read as a space when the word before it is no thing that she knows, and a name of two or
  more words follows with no "a", "the", number or the like. So "an old, rusty key" is one thing, and
  "a lamp, rug and chair" is three. But she knows no lamps, so "a lamp, old rug and chair" has a "lamp
  old rug": write "an old rug". And "an old, rusty and bent key" is still read as a list.

## What's proved, and what isn't
An escape is proved against the room as she understood it, which `look` shows. That she understood
you is only tested, and REVIEWS.md lists sentences that she misreads, so read what she says after
each line. The proofs stop at the list of steps, and don't cover the words of her letter.

**Checked on every escape.** Her search isn't proved. Before she sends an escape, a referee replays
it from the start. If the referee refused it, the program would stop and send nothing.

**Proved of every escape that the referee accepts** (src/laws.stet and src/referee.stet):
- It begins with the room as it was found, but with the thief inside and the ice whole.
- Each step names only the room's things. He passes things, or reaches, only through a keyhole, gap,
  letterbox or open exit that the room has. Nothing gets past a key that's in the keyhole.
- Each tool is of the right kind, and he holds it, unless it's a key in the lock, a string that he
  threaded earlier, or ice that he stands on or leaves to melt. No tool is in two contraptions.
- A thing moves only if he can reach it, if it goes through a hole that it fits, if it's light
  furniture on a string, or if the ice lets it down. Nothing that's nailed down moves.
- No rod or string works through a chimney. Nor does one get a thing to a place that's in or behind
  something, or under scenery, even indirectly, as onto a tray in a cupboard.
- Nothing is put by, under or behind furniture or scenery while that's out of its place, or while
  anything that carries it is.
- Nothing comes out of locked furniture or scenery, or goes into it, however deep inside it is.
- He climbs only ice, or furniture that isn't rickety. He leads a string out through a high hole only
  if one of those stands by it.
- He gets out only by an open door, window or chimney that isn't barred or narrow, and by a high one
  only from something that stands by it. He never comes back.
- No exit opens while it's fastened or sealed, nor a door that opens inwards while it's barricaded.
- A fastening is undone only from inside, and done up only if the room has it and the exit is shut.
  No magnet draws a brass bolt, and no latch is thumped down if nobody heard a sound.
- A lock that needs a key turns only with one that fits. Every key fits, unless `look` says that it
  doesn't.
- He puts no key in from outside if `look` says "It has no keyhole". A key that's in the lock
  already, on the inside, can still be turned.
- At the end he is outside, every exit is open, shut and fastened as described, and every thing is
  in its place. "On the floor" means anywhere on it, and the floor by a door counts as by or under
  the furniture that's against it. Furniture that something is by, under or behind is exactly where
  it began, and so is furniture that carries such a landmark, on it or in it, at any remove. If
  there's a puddle, the ice has melted there, and if there's none, it hasn't melted.

**Also proved:**
- The detective's speech is written only for an escape that has one of the six ingenious tricks, and
  a rejection only for one that has none. Any method with none ranks as duller than any with one.
- A sentence that she refuses leaves the room as it was.
- No two things ever share a name.
- A sentence that she takes as "Call ..." changes the name of the thing that she picked out, and
  nothing else in the room: it adds, cuts and moves nothing.
- No description leaves an exit open while it's fastened or sealed.
- No offer is left standing after a line that changes the room. `hint`, `rewrite` and `send` leave
  the room as it was, and the first two count as no draft and no method found.

**Checked on every rewrite.** It's proved that she offers one only after she has tried it on a copy
of your room, with the search that `send` makes, and it has earned the speech that she aims at. She
also tries it with each sentence left out, to see that all are needed. She skips that search if the
room would then lack what the method takes, such as ice, and it's only tested that this is safe
(src/makings.tests).

**Checked on every renaming,** but not proved. She types the new name back after "in" and "on", and
refuses it unless it means just that thing and leaves it as it is.

**Only tested:**
- That the rules allow all that they should, and that a step does all that it says. The proofs only
  limit what can happen. The rules are compared, a step at a time, with a model that shares none of
  their code (src/model.tests).
- That she sends the dullest method, and so that no dull one was left when you get the speech. On
  small rooms, her search is compared with one that tries every action by the model's rules. The two
  share the ranking and the proved check of the scene. In a larger room she may miss a dull one.
- That your sentences are understood as you meant them, and always leave a room that could exist.
- That a thing is at every place that a sentence gives it, that speaking of it again doesn't add
  another, and that what's said of one exit's fitting or key doesn't go to another exit. "The lock"
  with no exit in its clause is still her guess, so write "the lock of the door" if there are two.
- That "they" is the same as naming each thing, that two clauses read as two sentences or are
  refused, and that a portable thing takes the place at the end of its list.
- That "only" is refused where it limits what fits what, and the rules for titles and commas.
- That her words match the steps, name no other object, and tell how he got up or down to thread a
  hole.
- That a description counts the same before a noun as after "is", that denying one means "is not"
  and cuts nothing else, and that "nobody" and "nothing" never become things. The first two are tried
  with every description that she knows.
- That she knows an exit to have no keyhole once you've denied or removed it, until you give it one.
- That a thing which you deny is cut, and isn't added, in the wordings that she knows. An unknown
  word can be part of a name, so "an imaginary key" is a key.
- That `send` always gets a letter, which is tried on 2,000 random rooms.
- That "locked" locks the furniture or scenery that you meant, and that "hidden" names a thing only
  before a noun.
- That she has a rewrite for every method in a room of up to twelve things, whatever their names,
  that she takes each of its sentences, and that it cuts nothing that it shouldn't.
- That `rewrite` aims at the methods that you meant, that her P.S. or her hint comes first, that a
  plain one is the shortest, that "It needs nothing" is right, and that `agree` writes what she
  offered.
- That a rewrite comes within ten seconds. Most take a moment. The slowest of 1,300 drawn rooms of
  up to twelve things took 8 s on four cores, and would take about 20 s on one.
- That "Call ..." picks out the thing that you meant, and takes or refuses the names that it should.
  That a new name serves in other sentences as well as a plain one does, and that her notes, `undo`
  and her letters follow it.
- That when she finds nothing, she never calls the room impossible.

## Where things are
| In src/ | |
|-|-|
| room, actions, world | The scene, the thief's steps, and when each is allowed |
| laws | What no step may do, for the proofs |
| referee | Replays an escape |
| ideas, interest, positions, search | What she tries, how dull it is, and the search |
| plots, makings, trials, rewrites | Sentences that set up a method, and which of them are needed |
| words, grammar, commas, only, clauses, lists | From a sentence to statements |
| manuscript, plurals, furnish | From statements to a revised room |
| describe, narrate, letters, speech, hints | What she writes |
| session, main | The commands and the terminal |
