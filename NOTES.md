# Notes

## Rules that must always hold
1. Every escape that she proposes can be carried out, one step after another.
2. It ends with the thief outside and the scene exactly as I described it. That includes the puddle,
   and each thing that I said was by, under or behind another.
3. She uses only objects that I have mentioned, and never one that I mentioned only to say that it
   isn't there.
4. No escape takes a thing out of something locked or puts one into it, or steers a thing under
   scenery.
5. No escape locks an exit from outside with a key when I've said that it has no keyhole.
6. She sends the most boring method that she finds, so I get the detective's speech only when
   nothing dull turned up.
7. Whatever room she has accepted, `send` gets a letter, and the game goes on. When she finds
   nothing, she never tells me that the room is impossible.
8. She takes each sentence whole, so that what I say of several things is true of them all, or she
   tells me that she couldn't and leaves the room as it was.
9. A description counts the same before the noun as after "is".
10. A sentence that denies a description never cuts a thing that has another name, nor any fitting.
11. What I say of one exit's lock, key or gap never goes to another exit.
12. No two things ever share a name. Renaming never adds, cuts or moves anything, and once she has
    taken a new name, I can speak of that thing by it.
13. If I agree to a rewrite, she takes every sentence of it, and `send` then gets the speech that I
    asked for, by the usual rules. It has no idle sentence, and cuts none of my things but a rod,
    tweezers, a fitting or the puddle.
14. My room changes only when I write, agree, undo or begin anew, and `agree` never applies an offer
    that was made for a different room.

## Other rules that a writer would notice

### The scene and the escape
- An exit is shut and unfastened unless the writer says otherwise. It has no position, and "under" it
  means by it. It has at most one lock, one bolt and one latch.
- A keyhole or a gap counts as an object, so she doesn't assume one.
- A thing with no place is on the floor, which takes in the middle, the corner, by an exit, and by,
  under or behind furniture. Only portable things can be outside. One that's "missing" or "gone" is
  with the thief, who begins and ends with it. What's on or in furniture goes along with it.
- There's at most one block of ice and one puddle. With a puddle, the ice's place is where it began,
  and it melts last, after he has gone.
- A key in a lock is always on the inside, and keeps other keys out.
- An exit's keyhole that was denied or removed stays so until one is given, even if the lock goes. If
  the exit has a lock, she shows "It has no keyhole." after whatever it does have. That only stops a
  key from outside: a spring lock catches, and a pin and a string or an arm through the letterbox
  turn a key that's in the lock.
- Furniture and scenery can be "locked" and "unlocked", and she shows "locked" first. No key opens
  it, and what's on or under it is free. It has no lock to speak of, so "The desk has no lock" leaves
  it locked.
- A string can be looped round any furniture or scenery that isn't locked away. From outside he can
  reach any exit.

### Her search
- Methods are ranked by how many ingenious tricks they have, then by the total wit of their tricks
  (src/interest.stet), and then by length. One ingenious trick earns the speech. Ice that he stands
  on only to thread a hole isn't one, so that method is rejected as string.
- He has at most one other exit open or unfastened at a time, and uses only the tricks that she
  knows. She gives up after a fixed amount of work, about a second's worth, and says so.

### Sentences
- A sentence ends at ".", "!" or ";". The full stop of "Mr.", "Mrs.", "Ms." or "Dr." is read as a
  space, and isn't kept in a name. A hint or a rewrite puts ";" after a sentence that ends in one.
- A thing can be named with no verb, as in "A rusty key". But "The thief lost his string", "The door
  has been locked" and "The key has vanished" are refused: "I can't find a verb that I know."
- A sentence gives a thing one place, so "in the vase on the table" is refused. "On the floor" and
  "in the room" can go with a place that's part of them.
- A second clause begins where its verb's subjects do. If that could be in more than one place, it's
  at ", and" or "but". If that doesn't settle it, she refuses: "I can't tell which things share that
  verb." She does so too for "the door with a bolt and the window are locked", and "the front and
  back doors".
- "Only" adds nothing, as in "the only key" and "only one door", unless it limits what fits what.
  Then she refuses: "Tell me instead which key doesn't fit." That's anywhere in a clause with "fits",
  "unlocks" or "opens" but just after "the", "his" or the like, and in "the only key that fits".

### Names and descriptions
- An unknown word is part of a name, so "an imaginary key" and "hardly any string" are there for him
  to use. "Hidden" is too before a noun, and anywhere else it adds nothing. "Standing" and "lying" are
  dropped.
- A description of several words can be written with spaces or hyphens. Several can come before a
  noun, as in "a locked and bolted door". One that can't be said of the thing only names it, as in
  "the brass key". But one that would shut, fasten or seal an exit or a fitting, as in "a blocked
  keyhole", is refused then. So is "a missing key", since "missing" and "outside" are places.
- An exit's name leaves out words that mean open, shut, fastened, barred or sealed. Other names keep
  the writer's words as spelled, so "the nailed-down chair" isn't "the nailed down chair". After "The
  key is in the desk", "the locked desk" is a second desk, and speaking of it locks it again.
- A comma is a space if the word before it is no thing that she knows, and a name of two or more words
  follows with no "a", "the", number or the like. Commas are judged from the last to the first, so "an
  old, bent, rusty key" is one key, and "a lamp, rug and chair" is three things. One that follows a
  place, or a description after "is" or after a noun, is a comma, and so is one before "piece of
  string".
- A whole name that begins like a place means the thing, if the room has it, as in "in the garden
  door" or "in the corner cupboard".
- "A key" never moves a key that has been given a place, if only the floor: she asks for "the key" or
  "another key". After "a key and another key", "the first key" is the key. "One key" is the only
  key, if there is one.
- She asks whether a thing is new when she can't tell: for "the other door", "the front door" or "a
  door" after "There are two doors", for "two doors" when there's a door already, and for "a locked
  door and an open door".

### Lists and pronouns
- In a list, a portable thing with no place takes the next place that's given, as in "a key and a
  letter on the table". So do furniture, scenery and the puddle, if they could be there and come
  after such a thing or after "There are a". After "Put", everything does. So "There is a letter and
  a key on the table" leaves the letter in the room. Nothing shares the place of "a table and a lamp
  on it" from before the table. Only furniture shares "against the door", so "There is some string
  and a chair against the door" leaves the string on the floor.
- "There are bars on the window and the skylight" bars both, and so for any fitting. After several
  subjects, "and have" and "with" are about them all.
- "They", "them", "their", "these", "those" and "which are" mean every thing in the last list, or
  one plural thing such as the tweezers. After "has", that's the subjects if they're several, and
  else what's had. After one singular thing, or once a thing is cut, she says "I don't know what
  "they" refers to." "It" and "which is" mean the last of a list, and "which had" is refused there,
  as it could be either.

### Whose fitting it is
- After "has" or "with", a fitting is the holder's unless it names another exit, so "The desk has a
  key in the lock" is refused. In a list, "it" and "its" give a fitting to the exit named before it.
  Fittings side by side share an exit, as in "a lock and a bolt on the door" or "a bolt on the door
  but no lock", except that bars lend theirs to none.
- Any other fitting with no owner goes to the exit just spoken of, or the only one that has it, or
  the only door. A door that's listed before it comes first, and so does a window over other
  windows. "Its lock" is that of the exit just spoken of, and if there's none she asks which. So is
  the lock of "its key" or "a key, which".
- For "the window's latch" or "the front lock", she asks for "the lock of the door". She won't guess
  "the back door's key" into another exit's lock.

### Denials and cuts
- A denial is "There is no ..." or "... has no ...", in any of their forms. At its end, and nowhere
  else, "left", "here", "anywhere" and "at all" add nothing. "Which", "that" or "with" can't describe
  what was just denied or removed, as in "There is no lock that needs a key".
- A plain denial cuts every such thing or fitting, or only the fitting of the exit that's named. But
  "The desk has no key" is refused if there's a key, and so is "There aren't two keys". Denying a
  fitting with any other word, as in "no other lock" or "no rusty bolt", is refused: "I can't tell
  one lock from another." "Remove ..." cuts it.
- A denial with a description that she knows means "is not", of the same things or fittings. So it's
  refused where "is not" would be, and changes nothing if there's none. "There is no open small
  window" is only about windows that are both, and denies what isn't in the name, so it shuts "the
  small window" and leaves it narrow. But if the words are exactly a thing's name, or the plural of
  it, that thing is cut.
- A keyhole can be cut that was never mentioned. "There is no keyhole" is of every door and window
  that's then in the room, and "Remove the keyhole" then means that of "the lock". "There is no
  keyhole in the door" puts a door in the room if there's none, as "The door has no keyhole" does.
- "Nobody", "no one", "no-one", "nothing" and "none" are never a thing or part of a name. Apart from
  "Nobody heard a sound" in its forms, a sentence with one is refused: "Just tell me what is there.
  I add nothing." So is one that would put "neither", "nor", "cannot", "nonexistent", a form of
  "lack" or a word like "didn't" in a name.

### Renaming
- "Call the new door the garden door" is a whole sentence, with no "and", "which" or "with". The first
  name is read as it is after "Remove", and the second begins with "the", "a" or "some" and is read
  as any name is. "It" is then that thing. The old name is free at once, and is like any that's new.
  With the name that it has already, nothing changes.
- She refuses to rename what isn't there ("You haven't mentioned one."), one of several ("Which
  ...?"), a fitting, the puddle, the thief or the room. Then she refuses another main word, even a
  plural, another thing's name, a name that wouldn't mean the thing when it's typed back ("the one
  way door", "the door to the garden", "the locked door"), and one that would describe it wrongly,
  as "the small window" would until the window is narrow.
- She says "The new door is now the garden door." for each renaming, in order, before her other notes
  for the line, and `undo` says them backwards. A name alone makes no cut, no other note and no new
  method, but it is a change to the room, so a blank line sends it and an offer is withdrawn.

### Offers
- An offer is a rewrite, a hint's "try adding" or a P.S.'s "You might try". It stands until she makes
  another or the room changes, even in a way that `look` doesn't show. Undoing the change doesn't
  bring it back, and `new` withdraws it even if the room was empty. `agree` is the same as typing it
  on one line.
- Any line whose first word is "rewrite" is that command, whatever punctuation follows the word. The
  same room and the same methods found always get the same answer.
- `rewrite METHOD` says "It needs nothing. Send it." if the room earns that speech. Else it's her
  P.S., if that alone would earn it. Else it's her hint without its idle sentences, if that would.
  Otherwise the choice is hers. A sentence is idle if the rest earn the speech without it.
- Plain `rewrite` does the same for any method that hasn't been found, and where the choice is hers
  it's the shortest of theirs, by sentences and then by letters. If it could lose a sentence and
  still earn another method that's wanted, it loses it. With all six found, it's a `hint`.
- A rewrite's sentences are short and plain. Where the choice is hers she cuts no tool. She uses one
  of the writer's exits if it suits, and otherwise adds a door or a skylight, as she does if the room
  is slow to search. She calls a thing by its bare noun if that's clear. She says "Every door" for all
  the doors, or for one whose name wouldn't be understood if it were typed back.
- In a room of over twelve things she says that she can't see a rewrite after two searches' worth of
  work on each method, and with over a hundred she says so at once. She answers within ten seconds,
  except that with up to twelve things she would sooner be late than give up or leave an idle
  sentence.
