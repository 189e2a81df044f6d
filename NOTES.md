# Notes

## Open questions about the spec
- **Is the letter on the table in "There is a letter and a key on the table"?** She leaves it in the
  room. Only a portable thing has to share the place, and she can't tell a letter from a fireplace.
  It does go on the table after "There are a", after "Put", or when it's listed after a portable
  thing.
- **Should "There is some string and a chair against the door" be refused?** She takes it, and
  leaves the string on the floor, since only furniture can be against a door.

## Rules that must always hold
1. Every escape that she proposes can be carried out, one step after another.
2. It ends with the thief outside and the scene exactly as I described it, puddle included.
3. She uses only objects that I have mentioned.
4. She sends the most boring method that she finds, so I get the detective's speech only when
   nothing dull turned up.
5. When she finds nothing, she never tells me that the room is impossible.
6. She takes each sentence whole, or tells me that she couldn't and leaves the room as it was.
7. A description counts the same before the noun as after "is".
8. A sentence that denies a description never cuts a thing that has another name, nor any fitting.
9. She never uses an object that I mentioned only to say that it isn't there.
10. Whatever room she has accepted, `send` gets a letter, and the game goes on.
11. No escape takes a thing out of something locked or puts one into it, or steers a thing under
    scenery.
12. No escape locks an exit from outside with a key when I've said that it has no keyhole.
13. If I agree to a rewrite, she takes every sentence of it, and `send` then gets the speech that I
    asked for, by the usual rules.
14. A rewrite has no idle sentence, and cuts none of my things but a rod, tweezers, a fitting or the
    puddle.
15. My room changes only when I write, agree, undo or begin anew, and `agree` never applies an offer
    that was made for a different room.
16. Renaming never adds, cuts or moves anything, and no two things ever share a name.
17. Once she has taken a new name, I can speak of that thing by it.
18. Every escape leaves each thing by, under or behind whatever I said it was.
19. What I say of one exit's lock, key or gap never goes to another exit.
20. What I say of several things is true of them all afterwards, or she refuses the sentence.

## Other rules that a writer would notice
- The escape begins with the scene that's found, but with the thief inside it and the ice whole, so
  he has to undo whatever is in his way and then restore it.
- The puddle is what's left of the ice. With a puddle, the ice's place is where it began. With none,
  the ice has to be found whole.
- She assumes no object, but any quality that the writer hasn't ruled out: that a window is wide
  enough, or that a lock is a spring lock. A keyhole or a gap counts as an object.
- An exit is shut and unfastened unless the writer says otherwise, and has to be left so.
- A thing with no place is on the floor, and "on the floor" is met by any part of it: the middle,
  the corner, by an exit, or by, under or behind furniture.
- Furniture that marks another thing's place has to end exactly where it began. That's if the thing
  is by, under or behind it, or anything that it carries at any remove. What's on or in it goes along
  with it. While it's away, he can put nothing by, under or behind it or what it carries.
- The floor by a door counts as under or by the furniture that's against it. "Under" an exit means
  by it.
- A sentence gives a thing one place, so "in the vase on the table" is refused. "On the floor" and
  "in the room" can go with a place that's part of them.
- In a list, a portable thing with no place takes the next place that's given, as in "a key and a
  letter on the table". So do furniture, scenery and the puddle, if they could be there and come
  after such a thing or after "There are a". After "Put", everything does. But only furniture shares
  "against the door", and nothing shares the place of "a table and a lamp on it" from before the
  table.
- "There are bars on the window and the skylight" bars both, and so for any fitting.
- A thing that's "missing" or "gone" is with the thief, who begins and ends with it.
- "Missing" and "outside" are places and not descriptions, so "There is a missing key" is refused.
- Any key fits any lock, unless the writer says that it doesn't. A key in a lock keeps other keys
  out and blocks the keyhole. It's always on the inside.
- "Only" adds nothing, as in "the only key" and "only one door", unless it limits what fits what.
  Then she refuses: "Tell me instead which key doesn't fit." That's anywhere in a clause with "fits",
  "unlocks" or "opens" but just after "the", "his" or the like, and in "the only key that fits".
- A key locks an exit from outside unless its keyhole was denied or removed, and none was given
  since. That outlasts the lock. A key still works from inside, and a spring lock still catches. If
  the exit has a lock, she shows "It has no keyhole." after whatever it does have.
- A key that's in the lock is turned "from inside", even if he is outside. So with no keyhole he can
  still turn it with a pin and a string, or an arm through the letterbox.
- A plain "There is no keyhole" is of every door and window that's then in the room. If no keyhole
  was mentioned, "Remove the keyhole" means that of "the lock". "There is no keyhole in the door"
  puts a door in the room if there's none, as "The door has no keyhole" does.
- No rod or string gets a thing to a place that's in or behind something, or under scenery, even at
  several removes, such as a tray on a shelf in a cupboard. That includes a table under a lamp.
- Furniture and scenery can be "locked" and "unlocked". What's in a locked thing stays there, at any
  remove, and nothing joins it. No key opens it, and what's on or under it is free. It has no lock
  to speak of, so "The desk has no lock" leaves it locked. She shows "locked" first.
- "Locked" stays in the name of furniture, as any description does. So after "The key is in the
  desk", "the locked desk" is a second desk, and speaking of it locks it again.
- He leads a string out through a high hole only while something that bears him stands by it. He
  can't throw it. From outside he can reach any exit.
- Ice that he stands on only to thread a hole isn't ingenious, so that method is rejected as string.
- A string can be looped round any furniture or scenery that isn't locked away.
- There's at most one block of ice and one puddle. The ice melts last, after he has gone.
- A later sentence overrules an earlier one. But "a key" never moves a key that has a place: she
  asks for "the key" or "another key". A key that was said to be on the floor has a place.
- "They", "them", "their", "these", "those" and "which are" mean every thing in the last list, or
  one plural thing such as the tweezers. After "has", that's the subjects if they're several, and
  else what's had. After one singular thing, or once a thing is cut, she says "I don't know what
  "they" refers to." "It" and "which is" mean the last of a list, and "which had" is refused there,
  as it could be either.
- A second clause begins where its verb's subjects do. If that could be in more than one place, it's
  at ", and" or "but". If that doesn't settle it, she refuses: "I can't tell which things share that
  verb." She does so too for "the door with a bolt and the window are locked", and "the front and
  back doors".
- After several subjects, "and have" and "with" are about them all.
- She asks whether a thing is new when she can't tell: for "the other door", "the front door" or "a
  door" after "There are two doors", for "two doors" when there's a door already, and for "a locked
  door and an open door". After "a key and another key", "the first key" is the key. "One key" is
  the only key, if there is one.
- A description of several words can be written with spaces or hyphens. Several can come before a
  noun, as in "a locked and bolted door". One that can't be said of the thing only names it. But one
  that would shut, fasten or seal an exit or a fitting, as in "a blocked keyhole", is refused then.
- A comma is a space if the word before it is no thing that she knows, and a name of two or more words
  follows with no "a", "the", number or the like. Commas are judged from the last to the first, so "an
  old, bent, rusty key" is one key. One that follows a place, or a description after "is" or after a
  noun, is still a comma, and so is one before "piece of string".
- "Hidden" before a noun is part of its name, as "secret" is. Anywhere else it adds nothing.
- "Standing" and "lying" are dropped from a name, so "a standing desk" is the desk.
- An exit has at most one lock, one bolt and one latch, so "two bolts" and "another bolt" are
  refused. So are "the window's latch" and "the front lock": she asks for "the lock of the door".
- After "has" or "with", a fitting is the holder's unless it names another exit, so "The desk has a
  key in the lock" is refused. In a list, "it" and "its" give a fitting to the exit named before it.
  Fittings side by side share an exit, as in "a lock and a bolt on the door" or "a bolt on the door
  but no lock", except that bars lend theirs to none.
- Any other fitting with no owner goes to the exit just spoken of, or the only one that has it, or
  the only door. A door that's listed before it comes first, and so does a window over other
  windows. "Its lock" is that of the exit just spoken of, and if there's none she asks which. So is
  the lock of "its key" or "a key, which". She won't guess "the back door's key" into another exit's
  lock.
- An exit's name leaves out words that mean open, shut, fastened, barred or sealed. Other names keep
  the writer's words as spelled, so "the nailed-down chair" isn't "the nailed down chair".
- "There is no ..." or "... has no ..." with a description that she knows means "is not", for every
  such thing or fitting, or only for the fitting of the exit that's named. So it's refused where "is
  not" would be, and changes nothing if there's none. But if its words are exactly a thing's name,
  or the plural of it, that thing is cut.
- "There is no open small window" is only about windows that are both. It denies the descriptions
  that aren't in the window's name, so it shuts "the small window" and leaves it narrow.
- A denial is "There is no ..." or "... has no ...", in any of their forms. Only that can end in
  "left", "here", "anywhere" or "at all", so "The door is not locked at all" is refused.
- Denying a fitting with any other word ("no other lock", "no rusty bolt") is refused: "I can't tell
  one lock from another." A plain "has no bolt", and "Remove ...", cut it.
- A plain "There is no window", or "There aren't any windows", cuts every one, and so it does for a
  fitting. But "The desk has no key" is refused if there's a key, and so is "There aren't two keys".
- "Which", "that" or "with" can't describe what was just denied or removed, as in "There is no lock
  that needs a key".
- "Nobody", "no one", "no-one", "nothing" and "none" are never a thing or part of a name. Apart from
  "Nobody heard a sound" in its forms, a sentence with one is refused: "Just tell me what is there.
  I add nothing." So is one that would put "neither", "nor", "cannot", "nonexistent", a form of
  "lack" or a word like "didn't" in a name.
- A thing can be named with no verb, as in "A rusty key". But "The thief lost his string" is refused:
  "I can't find a verb that I know." So are "The door has been locked" and "The key has vanished".
- Unknown words name a thing, so "an imaginary key" and "hardly any string" are there for him to use.
- An unknown noun is scenery, which things can be on, in or by. She says so when it's added.
- "Call the new door the garden door" is a whole sentence, with no "and", "which" or "with". The first
  name is read as it is after "Remove", and the second begins with "the", "a" or "some" and is read
  as any name is. Only the name changes, the old one is free again, and "it" is then that thing.
- A name that's free again is like any other that's new, so with two doors she asks whether "a first
  door" is a third. "Call" can give it out at once.
- She refuses to rename what isn't there ("You haven't mentioned one."), one of several ("Which
  ...?"), a fitting, the puddle, the thief or the room. Then she refuses another main word, even a
  plural, and another thing's name. With the name that it has already, nothing changes.
- She also refuses a new name that wouldn't mean the thing when it's typed back ("the one way door",
  "the door to the garden", "the locked door"), or that would describe it wrongly, as "the small
  window" would a wide one. Once it is narrow, she takes that name. A word that can't be said of the
  thing ("the brass key") only names it.
- She says "The new door is now the garden door." for each renaming, in order, before her other notes
  for the line, and `undo` says them backwards. A name alone makes no cut, no other note and no new
  method, but it is a change to the room, so a blank line sends it and an offer is withdrawn.
- If the room has a garden door, "in the garden door" is about that door, and isn't "in the garden".
  The same goes for any whole name that begins like a place, such as "the corner cupboard".
- Exits have no position, and only portable things can be outside.
- Methods are ranked by how many ingenious tricks they have, then by the total wit of their tricks
  (src/interest.stet), and then by length. One ingenious trick earns the speech.
- Her search is limited. He leaves once and doesn't return, has at most one other exit open or
  unfastened at a time, and uses only the tricks that she knows. She gives up after a fixed amount
  of work, about a second's worth, and says so.
- A sentence ends at ".", "!" or ";". The full stop of "Mr.", "Mrs.", "Ms." or "Dr." is read as a
  space and isn't kept in a name. If a sentence of her offer ends in one of those, she ends it with
  ";".
- A blank line sends the draft if it has changed, and so does the end of the input. `quit` doesn't.
- The game goes on after a speech. `new` clears the room, and keeps the count of methods found.
- `rewrite METHOD` says "It needs nothing. Send it." if the room earns that speech. Else it's her
  P.S., if that alone would earn it. Else it's her hint without its idle sentences, if that would.
  Otherwise the choice is hers. A sentence is idle if the rest earn the speech without it.
- Plain `rewrite` does the same for any method that hasn't been found, and where the choice is hers
  it's the shortest of theirs, by sentences and then by letters. If it could lose a sentence and
  still earn another method that's wanted, it loses it. With all six found, it's a `hint`.
- A rewrite's sentences are short and plain. They add, move and describe things, and cut only what
  rule 14 allows. Where the choice is hers she cuts no tool. She uses one of my exits if it suits,
  and otherwise adds a door or a skylight, as she does if the room is slow to search.
- She calls a thing by its bare noun if that's clear. She says "Every door" for all the doors, or
  for one whose name wouldn't be understood if it were typed back.
- Any line whose first word is "rewrite" is that command, whatever punctuation follows the word.
- She has a rewrite for every method in any room of up to twelve things, whatever their names. In a
  larger one she says that she can't see one after two searches' worth of work on each method, and
  with over a hundred things she says so at once. She answers within ten seconds, except that with
  up to twelve things she would sooner be late than give up or leave an idle sentence.
- Asking for a rewrite counts as no draft and no method found. The same room and the same methods
  found always get the same answer.
- An offer is a rewrite, a hint's "try adding" or a P.S.'s "You might try". It stands until the room
  changes, even in a way that `look` doesn't show, or until she makes another. Undoing the change
  doesn't bring it back, and `new` withdraws it even if the room was empty. `agree` is the same as
  typing it on one line.
