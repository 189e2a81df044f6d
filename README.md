# The Editor Finds a Door

This is a game for the terminal, in which you are a mystery writer. You describe a locked room to a
weary editor, and she writes back with the most boring way that the thief could have got out and left
it so. You revise the room until only an ingenious way turns up, and then you get it as the
detective's closing speech. She knows six ingenious methods.

## How to play
Build the program and start it:

    stet build
    tmp/main

Describe the room as the police found it, in simple sentences, and then type `send`. She uses nothing
that you haven't mentioned, but she assumes whatever you haven't ruled out, such as that a window is
wide enough or that a lock is a spring lock. So rule out her method, and send the room again. A later
sentence overrules an earlier one.

Here is a whole game, after her welcome. You type the lines that are marked with `>`, without the
mark.

```text
> The door is latched. There is a block of ice. There is a puddle by the door.
  - The door is latched.
  - The ice was on the floor before it melted.
  - The puddle is by the door.
> send

    Dear Author,

    Thank you for your manuscript, which I read in the time it took the
    kettle to boil.

    A latch falls if you hit the woodwork. My nephew found this out at the
    age of four.

    1. He took the ice.
    2. He raised the latch.
    3. He opened the door.
    4. He put the ice by the door.
    5. He walked out through the door.
    6. He shut the door.
    7. He thumped the door until the latch dropped.
    8. He went home, and the ice melted into the puddle.

    I expect that the ice was for the drinks.

    That leaves the room just as you describe it, and the reader asleep.

    Yours sincerely,
    M. Pruett, Editor

    P.S. You might try: "Nobody heard a sound."

> Nobody heard a sound.
  - Nobody heard a sound.
> send

    Dear Author,

    I had taken the ice for a mere refreshment. I have found nothing duller
    that will do. I let my tea go cold. I have taken the liberty of writing
    it up for you.

    THE LAST CHAPTER

    The detective waited until everyone was seated.

    "You will remember how we found that room. The door was latched. There
    was a puddle by the door. And not a sound. You all asked how a man could
    pass through a wall. I asked only why the floor was wet.

    "Here is what he did. He took the ice and raised the latch. Then he
    opened the door. He wedged the ice under the latch, so that nothing else
    held it up.

    "And then he simply walked out through the door. He shut the door. Then
    he went home, and the ice melted into the puddle and let the latch fall.

    "He had an accomplice, you see, who stayed behind to drop the latch, and
    then lay down on the floor and waited for us. I believe that the
    constable has mopped him up."

    Somebody at the back had gone very pale.

    We shall publish in the spring. Please do not write a sequel.

    Yours, wide awake,
    M. Pruett, Editor

    [You have found 1 of the 6 ingenious methods that she knows.]
```

After each line she shows what she understood, and it's worth reading. A noun that she doesn't know
becomes scenery, which things can be on, in or by, and she tells you so. The game goes on after a
speech, but nothing is saved when you leave.

| Type | What happens |
|-|-|
| `send` | She answers the room with a letter. A blank line or the end of the input does the same, if the room has changed. |
| `look` | She describes the room as she understands it. |
| `undo` | She takes back your last change. |
| `new` | She clears the room, and keeps the count of methods that you've found. |
| `hint` | She offers sentences to add, or gives you a riddle. |
| `rewrite` | She offers sentences that would earn a speech that you haven't had. |
| `agree` | She writes down her latest offer, from a P.S., a hint or a rewrite, if the room hasn't changed since. |
| `help` | She lists the things and phrases that she knows. |
| `quit` | The game ends, and nothing is sent. |

You can also name the method, as in `rewrite bolt`. The six are `lever` (a pin in the key), `ropeway`,
and four with ice: `step`, `latch`, `barricade` and `bolt`. She has a rewrite for each of them in any
room of up to twelve things, whatever their names. To change a name, such as one that she chose,
write "Call the new door the garden door."

NOTES.md has the finer rules for names, lists, commas and denials.

## Known limits
She misreads these sentences, mostly without refusing them.

| If you write | What goes wrong | What to write instead |
|-|-|-|
| Remove the open window. | She ignores "open" or "locked" in picking an exit, and may cut, change or rename the wrong one. | Use the name that `look` shows, such as "the second window". |
| Remove all the keys but the brass key. | "All but one" includes the one. | Name each thing that you mean. |
| The bolt is brass, not wooden. | The denial cancels the other description, as it does in "painted shut, but not boarded up". | The bolt is brass. |
| The window is open wide. | A narrow window becomes wide. | The window is wide open. |
| The key is in the dining room. | She puts it on the floor of this room. | The key is outside. |
| The ice has not melted. | "Has not" changes nothing, here or in "has not been locked". | Remove the puddle. The door is not locked. |
| The ice was by the door before it melted. | The ice stays whole. So it does after "The ice was gone", which gives it to the thief. | Add "There is a puddle." |
| The dry ice has melted. | Once the ice is renamed she refuses this, and "is gone" gives it to the thief. | There is a puddle. |
| Lock it. | This changes nothing, and nor does "Bolt it" or "Send it". | Write "It is locked", or type `send`. |
| There are two drawers. | To her, "drawers" and "drawer" are different scenery. So "no rugs" leaves a rug. | There is a top drawer and a bottom drawer. There is no rug. |
| There is another key on the table and another key outside. | She adds one key, as she does for "another two keys". | Give each key a sentence of its own. |
| The 2 inch key is in the corner. | She loses a number that begins a name, and so may refuse her own P.S. | The 2-inch key is in the corner. |
| Its key is on the table. | "Its", "his" and "any" become part of a name, as in "the its key". | The key is on the table. |
| There are no windows remaining. | She takes the last word for a noun, as in "no window seat", and cuts nothing. | There are no windows left. |
| The key is in the lock. | With two exits, she guesses whose lock it is. | The key is in the lock of the door. |
| There is a lamp, old rug and chair. | She makes a "lamp old rug". But she reads "an old, rusty and bent key" as a list. | Write "an old rug", and "an old rusty bent key". |
| The key is on Prof. Plum's desk. | Any full stop ends a sentence, except that of "Mr.", "Mrs.", "Ms." or "Dr.", which never does. | Leave out the full stop. After a last "Dr", use "!" or a new line. |

Her own words go wrong in two places. She says "are" of a singular that ends in "s", as in "The atlas
are on the table". And when she can't get furniture back to its place, she says that she sticks "in
leaving the desk heavy" or "the table in the room".

## What is proved, and what is only tested
The proofs are about the room as she understood it, which `look` shows. They stop at the list of
steps, and don't cover the words of her letter.

### Every escape is checked
Her search isn't proved, so a referee replays each escape before she sends it. If the referee refused
one, the program would stop and send nothing. These things are proved of every escape that it accepts
(src/laws.stet and src/referee.stet).

- **It leaves the scene.** It begins with the room as it was found, but with the thief inside and the
  ice whole. It ends with him outside, each exit as described and each thing in its place. If there's
  a puddle the ice has melted there, and otherwise it hasn't melted. "On the floor" means anywhere on
  it, and the floor by a door counts as by or under the furniture that's against it.
- **Landmarks stay put.** Furniture ends exactly where it began if something is by, under or behind
  it, or anything that it carries. Nothing is put by, under or behind furniture or scenery while that,
  or anything that carries it, is out of its place.
- **He uses what is there.** Each step names only the room's things and holes. Each tool is of the
  right kind and in one contraption at most. He holds it, unless it's a key in the lock, a string that
  he threaded, or ice that he stands on or leaves to melt.
- **Things move for a reason.** A thing moves only if he reaches it, passes it through a hole that it
  fits, drags it as light furniture on a string, or has the ice let it down. Nothing that's nailed
  down moves, nothing enters or leaves what's locked, however deep, and nothing gets past a key in the
  keyhole. No rod or string works through a chimney, or gets a thing in or behind something or under
  scenery, even at several removes.
- **He leaves once, by a real way out.** It's an open door, window or chimney that isn't barred or
  narrow. He climbs only ice or furniture that isn't rickety, and one of those has to stand by a high
  exit for him to leave by it or to lead a string out through it.
- **Fastenings work fairly.** No exit opens while it's fastened or sealed, nor a door that opens
  inwards while it's barricaded. A fastening is undone only from inside, and done up only if the room
  has it and the exit is shut. No magnet draws a brass bolt, and no latch is thumped down if nobody
  heard a sound. A lock that needs a key turns only with one that fits, which any key does unless
  `look` says otherwise. No key goes in from outside if `look` says "It has no keyhole".

### Also proved
- The speech is written only for an escape that has one of the six ingenious tricks, and a rejection
  only for one that has none. Any method with none ranks as duller than any with one.
- A sentence that she refuses leaves the room as it was. No description leaves an exit open while
  it's fastened or sealed.
- No two things share a name, and a sentence that she takes as "Call ..." changes nothing in the room
  but the name of the thing that she picked out.
- No offer outlasts a line that changes the room. `hint`, `rewrite` and `send` leave the room as it
  was, and the first two count as no draft and no method found.
- Every rewrite is checked before she offers it. She has tried it on a copy of your room, with the
  search that `send` makes, and it has earned the speech that she aims at. With any one sentence left
  out, either that search doesn't give such a speech or the room lacks what the method takes, such as
  ice. That such a room can't earn the speech is only tested.

### Only tested
- **The rules.** The proofs only limit what can happen. That the rules allow all that they should, and
  that a step does all that it says, is tested against a model that shares none of their code.
- **Her search.** It's only tested that she sends the dullest method, and so that no dull one was left
  when you get the speech. On small rooms her search is compared with one that tries every action,
  though the two share the ranking and the check of the scene. In a larger room she may miss a dull
  one. That `send` always gets a letter is tried on 2,000 random rooms.
- **How she reads.** All of it is only tested: places, descriptions, lists, pronouns, clauses, commas,
  titles and denials, which exit gets a fitting, and that the result is a room that could exist.
- **New names.** She checks each one by typing it back after "in" and "on". It's only tested that she
  picks out the thing that you meant, takes the names that she should, and then uses them throughout.
- **What she writes.** Tests check that her words match the steps and name no other object, and that
  she never calls a room impossible.
- **Her offers.** Tests check that she has a rewrite for up to twelve things, that it's the one that
  NOTES.md describes, that she takes all of it and cuts nothing that she shouldn't, and that `agree`
  writes what she offered. They also check that it comes within ten seconds. Most take a moment, but
  the slowest of 1,300 drawn rooms took 8 s on four cores, and would take about 20 s on one.

`stet prove --thorough` proves the claims, and `stet test --thorough --scripts` runs the tests.

## Where things are
| In src/ | What it does |
|-|-|
| main, session | The terminal and the commands |
| words | Her dictionary |
| punctuation, wording | From a line to sentences, and from a sentence to standard words |
| grammar (with clauses, commas and only), lists | From words to statements |
| manuscript (with nouns, fittings, denials and renaming), furnish | From statements to a revised room |
| referents | What "it", "they" and "which" mean |
| room, actions, world | The scene, the thief's steps, and when each is allowed |
| laws, referee | What no step may do, and the replay of an escape |
| ideas, interest, positions, search | What she tries, how dull it is, and the search |
| describe, narrate, letters, speech | What she writes |
| offers, postscripts, hints, rewrites | Her three kinds of offer, and what they share |
| plots, makings, trials | Sentences that set up a method, and which of them are needed |

Tests are in the .tests file of the code or the subject that they check, and helpers.tests has what
they share. The scripts in test/ try the built program.
