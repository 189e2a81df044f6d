import ./helpers { locked, written }

test "a hint turns a dead end into an ingenious room" {
  (room, trick) = each(
    ("The door is bolted.", Trick.ice_bolt),
    ("The window is latched.", Trick.ice_latch),
    ("There is a skylight.", Trick.ice_step),
    ("The desk is against the door. The door opens inwards.", Trick.ice_barricade),
    ("{locked} The key is in the lock.", Trick.key_lever),
    ("{locked} The key is on the desk.", Trick.ropeway),
  )
  suggestion = addition(written(room), []) else panic("nothing was suggested")
  expect speech_soon_found(written("{room} {suggestion.join(". ")}").room) == trick
}

test "she offers no hint with a sentence that she would refuse" {
  room = "There is a 2 inch door and a 3 inch door. Every door is latched. There is a puddle."
  expect addition(written(room), []) is none
  expect speech_soon_found(written("{room} There is ice. Nobody heard a sound.").room) == :ice_latch
}

test "otherwise it's a riddle, for a method that the writer hasn't found" {
  expect addition(written("There is a door."), [:key_lever]) is none
  expect next_riddle([:key_lever]) == riddle(:ropeway)
  expect Trick.all.all(trick => trick.is_ingenious() == (riddle(trick) is not none))
}
