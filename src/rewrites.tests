import random
import ./helpers { locked, pick, random_manuscript, split_at_commas, written }

fn rewrite_of(room: Str, method: Trick) -> Text {
  :sentences(sentences) = rewrite(written(room), [method], []) else return "none"
  "{sentences.join(". ")}."
}

const ice = "There is a block of ice."

test rewrite_of {
  locked, :key_lever                  => "The key is in the lock of the door. There is a hairpin. There is some string. There is a gap under the door."
  "{locked} There is a poker, a puddle and a vent.", :ropeway => "The vent is sealed. Remove the puddle. The key is on the table. There is some string. There is a gap under the door."
  "{locked} The key is missing. There is a desk, a cord and a vent.", :ropeway => "The key is on the desk."
  "", :ice_step                       => "There is a block of ice. The puddle is by the skylight."
  "", :ice_latch                      => "The door is latched. There is a block of ice. The puddle is by the door. Nobody heard a sound."
  "There is a door. {ice}", :ice_step => "The door is sealed. The puddle is by the skylight."
  "The door is latched. The thief has a magnet. {ice}", :ice_bolt => "The door is bolted. The bolt of the door is brass. The puddle is by the door. There is some string. There is a candlestick."
  "The door is bolted. There is a chair. {ice}", :ice_barricade => "The door is not bolted. The chair is against the door. The door opens inwards. The puddle is by the door."
  "The door is latched. The ice is in the locked box.", :ice_latch => "The ice is on the floor. The puddle is by the door. Nobody heard a sound."
}

// What `send` would get, with no shortcut.
fn speech_for(manuscript: Manuscript, sentences: [Text]) -> Trick? {
  var typed = copy manuscript
  for sentence in sentences {
    typed.write(sentence) catch _ {}
  }

  :escape(escape) = search.dullest_escape(typed.room) else return none
  interest.chief_trick(typed.room, escape.steps)
}

fn earns_one_of(aims: [Trick], manuscript: Manuscript, sentences: [Text]) -> Bool {
  speech_for(manuscript, sentences) is some(trick) and aims.has(trick)
}

// Checks all that the writer is promised of a rewrite, and returns its sentences.
fn checked_rewrite(manuscript: Manuscript, aims: [Trick]) -> List<Text> {
  found = rewrite(manuscript, aims, [])
  expect (found == :needless) == earns_one_of(aims, manuscript, [])
  expect found != :unseen
  :sentences(sentences) = found else return []

  var agreed = copy manuscript
  for at, sentence in sentences {
    expect agreed.write(sentence) succeeds
    expect not earns_one_of(aims, manuscript, sentences[..at] + sentences[at + 1..])
    expect not sentence.has(',') and not sentence.words().has("and")
  }

  expect earns_one_of(aims, agreed, [])
  for thing in manuscript.room.things {
    expect thing.kind is :rod | :tweezers or agreed.room.things.any(each => each.name == thing.name)
  }

  sentences
}

const methods: List<Trick> = Trick.all.filter(trick => trick.is_ingenious())

test "a random room has a rewrite for every method" {
  set_time_limit(120s)
  method = methods[each(0..methods.size)]
  for seed in 0..100 { _ = checked_rewrite(random_manuscript(seed), [method]) }
}

test "where the choice is hers, a plain rewrite is the shortest for a method that's still wanted" {
  set_time_limit(120s)
  var choices = 0
  for seed in 0..100 {
    manuscript = random_manuscript(seed)
    aims = methods.filter(method => (seed + Int(method)) % 3 != 0)
    plain = checked_rewrite(manuscript, aims)
    if plain.size <= 1 or hints.addition(manuscript, []) is not none { continue }
    named = aims.map(method => checked_rewrite(manuscript, [method]))
    expect named.has(plain) and named.all(each => each.size >= plain.size)
    choices += 1
  }

  expect choices >= 20
}

test "she has a rewrite whatever the things are called" {
  set_time_limit(120s)
  room = each(
    "The room door is locked. The garden door is bolted. There is a floor table.",
    "There is a one way door and a two way door. There is a way door.",
    "There is a 1 key, a 2 key and a 3 key. There is a 1 door and a 2 door. The thief has every key.",
    "There are two doors, two keys, two tables and two skylights.",
    "There is a flat very iron door and a red flat very iron door. There is a sturdy chair.",
    "The small window is wide. The high door is low. The fixed chair is not fixed.",
    "There is a flat very iron door of out of reach keys.",
    "There is a 2 ice. It is in the locked box. There is a string of pearls. It is outside.",
    "There are two doors. There is a lookout of reach door.",
    novelties_taken,
  )
  for method in methods { _ = checked_rewrite(written(room), [method]) }
}

const novelties_taken = """
  There is a new door, a spare door, a plain door, a dark door, a pale door and a black door.
  There is a white door, a grey door, a brown door, a green door, a blue door and a red door.
  Every door is barred.
  """

const awkward_words: List<Text> = split_at_commas("""
  one, two, 2, first, second, other, new, spare, hidden, room, garden, floor, lock, key, door,
  thief's, flat very iron, letter made of box, boarded open up, key piece of brass, out of reach,
  small, wide, high, low, sturdy, fixed, locked, spring, mortice, remove
  """)

const nouns: List<Text> = split_at_commas("""
  door, door, door, window, skylight, chimney, vent, key, key, string, wire, pin, ice, brick, magnet,
  poker, tweezers, chair, table, wardrobe, box, rug
  """)

const sayings: List<Text> = split_at_commas("""
  is locked, is bolted, is latched, needs a key, is open, is sealed, is barred, is high up, is low,
  is narrow, is wide, has a gap, has a keyhole, has no keyhole, has a letterbox, is outside,
  is missing, is in the lock, is in the locked box, is under the rug, is behind the box,
  is against the door, is by the skylight, is nailed down, is not fixed, does not fit the door
  """)

// A room of up to twelve things, most with names that are meant to trip her up.
fn awkward_room(edit rng: random.Rng) -> Manuscript {
  var manuscript = written(pick(edit rng, ["", "", "There is a puddle", "Nobody heard a sound"]))
  for _ in 0..rng.below(16) {
    words = List.filled_by(rng.below(3), _ => pick(edit rng, awkward_words))
    suffix = pick(edit rng, ["", "", "", "", "", "", "of state", "of out of reach keys"])
    var next = copy manuscript
    next.write("There is a {words.join(" ")} {pick(edit rng, nouns)} {suffix}") catch _ { continue }
    for _ in 0..rng.below(8) {
      next.write("It {pick(edit rng, sayings)}") catch _ {}
    }

    if next.room.things.size <= 12 { manuscript = next }
  }

  manuscript
}

test "a room of up to twelve things with random names has a rewrite for every method" {
  set_time_limit(120s)
  var rng = random.new(each(0..4))
  for _ in 0..15 {
    manuscript = awkward_room(edit rng)
    for method in methods { _ = checked_rewrite(manuscript, [method]) }
  }
}

test "she tidies a room that would keep her search busy all afternoon" {
  set_time_limit(120s)
  manuscript = written("There are five skylights. Every skylight is bolted. There are six chairs.")
  for method in methods {
    plot = plots.drastic(manuscript, method) else panic("there was no plot")
    expect soon_earns(manuscript, plot, method)
  }
}

fn with_owls(room: Str, count: Size) -> Manuscript {
  written("{room} {List.filled_by(count, n => "There is a n{n} owl.").join(" ")}")
}

test "a larger room gets a rewrite too, up to a hundred things" {
  set_time_limit(120s)
  _ = checked_rewrite(with_owls("The door is bolted.", 99), [methods[each(0..methods.size)]])
  expect rewrite(with_owls("The door is bolted.", 100), methods, []) == :unseen
}
