import ./helpers { random_manuscript, written }

fn rewrite_of(room: Str, method: Trick) -> Text {
  :sentences(sentences) = rewrite(written(room), [method], []) else return "none"
  "{sentences.join(". ")}."
}

const ice = "There is a block of ice."

const locked = "The door is locked. The lock needs a key."

test rewrite_of {
  locked, :key_lever                  => "The key is in the lock of the door. There is a hairpin. There is some string. There is a gap under the door."
  "{locked} There is a poker, a puddle and a vent.", :ropeway => "The vent is sealed. Remove the puddle. The key is on the table. There is some string. There is a gap under the door."
  "{locked} The key is missing. There is a desk, a cord and a vent.", :ropeway => "The key is on the desk."
  "", :ice_step                       => "There is a block of ice. The puddle is by the skylight."
  "", :ice_latch                      => "The door is latched. There is a block of ice. The puddle is by the door. Nobody heard a sound."
  "There is a door. {ice}", :ice_step => "The door is sealed. The puddle is by the skylight."
  "The door is latched. The thief has a magnet. {ice}", :ice_bolt => "The door is bolted. The bolt of the door is brass. The puddle is by the door. There is some string. There is a candlestick."
  "The door is bolted. There is a chair. {ice}", :ice_barricade => "The door is not bolted. The chair is against the door. The door opens inwards. The puddle is by the door."
  "The door is latched. The ice is in the locked box.", :ice_latch => "The ice is on the floor. The puddle is by the door. Nobody heard a sound."
}

// What `send` would get, with no shortcut.
fn speech_for(manuscript: Manuscript, sentences: [Text]) -> Trick? {
  var typed = copy manuscript
  for sentence in sentences {
    typed.write(sentence) catch _ {}
  }

  :escape(escape) = search.dullest_escape(typed.room) else return none
  interest.chief_trick(typed.room, escape.steps)
}

fn earns_one_of(aims: [Trick], manuscript: Manuscript, sentences: [Text]) -> Bool {
  speech_for(manuscript, sentences) is some(trick) and aims.has(trick)
}

// Checks all that the writer is promised of a rewrite, and returns its sentences.
fn checked_rewrite(manuscript: Manuscript, aims: [Trick]) -> List<Text> {
  found = rewrite(manuscript, aims, [])
  expect (found == :needless) == earns_one_of(aims, manuscript, [])
  expect found != :unseen
  :sentences(sentences) = found else return []

  var agreed = copy manuscript
  for at, sentence in sentences {
    expect agreed.write(sentence) succeeds
    expect not earns_one_of(aims, manuscript, sentences[..at] + sentences[at + 1..])
    expect not sentence.has(',') and not sentence.words().has("and")
  }

  expect earns_one_of(aims, agreed, [])
  for thing in manuscript.room.things {
    expect thing.kind is :rod | :tweezers or agreed.room.things.any(each => each.name == thing.name)
  }

  sentences
}

const methods: List<Trick> = Trick.all.filter(trick => trick.is_ingenious())

test "a random room has a rewrite for every method" {
  set_time_limit(120s)
  method = methods[each(0..methods.size)]
  for seed in 0..100 { _ = checked_rewrite(random_manuscript(seed), [method]) }
}

test "where the choice is hers, a plain rewrite is the shortest for a method that's still wanted" {
  set_time_limit(120s)
  var choices = 0
  for seed in 0..100 {
    manuscript = random_manuscript(seed)
    aims = methods.filter(method => (seed + Int(method)) % 3 != 0)
    plain = checked_rewrite(manuscript, aims)
    if plain.size <= 1 or hints.addition(manuscript, []) is not none { continue }
    named = aims.map(method => checked_rewrite(manuscript, [method]))
    expect named.has(plain) and named.all(each => each.size >= plain.size)
    choices += 1
  }

  expect choices >= 20
}
