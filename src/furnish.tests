// The thief's rules take the room on trust. He would walk out of a door that was open and sealed.
import random
import ./describe
import ./helpers { pick }
import ./manuscript { Manuscript }

fn expect_possible(room: Room) {
  expect room.things.count(thing => thing.kind == :ice) <= 1
  expect Set.of(room.things.map(thing => thing.name)).size == room.things.size
  if room.puddle is some(:at(_, anchor)) { expect room.things[anchor].kind.role != :tool }
  for id, thing in room.things {
    found = thing.found
    expect (found.place == :wall) == thing.is_exit() and found.place != :rigged
    expect found.place.is_in_room() or thing.kind.role == :tool
    expect not (found.is_open and (found.is_secured() or thing.has(:sealed)))
    if thing.is_landmark() {
      expect not (thing.has(:lock) or found.is_bolted or found.is_latched)
    } else {
      expect Fastening.all.all(each => thing.has(each.fitting) or not found.is_fastened(each))
    }

    expect not (thing.has(:keyhole) and thing.has(:no_keyhole))
    expect thing.misfits.all(exit => room.things[exit].has(:lock))
    if found.place is :at(:in_lock, exit) {
      expect room.key_fits(id, exit)
      expect room.things.count(other => other.found.place == found.place) == 1
    }

    if found.place is :at(:against, door) {
      expect thing.kind == :furniture and room.things[door].kind == :door
      expect not room.things[door].found.is_open
    }

    var support = found.place, passed: List<Id> = [id]
    while support is :at(_, anchor) {
      expect not passed.has(anchor) and room.things[anchor].kind.role != :tool
      passed.push(anchor)
      support = room.things[anchor].found.place
    }
  }
}

const nouns: List<Text> = [
  "door", "door", "window", "chimney", "iron key", "gold key", "chair", "table", "vase", "ice",
  "puddle", "lock", "bolt", "keyhole",
]

const relations: List<Text> = ["in", "in", "on", "by", "under", "behind", "against"]

fn random_revision(edit rng: random.Rng) -> Text {
  noun = pick(edit rng, nouns)
  other = pick(edit rng, nouns)
  description = pick(edit rng, helpers.descriptions)
  match rng.below(12) {
    0 => "Remove the {noun}"
    1 => "There is no {description} {noun}"
    2 => "The {noun} is not {description}"
    3 | 4 => "The {noun} is {description}"
    5 => "The {noun} does not fit the {other}"
    6 => "The {noun} is {pick(edit rng, ["outside", "missing", "in the corner"])}"
    else => "The {noun} is {pick(edit rng, relations)} the {other}"
  }
}

test "however a room is revised, it's one that could exist" {
  var rng = random.new(each(0..5)), manuscript = Manuscript.new()
  for _ in 0..2_000 {
    manuscript.write(random_revision(edit rng)) catch _ { continue }
    expect_possible(manuscript.room)
  }
}

test "and so it is when things are renamed too" {
  var rng = random.new(each(0..5)), manuscript = Manuscript.new()
  for _ in 0..1_000 {
    noun = pick(edit rng, ["door", "key", "table", "ice"])
    names = List.filled_by(2, _ => "{pick(edit rng, ["", "iron", "gold", "second"])} {noun}")
    manuscript.write(match rng.below(4) {
      0 => "Call the {names[0]} the {names[1]}"
      1 => "There is {pick(edit rng, ["a", "another", "two"])} {names[0]}"
      else => random_revision(edit rng)
    }) catch _ {
      continue
    }

    expect_possible(manuscript.room)
  }

  expect manuscript.renamings.size >= 10
}

test "cutting a thing changes only what was said in terms of it" {
  var rng = random.new(each(0..5)), manuscript = Manuscript.new()
  for _ in 0..300 {
    manuscript.write(random_revision(edit rng)) catch _ { continue }
    before = manuscript.room
    if before.things.is_empty() { continue }
    cut = rng.below(before.things.size)
    var after = copy before
    remove(edit after, cut)

    left = describe.scene(after)
    for paragraph in describe.scene(before) {
      expect left.has(paragraph) != paragraph.lower_ascii().contains(before.the(cut))
    }
  }
}
