// An ingenious escape, as the detective tells it in the last chapter.
import ./describe
import ./interest { Trick }
import ./narrate
import ./referee { Escape }
import ./room { Fastening, Room }

pub fn closing_speech(escape: Escape, trick: Trick) -> List<Text> {
  proved require trick.is_ingenious() and interest.has_a_marvel(escape.room, escape.steps)

  room = escape.room
  leaving = escape.steps.find_where(step => step is :leave(_))
    else panic("he can't be outside without having left")
  deeds = narrate.deeds(escape)

  // The things that he collects at the start go into one sentence.
  collected = escape.steps.find_where(step => step is not :pick_up(_)) else leaving
  tools = escape.steps[..collected].flat_map(step => step.things()).map(tool => room.the(tool))
  taking: List<Text> = if tools.is_empty() { [] } else { ["took {describe.listed(tools)}"] }

  (clue, moral) = flourishes(trick)
  [
    "The detective waited until everyone was seated.",
    "\"You will remember how we found that room. {recap(room)} You all asked how a man could pass through a wall. {clue}",
    "\"Here is what he did. {prose(taking + deeds[collected..leaving])}",
    "\"And then he simply {deeds[leaving]}. {prose(deeds[leaving + 1..])}",
    "\"{moral}\"",
    "Somebody at the back had gone very pale.",
  ]
}

// The clue that set the detective thinking, and the line that ends the speech.
table flourishes(trick: Trick) -> (Str, Str) {
  :key_lever     => ("I asked only why the bow of a key has a hole in it.", "We were so sure that the key had been turned from inside. And so it was! It is only the hand that was elsewhere.")
  :ropeway       => ("I asked only whether a thing must be put down by the hand that carried it.", "We all supposed that he had arranged the room, and then left it. My friends, he left it, and then he arranged it.")
  :ice_step      => ("I asked only what a puddle might have been when it was taller.", "You searched that room for the thing that he stood on. Inspector, you stepped in it.")
  :ice_latch     => ("I asked only why the floor was wet.", "He had an accomplice, you see, who stayed behind to drop the latch, and then lay down on the floor and waited for us. I believe that the constable has mopped him up.")
  :ice_barricade => ("I asked only why the floor was wet.", "We put our shoulders to that door, and were certain that someone had barricaded himself in. So he had, at a drip a minute, from the comfort of his bed.")
  :ice_bolt      => ("I asked only why the floor was wet.", "It was a clock, my friends, with water for its works, and it struck just once. By then he was miles away, and no doubt being seen by a bishop.")
  else           => panic("only an ingenious method gets a speech")
}

// What made the room a puzzle.
fn recap(room: Room) -> Text {
  var facts = List<Text>()
  for thing in room.things {
    is_notable = if thing.is_exit() {
      thing.found.is_secured() or thing.has(:sealed) or thing.has(:high) or not thing.admits_a_man()
    } else {
      thing.found.place is :at(:against, _)
        or (thing.kind == :key and thing.found.place.is_in_room())
    }

    qualities = describe.listed(describe.qualities(room, thing))

    // Not "the narrow chimney was narrow".
    first_word = qualities.cut(' ').0.trim_suffix(",")
    name = if thing.name.words().has(first_word) { thing.noun() } else { thing.name[..] }

    if is_notable and thing.kind != :ventilator {
      facts.push("The {name} {if thing.verb() == "is" { "was" } else { "were" }} {qualities}.")
    }
  }

  if room.puddle is some(puddle) {
    facts.push("There was a puddle {describe.place(room, puddle)}.")
  }

  if room.is_quiet { facts.push("And not a sound.") }
  facts.join(" ")
}

const openers: List<Text> = ["He", "Then he", "He", "Next he"]

// Short deeds are told two to a sentence.
fn prose(deeds: [Text]) -> Text {
  var sentences = List<Text>(), at = 0
  while at < deeds.size {
    pair = deeds[at..].first_items(2)
    told = if pair.any(deed => deed.has(',') or deed.contains(" and ")) { pair[..1] } else { pair }
    sentences.push("{openers[sentences.size % openers.size]} {told.join(" and ")}.")
    at += told.size
  }

  sentences.join(" ")
}
