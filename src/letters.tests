// What has to be true of her letters, whatever the room.
import ./helpers { escape_from, random_manuscript, written }
import ./search
import ./words

const rooms_tried = 400

// The words of a text that name a thing, a fitting or a puddle.
fn objects_in(text: Str) -> List<Text> {
  all = text.lower_ascii()
    .replace("\n", " ")
    .words()
    .map(word => Text(word.trim_chars(punctuation)))
  all.filter(word => words.meaning_of(word) is some(:thing(_) | :fitting(_) | :puddle))
}

const punctuation = ascii_set(".,!?\"")

test "her steps name no object that the writer didn't" {
  for seed in 0..rooms_tried {
    room = random_manuscript(seed).room
    escape = escape_from(room) else continue
    scene = describe.scene(room).join(" ")
    for object in objects_in(narrate.deeds(escape).join(" ")) {
      // A door that's "bolted" has a bolt, and a window that's "barred" has bars.
      expect scene.contains(if object == "bars" { "barred" } else { object })
    }
  }
}

// Goes by her words alone, to see where he is standing.
test "as she tells it, he is at the height of each hole that he threads" {
  (exit, hole, is_high) = each(
    ("The door is bolted", "The vent is high up", true),
    ("The door is bolted", "The transom is narrow", true),
    ("The door is bolted", "There is a vent", false),
    ("The skylight is bolted", "The vent is high up. The stool is by the vent", true),
    ("The skylight is bolted", "There is a vent", false),
  )
  step = each("chair", "ice")
  puddle = if step == "ice" { "There is a puddle" } else { "" }
  room = written("{exit}. {hole}. The thief has a cord. There is a {step}. {puddle}").room
  escape = escape_from(room) else panic("nothing was found")

  var is_up = false, has_used_ice = false
  deeds = narrate.deeds(escape)
  for deed in deeds {
    if deed.starts_with("climbed onto") or deed.starts_with("got down from") {
      is_up = deed.starts_with("climbed onto")
    }

    has_used_ice = has_used_ice or deed.contains("on the ice") or deed.contains("onto the ice")
    if deed.contains("both ends") {
      expect (deed.contains("stood on") or (is_up and not deed.contains("got down"))) == is_high
    }
  }

  expect deeds.any(deed => deed.contains("both ends"))
  if interest.Interest.of(room, escape.steps).marvels == 0 {
    is_for_drinks = rejection(escape, 0, is_repeat: false).join(" ").contains("for the drinks")
    expect is_for_drinks == (step == "ice" and not has_used_ice)
  }
}

test "the letter and the speech both give every step, in order" {
  var speeches = 0
  for seed in 0..rooms_tried {
    escape = escape_from(random_manuscript(seed).room) else continue
    var letter = rejection(escape, seed, is_repeat: false)
    if interest.chief_trick(escape.room, escape.steps) is some(trick) and trick.is_ingenious() {
      letter = acceptance(escape, trick)
      speeches += 1
    }

    var rest = letter.join(" ")
    for deed in narrate.deeds(escape) {
      // The speech has him take several things at once.
      (_, after) = rest.cut_text(deed.trim_prefix("took "))
      expect after is not none
      rest = Text(after else "")
    }
  }

  expect speeches >= 20
}

test "each remedy that she offers is understood, and stops that method" {
  for seed in 0..rooms_tried {
    manuscript = random_manuscript(seed)
    escape = escape_from(manuscript.room) else continue
    is_rejected = interest.Interest.of(escape.room, escape.steps).marvels == 0
    if is_rejected and postscripts.offer(escape) is some(offer) {
      var revised = copy manuscript
      [remedy] = offer.sentences else panic("a P.S. is one sentence")
      revised.write(remedy)
      expect escape_from(revised.room).map(each => narrate.deeds(each)) != narrate.deeds(escape)
    }
  }
}

test "finding nothing, she says that there may be a way, and never that there's none" {
  var letters: List<List<Text>> = [exhaustion(0)]
  for seed in 0..rooms_tried {
    room = random_manuscript(seed).room
    if search.dullest_escape(room) is :out_of_ideas(miss) {
      letters.push(puzzlement(room, seed, miss))
    }
  }

  expect letters.size >= 50
  for letter in letters {
    text = letter.join(" ").lower_ascii()
    expect text.contains("there may well be a way")
    expect not ["impossible", "no way", "cannot be", "can't be", "could not have"].any(
      each => text.contains(each)
    )
  }
}

test "what she says of a room means the same when it's typed back" {
  for seed in 0..rooms_tried {
    scene = describe.scene(random_manuscript(seed).room)
    expect describe.scene(written(scene.join(" ")).room).sorted() == scene.sorted()
  }
}
