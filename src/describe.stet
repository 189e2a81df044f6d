// Says what's in a room, in sentences that the writer could have typed.
import ./room { Fastening, Feature, Id, Place, Renaming, Room, Thing, verb_for }

// One paragraph for each thing, and then for the room as a whole.
pub fn scene(room: Room) -> List<Text> {
  var paragraphs = List.filled_by(room.things.size, id => thing_in(room, id))
  if room.puddle is some(puddle) { paragraphs.push("The puddle is {place(room, puddle)}.") }
  if room.is_quiet { paragraphs.push("Nobody heard a sound.") }
  paragraphs
}

fn thing_in(room: Room, id: Id) -> Text {
  thing = room.things[id]
  if thing.kind == :ice and room.puddle is not none {
    return "The {thing.name} was {place(room, thing.found.place)} before it melted."
  }

  var sentences: List<Text> = ["The {thing.name} {thing.verb()} {listed(qualities(room, thing))}."]

  fittings = Feature.all.filter(each => thing.has(each)).filter_map(each => as_fitting(thing, each))
  if not fittings.is_empty() { sentences.push("It has {listed(fittings)}.") }
  if thing.has(:lock) and thing.has(:no_keyhole) { sentences.push("It has no keyhole.") }
  if thing.has(:inward) { sentences.push("It opens inwards.") }
  if thing.has(:deadlock) { sentences.push("The lock needs a key.") }
  if thing.has(:brass) { sentences.push("The bolt is brass.") }
  for exit in thing.misfits {
    sentences.push("It does not fit the {room.things[exit].name}.")
  }

  sentences.join(" ")
}

pub fn qualities(room: Room, thing: Thing) -> List<Text> {
  var all = List<Text>()
  if thing.has_hinges() and not thing.found.is_secured() and not thing.has(:sealed) {
    all.push(if thing.found.is_open { "open" } else { "shut" })
  }

  for fastening in Fastening.all {
    if thing.found.is_fastened(fastening) { all.push(fastening.done) }
  }

  for feature in Feature.all {
    if thing.has(feature) and as_adjective(feature) is some(adjective) { all.push(adjective) }
  }

  if thing.is_landmark() and thing.found.place == :floor {
    if all.is_empty() { all.push("in the room") }
  } else if not thing.is_exit() or all.is_empty() {
    all.push(place(room, thing.found.place))
  }

  all
}

table as_adjective(feature: Feature) -> Str? {
  :narrow  => "narrow"
  :barred  => "barred"
  :sealed  => "sealed"
  :high    => "high up"
  :heavy   => "heavy"
  :fixed   => "nailed down"
  :rickety => "rickety"
  else     => none
}

// A fastening that's done up goes without saying.
fn as_fitting(thing: Thing, feature: Feature) -> Text? {
  if feature is :keyhole | :letterbox { return "a {feature}" }
  if feature == :gap { return "a gap under it" }
  fastening = try Fastening.all.first_where(each => each.fitting == feature)
  if thing.found.is_fastened(fastening) { none } else { "a {feature}" }
}

pub fn place(room: Room, place: Place) -> Text {
  match place {
    :wall => "in the room"
    :floor => "on the floor"
    :middle => "in the middle of the room"
    :corner => "in the corner"
    :at(relation, anchor) => "{relation.words} the {room.things[anchor].name}"
    :outside => "outside"
    :thief => "with the thief"
    :rigged => "part of a contraption"
  }
}

// "a", "a and b", or "a, b and c".
pub fn listed(items: [Text]) -> Text {
  if items.size < 2 { return items.join("") }
  "{items[..items.size - 1].join(", ")} and {items[items.size - 1]}"
}

// What a revision has changed.
pub fn changes(original: Room, renamings: [Renaming], after: Room) -> List<Text> {
  var changes = renamings.map(each => "The {each.from} {verb_for(each.from)} now the {each.to}.")

  // Nothing more is said of a name alone.
  before = original.renamed(renamings)
  names = Set.of(after.things.map(thing => thing.name))
  for id in before.ids_where(thing => not names.has(thing.name)) {
    lost_its_name = before.things[id].name.is_empty()
    changes.push("Cut: {if lost_its_name { original.the(id) } else { before.the(id) }}.")
  }

  old_scene = Set.of(scene(before))
  changes.append(scene(after).filter(paragraph => not old_scene.has(paragraph)))

  // The writer may be counting on it, so it mustn't be passed over in silence.
  old_names = Set.of(before.things.map(thing => thing.name))
  for thing in after.things {
    if thing.kind == :scenery and not old_names.has(thing.name) {
      changes.push("(She knows no use for the {thing.name}, and will treat that as scenery.)")
    }
  }

  if before.puddle is not none and after.puddle is none { changes.push("Cut: the puddle.") }
  if before.is_quiet and not after.is_quiet { changes.push("Somebody heard a noise.") }
  changes
}
