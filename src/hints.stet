// What the editor says to a writer who is stuck.
import ./interest { Trick }
import ./makings
import ./manuscript { Manuscript }
import ./offers { exits_considered }
import ./room { Kind, Room }
import ./search

// Sentences to add, for a method that the writer hasn't found. She tries each suggestion on a copy
// of the manuscript, and only passes on one that works.
pub fn addition(manuscript: Manuscript, discoveries: [Trick]) -> List<Text>? {
  if speech_soon_found(manuscript.room) is not none { return none }
  for suggestion in suggestions(manuscript.room) {
    trial = offers.revised(manuscript, suggestion)

    // A hint is offered as it stands, where a rewrite would drop a refused sentence as idle.
    if not trial.is_all_taken { continue }
    if speech_soon_found(trial.room) is some(trick) and not discoveries.has(trick) {
      return suggestion
    }
  }

  none
}

// What she says if she has nothing to add.
pub fn next_riddle(discoveries: [Trick]) -> Text {
  riddles = Trick.all.filter(trick => not discoveries.has(trick)).filter_map(trick => riddle(trick))
  Text(riddles.first() else "You have had everything that I know. Go outside. Use the door.")
}

// A hint can take 29 searches: one of the room, and one for each of seven suggestions at four
// exits. With this much patience for each, they come to no more than three of those that `send`
// makes.
const patience = search.afternoon / 10

fn speech_soon_found(room: Room) -> Trick? {
  if not Trick.all.any(method => makings.are_there(room, method)) { return none }
  search.dullest_escape(room, patience).speech()
}

// Sets of sentences to add, with the smaller ones first.
fn suggestions(room: Room) -> List<List<Text>> {
  string = missing(room, :string)
  pin = missing(room, :pin)
  weight = missing(room, :weight)
  ice = missing(room, :ice)
  quiet: List<Text> = [offers.silence]

  var all = List<List<Text>>()
  for exit in room.ids_where(thing => thing.admits_a_man()).first_items(exits_considered) {
    puddle = ice + [offers.puddle_by(room.the(exit))]
    gap: List<Text> = [offers.gap_under(room.the(exit))]
    all.append([string, string + gap, string + pin, string + pin + gap])
    all.append([puddle, puddle + quiet, puddle + string + weight])
  }

  all.sorted_by(sentences => sentences.size)
}

fn missing(room: Room, kind: Kind) -> List<Text> {
  if room.things.any(thing => thing.kind == kind) { [] } else { [Text(offers.supplying(kind))] }
}

table riddle(trick: Trick) -> Str? {
  :key_lever     => "A key left in the lock has a hole in its bow. A hairpin would go through that, and some string under the door."
  :ropeway       => "A key on a table is a long way from a ventilator. So is a cable car from the valley. Have you any string?"
  :ice_step      => "A skylight, and nothing to stand on but a puddle. What was the puddle before?"
  :ice_latch     => "A latch will fall if it's let. What would hold it up for an hour, quietly, and leave only a puddle?"
  :ice_barricade => "A wardrobe against a door that opens inwards. It might have been leaning on something cold."
  :ice_bolt      => "A candlestick on a block of ice is going down in the world. Some string might take a bolt with it."
  else           => none
}
