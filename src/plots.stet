// A plot is a list of sentences that sets a room up for one method, and rules out all that's
// duller. It says whatever might be needed, and leaves it to trials.stet to drop what's idle.
//
// No sentence says "it" or "the lock", since the same room has to get the same plots.
import ./interest { Trick }
import ./manuscript { Manuscript }
import ./offers { exits_considered }
import ./room { Fastening, Feature, Id, Kind, Place, Room, Thing }

// The sentences so far, and the manuscript with them in it.
type Plot { manuscript: Manuscript, sentences: List<Text> = [] }

// A sentence wasn't understood as she meant it.
type Misread {}

// Plots in which he leaves by one of the writer's exits, with the shortest first.
pub fn gentle(manuscript: Manuscript, method: Trick) -> List<List<Text>> {
  room = manuscript.room
  exits =
    room.ids_where(thing => suits(thing, method)).sorted_by(id => room.things[id].kind != :door)
  plots = exits.first_items(exits_considered).filter_map(id => plot_with(manuscript, method, id))
  plots.sorted_by(plot => plot.size)
}

// The plot that she can count on. It gives him a new exit, and nothing else to fidget with.
pub fn drastic(manuscript: Manuscript, method: Trick) -> List<Text>? {
  plot_with(manuscript, method, none)
}

// Whether he could leave by it, with no change to its shape.
fn suits(exit: Thing, method: Trick) -> Bool {
  exit.admits_a_man()
    and not exit.has(:sealed)
    and exit.has(:high) == (method == :ice_step)
    and match method {
      :ice_step => true
      :ice_barricade => exit.kind == :door
      else => exit.has_hinges()
    }
}

fn plot_with(manuscript: Manuscript, method: Trick, existing: Id?) -> List<Text>? {
  var plot = Plot { manuscript }
  plot.set_up(method, existing) catch _ { return none }
  plot.sentences
}

// Sentences are dropped from the end. The ones that spare her search the most come first, so that
// it stays quick for as long as it can.
fn Plot.set_up(edit self, method: Trick, existing: Id?) {
  is_drastic = existing is none
  if is_drastic {
    @say_of_each(@ids_where(thing => thing.has(:high)), "low")
    strays = @ids_where(thing => thing.found.place is :outside | :at(:in_lock, _))
    @say_of_each(strays, "on the floor")
  }

  unsealed = @ids_where(thing => thing.is_exit() and not thing.has(:sealed))
  @say_of_each(unsealed.filter(id => id != existing), "sealed")
  @cut_fittings(dull_holes(method))
  if is_drastic { @cut_fittings([:lock, :bolt, :latch]) }
  if method is :key_lever | :ropeway and @manuscript.room.puddle is not none {
    @say("Remove the puddle")
  }

  exit = existing else @add(if method == :ice_step { "skylight" } else { "door" })
  match method {
    :key_lever => @set_up_lever(exit)
    :ropeway => @set_up_ropeway(exit)
    :ice_step => @set_up_step(exit)
    :ice_latch => @set_up_latch(exit)
    :ice_barricade => @set_up_barricade(exit)
    :ice_bolt => @set_up_bolt(exit)
    else => panic("only an ingenious method has a plot")
  }
}

// Without these, a rod or tweezers are of no use to him, and so she never has to cut one.
fn dull_holes(method: Trick) -> List<Feature> {
  match method {
    :key_lever => [:letterbox, :keyhole]
    :ropeway => [:letterbox]
    else => [:letterbox, :keyhole, :gap]
  }
}

fn Plot.cut_fittings(edit self, fittings: [Feature]) {
  for fitting in fittings {
    if @has_any(thing => thing.has(fitting)) { @say("There is no {fitting}") }
  }
}

fn Plot.set_up_lever(edit self, exit: Id) {
  @lock_with_a_key(exit)
  if not @has_any(thing => thing.found.place == :at(:in_lock, exit)) {
    @say_of(@add_unless("key", thing => thing.kind == :key), "in the lock of {@the(exit)}")
  }

  @supply(:pin)
  @string_under(exit)
}

fn Plot.set_up_ropeway(edit self, exit: Id) {
  @lock_with_a_key(exit)
  if @thing(exit).has(:no_keyhole) { @say("{@the(exit)} has a keyhole") }

  // A place that's given by another thing may be hidden.
  top = @add_unless("table", thing => {
    thing.name is "table" | "desk" and thing.found.place is not :at(_, _)
  })

  key = @add_unless("key", thing => thing.kind == :key)
  if @thing(key).misfits.has(exit) { @say("{@the(key)} fits {@the(exit)}") }
  @say_of_each(@ids_where(thing => thing.kind == :key), "on {@the(top)}")
  @string_under(exit)
}

// Rickety furniture would do, but her search would spend its time moving it about.
fn Plot.set_up_step(edit self, exit: Id) {
  furniture = @ids_where(thing => thing.kind == :furniture)
  @say_of_each(furniture.filter(id => not @thing(id).has(:fixed)), "nailed down")
  @say_of_each(furniture.filter(id => @thing(id).found.place == :at(:beside, exit)), "rickety")
  @leave_only(exit, none)
  @thaw_by(exit)
}

fn Plot.set_up_latch(edit self, exit: Id) {
  @leave_only(exit, :latch)
  @thaw_by(exit)
  if not @manuscript.room.is_quiet { @say(offers.silence) }
}

fn Plot.set_up_barricade(edit self, exit: Id) {
  furniture = @ids_where(thing => thing.found.place == :at(:against, exit))
      .first_where(id => @phrase_for(id) is not none)
    else @add_unless("wardrobe", thing => thing.kind == :furniture)
  @leave_only(exit, none)
  if @thing(exit).found.is_open { @say_of(exit, "shut") }
  @say_of(furniture, "against {@the(exit)}")
  if @thing(furniture).has(:fixed) { @say_of(furniture, "not nailed down") }
  if not @thing(exit).has(:inward) { @say("{@the(exit)} opens inwards") }
  @thaw_by(exit)
}

fn Plot.set_up_bolt(edit self, exit: Id) {
  @leave_only(exit, :bolt)
  if @has_any(thing => thing.kind == :magnet) { @say(offers.brass_bolt_on(@the(exit))) }
  @thaw_by(exit)
  @supply(:string)
  @supply(:weight)
}

// Leaves the exit with no barricade, and fastened in just that way, if any.
fn Plot.leave_only(edit self, exit: Id, wanted: Fastening?) {
  @say_of_each(@ids_where(thing => thing.found.place == :at(:against, exit)), "in the corner")
  for fastening in Fastening.all {
    is_wanted = fastening == wanted
    if @thing(exit).found.is_fastened(fastening) != is_wanted {
      @say_of(exit, if is_wanted { Text(fastening.done) } else { "not {fastening.done}" })
    }
  }
}

fn Plot.lock_with_a_key(edit self, exit: Id) {
  @leave_only(exit, :lock)
  if not @thing(exit).has(:deadlock) { @say(offers.deadlock_on(@the(exit))) }
}

fn Plot.string_under(edit self, exit: Id) {
  @supply(:string)
  if not @thing(exit).has(:gap) { @say(offers.gap_under(@the(exit))) }
}

fn Plot.thaw_by(edit self, exit: Id) {
  @supply(:ice)
  @say(offers.puddle_by(@the(exit)))
}

// Sees that there's such a tool, where he can pick it up and easily leave it again.
fn Plot.supply(edit self, kind: Kind) {
  if @manuscript.room.things.find_where(thing => thing.kind == kind) is some(tool) {
    @say_of_each([tool], "on the floor")
  } else {
    @write(offers.supplying(kind))
  }
}

fn Plot.add_unless(edit self, noun: Str, will_do: fn(Thing) -> Bool) -> Id {
  @ids_where(will_do).first_where(id => @phrase_for(id) is not none) else @add(noun)
}

// Twelve things can't have taken all of these.
const novelties: [Str] = [
  "new", "spare", "plain", "dark", "pale", "black", "white", "grey", "brown", "green", "blue",
  "red", "yellow",
]

fn Plot.add(edit self, noun: Str) -> Id {
  var name = Text(noun)
  if @has_any(thing => thing.noun() == noun) {
    word = novelties.first_where(each => not @has_any(thing => thing.name == "{each} {noun}"))
      else fail Misread {}
    name = "{word} {noun}"
  }

  @write("There is a {name}")
  @manuscript.room.things.size - 1
}

fn Plot.the(self, id: Id) -> Text { @phrase_for(id) else fail Misread {} }

// A name doesn't always mean its thing when it's typed back: "the one way door" is any "way door".
// The bare noun is safer, if it will do, since "the sturdy chair" would be sturdy again.
fn Plot.phrase_for(self, id: Id) -> Text? {
  thing = @thing(id)
  ["the {thing.noun()}", "the {thing.name}"].first_where(phrase => @means(phrase, thing))
}

// She finds out by cutting it from a copy.
fn Plot.means(self, phrase: Str, thing: Thing) -> Bool {
  var trial = copy @manuscript
  trial.write("Remove {phrase}") catch _ { return false }
  trial.room.things.size == @manuscript.room.things.size - 1
    and not trial.room.things.any(each => each.name == thing.name)
}

// "Every door" is shorter, and it gets at a door whatever its name.
fn Plot.say_of_each(edit self, ids: [Id], description: Str) {
  for noun, group in ids.group_by(id => Text(@thing(id).noun())) {
    is_every_one = 1 < group.size == @ids_where(thing => thing.noun() == noun).size
    if is_every_one or group.any(id => @phrase_for(id) is none) {
      @say("Every {noun} is {description}")
    } else {
      for id in group { @say_of(id, description) }
    }
  }
}

fn Plot.say_of(edit self, id: Id, description: Str) {
  @say("{@the(id)} {@thing(id).verb()} {description}")
}

// Writes a sentence that's only about the things that are there.
fn Plot.say(edit self, sentence: Str) {
  count = @manuscript.room.things.size
  @write(sentence)
  if @manuscript.room.things.size != count { fail Misread {} }
}

// The sentence begins with one of her own words, and so with an ASCII letter.
fn Plot.write(edit self, sentence: Str) {
  @manuscript.write(sentence) catch _ { fail Misread {} }
  @sentences.push(sentence[..1].upper_ascii() + sentence[1..])
}

fn Plot.thing(self, id: Id) -> read Thing { @manuscript.room.things[id] }

fn Plot.ids_where(self, is_wanted: fn(Thing) -> Bool) -> List<Id> {
  @manuscript.room.ids_where(is_wanted)
}

fn Plot.has_any(self, is_wanted: fn(Thing) -> Bool) -> Bool {
  @manuscript.room.things.any(is_wanted)
}
