// Gives a thing the name that "Call ..." asks for.
part of manuscript

fn Manuscript.rename(edit self, noun: Noun, new_name: Noun) {
  id = @thing_to_rename(noun)
  was = copy @room.things[id].name
  name = new_name.as_written()
  is_plural = new_name.article == :every
  if is_plural or main_word(name) != main_word(was) {
    fail Objection { message: "Keep \"{main_word(was)}\" as the main word, please." }
  }

  @referents = Referents.of(@room, new_name, [:thing(id)])
  if name == was { return }

  furnish.rename(edit @room, id, name)
  if @placed.swap_remove(was) { @placed.add(name) }
  @renamings.push(Renaming { from: was, to: name })
  @check_answers_to_its_name(id)
}

spec fn differs_only_by_name(before: Room, after: Room, renamed: Id, name: Str) -> Bool {
  after.puddle == before.puddle
    and after.is_quiet == before.is_quiet
    and after.things.size == before.things.size
    and every id, thing in before.things {
      after.things[id] == if id == renamed { Thing { ..thing, name } } else { thing }
    }
}

fn Manuscript.thing_to_rename(self, noun: Noun) -> Id {
  if noun.meaning is :fitting(_) { fail keeps_its_name() }
  var ids = List<Id>()
  for subject in @mentioned(noun) {
    :thing(id) = subject else fail keeps_its_name()
    ids.push(id)
  }

  @check_single(noun, ids)
  ids.first() else fail Objection { message: "You haven't mentioned one." }
}

fn keeps_its_name() -> Objection {
  Objection {
    message: "Fittings, the puddle, the thief and the room keep the names that they have.",
  }
}

// She types the name back. It has to be read as just that name, so that no other thing can ever
// answer to it, and not as a place, as "in the garden" and "on the floor" are.
fn Manuscript.check_answers_to_its_name(self, id: Id) {
  thing = @room.things[id]
  for relation in ["in", "on"] {
    parsed = grammar.parse("it is {relation} the {thing.name}", @room) catch _ {
      fail grammar.unusable_name()
    }

    :clauses([:statements(_, :anchor(noun))]) = parsed else fail grammar.unusable_name()
    if noun.meaning != :thing(thing.kind) or name_of(noun, thing.kind) != thing.name {
      fail grammar.unusable_name()
    }

    // To speak of "the small window" is to say that it's narrow.
    var trial = copy self, known: Known = []
    _ = trial.resolve(noun, edit known)
    if trial.room != @room {
      fail Objection { message: "That would describe it too. Describe it first, and then name it." }
    }
  }
}
