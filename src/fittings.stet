// Finds the door or window that a lock, a gap or another fitting belongs to.
part of manuscript

fn Manuscript.resolve_fittings(
  edit self,
  noun: Noun,
  fitting: Feature,
  edit known: Known,
) -> List<Subject> {
  if not noun.suffix.is_empty() {
    fail Objection { message: "I don't know what to make of \"{noun.head}{noun.suffix}\"." }
  }

  var exits = if noun.owner is [owner] {
    @resolve(owner, edit known).map(each => id_of(each))
  } else if noun.article == :a {
    @check_names_no_owner(noun)
    List<Id>()
  } else {
    @owners(noun, fitting)
  }

  if exits.is_empty() { exits.push(@likely_owner(noun)) }
  if noun.owner.is_empty() and exits is [guess] { exits = [@owner_in_clause(guess, known)] }
  is_another = noun.article == :another or noun.qualifiers.any(each => each is "other" | "second")
  for exit in exits {
    makes_two = noun.article is :several(_) or (is_another and @room.things[exit].has(fitting))
    if makes_two and fitting is :lock | :bolt | :latch {
      fail Objection { message: "One {noun.head} to a door or a window, please." }
    }

    furnish.set_quality(edit @room.things[exit], :feature(fitting), true)
  }

  exits.map(exit => Subject.fitting(exit, fitting))
}

// The exits that a fitting with no stated owner is on: the one that was just spoken of, or else
// those that have one.
fn Manuscript.owners(self, noun: Noun, fitting: Feature) -> List<Id> {
  @check_names_no_owner(noun)
  if noun.says_its() {
    if @exit_just_spoken_of() is some(id) { return [id] }
    @check_single(noun, @room.ids_where(thing => thing.has_hinges()))
  }

  exits = @room.ids_where(thing => thing.has(fitting))
  if noun.article == :every { return exits }
  if @referents.topic() is some(:thing(id) | :fitting(id, _)) and exits.has(id) { return [id] }
  @check_single(noun, exits)
  exits
}

// A new fitting goes on the exit that was just spoken of, or else on the only door.
fn Manuscript.likely_owner(self, noun: Noun) -> Id {
  if @exit_just_spoken_of() is some(id) { return id }
  [door] = @room.ids_where(thing => thing.kind == :door)
    else fail Objection { message: "Tell me which door or window has the {noun.head}." }
  door
}

// An exit that the clause has named is likelier than one that it hasn't. But in "a window and a key
// in the lock", the lock may well be a door's.
fn Manuscript.owner_in_clause(self, guess: Id, known: Known) -> Id {
  named = known.flat_map(((_, subjects)) => subjects.filter_map(each => @hinged(each)))
  if named.has(guess) { return guess }
  if named.last_where(id => @room.things[id].kind == :door) is some(door) { return door }
  if @room.things[guess].kind == :door { guess } else { named.last() else guess }
}

// In "the door has a key, which is in the lock", or "its key is in the lock", that's the door's.
fn Manuscript.with_lock_found(self, statement: Statement) -> Fact {
  key = statement.subject
  if statement.fact is :placed_at(relation, lock)
      and lock.meaning is :fitting(_)
      and lock.owner.is_empty()
      and (key.pronoun() == :relative or key.says_its())
      and @exit_just_spoken_of() is not none {
    return :placed_at(relation, Noun { ..lock, owner: [grammar.pronoun("it", :personal, :one)] })
  }

  copy statement.fact
}

// "The window's latch" and "the front lock" mustn't go to whichever exit was last spoken of.
fn Manuscript.check_names_no_owner(self, noun: Noun) {
  for qualifier in noun.qualifiers.filter(each => not is_description(each)) {
    for word in qualifier.trim_suffix("'s").split('-') {
      is_in_a_name = @room.things.any(thing => thing.is_exit() and thing.name.words().has(word))
      if is_in_a_name or words.meaning_of(word) is some(:thing(_)) { fail name_the_exit(noun) }
    }
  }
}

// Nor must "the back door's key".
fn Manuscript.is_named_for_another(self, key: Id, exit: Id) -> Bool {
  name = " {@room.things[key].name.replace("'s ", " ")} "
  guess = @room.things[exit]
  name.words()
      .any(word => words.meaning_of(word) is some(:thing(:door | :window)) and word != guess.noun())
    or @room.things.any(
      other => other.has_hinges()
        and name.contains(" {other.name} ")
        and not guess.name.contains(other.name)
    )
}

fn name_the_exit(fitting: Noun) -> Objection {
  Objection { message: "Put it as \"the {fitting.head} of the door\", please." }
}

fn Manuscript.exit_just_spoken_of(self) -> Id? { @hinged(try @referents.topic()) }

// The door or window that a subject is, or is a fitting of.
fn Manuscript.hinged(self, subject: Subject) -> Id? {
  if subject is :thing(id) | :fitting(id, _) and @room.things[id].has_hinges() { id } else { none }
}
