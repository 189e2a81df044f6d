// Carries out "Remove ..." and "There is no ...". A denial may cut a thing, or only deny how it's
// described.
part of manuscript

fn Manuscript.deny(edit self, noun: Noun, edit known: Known) {
  if not @denial_cuts(noun) {
    subjects = @deny_descriptions(noun, edit known)
    @referents.note_denial(@room, noun, subjects)
    return
  }

  // "There is no keyhole in the door" has to be remembered, even if the door is new.
  if @is_keyhole_of_a_new_exit(noun) { _ = @resolve(noun.owner[0], edit known) }

  @remove(@cut_by_denial(noun), edit known)
}

// Whether "there is no ..." cuts something, and doesn't just deny how it's described.
fn Manuscript.denial_cuts(self, noun: Noun) -> Bool {
  if noun.meaning is :fitting(_) {
    return noun.qualifiers.is_empty() and noun.suffix.is_empty() and not is_counted(noun)
  }

  as_written = noun.as_written()
  not has_description(noun) or @room.things.any(thing => thing.name == as_written)
}

fn Manuscript.is_keyhole_of_a_new_exit(self, noun: Noun) -> Bool {
  noun.meaning == :fitting(:keyhole)
    and noun.owner is [owner]
    and owner.meaning is :thing(:door | :window)
    and @mentioned(owner).is_empty()
}

// The noun that finds all that a denial cuts.
fn Manuscript.cut_by_denial(self, denied: Noun) -> Noun {
  if is_counted(denied) {
    fail Objection { message: "Tell me which {denied.head} to remove." }
  }

  // With "a", only the thing of just that name is found, even for a plural.
  var noun = if has_description(denied) {
    Noun { ..denied, article: :a }
  } else {
    denied.every_one()
  }

  noun.owner.retain(owner => owner.meaning != :room)

  if noun.meaning is not :fitting(_) and not noun.owner.is_empty() {
    if @mentioned(noun).any(subject => @is_there(subject)) { fail grammar.where_then(noun) }
  }

  noun
}

fn Manuscript.remove(edit self, noun: Noun, edit known: Known) {
  var removed = List<Id>()
  for subject in @cut_with(noun) {
    if subject is :fitting(exit, fitting) {
      furnish.remove_fitting(edit @room, exit, fitting)
    } else if subject == :puddle {
      @room.puddle = none
    } else {
      removed.push(id_of(subject))
    }
  }

  for id in reverse removed.sorted() {
    _ = @placed.swap_remove(@room.things[id].name)
    furnish.remove(edit @room, id)
  }

  // Removing a thing renumbers the others.
  known.retain(((each, _)) => each.meaning is :thing(_) and removed.is_empty())
  @referents.note_cut(has_cut_a_thing: not removed.is_empty())
}

// She assumes that a lock takes a key from outside, so a keyhole can be cut that was never
// mentioned. "The keyhole" is then that of "the lock".
fn Manuscript.cut_with(self, noun: Noun) -> List<Subject> {
  subjects = @mentioned(noun)
  if noun.meaning != :fitting(:keyhole) or not noun.owner.is_empty() { return subjects }
  if noun.article != :every and not subjects.is_empty() { return subjects }
  exits = if noun.article == :every {
    @room.ids_where(thing => thing.has_hinges())
  } else {
    @owners(noun, :lock)
  }

  exits.map(exit => Subject.fitting(exit, :keyhole))
}

// "There is no open window" means that every window is not open. Returns those windows.
fn Manuscript.deny_descriptions(edit self, noun: Noun, edit known: Known) -> List<Subject> {
  descriptions = noun.qualifiers.filter(each => is_description(each))
  every_one = Noun {
    ..noun.every_one(),
    qualifiers: noun.qualifiers.filter(each => not is_description(each)),
    owner: noun.owner.filter(owner => owner.meaning != :room),
  }

  if noun.meaning is :fitting(_)
      and (is_counted(noun) or not every_one.qualifiers.is_empty() or not noun.suffix.is_empty()) {
    fail Objection { message: "I can't tell one {noun.head} from another." }
  }

  subjects = @mentioned(every_one).filter(subject => @is_there(subject))
  for subject in subjects {
    for (quality, holds) in @denied_of(subject, descriptions) {
      @apply(subject, :quality(quality, not holds), edit known)
    }
  }

  subjects
}

// "No open small window" shuts the small window. It neither widens it nor shuts a large one.
fn Manuscript.denied_of(self, subject: Subject, descriptions: [Text]) -> List<(Quality, Bool)> {
  all = descriptions.filter_map(each => words.quality_before_noun(each))
  if all.size == 1 { return all }

  thing = @room.things[id_of(subject)]
  beyond_its_name = descriptions
    .filter(each => not " {thing.name} ".contains(" {each} "))
    .filter_map(each => words.quality_before_noun(each))
  if beyond_its_name.is_empty() { return all }
  does_fit = beyond_its_name.all(((quality, holds)) => furnish.has_quality(thing, quality) == holds)
  if does_fit { beyond_its_name } else { [] }
}

fn Manuscript.is_there(self, subject: Subject) -> Bool {
  match subject {
    :fitting(exit, fitting) => @room.things[exit].has(fitting)
    :puddle => @room.puddle is not none
    :thing(_) | :thief | :room => true
  }
}

// "There is no lock that needs a key" would cut the lock, and then describe something else. But in
// "a door with no bolt, which is locked", "which" is the door.
fn describes_what_is_denied(clause: [Statement], previous: Ending) -> Bool {
  some(:relative | :holder) = clause[0].subject.pronoun() else return false
  match previous {
    :lack(Noun { meaning: :fitting(fitting), .. }) => clause.any(each => {
      each.subject.pronoun() != :relative
        or (each.fact is :quality(quality, _) and describes(quality, fitting))
    })
    :lack(_) | :cut => true
    :plain | :anchor(_) | :held(_) => false
  }
}

fn has_description(noun: Noun) -> Bool { noun.qualifiers.any(each => is_description(each)) }

fn is_counted(noun: Noun) -> Bool { noun.article is :another | :several(_) }

fn is_description(qualifier: Str) -> Bool { words.quality_before_noun(qualifier) is not none }
