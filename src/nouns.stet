// Looks up what a noun refers to. `mentioned` only finds what's there, and `resolve` adds what
// isn't.
part of manuscript

// What a noun refers to among the things that are there already.
fn Manuscript.mentioned(self, noun: Noun) -> List<Subject> {
  match noun.meaning {
    :thief => [:thief]
    :puddle => [:puddle]
    :room => [:room]
    :pronoun(_, _) => @referents.meant_by(noun)
    :fitting(fitting) => {
      exits = if noun.owner is [owner] {
        @mentioned(owner).map(each => id_of(each))
      } else {
        @owners(noun, fitting)
      }

      exits.map(exit => Subject.fitting(exit, fitting))
    }
    :thing(kind) => @named(noun, kind).map(id => Subject.thing(id))
  }
}

// "The key" is the thing of just that name, or else the only one whose name has those words.
fn Manuscript.named(self, noun: Noun, kind: Kind) -> List<Id> {
  name = name_of(noun, kind)
  var exact = @room.ids_where(thing => thing.name == name)

  // After "a key and another key", the first is just "the key".
  if exact.is_empty() and name.strip_prefix("first ") is some(plain) {
    exact = @room.ids_where(thing => thing.name == plain)
  }

  if noun.article == :a or (noun.article == :the and not exact.is_empty()) { return exact }

  wanted = name.words().list()
  similar = @room.ids_where(thing => {
    thing.noun() == noun.head and wanted.all(word => thing.name.words().has(word))
  })

  if noun.article != :every { @check_single(noun, similar) }
  similar
}

fn Manuscript.check_single(self, noun: Noun, ids: [Id]) {
  [first, second, ..] = ids else return
  choice = "the {@room.things[first].name} or the {@room.things[second].name}"
  head = if noun.meaning is :pronoun(_, _) { "one" } else { noun.head[..] }
  fail Objection { message: "Which {head}: is that {choice}?" }
}

fn Manuscript.resolve_one(edit self, noun: Noun, edit known: Known) -> Subject {
  [subject] = @resolve(noun, edit known)
    else fail Objection { message: "One {noun.head} at a time, please." }
  subject
}

// What a noun refers to. Mentioning a thing is enough to put it in the room.
fn Manuscript.resolve(edit self, noun: Noun, edit known: Known) -> List<Subject> {
  if known.first_where(((each, _)) => each == noun) is some((_, subjects)) { return subjects }

  subjects = match noun.meaning {
    :thing(kind) => @resolve_things(noun, kind).map(id => Subject.thing(id))
    :fitting(fitting) => @resolve_fittings(noun, fitting, edit known)
    :puddle => {
      if noun.article is not (:the | :a) { fail Objection { message: furnish.one_block } }
      @room.puddle = @room.puddle else :floor
      [Subject.puddle]
    }
    :thief | :room | :pronoun(_, _) => @mentioned(noun)
  }

  // "A locked door and an open door" would both be called "the door".
  if noun.article == :a and subjects is [:thing(_)] {
    if known.any(((each, found)) => each.article == :a and found == subjects) {
      fail old_or_new(noun)
    }
  }

  for qualifier in noun.qualifiers {
    (quality, holds) = words.quality_before_noun(qualifier) else continue
    for subject in subjects {
      if subject == :puddle { continue }
      thing = @room.things[id_of(subject)]
      can_be_said = suits(subject, quality) and furnish.applies_to(thing, quality)

      // No name would keep the "blocked" of a blocked keyhole, so that has to be refused.
      if can_be_said or (thing.is_exit() and stops_up(quality, holds)) {
        @apply(subject, :quality(quality, holds), edit known)
      }
    }
  }

  @referents.note_noun(subjects)
  known.push((noun, subjects))
  subjects
}

fn stops_up(quality: Quality, holds: Bool) -> Bool {
  (quality, holds) is (:open, false) | (:fastened(_) | :feature(:sealed), true)
}

fn Manuscript.resolve_things(edit self, noun: Noun, kind: Kind) -> List<Id> {
  name = name_of(noun, kind)
  if noun.article == :another { return [@add_another(name, kind)] }
  if noun.article is :several(count) and count > 1 {
    numbered = words.ordinals.map(ordinal => "{ordinal} {name}")
    alike = @named(noun.every_one(), kind)
    if not alike.all(id => numbered.has(@room.things[id].name)) { fail old_or_new(noun) }
    return numbered[..count].map(each => @find_or_add(each, kind))
  }

  found = @named(noun, kind)
  if not found.is_empty() { return found }
  if noun.article == :every {
    fail Objection { message: "How many? Say \"a {name}\", or give me a number." }
  }

  if @may_rename(noun, kind) { fail old_or_new(noun) }
  [@find_or_add(name, kind)]
}

// Whether a name that's new may be the writer's name for one of several that are there.
fn Manuscript.may_rename(self, noun: Noun, kind: Kind) -> Bool {
  if noun.qualifiers is ["other" | "first" | "second", ..] {
    every_one = Noun { ..noun.every_one(), qualifiers: noun.qualifiers[1..] }
    return @named(every_one, kind).size >= 2
  }

  if noun.qualifiers.any(word => words.ordinals.has(word)) { return false }

  // After "there are two doors", that goes for "the front door" and for "a door".
  were_counted = words.ordinals[..2].all(
    ordinal => @room.things.any(thing => thing.name == "{ordinal} {noun.head}")
  )
  were_counted and (noun.article == :the or name_of(noun, kind) == noun.head)
}

fn old_or_new(noun: Noun) -> Objection {
  Objection {
    message: "Is that a new {noun.head}? If so, say \"another\", or \"a\" and a name of its own. If not, use the name that \"look\" shows.",
  }
}

fn Manuscript.add_another(edit self, name: Str, kind: Kind) -> Id {
  ordinal = words.ordinals[1..].first_where(
    each => not @room.things.any(thing => thing.name == "{each} {name}")
  ) else fail Objection { message: "I've lost count. Give this one a name of its own." }
  @find_or_add("{ordinal} {name}", kind)
}

fn Manuscript.find_or_add(edit self, name: Str, kind: Kind) -> Id {
  if @room.things.find_where(thing => thing.name == name) is some(id) { return id }
  var thing = Thing.new(name, kind)
  if words.innate_feature(thing.noun()) is some(feature) { thing.features.push(feature) }
  @room.things.push(thing)
  @room.things.size - 1
}

// A name leaves out what a later sentence is likely to change, such as "locked".
fn name_of(noun: Noun, kind: Kind) -> Text {
  lasting = noun.qualifiers.filter(word => {
    kind.role != :exit
      or words.quality_of(word) is not some((:open | :fastened(_) | :feature(:barred | :sealed), _))
  })

  (lasting + [noun.head]).join(" ") + noun.suffix
}
