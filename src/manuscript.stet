// Works out what a sentence's nouns refer to, and revises the room as it says.
import ./furnish
import ./grammar { Clause, Fact, Noun, Statement, no_referent }
import ./plurals { Plurals }
import ./room {
  Feature, Id, Kind, Place, Relation, Renaming, Room, Thing, has_distinct_names, main_word,
}
import ./words { Objection, Quality }

pub type Subject = thing(Id) | fitting(Id, Feature) | puddle | thief | room

pub type Manuscript {
  pub readonly room: Room = Room {},
  pub readonly renamings: List<Renaming> = [],  // all that there have been, in order
  topic: List<Subject> = [],                    // what "it" means
  latest: List<Subject> = [],                   // what "which" means
  plurals: Plurals = Plurals {},
  placed: Set<Text> = Set(),  // the things that were given a place, if only "on the floor"
}
  // No two things ever share a name.
  claim has_distinct_names(@room)

Manuscript is Equal

// The nouns of one clause that have been looked up, so that "another key" only adds one.
pub type Known = List<(Noun, List<Subject>)>

pub fn Manuscript.new() -> Manuscript { Manuscript {} }

pub fn Manuscript.write(edit self, sentence: Str) {
  // A sentence that's refused changes nothing.
  claim if fails { identical(self, old self) }

  // "Call" gives the name to the thing that's picked out, and nothing is added, cut or moved.
  claim if succeeds and grammar.parse(sentence, old @room) is :call(noun, name) {
    differs_only_by_name(old @room, @room, (old self).thing_to_rename(noun), name.as_written())
  }

  var revised = copy self
  match grammar.parse(sentence, @room) {
    :clauses(clauses) => revised.apply_clauses(clauses)
    :call(noun, name) => revised.rename(noun, name)
  }

  furnish.check(revised.room)
  self = revised
}

fn Manuscript.apply_clauses(edit self, clauses: [Clause]) {
  var previous = List<Statement>()
  for clause in clauses {
    match clause {
      :quiet(is_quiet) => @room.is_quiet = is_quiet
      :statements(statements) => {
        if describes_what_is_denied(statements, previous) {
          fail no_referent(statements[0].subject.head)
        }

        // In "a door with a bolt and a window with a latch", the latch isn't the door's.
        if statements[0].subject.head == "with"
            and previous is [.., Statement { subject, fact: :held }, _]
            and subject.is_exit() {
          @topic = copy @latest
        }

        @apply_clause(statements)
        previous = statements
      }
    }
  }
}

// "There is no lock that needs a key" would cut the lock, and then describe something else. But in
// "a door with no bolt, which is locked", the last statement is of the door, and so is "which".
fn describes_what_is_denied(clause: [Statement], previous: [Statement]) -> Bool {
  some("which" | "with") = clause.first()?.subject.head else return false
  match previous {
    [.., Statement { fact: :absent | :denied, .. }] => true
    [.., Statement { subject: Noun { meaning: :fitting(fitting), .. }, fact: :denied }, _] =>
      clause.any(each => {
        each.subject.head != "which"
          or (each.fact is :quality(quality, _) and describes(quality, fitting))
      })
    [.., Statement { subject: Noun { owner: [_], .. }, fact: :denied }, _] => true
    else => false
  }
}

fn Manuscript.apply_clause(edit self, statements: [Statement]) {
  var known: Known = [], topic = copy @topic
  for statement in statements {
    if statement.fact is :denied and not @denial_cuts(statement.subject) {
      subjects = @deny_descriptions(statement.subject, edit known)
      if subjects is [:thing(_), ..] {
        topic = subjects
        @plurals = Plurals.of(@room, statement.subject, subjects)
      }

      continue
    }

    if statement.fact is :absent | :denied {
      noun = statement.subject

      // "There is no keyhole in the door" has to be remembered, even if the door is new.
      if statement.fact is :denied and @is_keyhole_of_a_new_exit(noun) {
        _ = @resolve(noun.owner[0], edit known)
      }

      count = @room.things.size
      @remove(if statement.fact is :denied { @cut_by_denial(noun) } else { noun })

      // Removing a thing renumbers the others.
      known.retain(((each, _)) => each.meaning is :thing(_) and @room.things.size == count)
      topic = copy @topic
      continue
    }

    topic = @resolve(statement.subject, edit known)
    fact = @with_lock_found(statement)
    for subject in topic {
      was = @place_of(subject)
      had_a_place = was != :floor or (subject is :thing(id) and @placed.has(@room.things[id].name))
      @apply(subject, fact, edit known)
      is_indefinite = statement.subject.article is :a | :several(_)
      if is_indefinite and had_a_place and was != @place_of(subject) {
        fail may_be_another(statement.subject)
      }
    }
  }

  @note_referents(statements, known, topic)
}

// What each pronoun means after a clause. The topic is what its last statement was about.
fn Manuscript.note_referents(edit self, statements: [Statement], known: Known, topic: [Subject]) {
  @plurals.follow(@room, statements, known)
  if statements[0].subject.is_they() and topic is [.., last] {
    // "It" is still the last of the list.
    if not @topic.has(last) { @topic = [last] }
  } else {
    @topic = topic
  }

  // In "the door and the window have a bolt, which is brass", both bolts are.
  has_several_holders = statements.any(each => each.fact is :held)
    and statements.any(each => each.fact is :exists and each.subject != statements[0].subject)
  if @latest is [.., :fitting(_, fitting)] and has_several_holders {
    @latest = known.flat_map(
      ((_, subjects)) => subjects.filter(each => each is :fitting(_, other) and other == fitting)
    )
  }
}

// In "the door has a key, which is in the lock", or "its key is in the lock", that's the door's.
fn Manuscript.with_lock_found(self, statement: Statement) -> Fact {
  key = statement.subject
  if statement.fact is :placed_at(relation, lock)
      and lock.meaning is :fitting(_)
      and lock.owner.is_empty()
      and (key.head == "which" or key.says_its())
      and @topic is [subject]
      and @hinged(subject) is not none {
    return :placed_at(relation, Noun { ..lock, owner: [grammar.pronoun("it", :one)] })
  }

  copy statement.fact
}

fn Manuscript.is_keyhole_of_a_new_exit(self, noun: Noun) -> Bool {
  noun.meaning == :fitting(:keyhole)
    and noun.owner is [owner]
    and owner.meaning is :thing(:door | :window)
    and @mentioned(owner).is_empty()
}

fn Manuscript.place_of(self, subject: Subject) -> Place? {
  match subject {
    :thing(id) => @room.things[id].found.place
    :puddle => @room.puddle
    else => none
  }
}

// After "the key is on the table", it would be a guess to have "the thief has a key" move it.
fn may_be_another(noun: Noun) -> Objection {
  Objection {
    message: "You have one elsewhere. Say \"the {noun.head}\" to move it, or \"another {noun.head}\".",
  }
}

fn Manuscript.apply(edit self, subject: Subject, fact: Fact, edit known: Known) {
  match fact {
    :exists | :held | :absent | :denied => {}
    :quality(quality, holds) => {
      if not suits(subject, quality) {
        fail Objection { message: "That isn't something that I can take on board about it." }
      }

      furnish.set_quality(edit @room.things[id_of(subject)], quality, holds)
    }
    :indoors => if @place_of(subject) is some(:outside | :thief) { @move(subject, :floor) }
    :placed(place) => @move(subject, place)
    :placed_at(relation, noun) => {
      // "The door has a key in the window's lock" has two owners.
      if noun.meaning is :fitting(_) { @check_names_no_owner(noun) }
      anchor = @resolve_one(noun, edit known)
      if noun.owner.is_empty() and subject is :thing(key) and anchor is :fitting(exit, _) {
        if @is_named_for_another(key, exit) { fail name_the_exit(noun) }
      }

      @move(subject, @place_at(relation, anchor))
    }
    :belongs_to(noun) => match @resolve_one(noun, edit known) {
      :thief => @move(subject, :thief)
      :thing(id) if @room.things[id].is_landmark() => @move(subject, :at(:inside, id))
      else => {}
    }
    :fits(noun, does_fit) => for exit in @resolve(noun, edit known) {
      furnish.set_fit(edit @room, id_of(subject), id_of(exit), does_fit)
    }
  }
}

// A narrow gap mustn't make a narrow door, nor a wooden door a wooden bolt.
fn suits(subject: Subject, quality: Quality) -> Bool {
  :fitting(_, fitting) = subject else return quality != :feature(:brass)
  describes(quality, fitting)
}

fn describes(quality: Quality, fitting: Feature) -> Bool {
  match quality {
    :open => false
    :fastened(fastening) => fastening.fitting == fitting
    :feature(feature) => furnish.fitting_for(feature) == fitting
  }
}

// What's said of a fitting is said of its exit.
fn id_of(subject: Subject) -> Id {
  match subject {
    :thing(id) | :fitting(id, _) => id
    :puddle | :thief | :room => fail Objection {
      message: "I can't make that apply to the {subject}.",
    }
  }
}

fn Manuscript.move(edit self, subject: Subject, place: Place) {
  if subject == :puddle {
    furnish.move_puddle(edit @room, place)
  } else {
    id = id_of(subject)
    furnish.move(edit @room, id, place)
    @placed.add(@room.things[id].name)
  }
}

fn Manuscript.place_at(self, relation: Relation, anchor: Subject) -> Place {
  if anchor == :room and relation == :inside { return :floor }
  if relation == :inside and anchor is :fitting(_, fitting) and fitting is not (:lock | :keyhole) {
    fail Objection {
      message: "I can't have things in the {if fitting == :barred { "bars" } else { fitting.name }}.",
    }
  }

  furnish.place_at(@room, relation, id_of(anchor))
}

fn Manuscript.remove(edit self, noun: Noun) {
  var removed = List<Id>()
  for subject in @cut_with(noun) {
    if subject is :fitting(exit, fitting) {
      furnish.remove_fitting(edit @room, exit, fitting)
    } else if subject == :puddle {
      @room.puddle = none
    } else {
      removed.push(id_of(subject))
    }
  }

  for id in reverse removed.sorted() {
    _ = @placed.swap_remove(@room.things[id].name)
    furnish.remove(edit @room, id)
  }

  if not removed.is_empty() {
    @topic.clear()
    @latest.clear()
    @plurals = Plurals {}
  }
}

fn Manuscript.rename(edit self, noun: Noun, new_name: Noun) {
  id = @thing_to_rename(noun)
  was = copy @room.things[id].name
  name = new_name.as_written()
  is_plural = new_name.article == :every
  if is_plural or main_word(name) != main_word(was) {
    fail Objection { message: "Keep \"{main_word(was)}\" as the main word, please." }
  }

  @topic = [:thing(id)]
  @latest = [:thing(id)]
  @plurals = Plurals.of(@room, new_name, @topic)
  if name == was { return }

  furnish.rename(edit @room, id, name)
  if @placed.swap_remove(was) { @placed.add(name) }
  @renamings.push(Renaming { from: was, to: name })
  @check_answers_to_its_name(id)
}

spec fn differs_only_by_name(before: Room, after: Room, renamed: Id, name: Str) -> Bool {
  after.puddle == before.puddle
    and after.is_quiet == before.is_quiet
    and after.things.size == before.things.size
    and every id, thing in before.things {
      after.things[id] == if id == renamed { Thing { ..thing, name } } else { thing }
    }
}

fn Manuscript.thing_to_rename(self, noun: Noun) -> Id {
  if noun.meaning is :fitting(_) { fail keeps_its_name() }
  var ids = List<Id>()
  for subject in @mentioned(noun) {
    :thing(id) = subject else fail keeps_its_name()
    ids.push(id)
  }

  @check_single(noun, ids)
  ids.first() else fail Objection { message: "You haven't mentioned one." }
}

fn keeps_its_name() -> Objection {
  Objection {
    message: "Fittings, the puddle, the thief and the room keep the names that they have.",
  }
}

// She types the name back. It has to be read as just that name, so that no other thing can ever
// answer to it, and not as a place, as "in the garden" and "on the floor" are.
fn Manuscript.check_answers_to_its_name(self, id: Id) {
  thing = @room.things[id]
  for relation in ["in", "on"] {
    parsed = grammar.parse("it is {relation} the {thing.name}", @room) catch _ {
      fail grammar.unusable_name()
    }

    :clauses([:statements([Statement { fact: :placed_at(_, noun), .. }, _])]) =
      parsed else fail grammar.unusable_name()
    if noun.meaning != :thing(thing.kind) or name_of(noun, thing.kind) != thing.name {
      fail grammar.unusable_name()
    }

    // To speak of "the small window" is to say that it's narrow.
    var trial = copy self, known: Known = []
    _ = trial.resolve(noun, edit known)
    if trial.room != @room {
      fail Objection { message: "That would describe it too. Describe it first, and then name it." }
    }
  }
}

// She assumes that a lock takes a key from outside, so a keyhole can be cut that was never
// mentioned. "The keyhole" is then that of "the lock".
fn Manuscript.cut_with(self, noun: Noun) -> List<Subject> {
  subjects = @mentioned(noun)
  if noun.meaning != :fitting(:keyhole) or not noun.owner.is_empty() { return subjects }
  if noun.article != :every and not subjects.is_empty() { return subjects }
  exits = if noun.article == :every {
    @room.ids_where(thing => thing.has_hinges())
  } else {
    @owners(noun, :lock)
  }

  exits.map(exit => Subject.fitting(exit, :keyhole))
}

// Whether "there is no ..." cuts something, and doesn't just deny how it's described.
fn Manuscript.denial_cuts(self, noun: Noun) -> Bool {
  if noun.meaning is :fitting(_) {
    return noun.qualifiers.is_empty() and noun.suffix.is_empty() and not is_counted(noun)
  }

  as_written = noun.as_written()
  not has_description(noun) or @room.things.any(thing => thing.name == as_written)
}

// The noun that finds all that a denial cuts.
fn Manuscript.cut_by_denial(self, denied: Noun) -> Noun {
  if is_counted(denied) {
    fail Objection { message: "Tell me which {denied.head} to remove." }
  }

  // With "a", only the thing of just that name is found, even for a plural.
  noun = Noun {
    ..denied,
    article: if has_description(denied) { :a } else { :every },
    owner: denied.owner.filter(owner => owner.meaning != :room),
  }

  if noun.meaning is not :fitting(_) and not noun.owner.is_empty() {
    if @mentioned(noun).any(subject => @is_there(subject)) { fail grammar.where_then(noun) }
  }

  noun
}

fn has_description(noun: Noun) -> Bool { noun.qualifiers.any(each => is_description(each)) }

fn is_counted(noun: Noun) -> Bool { noun.article is :another | :several(_) }

fn is_description(qualifier: Str) -> Bool { words.quality_before_noun(qualifier) is not none }

// "There is no open window" means that every window is not open. Returns those windows.
fn Manuscript.deny_descriptions(edit self, noun: Noun, edit known: Known) -> List<Subject> {
  descriptions = noun.qualifiers.filter(each => is_description(each))
  every_one = Noun {
    ..noun,
    article: :every,
    qualifiers: noun.qualifiers.filter(each => not is_description(each)),
    owner: noun.owner.filter(owner => owner.meaning != :room),
  }

  if noun.meaning is :fitting(_)
      and (is_counted(noun) or not every_one.qualifiers.is_empty() or not noun.suffix.is_empty()) {
    fail Objection { message: "I can't tell one {noun.head} from another." }
  }

  subjects = @mentioned(every_one).filter(subject => @is_there(subject))
  for subject in subjects {
    for (quality, holds) in @denied_of(subject, descriptions) {
      @apply(subject, :quality(quality, not holds), edit known)
    }
  }

  subjects
}

fn Manuscript.is_there(self, subject: Subject) -> Bool {
  match subject {
    :fitting(exit, fitting) => @room.things[exit].has(fitting)
    :puddle => @room.puddle is not none
    :thing(_) | :thief | :room => true
  }
}

// "No open small window" shuts the small window. It neither widens it nor shuts a large one.
fn Manuscript.denied_of(self, subject: Subject, descriptions: [Text]) -> List<(Quality, Bool)> {
  all = descriptions.filter_map(each => words.quality_before_noun(each))
  if all.size == 1 { return all }

  thing = @room.things[id_of(subject)]
  beyond_its_name = descriptions
    .filter(each => not " {thing.name} ".contains(" {each} "))
    .filter_map(each => words.quality_before_noun(each))
  if beyond_its_name.is_empty() { return all }
  does_fit = beyond_its_name.all(((quality, holds)) => furnish.has_quality(thing, quality) == holds)
  if does_fit { beyond_its_name } else { [] }
}

// What a noun refers to among the things that are there already.
fn Manuscript.mentioned(self, noun: Noun) -> List<Subject> {
  match noun.meaning {
    :thief => [:thief]
    :puddle => [:puddle]
    :room => [:room]
    :pronoun => {
      subjects = match (noun.head == "which", noun.is_they()) {
        (true, true) => @plurals.which
        (true, false) => @latest
        (false, true) => @plurals.they
        (false, false) => @topic
      }

      if subjects.is_empty() { fail no_referent(noun.head) }
      copy subjects
    }
    :fitting(fitting) => {
      exits = if noun.owner is [owner] {
        @mentioned(owner).map(each => id_of(each))
      } else {
        @owners(noun, fitting)
      }

      exits.map(exit => Subject.fitting(exit, fitting))
    }
    :thing(kind) => @named(noun, kind).map(id => Subject.thing(id))
  }
}

// "The key" is the thing of just that name, or else the only one whose name has those words.
fn Manuscript.named(self, noun: Noun, kind: Kind) -> List<Id> {
  name = name_of(noun, kind)
  var exact = @room.ids_where(thing => thing.name == name)

  // After "a key and another key", the first is just "the key".
  if exact.is_empty() and name.strip_prefix("first ") is some(plain) {
    exact = @room.ids_where(thing => thing.name == plain)
  }

  if noun.article == :a or (noun.article == :the and not exact.is_empty()) { return exact }

  wanted = name.words().list()
  similar = @room.ids_where(thing => {
    thing.noun() == noun.head and wanted.all(word => thing.name.words().has(word))
  })

  if noun.article != :every { @check_single(noun, similar) }
  similar
}

// The exits that a fitting with no stated owner is on: the one that was just spoken of, or else
// those that have one.
fn Manuscript.owners(self, noun: Noun, fitting: Feature) -> List<Id> {
  @check_names_no_owner(noun)
  if noun.says_its() {
    if @topic is [subject] and @hinged(subject) is some(id) { return [id] }
    @check_single(noun, @room.ids_where(thing => thing.has_hinges()))
  }

  exits = @room.ids_where(thing => thing.has(fitting))
  if noun.article == :every { return exits }
  if @topic is [:thing(id) | :fitting(id, _)] and exits.has(id) { return [id] }
  @check_single(noun, exits)
  exits
}

// "The window's latch" and "the front lock" mustn't go to whichever exit was last spoken of.
fn Manuscript.check_names_no_owner(self, noun: Noun) {
  for qualifier in noun.qualifiers.filter(each => not is_description(each)) {
    for word in qualifier.trim_suffix("'s").split('-') {
      is_in_a_name = @room.things.any(thing => thing.is_exit() and thing.name.words().has(word))
      if is_in_a_name or words.meaning_of(word) is some(:thing(_)) { fail name_the_exit(noun) }
    }
  }
}

// Nor must "the back door's key".
fn Manuscript.is_named_for_another(self, key: Id, exit: Id) -> Bool {
  name = " {@room.things[key].name.replace("'s ", " ")} "
  guess = @room.things[exit]
  name.words()
      .any(word => words.meaning_of(word) is some(:thing(:door | :window)) and word != guess.noun())
    or @room.things.any(
      other => other.has_hinges()
        and name.contains(" {other.name} ")
        and not guess.name.contains(other.name)
    )
}

fn name_the_exit(fitting: Noun) -> Objection {
  Objection { message: "Put it as \"the {fitting.head} of the door\", please." }
}

fn Manuscript.check_single(self, noun: Noun, ids: [Id]) {
  [first, second, ..] = ids else return
  choice = "the {@room.things[first].name} or the {@room.things[second].name}"
  head = if noun.meaning == :pronoun { "one" } else { noun.head[..] }
  fail Objection { message: "Which {head}: is that {choice}?" }
}

fn Manuscript.resolve_one(edit self, noun: Noun, edit known: Known) -> Subject {
  [subject] = @resolve(noun, edit known)
    else fail Objection { message: "One {noun.head} at a time, please." }
  subject
}

// What a noun refers to. Mentioning a thing is enough to put it in the room.
fn Manuscript.resolve(edit self, noun: Noun, edit known: Known) -> List<Subject> {
  if known.first_where(((each, _)) => each == noun) is some((_, subjects)) { return subjects }

  subjects = match noun.meaning {
    :thing(kind) => @resolve_things(noun, kind).map(id => Subject.thing(id))
    :fitting(fitting) => @resolve_fittings(noun, fitting, edit known)
    :puddle => {
      if noun.article is not (:the | :a) { fail Objection { message: furnish.one_block } }
      @room.puddle = @room.puddle else :floor
      [Subject.puddle]
    }
    :thief | :room | :pronoun => @mentioned(noun)
  }

  // "A locked door and an open door" would both be called "the door".
  if noun.article == :a and subjects is [:thing(_)] {
    if known.any(((each, found)) => each.article == :a and found == subjects) {
      fail old_or_new(noun)
    }
  }

  for qualifier in noun.qualifiers {
    (quality, holds) = words.quality_before_noun(qualifier) else continue
    for subject in subjects {
      if subject == :puddle { continue }
      thing = @room.things[id_of(subject)]
      can_be_said = suits(subject, quality) and furnish.applies_to(thing, quality)

      // No name would keep the "blocked" of a blocked keyhole, so that has to be refused.
      if can_be_said or (thing.is_exit() and stops_up(quality, holds)) {
        @apply(subject, :quality(quality, holds), edit known)
      }
    }
  }

  @latest = subjects
  known.push((noun, subjects))
  subjects
}

fn stops_up(quality: Quality, holds: Bool) -> Bool {
  (quality, holds) is (:open, false) | (:fastened(_) | :feature(:sealed), true)
}

fn Manuscript.resolve_things(edit self, noun: Noun, kind: Kind) -> List<Id> {
  name = name_of(noun, kind)
  if noun.article == :another { return [@add_another(name, kind)] }
  if noun.article is :several(count) and count > 1 {
    numbered = words.ordinals.map(ordinal => "{ordinal} {name}")
    alike = @named(Noun { ..noun, article: :every }, kind)
    if not alike.all(id => numbered.has(@room.things[id].name)) { fail old_or_new(noun) }
    return numbered[..count].map(each => @find_or_add(each, kind))
  }

  found = @named(noun, kind)
  if not found.is_empty() { return found }
  if noun.article == :every {
    fail Objection { message: "How many? Say \"a {name}\", or give me a number." }
  }

  if @may_rename(noun, kind) { fail old_or_new(noun) }
  [@find_or_add(name, kind)]
}

// Whether a name that's new may be the writer's name for one of several that are there.
fn Manuscript.may_rename(self, noun: Noun, kind: Kind) -> Bool {
  if noun.qualifiers is ["other" | "first" | "second", ..] {
    every_one = Noun { ..noun, article: :every, qualifiers: noun.qualifiers[1..] }
    return @named(every_one, kind).size >= 2
  }

  if noun.qualifiers.any(word => words.ordinals.has(word)) { return false }

  // After "there are two doors", that goes for "the front door" and for "a door".
  were_counted = words.ordinals[..2].all(
    ordinal => @room.things.any(thing => thing.name == "{ordinal} {noun.head}")
  )
  were_counted and (noun.article == :the or name_of(noun, kind) == noun.head)
}

fn old_or_new(noun: Noun) -> Objection {
  Objection {
    message: "Is that a new {noun.head}? If so, say \"another\", or \"a\" and a name of its own. If not, use the name that \"look\" shows.",
  }
}

fn Manuscript.add_another(edit self, name: Str, kind: Kind) -> Id {
  ordinal = words.ordinals[1..].first_where(
    each => not @room.things.any(thing => thing.name == "{each} {name}")
  ) else fail Objection { message: "I've lost count. Give this one a name of its own." }
  @find_or_add("{ordinal} {name}", kind)
}

fn Manuscript.find_or_add(edit self, name: Str, kind: Kind) -> Id {
  if @room.things.find_where(thing => thing.name == name) is some(id) { return id }
  var thing = Thing.new(name, kind)
  if words.innate_feature(thing.noun()) is some(feature) { thing.features.push(feature) }
  @room.things.push(thing)
  @room.things.size - 1
}

fn Manuscript.resolve_fittings(
  edit self,
  noun: Noun,
  fitting: Feature,
  edit known: Known,
) -> List<Subject> {
  if not noun.suffix.is_empty() {
    fail Objection { message: "I don't know what to make of \"{noun.head}{noun.suffix}\"." }
  }

  var exits = if noun.owner is [owner] {
    @resolve(owner, edit known).map(each => id_of(each))
  } else if noun.article == :a {
    @check_names_no_owner(noun)
    List<Id>()
  } else {
    @owners(noun, fitting)
  }

  if exits.is_empty() { exits.push(@likely_owner(noun)) }
  if noun.owner.is_empty() and exits is [guess] { exits = [@owner_in_clause(guess, known)] }
  is_another = noun.article == :another or noun.qualifiers.any(each => each is "other" | "second")
  for exit in exits {
    makes_two = noun.article is :several(_) or (is_another and @room.things[exit].has(fitting))
    if makes_two and fitting is :lock | :bolt | :latch {
      fail Objection { message: "One {noun.head} to a door or a window, please." }
    }

    furnish.set_quality(edit @room.things[exit], :feature(fitting), true)
  }

  exits.map(exit => Subject.fitting(exit, fitting))
}

// A new fitting goes on the exit that was just spoken of, or else on the only door.
fn Manuscript.likely_owner(self, noun: Noun) -> Id {
  if @topic is [subject] and @hinged(subject) is some(id) { return id }
  [door] = @room.ids_where(thing => thing.kind == :door)
    else fail Objection { message: "Tell me which door or window has the {noun.head}." }
  door
}

// An exit that the clause has named is likelier than one that it hasn't. But in "a window and a key
// in the lock", the lock may well be a door's.
fn Manuscript.owner_in_clause(self, guess: Id, known: Known) -> Id {
  named = known.flat_map(((_, subjects)) => subjects.filter_map(each => @hinged(each)))
  if named.has(guess) { return guess }
  if named.last_where(id => @room.things[id].kind == :door) is some(door) { return door }
  if @room.things[guess].kind == :door { guess } else { named.last() else guess }
}

// The door or window that a subject is, or is a fitting of.
fn Manuscript.hinged(self, subject: Subject) -> Id? {
  if subject is :thing(id) | :fitting(id, _) and @room.things[id].has_hinges() { id } else { none }
}

// A name leaves out what a later sentence is likely to change, such as "locked".
fn name_of(noun: Noun, kind: Kind) -> Text {
  lasting = noun.qualifiers.filter(word => {
    kind.role != :exit
      or words.quality_of(word) is not some((:open | :fastened(_) | :feature(:barred | :sealed), _))
  })

  (lasting + [noun.head]).join(" ") + noun.suffix
}
