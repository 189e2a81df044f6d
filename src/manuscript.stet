// Revises the room as each sentence says.
part denials, fittings, nouns, renaming

import ./furnish
import ./grammar { Clause, Ending, Fact, Noun, Statement, no_referent }
import ./referents { Referents }
import ./room {
  Feature, Id, Kind, Place, Relation, Renaming, Room, Thing, has_distinct_names, main_word,
}
import ./words { Objection, Quality }

pub type Subject = thing(Id) | fitting(Id, Feature) | puddle | thief | room

pub type Manuscript {
  pub readonly room: Room = Room {},
  pub readonly renamings: List<Renaming> = [],  // all that there have been, in order
  referents: Referents = Referents.new(),
  placed: Set<Text> = Set(),  // the things that were given a place, if only "on the floor"
}
  // No two things ever share a name.
  claim has_distinct_names(@room)

Manuscript is Equal

// The nouns of one clause that have been looked up, so that "another key" only adds one.
pub type Known = List<(Noun, List<Subject>)>

pub fn Manuscript.new() -> Manuscript { Manuscript {} }

pub fn Manuscript.write(edit self, sentence: Str) {
  // A sentence that's refused changes nothing.
  claim if fails { identical(self, old self) }

  // "Call" gives the name to the thing that's picked out, and nothing is added, cut or moved.
  claim if succeeds and grammar.parse(sentence, old @room) is :call(noun, name) {
    differs_only_by_name(old @room, @room, (old self).thing_to_rename(noun), name.as_written())
  }

  var revised = copy self
  match grammar.parse(sentence, @room) {
    :clauses(clauses) => revised.apply_clauses(clauses)
    :call(noun, name) => revised.rename(noun, name)
  }

  furnish.check(revised.room)
  self = revised
}

fn Manuscript.apply_clauses(edit self, clauses: [Clause]) {
  var previous = Ending.plain
  for clause in clauses {
    match clause {
      :quiet(is_quiet) => @room.is_quiet = is_quiet
      :statements(statements, ending) => {
        @apply_clause(statements, ending, previous)
        previous = ending
      }
    }
  }
}

fn Manuscript.apply_clause(edit self, statements: [Statement], ending: Ending, previous: Ending) {
  subject = statements[0].subject
  if describes_what_is_denied(statements, previous) { fail no_referent(subject.head) }

  @referents.begin_clause(subject, previous)
  var known: Known = []
  for statement in statements {
    match statement.fact {
      :absent => @remove(statement.subject, edit known)
      :denied => @deny(statement.subject, edit known)
      else => @affirm(statement, edit known)
    }
  }

  @referents.end_clause(@room, statements, ending, known)
}

fn Manuscript.affirm(edit self, statement: Statement, edit known: Known) {
  subjects = @resolve(statement.subject, edit known)
  @referents.note_subject(subjects)
  fact = @with_lock_found(statement)
  for subject in subjects {
    was = @place_of(subject)
    had_a_place = was != :floor or (subject is :thing(id) and @placed.has(@room.things[id].name))
    @apply(subject, fact, edit known)
    is_indefinite = statement.subject.article is :a | :several(_)
    if is_indefinite and had_a_place and was != @place_of(subject) {
      fail may_be_another(statement.subject)
    }
  }
}

fn Manuscript.place_of(self, subject: Subject) -> Place? {
  match subject {
    :thing(id) => @room.things[id].found.place
    :puddle => @room.puddle
    else => none
  }
}

// After "the key is on the table", it would be a guess to have "the thief has a key" move it.
fn may_be_another(noun: Noun) -> Objection {
  Objection {
    message: "You have one elsewhere. Say \"the {noun.head}\" to move it, or \"another {noun.head}\".",
  }
}

fn Manuscript.apply(edit self, subject: Subject, fact: Fact, edit known: Known) {
  match fact {
    :exists | :held | :absent | :denied => {}
    :quality(quality, holds) => {
      if not suits(subject, quality) {
        fail Objection { message: "That isn't something that I can take on board about it." }
      }

      furnish.set_quality(edit @room.things[id_of(subject)], quality, holds)
    }
    :indoors => if @place_of(subject) is some(:outside | :thief) { @move(subject, :floor) }
    :placed(place) => @move(subject, place)
    :placed_at(relation, noun) => {
      // "The door has a key in the window's lock" has two owners.
      if noun.meaning is :fitting(_) { @check_names_no_owner(noun) }
      anchor = @resolve_one(noun, edit known)
      if noun.owner.is_empty() and subject is :thing(key) and anchor is :fitting(exit, _) {
        if @is_named_for_another(key, exit) { fail name_the_exit(noun) }
      }

      @move(subject, @place_at(relation, anchor))
    }
    :belongs_to(noun) => match @resolve_one(noun, edit known) {
      :thief => @move(subject, :thief)
      :thing(id) if @room.things[id].is_landmark() => @move(subject, :at(:inside, id))
      else => {}
    }
    :fits(noun, does_fit) => for exit in @resolve(noun, edit known) {
      furnish.set_fit(edit @room, id_of(subject), id_of(exit), does_fit)
    }
  }
}

// A narrow gap mustn't make a narrow door, nor a wooden door a wooden bolt.
fn suits(subject: Subject, quality: Quality) -> Bool {
  :fitting(_, fitting) = subject else return quality != :feature(:brass)
  describes(quality, fitting)
}

fn describes(quality: Quality, fitting: Feature) -> Bool {
  match quality {
    :open => false
    :fastened(fastening) => fastening.fitting == fitting
    :feature(feature) => furnish.fitting_for(feature) == fitting
  }
}

// What's said of a fitting is said of its exit.
fn id_of(subject: Subject) -> Id {
  match subject {
    :thing(id) | :fitting(id, _) => id
    :puddle | :thief | :room => fail Objection {
      message: "I can't make that apply to the {subject}.",
    }
  }
}

fn Manuscript.move(edit self, subject: Subject, place: Place) {
  if subject == :puddle {
    furnish.move_puddle(edit @room, place)
  } else {
    id = id_of(subject)
    furnish.move(edit @room, id, place)
    @placed.add(@room.things[id].name)
  }
}

fn Manuscript.place_at(self, relation: Relation, anchor: Subject) -> Place {
  if anchor == :room and relation == :inside { return :floor }
  if relation == :inside and anchor is :fitting(_, fitting) and fitting is not (:lock | :keyhole) {
    fail Objection {
      message: "I can't have things in the {if fitting == :barred { "bars" } else { fitting.name }}.",
    }
  }

  furnish.place_at(@room, relation, id_of(anchor))
}
