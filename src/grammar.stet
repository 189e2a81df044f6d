// Turns a sentence into statements, without yet asking which things its nouns refer to.
part clauses, commas, only

import ./lists { Item, Sharing }
import ./room { Place, Relation, Room, verb_for }
import ./wording { Number, Word, begins_with, spelled }
import ./words { Meaning, Objection, Pronoun, Quality }

// A plural with no number, as in "the doors", has `every`.
pub type Article = the | a | another | several(Size) | every

// A phrase such as "the locked front door", or "the bolt on the window".
pub data Noun {
  article: Article,
  head: Text,                   // "door"
  qualifiers: List<Text> = [],  // "locked" and "front". A description such as "boarded up" is one.
  suffix: Text = "",            // " of drawers"
  meaning: Meaning,
  // at most one: the exit that a fitting is on, or what "has no" such thing
  owner: List<Noun> = [],
}

pub fn Noun.as_written(self) -> Text { (@qualifiers + [@head]).join(" ") + @suffix }

pub fn Noun.is_exit(self) -> Bool { @meaning is :thing(kind) and kind.role == :exit }

pub fn Noun.is_plural(self) -> Bool {
  @is_they()
    or @article == :every
    or (@article is :several(count) and count > 1)
    or verb_for(@head) == "are"
}

// The same noun, for every thing that it could mean.
pub fn Noun.every_one(self) -> Noun {
  :pronoun(kind, _) = @meaning else return Noun { ..self, article: :every }
  Noun { ..self, meaning: :pronoun(kind, true) }
}

pub fn Noun.pronoun(self) -> Pronoun? {
  if @meaning is :pronoun(kind, _) { kind } else { none }
}

// Whether it's a plural pronoun.
pub fn Noun.is_they(self) -> Bool { @meaning is :pronoun(_, true) }

// Whether all the words before its main one are descriptions that she knows.
pub fn Noun.is_plain(self) -> Bool {
  @qualifiers.all(each => words.quality_before_noun(each) is not none)
}

// The word is only kept so that she can quote it.
pub fn pronoun(word: Str, kind: Pronoun, number: Number) -> Noun {
  Noun { article: :the, head: word, meaning: :pronoun(kind, number == :several) }
}

pub fn Noun.says_its(self) -> Bool { @qualifiers is ["its", ..] }

// Naming a thing is what puts it in the room, so each subject gets an `exists` even if nothing else
// is said of it. That follows its other facts, so that "it" is then the subject, and not what it
// has.
pub type Fact =
  | exists
  | held    // It exists, as one of the things that the subject has.
  | absent  // "Remove the bolt"
  | denied  // "There is no iron bolt", which may only deny that it's iron
  | quality(Quality, Bool)
  | indoors  // "in the room", which is true of any place there
  | placed(Place)
  | placed_at(Relation, Noun)
  | belongs_to(Noun)
  | fits(Noun, Bool)

pub data Statement { subject: Noun, fact: Fact }

// What a clause ends with. A "which" or a "with" that comes next may be about that.
pub type Ending =
  | plain
  | anchor(Noun)  // "is by the door", or "fits the door"
  | held(Noun)    // "has a window"
  | lack(Noun)    // "has no bolt"
  | cut           // "There is no bolt", or "Remove the bolt"

pub type Clause = statements(List<Statement>, Ending) | quiet(Bool)

pub type Sentence =
  | clauses(List<Clause>)
  | call(Noun, Noun)  // "Call the new door the garden door"

type Parser {
  room: read Room,  // only to tell a thing's name from a place
  words: List<Word>,
  at: Size = 0,
  number: Number = :one,  // of the clause's verb, or of the subjects that it carries on with
  statements: List<Statement> = [],
  ending: Ending = :plain,
  is_denying: Bool = false,  // while it reads the noun after "no"
  has_several_subjects: Bool = false,
  ends_with_a_list: Bool = false,
}

pub fn parse(sentence: Str, room: Room) -> Sentence {
  typed = wording.split(sentence, room)
  all = standard_words(without_only(typed), room)
  is_silence = begins_with(all, "nobody heard") and sounds.has(spelled(all[2..]))
  if all.any(word => words.means_nothing(word.text)) and not is_silence { fail nothing_added() }

  if limits_what_fits(typed, room) {
    fail Objection { message: "Tell me instead which key doesn't fit." }
  }

  parsed = if is_a_call(all) { parse_call(all, room) } else { parse_clauses(all, room) }

  // The grammar has no use for these, so one that got this far has been taken for part of a name.
  if all.any(word => words.is_unknown_negation(word.text)) { fail nothing_added() }

  parsed
}

fn standard_words(take typed: List<Word>, room: Room) -> List<Word> {
  wording.without_idle_hidden(without_commas_in_names(wording.finished(typed, room), room))
}

fn parse_clauses(sentence: [Word], room: Room) -> Sentence {
  var clauses = List<Clause>(), previous = Parser { room, words: [] }
  for part in split_clauses(sentence, room) {
    var parser = Parser { room, words: part.words, number: part.number }
    if begins_with(part.words, "which") and part.number == :either and previous.ends_with_a_list {
      fail unclear_subject()
    }

    // "The door and the window were locked and had a bolt" is all about both.
    if (begins_with(part.words, "with") or part.is_subject_unspoken)
        and previous.has_several_subjects {
      parser.number = :several
    }

    clauses.push(parser.clause(part.is_subject_unspoken))
    if parser.at < parser.words.size { fail parser.lost() }
    previous = parser
  }

  :clauses(clauses)
}

const sounds: [Str] = ["a sound", "a noise", "a thing", "anything"]

fn nothing_added() -> Objection {
  Objection { message: "Just tell me what is there. I add nothing." }
}

pub fn no_referent(pronoun: Str) -> Objection {
  Objection { message: "I don't know what \"{pronoun}\" refers to." }
}

fn unclear_subject() -> Objection {
  Objection { message: "I can't tell which things share that verb. Make it two sentences, please." }
}

fn no_verb() -> Objection { Objection { message: "I can't find a verb that I know." } }

pub fn unusable_name() -> Objection {
  Objection { message: "I couldn't tell what you meant by that name. Try a plainer one." }
}

// "Call bell is on the table" is about a call bell.
fn is_a_call(sentence: [Word]) -> Bool {
  [Word { text: "call", .. }, next, ..] = sentence else return false
  next.text == "it" or words.is_article(next.text) or not sentence.any(word => word.is_verb())
}

fn parse_call(sentence: [Word], room: Room) -> Sentence {
  var parser = Parser { room, words: copy sentence[1..] }
  subject = parser.noun()
  if not parser.accept_any(["the", "a", "some"]) {
    fail Objection { message: "Put it as \"Call the new door the garden door\", please." }
  }

  // A number is kept, so that "the one way door" doesn't become "the way door".
  name = parser.noun_after(:the) catch _ { fail unusable_name() }
  if parser.at < parser.words.size { fail unusable_name() }
  :call(subject, name)
}

fn Parser.clause(edit self, is_subject_unspoken: Bool) -> Clause {
  is_unheard = @accept("nobody heard")
  if is_unheard or @accept("somebody heard") {
    if not @accept_any(sounds) { fail @lost() }
    return :quiet(is_unheard)
  }

  if is_subject_unspoken {
    @predicates([pronoun(if @number == :several { "they" } else { "it" }, :personal, @number)])
  } else if @accept_any(["remove", "delete", "cut"]) {
    // A fitting can only be found while its exit is there.
    for noun in @nouns().sorted_by(each => each.meaning is not :fitting(_)) {
      @state(noun, :absent)
    }

    @ending = :cut
  } else if @accept_any(["there is", "add", "put"]) {
    @items(none)
  } else {
    @predicates(@nouns())
  }

  :statements(copy @statements, copy @ending)
}

// Reads the rest of a clause, after its subjects.
fn Parser.predicates(edit self, subjects: [Noun]) {
  start = @at
  is_a_list = subjects.size > 1 or subjects[0].is_they()
  @has_several_subjects = is_a_list and @at < @words.size
  @ends_with_a_list = is_a_list and @at == @words.size
  for subject in subjects {
    @at = start
    if @accept("has") {
      @state(subject, :exists)  // It's looked up first, so that "which" means what it has.
      @items(subject)
    } else {
      facts = @facts_about(subject)
      if anchor_in(facts) is some(anchor) { @ending = :anchor(anchor) }
      for fact in facts { @state(subject, fact) }
    }

    @state(subject, :exists)
  }
}

// Reads any verb but "has", and what follows it.
fn Parser.facts_about(edit self, subject: Noun) -> List<Fact> {
  if @accept("is") {
    facts = @descriptions()
    if facts.is_empty() { fail @lost() }
    facts
  } else if @accept("fits") {
    does_fit = not @accept("not")
    [:fits(@noun(), does_fit)]
  } else if @accept("needs") {
    does_need = not @accept("not")
    if not @accept("a key") { fail @lost() }
    [:quality(:feature(:deadlock), does_need)]
  } else if @accept("opens inwards") {
    [:quality(:feature(:inward), true)]
  } else if @accept("opens outwards") {
    [:quality(:feature(:inward), false)]
  } else if @accept("opens") {
    [:fits(@noun(), true)]
  } else if subject.meaning == :thing(:scenery) or is_a_deed(subject) or is_an_order(subject) {
    // With no verb, unknown words are likelier to be "the dog barks" than the name of a thing.
    fail no_verb()
  } else {
    @descriptions()
  }
}

// "The thief lost his string" isn't a kind of string. A denial gets its own objection, in `parse`.
fn is_a_deed(noun: Noun) -> Bool {
  noun.qualifiers is [doer, _, ..]
    and words.meaning_of(doer) == :thief
    and not noun.qualifiers.any(word => words.is_unknown_negation(word))
}

// "Lock them" doesn't describe them, as "open them" does.
fn is_an_order(noun: Noun) -> Bool { noun.is_they() and not noun.is_plain() }

// "Has been locked" and "has lost his string" aren't like "has carved legs" or "has barred
// windows".
fn is_an_event(noun: Noun) -> Bool {
  if noun.meaning == :thing(:scenery) and noun.head.ends_with("s") { return false }
  words.is_participle(noun.head)
    or noun.qualifiers.any(word => words.is_participle(word) and words.quality_of(word) is none)
}

// Reads a list such as "a bolt and no latch", or "a table and a key on it".
fn Parser.items(edit self, owner: Noun?) {
  var items: List<Item> = [@item(owner)]
  while @accept_connectives() { items.push(@item(owner)) }
  lists.link(edit items, owner)
  @ends_with_a_list =
    items is [_, .., last] and last.is_bare() and last.noun.owner.all(each => each == owner)

  if owner is none { items = lists.with_fittings_repeated(items) }

  sharing: Sharing = if @words[0].text == "put" {
    :all
  } else if owner is none and @number == :several and not items[0].noun.is_plural() {
    :all_that_could
  } else {
    :portable
  }

  lists.share_places(edit items, sharing)
  @ending = ending_of_list(items, has_owner: owner is not none)
  for item in items {
    for fact in item.facts { @state(item.noun, fact) }
    if item.place() is some(place) {
      for other in item.sharers { @state(other, place) }
    }

    if not item.is_denied() {
      @state(item.noun, if owner is none { :exists } else { :held })
    }
  }
}

fn ending_of_list(items: [Item], has_owner: Bool) -> Ending {
  last = items[items.size - 1]
  if last.is_denied() {
    return if has_owner { :lack(last.noun) } else { :cut }
  }

  if anchor_in(last.facts) is some(anchor) { return :anchor(anchor) }
  if has_owner { return :held(last.noun) }

  // She reads "there is no bolt and a door" as she does "the door has no bolt".
  if items is [.., denied, _] and denied.is_denied() and last.facts.is_empty() {
    if denied.noun.meaning is :fitting(_) { return :lack(denied.noun) }
  }

  :plain
}

fn anchor_in(facts: [Fact]) -> Noun? {
  if facts.last() is some(:placed_at(_, anchor) | :fits(anchor, _)) { copy anchor } else { none }
}

fn Parser.item(edit self, owner: Noun?) -> Item {
  is_denied = @accept_any(["no", "not"])
  follows_has = @at > 0 and @words[@at - 1].text == "has" and @words[0].text != "with"
  has_article = words.is_article(@peek(1))
  var noun = if is_denied { @denied_noun() } else { @noun() }
  if follows_has and not has_article and is_an_event(noun) { fail no_verb() }
  if is_denied and owner?.meaning == :thief { fail where_then(noun) }

  var facts = List<Fact>()
  if owner is some(holder) and noun.meaning is not :fitting(_) {
    if is_denied {
      noun.owner = [holder]
    } else if @relation() is none {
      facts.push(:belongs_to(holder))
    }
  }

  Item { noun, facts: if is_denied { [:denied] } else { facts + @descriptions() } }
}

fn Parser.denied_noun(edit self) -> Noun {
  @is_denying = true
  noun = @noun()
  @is_denying = false
  @at += @idle_ending()
  noun
}

// How many words come next that end a denial and add nothing to it, as "left at all" does.
fn Parser.idle_ending(self) -> Size {
  var at = @at, end = @at
  loop {
    if begins_with(@words[at..], ",") { at += 1 }

    // "All" has been reworded by now.
    idle = ["left", "here", "anywhere", "at every"].first_where(
      each => begins_with(@words[at..], each)
    ) else return end - @at
    at += idle.words().count()
    if @is_a_break(at) { end = at }
  }
}

// That one thing hasn't got another doesn't say where that is.
pub fn where_then(noun: Noun) -> Objection {
  Objection { message: "Tell me where the {noun.head} is, or remove it." }
}

// Reads any list such as "shut, locked and not bolted". If it gives a place, that comes last.
fn Parser.descriptions(edit self) -> List<Fact> {
  start = @at
  var facts = List<Fact>(), place: Fact? = none
  loop {
    before = @at
    if @at > start { _ = @accept_connectives() }
    fact = @description() else {
      @at = before
      break
    }

    if fact is :quality(_, _) {
      facts.push(fact)
    } else {
      place = if place is some(earlier) { narrower(earlier, fact) } else { fact }
    }
  }

  if place is some(fact) { facts.push(fact) }
  facts
}

// "On the floor in the corner" is one place, but "in the vase on the table" is two.
fn narrower(a: Fact, b: Fact) -> Fact {
  if includes(a, b) { return b }
  if includes(b, a) { return a }
  fail Objection { message: "One place at a time, please. Give the other a sentence of its own." }
}

pub fn includes(whole: Fact, part: Fact) -> Bool {
  match whole {
    :indoors => part is not :placed(:outside | :thief)
    :placed(:floor) => part is :placed(:floor | :middle | :corner)
      | :placed_at(:beside | :under | :behind | :against, _)
    else => false
  }
}

fn Parser.description(edit self) -> Fact? {
  is_denied = @accept("not")
  if @quality() is some(((quality, is_affirmed), size)) {
    @at += size
    return :quality(quality, is_affirmed != is_denied)
  }

  if is_denied { return none }
  if @accept_place("on the floor") { return :placed(:floor) }
  if @accept_place("in the middle") { return :placed(:middle) }
  if @accept_place("in the corner") { return :placed(:corner) }
  if @accept("outside") { return :placed(:outside) }
  if @accept("missing") { return :placed(:thief) }

  (relation, size) = try @relation()
  @at += size
  anchor = @noun()
  if relation == :inside and anchor.meaning == :room and anchor.qualifiers.is_empty() {
    return :indoors
  }

  :placed_at(relation, anchor)
}

// "In the corner cupboard" isn't "in the corner", if the room has one.
fn Parser.accept_place(edit self, place: Str) -> Bool {
  @is_next(place)
    and not wording.name_endings(place, @room).any(ending => @is_next("{place} {ending}"))
    and @accept(place)
}

// The quality that comes next, and how many words it takes.
fn Parser.quality(self) -> ((Quality, Bool), Size)? {
  for size in reverse 1..=min(words.longest_phrase, @words.size - @at) {
    if words.quality_of(@peek(size)) is some(quality) { return (quality, size) }
  }

  none
}

// The relation that comes next, and how many words it takes.
fn Parser.relation(self) -> (Relation, Size)? {
  for size in reverse 1..=min(words.longest_phrase, @words.size - @at) {
    if words.relation_of(@peek(size)) is some(relation) { return (relation, size) }
  }

  none
}

fn Parser.nouns(edit self) -> List<Noun> {
  var items: List<Item> = [Item { noun: @noun() }]
  while @accept_connectives() { items.push(Item { noun: @noun() }) }
  lists.link(edit items, none)

  // In "the front and back doors", the front isn't a piece of scenery.
  for at in 1..items.size {
    name = "{items[at - 1].noun.as_written()} {items[at].noun.head}"
    is_cut_short =
      items[at - 1].noun.meaning == :thing(:scenery) and not items[at].noun.qualifiers.is_empty()
    if is_cut_short and @room.things.any(thing => thing.name == name) { fail unclear_subject() }
  }

  items.map(item => copy item.noun)
}

fn Parser.noun(edit self) -> Noun {
  if @at == 0 and @accept("which") { return pronoun("which", :relative, @number) }
  if @at == 0 and @accept("with") { return pronoun("with", :holder, @number) }
  @noun_after(@article())
}

fn Parser.noun_after(edit self, take article: Article) -> Noun {
  var qualifiers = @name(), suffix = ""
  var head = qualifiers.pop() else fail @lost()
  if @words[@at..] is [Word { text: "of", .. }, next, ..] and not words.is_article(next.text) {
    @at += 1
    var rest = @name()
    last = rest.pop() else fail @lost()
    if words.is_measure(head) and words.meaning_of(last) is not none {
      qualifiers.append(rest)
      head = last
    } else {
      suffix = " of {(rest + [last]).join(" ")}"
    }
  }

  if words.meaning_of(head) is none and singular(head) is some(one) {
    head = one
    if article is :the | :a { article = :every }
  }

  var meaning = words.meaning_of(head) else :thing(:scenery)
  if meaning == :puddle and not suffix.is_empty() { meaning = :thing(:scenery) }  // It isn't water.
  if article == :several(1) and meaning is not :thing(_) { article = :a }

  // A plural pronoun means the same whatever comes before it, as in "all these".
  if meaning is :pronoun(_, is_plural) and (is_plural or article == :every) {
    meaning = :pronoun(:personal, true)
    article = :the
  }

  var noun = Noun { article, head, qualifiers: with_locks_joined(qualifiers), suffix, meaning }
  if meaning is :fitting(_) and @accept_any(["of", "on", "in", "under", "beneath", "across"]) {
    if @peek(1) is "the" | "it" | "them" { noun.owner = [@exit()] } else { fail @lost() }
  } else if meaning is :fitting(_) and noun.qualifiers is ["their", ..] {
    noun.owner = [pronoun("their", :personal, :several)]
  }

  noun
}

// In "a spring lock door", "spring lock" is one description. That's only known once the noun is.
fn with_locks_joined(qualifiers: [Text]) -> List<Text> {
  var joined = List<Text>()
  for word in qualifiers {
    if edit joined.last() is some(last) and words.quality_of("a {last} {word}") is not none {
      last.add(" {word}")
    } else {
      joined.push(word)
    }
  }

  joined
}

// The exit that a fitting is on, which can't have an owner of its own.
fn Parser.exit(edit self) -> Noun {
  start = @at
  _ = @article()
  head = @name().last() else fail @lost()
  @at = start
  if words.meaning_of(head) is some(:fitting(_)) { fail @lost() }
  @noun()
}

fn singular(plural: Str) -> Text? {
  [plural.trim_suffix("s"), plural.trim_suffix("es")]
    .first_where(one => words.meaning_of(one) is not none)
    .map(one => Text(one))
}

fn Parser.article(edit self) -> Article {
  if @accept("another") { return :another }
  if @accept("every") { return :every }
  if @accept_any(["a", "some"]) { return :a }

  is_definite = @accept("the")
  for at, number in words.numbers {
    if @accept_any([number, "{at + 1}"]) {
      return if is_definite { :the } else { :several(at + 1) }
    }
  }

  :the
}

fn Parser.name(edit self) -> List<Text> {
  var name = List<Text>()
  while @next_in_name() is some(word) {
    // In "a door locked and bolted", the name stops at the door.
    follows_a_noun = name.last() is some(last) and words.meaning_of(last) is not none
    is_adjective = @quality() is not none
    if word == "missing" or (follows_a_noun and is_adjective) { break }
    if @is_denying and not name.is_empty() and @idle_ending() > 0 { break }
    if is_adjective {
      name.append(@adjectives())
    } else {
      name.push(word)
      @at += 1
    }
  }

  name
}

// Reads the descriptions before a noun, as in "a boarded up, locked and bolted door". If no noun
// follows, it stops at the first "and", since "a light and string" is two things.
fn Parser.adjectives(edit self) -> List<Text> {
  var adjectives = List<Text>(), first_joint: (Size, Size)? = none
  while @quality() is some((_, size)) and not words.is_article(@peek(1)) {
    adjectives.push(@peek(size))
    @at += size
    end = @at
    if @accept_connectives() and @quality() is not none {
      first_joint = first_joint else (end, adjectives.size)
    } else {
      @at = end
    }
  }

  if first_joint is some((at, count)) and @next_in_name() is none {
    @at = at
    adjectives.truncate(count)
  }

  adjectives
}

fn Parser.state(edit self, take subject: Noun, take fact: Fact) {
  @statements.push(Statement { subject, fact })
}

// The next few words, or as many as are left.
fn Parser.peek(self, count: Size) -> Text { spelled(@words[@at..].first_items(count)) }

// The next word, if there's one and it could be part of a name.
fn Parser.next_in_name(self) -> Text? {
  word = try @words.get(@at)
  if word.ends_a_name() { none } else { copy word.text }
}

// Whether a connective is there, or the words have run out.
fn Parser.is_a_break(self, at: Size) -> Bool {
  word = @words.get(at) else return true
  word.is_connective()
}

fn Parser.is_next(self, phrase: Str) -> Bool { begins_with(@words[@at..], phrase) }

fn Parser.accept(edit self, phrase: Str) -> Bool {
  if not @is_next(phrase) { return false }
  @at += phrase.count(" ") + 1
  true
}

fn Parser.accept_any(edit self, phrases: [Str]) -> Bool {
  for phrase in phrases {
    if @accept(phrase) { return true }
  }

  false
}

fn Parser.accept_connectives(edit self) -> Bool {
  start = @at
  while @accept_any([",", "and", "but"]) {}
  @at > start
}

fn Parser.lost(self) -> Objection {
  if @at == @words.size { return Objection { message: "It seems to stop short." } }
  quoted = @words[@at..].first_items(3).flat_map(word => as_quoted(word)).first_items(3)
  Objection { message: "You lose me at \"{quoted.join(" ").replace(" ,", ",")}\"." }
}

// A verb's number is quoted as a sign. That only shows in "Call ...", since a clause takes the
// number from its verb.
fn as_quoted(word: Word) -> List<Text> {
  match word.number {
    :one => [word.text]
    :several => ["+", word.text]
    :either => ["?", word.text]
  }
}
