// One writer's correspondence with the editor: a line comes in, and lines go out.
import printf
import unicode/wrapping
import ./describe
import ./hints
import ./interest { Trick }
import ./letters
import ./manuscript { Manuscript }
import ./narrate
import ./offers { Offer }
import ./postscripts
import ./punctuation { sentence_ends }
import ./referee { Escape }
import ./rewrites
import ./room { Renaming, Room }
import ./search

const page_width = 76

pub const welcome = """
  THE EDITOR FINDS A DOOR

  Describe the room as the police found it, in simple sentences, such as
      The door is locked. The key is on the table. There is a window.
  Then type "send", and your editor will explain how the thief got out.
  Revise until the dullest way that she can find is an ingenious one.
  Type "help" for what she understands.
  """

const help = """
  Describe the scene as it was found. A later sentence overrules an earlier.
    Ways out    door, window, skylight, chimney, ventilator
                The back door is locked and bolted. The window is latched.
                ... open, shut, barred, too narrow, high up, nailed shut
                The door opens inwards.
    Fittings    lock, bolt, latch, keyhole, gap, letterbox
                There is a gap under the door. The lock needs a key.
                The bolt is brass.
    Things      key, string, ice, hairpin, tweezers, magnet, poker,
                candlestick, and any scenery that you like
                The brass key is on the table. The thief has another key.
                ... on the floor, in the corner, in the middle, in the lock,
                by the door, under the chair, in the vase, outside
                The brass key does not fit the back door.
    Furniture   chair, table, stool, ladder, desk, wardrobe, bed, piano
                The chair is against the door.
                ... heavy, rickety, nailed down
    Puddle      There is a block of ice. There is a puddle by the door.
    Witnesses   Nobody heard a sound.
    Names       Call the new door the garden door.
    Cuts        Remove the chimney. The door has no bolt.
  She uses nothing that you haven't mentioned, but assumes whatever you
  haven't ruled out.
  Commands: send (or a blank line), look, undo, new, hint, help, quit.
    rewrite     Ask for sentences that earn a speech you haven't had, or name
                the method: rewrite lever (the pin in the key), ropeway, or
                with ice, step, latch, barricade or bolt.
    agree       Write down the sentences that she last offered.
  """

pub type Session {
  manuscript: Manuscript = Manuscript.new(),
  revisions: List<Text> = [],  // the lines that changed the manuscript, to be replayed by `undo`
  drafts_sent: Size = 0,
  has_unsent_changes: Bool = false,
  last_escape: Escape? = none,  // the one in her last letter
  renamed_since_letter: List<Renaming> = [],
  discoveries: List<Trick> = [],
  offer: Offer? = none,  // what `agree` would write
  pub readonly is_over: Bool = false,
}

pub fn Session.new() -> Session { Session {} }

// Returns the lines to print.
pub fn Session.answer(edit self, line: Str) -> List<Text> {
  // No offer outlasts the room that it was made for.
  claim @manuscript.room == old @manuscript.room or @offer is none

  command = line.trim().trim_chars(sentence_ends).lower_ascii()
  parts = command.split_in(word_ends).filter(word => not word.is_empty())
  if parts is ["rewrite", ..] { return @rewrite(parts[1..]) }

  match command {
    "" => @send_if_changed()
    "send" | "submit" | "done" => @send()
    "help" => help.lines().map(each => Text(each))
    "look" => @look()
    "undo" => @undo()
    "new" => {
      self = Session { discoveries: @discoveries }
      notes(["A fresh sheet of paper. The room is empty."])
    }
    "hint" => @hint()
    "agree" => @agree()
    "quit" | "exit" => {
      @is_over = true
      []
    }
    else => @write(line)
  }
}

// A blank line does this, and so does the end of the input.
pub fn Session.send_if_changed(edit self) -> List<Text> {
  if @has_unsent_changes { @send() } else { [] }
}

const word_ends = ascii_set(" \t.!;,:")

fn Session.write(edit self, line: Str) -> List<Text> {
  before = copy @manuscript
  objections = write_line(edit @manuscript, line)
  if @manuscript != before { @revisions.push(line) }

  renamings = copy @manuscript.renamings[before.renamings.size..]
  changes = @changes_since(before.room, renamings)
  notes(
    if changes.is_empty() and objections.is_empty() {
      ["That changes nothing."]
    } else {
      changes + objections
    }
  )
}

// Returns her objections to the sentences that she couldn't take.
fn write_line(edit manuscript: Manuscript, line: Str) -> List<Text> {
  var objections = List<Text>()
  for part in punctuation.sentences(line) {
    sentence = part.trim_chars(padding)
    if sentence.is_empty() { continue }
    manuscript.write(sentence) catch objection {
      objections.push("Not taken: \"{sentence}\". {objection.message}")
    }
  }

  objections
}

fn Session.changes_since(edit self, before: Room, renamings: [Renaming]) -> List<Text> {
  @renamed_since_letter.extend(renamings)

  // Not every change shows.
  if before != @manuscript.room { @offer = none }

  changes = describe.changes(before, renamings, @manuscript.room)
  if not changes.is_empty() { @has_unsent_changes = true }
  changes
}

fn Session.look(self) -> List<Text> {
  scene = describe.scene(@manuscript.room)
  notes(if scene.is_empty() { ["The room is empty."] } else { scene })
}

fn Session.undo(edit self) -> List<Text> {
  undone = @revisions.pop() else return notes(["There's nothing to take back."])
  before = replace(edit @manuscript, Manuscript.new())
  for line in @revisions { _ = write_line(edit @manuscript, line) }
  renamings = before.renamings[@manuscript.renamings.size..].reversed()
    .map(each => Renaming { from: each.to, to: each.from })
  notes(["Taken back: \"{undone.trim()}\""] + @changes_since(before.room, renamings))
}

fn Session.hint(edit self) -> List<Text> {
  claim identical(self, Session { ..old self, offer: @offer })

  sentences =
    hints.addition(@manuscript, @discoveries) else return notes([hints.next_riddle(@discoveries)])
  @make_offer(Offer { source: :hint, sentences })
}

table method_named(word: Str) -> Trick? {
  "lever"     => :key_lever
  "ropeway"   => :ropeway
  "step"      => :ice_step
  "latch"     => :ice_latch
  "barricade" => :ice_barricade
  "bolt"      => :ice_bolt
  else        => none
}

// It's given the words that follow "rewrite".
fn Session.rewrite(edit self, request: [Str]) -> List<Text> {
  // Asking changes nothing in the room, and counts as no draft and no method found.
  claim identical(self, Session { ..old self, offer: @offer })

  aims: List<Trick> = if request.is_empty() {
    Trick.all.filter(trick => trick.is_ingenious() and not @discoveries.has(trick))
  } else if request is [word] and method_named(word) is some(method) {
    [method]
  } else {
    return notes(["I can rewrite for lever, ropeway, step, latch, barricade or bolt."])
  }

  if aims.is_empty() { return @hint() }
  match rewrites.rewrite(@manuscript, aims, @discoveries) {
    :needless => notes(["It needs nothing. Send it."])
    :sentences(sentences) => @make_offer(Offer { source: :rewrite, sentences })
    :unseen => notes(["I can't see a rewrite from here, though there may well be one."])
  }
}

fn Session.make_offer(edit self, offer: Offer) -> List<Text> {
  @offer = offer
  notes([offer.in_her_words()])
}

fn Session.agree(edit self) -> List<Text> {
  offer = @offer else return notes(["I have nothing on offer."])
  @write(offer.line())
}

const padding = ascii_set(" \t\".")

fn Session.send(edit self) -> List<Text> {
  // Any escape that she tells of is from the room as it now stands.
  claim before narrate.deeds(told) { told.room == old @manuscript.room }
  claim @manuscript == old @manuscript

  room = @manuscript.room
  draft = @drafts_sent
  earlier = @last_escape.take()
  finding = search.dullest_escape(room)
  letter = match finding {
    :escape(escape) => {
      @last_escape = escape
      if finding.speech() is some(trick) {
        @discoveries.push_unique(trick)
        letters.acceptance(escape, trick) + [score(@discoveries.size)]
      } else {
        if postscripts.offer(escape) is some(offer) { @offer = offer }
        is_repeat = earlier is some(last) and narrate.repeats(escape, last, @renamed_since_letter)
        letters.rejection(escape, draft, is_repeat)
      }
    }
    :out_of_ideas(nearest_miss) => letters.puzzlement(room, draft, nearest_miss)
    :out_of_time => letters.exhaustion(draft)
  }

  @drafts_sent += 1
  @has_unsent_changes = false
  @renamed_since_letter.clear()
  page(letter)
}

fn score(discoveries: Size) -> Text {
  total = Trick.all.count(trick => trick.is_ingenious())
  if discoveries == total {
    return "[You have found all {total} ingenious methods. She is retiring to the coast.]"
  }

  "[You have found {discoveries} of the {total} ingenious methods that she knows.]"
}

fn notes(paragraphs: [Text]) -> List<Text> {
  paragraphs.flat_map(each => wrapped(each, "  - ", "    "))
}

fn page(paragraphs: [Text]) -> List<Text> {
  var lines: List<Text> = [""]
  for paragraph in paragraphs {
    for line in paragraph.lines() {
      // A numbered step hangs from its number.
      (number, _) = line.cut('.')
      hang = if number.to_int() is none { 0 } else { number.size + 2 }
      lines.append(wrapped(line, "    ", " ".repeat(4 + hang)))
    }

    lines.push("")
  }

  lines
}

// The writer's own words are quoted back, so they're made safe for a terminal here.
fn wrapped(text: Str, first_margin: Str, margin: Str) -> List<Text> {
  safe = printf.replace_control_chars(text)
  var rows = wrapping.at_spaces(safe, F64(page_width - margin.size), word => F64(word.char_count()))
  for at, edit row in rows {
    row.insert(0, if at == 0 { first_margin } else { margin })
  }

  rows
}
