// What the editor writes back. Each letter is a list of paragraphs.
import ./describe
import ./interest { Trick }
import ./narrate
import ./postscripts
import ./referee { Escape, Loose }
import ./room { Room }
import ./speech

const greetings: List<Text> = [
  "Thank you for your manuscript, which I read in the time it took the kettle to boil.",
  "Thank you for the revision. I had hardly put down the last one.",
  "Your third draft has arrived. So has the rain.",
  "I knew the envelope at once.",
  "The postman now greets me with sympathy.",
  "I was going to be a poet, you know.",
  "We have given you a shelf of your own.",
]

const farewells: List<Text> = [
  "Yours sincerely,",
  "Yours patiently,",
  "Yours, with a slight headache,",
  "Yours, still,",
  "Yours wearily,",
]

const signature = "M. Pruett, Editor"

table remark(trick: Trick?) -> Str {
  none                 => "I have found a door. I am afraid that he used it."
  some(:window)        => "You have left him a window. They are very like doors, only higher up."
  some(:spring_lock)   => "You never said that it wasn't a spring lock. My own flat has one, and it locks me out twice a month without any help from a criminal."
  some(:chimney)       => "There is a chimney. A stout man in red manages this every year, and nobody sends for the police."
  some(:jolt)          => "A latch falls if you hit the woodwork. My nephew found this out at the age of four."
  some(:outward)       => "You never said that the door opens inwards. I have therefore hung it the other way."
  some(:step_up)       => "It is a long way up, I grant you. That is what furniture is for."
  some(:post)          => "What can be carried out can be pushed back in. The postman does it daily, and is not thought a master criminal."
  some(:arm)           => "You have given him a letterbox, and I must assume that he has an arm."
  some(:rod)           => "Your mystery can be solved by poking it with a stick."
  some(:magnet)        => "A magnet. I had three magnets last week, and one of those was from a bishop."
  some(:tweezers)      => "He turned the key from the wrong end. It is in every burglar's primer, just after wiping one's feet."
  some(:string)        => "String. It is always string. I could knit a cardigan from this year's submissions."
  some(:drag)          => "Furniture comes when it is pulled. I have seen removal men do it with no air of mystery at all."
  some(:key_lever)     => "I have found nothing duller than a key that turns itself, and I have tried."
  some(:ropeway)       => "I have found nothing duller than a small aerial railway, and I have tried."
  some(:ice_step)      => "I have found nothing duller than a step that melts, and I have tried."
  some(:ice_latch)     => "I had taken the ice for a mere refreshment. I have found nothing duller that will do."
  some(:ice_barricade) => "I have found nothing duller than furniture that moves in the night, and I have tried."
  some(:ice_bolt)      => "I have drawn this one out twice on my blotter, and I have found nothing duller."
}

// Drafts are counted from 0.
fn opening(draft: Size) -> List<Text> {
  // The first three greetings only make sense once.
  at = if draft < 3 { draft } else { 3 + (draft - 3) % (greetings.size - 3) }
  ["Dear Author,", greetings[at]]
}

fn closing(draft: Size) -> Text { "{farewells[min(draft, farewells.size - 1)]}\n{signature}" }

pub fn rejection(escape: Escape, draft: Size, is_repeat: Bool) -> List<Text> {
  proved require not interest.has_a_marvel(escape.room, escape.steps)

  var letter = opening(draft)
  if is_repeat {
    letter.push(
      "I admire what you have done with the room. So did the thief, on his way out by exactly the same method as before."
    )
  } else {
    letter.push(remark(interest.chief_trick(escape.room, escape.steps)))
  }

  var steps = List<Text>()
  for at, deed in narrate.deeds(escape) { steps.push("{at + 1}. He {deed}.") }
  letter.push(steps.join("\n"))
  if escape.room.puddle is not none and not narrate.threads_from_ice(escape) {
    letter.push("I expect that the ice was for the drinks.")
  }

  letter.push("That leaves the room just as you describe it, and the reader asleep.")
  letter.push(closing(draft))

  if postscripts.offer(escape) is some(offer) { letter.push(offer.in_her_words()) }

  letter
}

pub fn acceptance(escape: Escape, trick: Trick) -> List<Text> {
  proved require trick.is_ingenious() and interest.has_a_marvel(escape.room, escape.steps)

  var letter: List<Text> = [
    "Dear Author,",
    "{remark(trick)} I let my tea go cold. I have taken the liberty of writing it up for you.",
    "THE LAST CHAPTER",
  ]
  letter.append(speech.closing_speech(escape, trick))
  letter.push("We shall publish in the spring. Please do not write a sequel.")
  letter.push("Yours, wide awake,\n{signature}")
  letter
}

// She has only looked so far, so neither this letter nor the next may say that there's no way out.
pub fn puzzlement(room: Room, draft: Size, nearest_miss: Loose?) -> List<Text> {
  opening(draft) + [
    "I have not found a way to get him out and leave the room as you describe it. {snag(room, nearest_miss)}",
    "Don't preen. I know only so many tricks, and there may well be a way that I missed. But I can't print a last chapter that I haven't found.",
    closing(draft),
    "P.S. Give him something to work with. If you must, ask me for a \"hint\", or for a \"rewrite\".",
  ]
}

pub fn exhaustion(draft: Size) -> List<Text> {
  opening(draft) + [
    "I gave your room the whole afternoon, and was still among the furnishings when they turned off the lights. There may well be a way out that I didn't reach. Could you manage with fewer things?",
    closing(draft),
  ]
}

fn snag(room: Room, nearest_miss: Loose?) -> Text {
  if not room.things.any(thing => thing.admits_a_man()) {
    return "You mention nothing that I could see a man fitting through. A door is customary."
  }

  loose = nearest_miss else return "In fact I never got him out at all."
  var details = loose.things.map(id => {
    thing = room.things[id]
    "{room.the(id)} {describe.listed(describe.qualities(room, thing))}"
  })

  if loose.has_puddle and room.puddle is some(puddle) {
    details.push("a puddle {describe.place(room, puddle)}")
  }

  "Getting him out is easy. Where I stick is in leaving {describe.listed(details)}."
}
