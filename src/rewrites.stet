// Finds sentences that would earn a room the speech for one of the ingenious methods.
import parallel
import ./hints
import ./interest { Trick }
import ./manuscript { Manuscript }
import ./plots
import ./postscripts
import ./search
import ./trials { Trials, is_a_rewrite, soon_earns }

pub type Rewrite = needless | sentences(List<Text>) | unseen

// Beyond this, her search has overheads that its patience doesn't count.
const most_things = 100

// A rewrite for any one of the aims, which are ingenious methods.
pub fn rewrite(manuscript: Manuscript, aims: [Trick], discoveries: [Trick]) -> Rewrite {
  claim if result is :sentences(sentences) { is_a_rewrite(manuscript, sentences, aims) }

  if manuscript.room.things.size > most_things { return :unseen }
  look_for_rewrite(manuscript, aims, discoveries) catch _ { :unseen }
}

fn look_for_rewrite(manuscript: Manuscript, aims: [Trick], discoveries: [Trick]) -> Rewrite {
  claim if succeeds and result is :sentences(sentences) {
    is_a_rewrite(manuscript, sentences, aims)
  }

  var trials = Trials.new()
  finding = search.dullest_escape(manuscript.room)
  if finding.speech() is some(earned) {
    if aims.has(earned) { return :needless }
  } else if finding is :escape(escape) and postscripts.offer(escape) is some(postscript) {
    if trials.pruned(manuscript, postscript.sentences, aims) is some(kept) {
      return :sentences(kept)
    }
  }

  if hints.addition(manuscript, discoveries) is some(hint) {
    if trials.pruned(manuscript, hint, aims) is some(kept) { return :sentences(kept) }
  }

  // The wittiest have the longest plots, so those are begun first.
  attempts =
    parallel.map(aims.reversed(), method => own_choice(manuscript, method) catch _ { none })
  choices = attempts.filter_map(each => each)
  var shortest = copy (choices.min_by(choice => length(choice.sentences)) else return :unseen)

  // What's needed for one method may be idle if another will do.
  kept = shortest.trials.pruned(manuscript, shortest.sentences, aims)
    else panic("it earned one of these speeches a moment ago")
  :sentences(kept)
}

type Choice { sentences: List<Text>, trials: Trials }

fn length(sentences: [Text]) -> (Size, Int) {
  (sentences.size, sentences.sum(sentence => sentence.char_count()))
}

fn own_choice(manuscript: Manuscript, method: Trick) -> Choice? {
  gentle = plots.gentle(manuscript, method).filter(plot => soon_earns(manuscript, plot, method))
  plot = if gentle is [first, ..] { first } else { try plots.drastic(manuscript, method) }
  var trials = Trials.new()
  sentences = try trials.pruned(manuscript, plot, [method])
  Choice { sentences, trials }
}
