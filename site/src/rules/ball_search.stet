// Finds the length at which a pot makes the most of a ball. The clay may fall as well as rise with
// that length, and only a narrow band of lengths may give a sound pot.
import ./rungs { rungs }
import ./units { Length, Volume, mm }

// A ball is rounded up, so many lengths have the same `grams`, and `clay` tells them apart.
pub data Ball { grams: Int, clay: Volume }

// `ball` is none if the length gives no sound pot.
type Trial { length: Length, ball: Ball? }

fn Trial.clay(self) -> Volume { @ball?.clay else panic("only a sound pot has clay") }

type Verdict = unsound | light | right | heavy

fn Trial.verdict(self, grams: Int) -> Verdict {
  ball = @ball else return :unsound
  if ball.grams < grams { :light } else if ball.grams > grams { :heavy } else { :right }
}

// Of the neighboring lengths whose ball is `grams`, the one with the most clay. If there are
// several such runs, it's from the one nearest to `start`, which is the length that the pot has
// now.
pub fn fullest_length(grams: Int, start: Length, ball_at: fn(Length) -> Ball?) -> Length? {
  var lengths = (rungs + [0, start]).sorted()
  lengths.dedup()
  var trials = lengths.map(length => Trial { length, ball: ball_at(length) })

  // A turn only shows between sound trials, and a narrow band has too few until it has its edges.
  add_edges(edit trials, grams, ball_at)
  add_turns(edit trials, ball_at)

  // A turn can have another verdict than its neighbors, which makes new edges to find.
  add_edges(edit trials, grams, ball_at)

  (low, high) = try runs(trials, grams).min_by(((from, to)) => max(from - start, start - to))
  fitting = trials.filter(trial => low <= trial.length <= high and trial.verdict(grams) is :right)
  fitting.max_by(trial => (trial.clay(), -(trial.length - start).abs()))?.length
}

// Halves each gap between two verdicts, until there's no length left in it.
fn add_edges(edit trials: List<Trial>, grams: Int, ball_at: fn(Length) -> Ball?) {
  var at = 1
  while at < trials.size {
    length = (trials[at - 1].length + trials[at].length) / 2
    if length > trials[at - 1].length
        and trials[at - 1].verdict(grams) != trials[at].verdict(grams) {
      trials.insert(at, Trial { length, ball: ball_at(length) })
    } else {
      at += 1
    }
  }
}

// Adds each peak and dip in the clay, where a ball could lie between two trials that both miss it.
fn add_turns(edit trials: List<Trial>, ball_at: fn(Length) -> Ball?) {
  var turns = List<Length>()
  for at in 2..trials.size {
    (low, middle, high) = (trials[at - 2], trials[at - 1], trials[at])
    (some(below), some(ball), some(above)) = (low.ball, middle.ball, high.ball) else continue
    if min(below.clay, above.clay) <= ball.clay <= max(below.clay, above.clay) { continue }
    sign = if ball.clay > below.clay { 1 } else { -1 }
    turns.push(summit(low.length, high.length, length => ball_at(length).map(it => sign * it.clay)))
  }

  trials += turns.map(length => Trial { length, ball: ball_at(length) })
  trials.sort_by(trial => trial.length)
}

// Where a score that rises and then falls is greatest. Any score beats none.
fn summit(from: Length, to: Length, score_at: fn(Length) -> Int?) -> Length {
  var low = from, high = to
  while low < high {
    third = (high - low) / 3
    is_rising = match (score_at(low + third), score_at(high - third)) {
      (some(lower), some(upper)) => lower < upper
      (lower, _) => lower is none
    }

    if is_rising { low += third + 1 } else { high -= third + 1 }
  }

  low
}

// The first and last length of each run that has the right ball. An outline is rounded, which can
// make its ball flicker where it's about to change, so a gap of a millimeter doesn't end a run.
fn runs(trials: [Trial], grams: Int) -> List<(Length, Length)> {
  var found = List<(Length, Length)>()
  for at, trial in trials {
    if trial.verdict(grams) is not :right { continue }
    match found.last() {
      some((from, to)) if to == trials[at - 1].length or trial.length - to <= 1 * mm =>
        found[found.size - 1] = (from, trial.length)
      else => found.push((trial.length, trial.length))
    }
  }

  found
}
