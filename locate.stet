// Tells which words of a guess are an attempt at the whole rebus, and which are only beside it, as
// "credo" is in "salite le scale, credo".

import ./letters { Reading, Span }

// Returns the runs of words that have the phrase's word lengths, perhaps with spaces left out, and
// either are the whole guess or have most of their letters in the right places. Of two that
// overlap, only the better is returned.
pub fn plain_attempts(phrase: Reading, guess: Reading) -> List<Span> {
  claim every run in result { run.end <= guess.letters.size }

  size = phrase.letters.size
  var scored = List<(Span, Size)>()
  for word in guess.parts {
    if word.start + size > guess.letters.size { break }
    run = Span { start: word.start, end: word.start + size }
    if not guess.is_break(run.end) { continue }
    if not guess.is_divided_like(phrase, 0, size, run.start) { continue }
    right = letters_in_place(phrase.letters, guess.at(run))
    if 2 * right > size or size == guess.letters.size { scored.push((run, right)) }
  }

  var runs = List<Span>()
  for (run, _) in scored.sorted_by(((_, right)) => -right) {
    if not runs.any(other => other.overlaps(run)) { runs.push(run) }
  }

  runs
}

fn letters_in_place(wanted: [Char], typed: [Char]) -> Size {
  require typed.size == wanted.size

  var right = 0
  for at, letter in wanted {
    if typed[at] == letter { right += 1 }
  }

  right
}

// How many edits a run of letters needs, how many of those add or remove a letter, and where the
// run starts. Lower is better.
data Fit { edits: Int, gaps: Int, start: Size }

Fit is Ordered

inline fn Fit.with_gap(self) -> Fit { Fit { ..self, edits: @edits + 1, gaps: @gaps + 1 } }

// Returns the run of words that takes the fewest edits to spell the rebus. Of several, it's the one
// with the fewest letters to add or remove, and then the first.
pub fn closest_words(rebus_letters: [Char], guess: Reading) -> Span {
  claim result.end <= guess.letters.size

  // row[j] is the best fit to rebus_letters[..j] of the letters from some word's start up to `at`.
  var row = List.filled_by(rebus_letters.size + 1, j => Fit { edits: j, gaps: j, start: 0 })
  var best = row[rebus_letters.size], end = 0
  for at, letter in guess.letters {
    invariant every k, fit in row { fit.gaps <= fit.edits <= at + k and fit.start <= at }

    var diagonal = row[0]
    row[0] = diagonal.with_gap()
    for j, wanted in rebus_letters {
      invariant diagonal.gaps <= diagonal.edits <= at + j and diagonal.start <= at

      paired = Fit { ..diagonal, edits: diagonal.edits + if letter == wanted { 0 } else { 1 } }
      diagonal = row[j + 1]
      row[j + 1] = min(paired, min(row[j], row[j + 1]).with_gap())
    }

    // Between two words, one run may end and another start.
    if not guess.is_break(at + 1) { continue }
    if row[rebus_letters.size] < best { (best, end) = (row[rebus_letters.size], at + 1) }
    for j in 0..row.size {
      row[j] = min(row[j], Fit { edits: j, gaps: j, start: at + 1 })
    }
  }

  Span { start: best.start, end }
}
