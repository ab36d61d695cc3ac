// Tells which words of a guess are an attempt at the whole rebus, and which are only beside it, as
// "credo" is in "salite le scale, credo".

import ./letters { Reading, Span }

// Returns the runs of words that have the phrase's word lengths, and either are the whole guess or
// have half their letters in the right places. Of two that overlap, only the better is returned.
pub fn plain_attempts(phrase: Reading, guess: Reading) -> List<Span> {
  claim every run in result { run.end <= guess.letters.size }

  size = phrase.letters.size
  var scored = List<(Span, Size)>()
  for word in guess.parts {
    if word.start + size > guess.letters.size { break }
    run = Span { start: word.start, end: word.start + size }
    if not guess.is_break(run.end) or not is_divided_like(phrase, guess, run) { continue }
    right = letters_in_place(phrase.letters, guess.at(run))
    if 2 * right >= size or size == guess.letters.size { scored.push((run, right)) }
  }

  var runs = List<Span>()
  for (run, _) in scored.sorted_by(((_, right)) => -right) {
    if runs.all(other => other.end <= run.start or run.end <= other.start) { runs.push(run) }
  }

  runs
}

// Whether this run is divided only where the phrase is. A solver may leave spaces out.
fn is_divided_like(phrase: Reading, guess: Reading, run: Span) -> Bool {
  guess.parts_in(run).all(word => phrase.is_break(word.start - run.start))
}

fn letters_in_place(wanted: [Char], typed: [Char]) -> Size {
  require typed.size == wanted.size

  var right = 0
  for at, letter in wanted {
    if typed[at] == letter { right += 1 }
  }

  right
}
