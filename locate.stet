// Tells which words of a guess are an attempt at the whole rebus, and which are only beside it, as
// "credo" is in "salite le scale, credo". It follows "Which words are the attempt" in NOTES.md.

import ./first_reading { is_first_reading, names_a_picture }
import ./letters { Reading, Span }
import ./placing { PlacedWords, Placement, has_print, place }
import ./puzzle { Puzzle }

// The words of a guess that are to be judged.
pub type Choice =
  | nothing
  // Attempts with the phrase's word lengths, which share no word.
  | plain(List<PlacedWords>)
  // The words that come closest to the rebus.
  | closest(PlacedWords)
  // The closest words alone, and then joined by the printed pieces near them. They may be just a
  // part of the attempt, as "drago V Olanda" is of "drago V Olanda N tè".
  | widened(PlacedWords, PlacedWords)

pub spec fn Choice.is_from(self, puzzle: Puzzle, guess: Reading) -> Bool {
  match self {
    :nothing => true
    :plain(attempts) => every attempt in attempts { attempt.is_from(puzzle, guess) }
    :closest(closest) => closest.is_from(puzzle, guess)
    :widened(closest, wider) => closest.is_from(puzzle, guess) and wider.is_from(puzzle, guess)
  }
}

// Chooses the plain attempts, or the closest words if there are none.
pub fn choose_words(puzzle: Puzzle, guess: Reading) -> Choice {
  claim result.is_from(puzzle, guess)

  runs = plain_attempts(puzzle.phrase, guess)
  if runs.is_empty() { choose_closest(puzzle, guess) } else { choose_plain(puzzle, guess, runs) }
}

// ---- Plain attempts ----

// Chooses each of these runs, unless it's a first reading or one word of one.
fn choose_plain(puzzle: Puzzle, guess: Reading, runs: [Span]) -> Choice {
  proved require every run in runs { run.end <= guess.letters.size }
  claim result.is_from(puzzle, guess)

  var attempts = List<PlacedWords>()
  for run in runs {
    if names_a_picture(puzzle, guess, run) { continue }
    words = guess.excerpt(run)
    if not is_first_reading(puzzle, words) { attempts.push(PlacedWords.new(puzzle, words)) }
  }

  :plain(attempts)
}

// Returns the runs of words that have the phrase's word lengths, perhaps with spaces left out, and
// either are the whole guess or have most of their letters in the right places. Of two that
// overlap, only the better is returned.
pub fn plain_attempts(phrase: Reading, guess: Reading) -> List<Span> {
  claim every run in result { run.end <= guess.letters.size }

  size = phrase.letters.size
  var scored = List<(Span, Size)>()
  for word in guess.parts {
    if word.start + size > guess.letters.size { break }
    run = Span { start: word.start, end: word.start + size }
    if not guess.is_break(run.end) { continue }
    if not guess.is_divided_like(phrase, 0, size, run.start) { continue }
    right = letters_in_place(phrase.letters, guess.at(run))
    if 2 * right > size or size == guess.letters.size { scored.push((run, right)) }
  }

  var runs = List<Span>()
  for (run, _) in scored.sorted_by(((_, right)) => -right) {
    if not runs.any(other => other.overlaps(run)) { runs.push(run) }
  }

  runs
}

fn letters_in_place(wanted: [Char], typed: [Char]) -> Size {
  require typed.size == wanted.size

  var right = 0
  for at, letter in wanted {
    if typed[at] == letter { right += 1 }
  }

  right
}

// ---- The closest words ----

// Chooses words from a guess that has no plain attempt, unless it's a first reading.
fn choose_closest(puzzle: Puzzle, guess: Reading) -> Choice {
  claim result.is_from(puzzle, guess)

  if is_first_reading(puzzle, guess) { return :nothing }

  // An attempt needs all the print, so most guesses can skip the search.
  placements = place(puzzle, guess)
  if not has_print(puzzle, placements) { return :nothing }

  run = closest_words(puzzle.first_reading.letters, guess)
  words = guess.excerpt(run)
  closest = if run.size() == guess.letters.size {
    PlacedWords { words, placements }
  } else {
    PlacedWords.new(puzzle, words)
  }

  if has_print(puzzle, closest.placements) and not sets_print_apart(puzzle, closest) {
    return :closest(closest)
  }

  wider = guess.excerpt(widened(puzzle, guess, placements, run))
  :widened(closest, PlacedWords.new(puzzle, wider))
}

// How many edits a run of letters needs, how many of those add or remove a letter, and where the
// run starts. Lower is better.
data Fit { edits: Int, gaps: Int, start: Size }

Fit is Ordered

inline fn Fit.with_gap(self) -> Fit { Fit { ..self, edits: @edits + 1, gaps: @gaps + 1 } }

// Returns the run of words that takes the fewest edits to spell the rebus. Of several, it's the one
// with the fewest letters to add or remove, and then the first.
pub fn closest_words(rebus_letters: [Char], guess: Reading) -> Span {
  claim result.end <= guess.letters.size

  // row[j] is the best fit to rebus_letters[..j] of the letters from some word's start up to `at`.
  var row = List.filled_by(rebus_letters.size + 1, j => Fit { edits: j, gaps: j, start: 0 })
  var best = row[rebus_letters.size], end = 0
  for at, letter in guess.letters {
    invariant every k, fit in row { fit.gaps <= fit.edits <= at + k and fit.start <= at }

    var diagonal = row[0]
    row[0] = diagonal.with_gap()
    for j, wanted in rebus_letters {
      invariant diagonal.gaps <= diagonal.edits <= at + j and diagonal.start <= at

      paired = Fit { ..diagonal, edits: diagonal.edits + if letter == wanted { 0 } else { 1 } }
      diagonal = row[j + 1]
      row[j + 1] = min(paired, min(row[j], row[j + 1]).with_gap())
    }

    // Between two words, one run may end and another start.
    if not guess.is_break(at + 1) { continue }
    if row[rebus_letters.size] < best { (best, end) = (row[rebus_letters.size], at + 1) }
    for j in 0..row.size {
      row[j] = min(row[j], Fit { edits: j, gaps: j, start: at + 1 })
    }
  }

  Span { start: best.start, end }
}

// Whether some printed piece is a word of its own here, but isn't in the phrase.
fn sets_print_apart(puzzle: Puzzle, placed: PlacedWords) -> Bool {
  proved require every placement in placed.placements { placement.piece < puzzle.kinds.size }

  placed.placements.any(placement => {
    puzzle.kinds[placement.piece] is :printed
      and placed.words.is_whole(placement.in_words)
      and not puzzle.phrase.is_whole(placement.in_rebus)
  })
}

// Extends a run over the words that have printed pieces which go with it. The placements are those
// of the whole guess.
fn widened(puzzle: Puzzle, guess: Reading, placements: [Placement], run: Span) -> Span {
  proved require run.end <= guess.letters.size,
    every placement in placements { placement.piece < puzzle.kinds.size }
  claim result.end <= guess.letters.size

  print = placements.filter(placement => {
    puzzle.kinds[placement.piece] is :printed and goes_with(puzzle, guess, placement, run)
  })

  var wider = run
  for word in guess.parts {
    if not print.any(placement => placement.in_words.overlaps(word)) { continue }
    wider = Span { start: min(wider.start, word.start), end: max(wider.end, word.end) }
  }

  wider
}

// Whether the piece belongs with this run of words, and isn't just in a word beside it. It has to
// be at its true distance from either end, or within half the rebus of that if it's a whole word.
fn goes_with(puzzle: Puzzle, guess: Reading, placement: Placement, run: Span) -> Bool {
  rebus_size = puzzle.first_reading.letters.size
  slack = if guess.is_whole(placement.in_words) { rebus_size / 2 } else { 0 }
  shift = placement.in_words.start - placement.in_rebus.start
  (shift - run.start).abs() <= slack or (shift + rebus_size - run.end).abs() <= slack
}
