// Aligns an attempt at the whole rebus with its pieces. That shows what's right inside a wrong
// word, such as the wings in "salite le scale" for "S ali re L esca LE".

import ./first_reading { is_first_reading, names_a_picture }
import ./letters { Reading, Span }
import ./locate
import ./placing { PlacedWords, Placement, has_letters_of, has_print, place }
import ./puzzle { Puzzle }
import ./standing { standing_pieces }

// Whether the piece belongs with this run of words, and isn't just in a word beside it. It has to
// be at its true distance from either end, or within half the rebus of that if it's a whole word.
fn goes_with(placement: Placement, first_reading: Reading, guess: Reading, run: Span) -> Bool {
  slack = if guess.is_whole(placement.in_words) { first_reading.letters.size / 2 } else { 0 }
  shift = placement.in_words.start - placement.in_rebus.start
  (shift - run.start).abs() <= slack
    or (shift + first_reading.letters.size - run.end).abs() <= slack
}

// Returns the pieces that stand in their places, or none of them if the guess has no attempt at the
// whole rebus.
pub fn pieces_in_place(puzzle: Puzzle, guess: Reading) -> List<Size> {
  claim every piece in result { has_letters_of(puzzle.first_reading, piece, guess) }

  // This couldn't pass `is_attempt`, and leaving now keeps a huge guess from needing a huge table.
  if guess.letters.size > 3 * puzzle.first_reading.letters.size { return [] }

  runs = locate.plain_attempts(puzzle.phrase, guess)
  if runs.is_empty() { return judge_closest(puzzle, guess) }

  var pieces = List<Size>()
  for run in runs {
    if names_a_picture(puzzle, guess, run) { continue }
    for piece in judge(puzzle, guess, run) { pieces.push_unique(piece) }
  }

  pieces
}

// Returns the pieces that stand in their places in this run of words, if it's an attempt. Only the
// size of the rest of the guess is used, so no letter there can earn or cost a piece.
fn judge(puzzle: Puzzle, guess: Reading, run: Span) -> List<Size> {
  require run.end <= guess.letters.size
  claim every piece in result { has_letters_of(puzzle.first_reading, piece, guess) }

  words = guess.excerpt(run)
  if is_first_reading(puzzle, words) { return [] }
  placed = PlacedWords.new(puzzle, words)
  if not is_attempt(puzzle, placed.placements, guess.letters.size) { return [] }
  standing_pieces(puzzle, placed)
}

// Judges a guess that doesn't show which of its words are the attempt. Only those that come closest
// to the rebus can have a piece in its place.
fn judge_closest(puzzle: Puzzle, guess: Reading) -> List<Size> {
  claim every piece in result { has_letters_of(puzzle.first_reading, piece, guess) }

  if is_first_reading(puzzle, guess) { return [] }
  in_guess = place(puzzle, guess)
  if not has_print(puzzle, in_guess) { return [] }

  run = locate.closest_words(puzzle.first_reading.letters, guess)
  words = guess.excerpt(run)
  in_words = if run.size() == guess.letters.size { copy in_guess } else { place(puzzle, words) }
  in_place = standing_pieces(puzzle, PlacedWords { words, placements: in_words })
  if has_print(puzzle, in_words) and not sets_print_apart(puzzle, words, in_words) {
    return if is_attempt(puzzle, in_words, guess.letters.size) { in_place } else { [] }
  }

  // They may be just a part of the attempt, as "drago V Olanda" is of "drago V Olanda N tè". A
  // piece then has to stand in its place both ways.
  attempt = widened(puzzle, guess, in_guess, run)
  judge(puzzle, guess, attempt).filter(piece => in_place.has(piece))
}

// Extends a run over the words that have printed pieces which go with it.
fn widened(puzzle: Puzzle, guess: Reading, placed: [Placement], run: Span) -> Span {
  proved require run.end <= guess.letters.size,
    every placement in placed { placement.piece < puzzle.kinds.size }
  claim result.end <= guess.letters.size

  print = placed.filter(placement => {
    puzzle.kinds[placement.piece] is :printed
      and goes_with(placement, puzzle.first_reading, guess, run)
  })

  var wider = run
  for word in guess.parts {
    if not print.any(placement => placement.in_words.overlaps(word)) { continue }
    wider = Span { start: min(wider.start, word.start), end: max(wider.end, word.end) }
  }

  wider
}

// An attempt has all the printed letters, and its pieces make up half of the whole guess and the
// rebus, taken together. In anything else, a short piece would too often turn up by chance.
fn is_attempt(puzzle: Puzzle, placed: [Placement], guess_size: Size) -> Bool {
  shared_letters = placed.sum(placement => i128(placement.in_words.size()))
  has_print(puzzle, placed) and 4 * shared_letters >= guess_size + puzzle.first_reading.letters.size
}

// Whether some printed piece is a word of its own here, but isn't in the phrase.
fn sets_print_apart(puzzle: Puzzle, words: Reading, placed: [Placement]) -> Bool {
  proved require every placement in placed { placement.piece < puzzle.kinds.size }

  placed.any(placement => {
    puzzle.kinds[placement.piece] is :printed
      and words.is_whole(placement.in_words)
      and not puzzle.phrase.is_whole(placement.in_rebus)
  })
}
