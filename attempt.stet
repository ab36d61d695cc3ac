// Aligns an attempt at the whole rebus with its pieces. That shows what's right inside a wrong
// word, such as the wings in "salite le scale" for "S ali re L esca LE".

import ./letters { Reading, Span }
import ./locate
import ./puzzle { PieceKind, Puzzle }

// A piece, and where its letters are in the guess.
data Placement { piece: Size, in_rebus: Span, in_guess: Span }

// Whether the piece could stand `shift` letters later in the guess than it does in the rebus. Its
// letters may be in several places, but if it was found as a word of its own, that's where it is.
inline fn Placement.fits(self, guess: Reading, shift: Int) -> Bool {
  start = @in_rebus.start + shift
  if guess.is_whole(@in_guess) { return start == @in_guess.start }
  0 <= start <= guess.letters.size and guess.letters[start..].starts_with(guess.at(@in_guess))
}

// Whether the piece belongs with this run of words, and isn't just in a word beside it. It has to
// be at its true distance from either end, or within half the rebus of that if it's a whole word.
fn Placement.goes_with(self, first_reading: Reading, guess: Reading, run: Span) -> Bool {
  slack = if guess.is_whole(@in_guess) { first_reading.letters.size / 2 } else { 0 }
  shift = @in_guess.start - @in_rebus.start
  (shift - run.start).abs() <= slack
    or (shift + first_reading.letters.size - run.end).abs() <= slack
}

spec fn Placement.is_true_of(self, first_reading: Reading, guess: [Char]) -> Bool {
  @piece < first_reading.parts.size
    and @in_guess.end <= guess.size
    and guess[@in_guess.start..@in_guess.end] == first_reading.at(first_reading.parts[@piece])
}

// Returns the pieces that stand in their places, or none of them if the guess has no attempt at the
// whole rebus.
pub fn pieces_in_place(puzzle: Puzzle, guess: Reading) -> List<Size> {
  claim every piece in result { has_letters_of(puzzle.first_reading, piece, guess) }

  // This couldn't pass `is_attempt`, and leaving now keeps a huge guess from needing a huge table.
  if guess.letters.size > 3 * puzzle.first_reading.letters.size { return [] }

  runs = locate.plain_attempts(puzzle.phrase, guess)
  if runs.is_empty() { return judge_closest(puzzle, guess) }

  var pieces = List<Size>()
  for run in runs {
    if names_a_picture(puzzle, guess, run) { continue }
    for piece in judge(puzzle, guess, run) { pieces.push_unique(piece) }
  }

  pieces
}

// Returns the pieces that stand in their places in this run of words, if it's an attempt. Only the
// size of the rest of the guess is used, so no letter there can earn or cost a piece.
fn judge(puzzle: Puzzle, guess: Reading, run: Span) -> List<Size> {
  require run.end <= guess.letters.size
  claim every piece in result { has_letters_of(puzzle.first_reading, piece, guess) }

  words = guess.excerpt(run)
  if is_first_reading(puzzle, words) { return [] }
  placed = place(puzzle, words)
  if not is_attempt(puzzle, placed, guess.letters.size) { return [] }
  standing(puzzle, words, placed)
}

// Judges a guess that doesn't show which of its words are the attempt. Only those that come closest
// to the rebus can have a piece in its place.
fn judge_closest(puzzle: Puzzle, guess: Reading) -> List<Size> {
  claim every piece in result { has_letters_of(puzzle.first_reading, piece, guess) }

  if is_first_reading(puzzle, guess) { return [] }
  in_guess = place(puzzle, guess)
  if not has_print(puzzle, in_guess) { return [] }

  run = locate.closest_words(puzzle.first_reading.letters, guess)
  words = guess.excerpt(run)
  in_words = if run.size() == guess.letters.size { copy in_guess } else { place(puzzle, words) }
  in_place = standing(puzzle, words, in_words)
  if has_print(puzzle, in_words) and not sets_print_apart(puzzle, words, in_words) {
    return if is_attempt(puzzle, in_words, guess.letters.size) { in_place } else { [] }
  }

  // They may be just a part of the attempt, as "drago V Olanda" is of "drago V Olanda N tè". A
  // piece then has to stand in its place both ways.
  attempt = widened(puzzle, guess, in_guess, run)
  judge(puzzle, guess, attempt).filter(piece => in_place.has(piece))
}

// Extends a run over the words that have printed pieces which go with it.
fn widened(puzzle: Puzzle, guess: Reading, placed: [Placement], run: Span) -> Span {
  proved require run.end <= guess.letters.size,
    every placement in placed { placement.piece < puzzle.kinds.size }
  claim result.end <= guess.letters.size

  print = placed.filter(placement => {
    puzzle.kinds[placement.piece] is :printed
      and placement.goes_with(puzzle.first_reading, guess, run)
  })

  var wider = run
  for word in guess.parts {
    if not print.any(placement => placement.in_guess.overlaps(word)) { continue }
    wider = Span { start: min(wider.start, word.start), end: max(wider.end, word.end) }
  }

  wider
}

// Returns those of the placed pieces that stand in their places.
fn standing(puzzle: Puzzle, words: Reading, placed: [Placement]) -> List<Size> {
  proved require every placement in placed {
    placement.is_true_of(puzzle.first_reading, words.letters)
  }

  claim every piece in result { has_letters_of(puzzle.first_reading, piece, words) }

  var in_place = List<Size>()
  for index, placement in placed {
    if is_in_place(puzzle.phrase, words, placed, index) { in_place.push(placement.piece) }
  }

  in_place
}

spec fn has_letters_of(first_reading: Reading, piece: Size, text: Reading) -> Bool {
  piece < first_reading.parts.size
    and text.has_in_a_row(first_reading.at(first_reading.parts[piece]))
}

// Letters that are joined to a piece have to be just enough for its missing neighbors. Otherwise
// the solver may mean a longer word, such as "pesca" for "esca". Every place that has its letters
// is tried, since `place` can't tell the S of "forse" from that of "salite".
fn is_in_place(phrase: Reading, guess: Reading, placed: [Placement], index: Size) -> Bool {
  proved require index < placed.size,
    every placement in placed { placement.in_guess.end <= guess.letters.size }

  piece = placed[index].in_rebus
  letters = guess.at(placed[index].in_guess)
  (before, after) = (placed.get(index - 1), placed.get(index + 1))
  missing_from = before?.in_rebus.end else 0
  missing_to = after?.in_rebus.start else phrase.letters.size

  for start in 0..guess.letters.size {
    if not guess.letters[start..].starts_with(letters) { continue }
    shift = start - piece.start
    fits_before = before.map(other => other.fits(guess, shift)) else guess.is_break(shift)
    fits_after =
      after.map(other => other.fits(guess, shift)) else guess.is_break(phrase.letters.size + shift)
    fills_before =
      missing_from == piece.start or has_word_lengths(phrase, guess, missing_from, piece.end, shift)
    fills_after =
      missing_to == piece.end or has_word_lengths(phrase, guess, piece.start, missing_to, shift)
    starts_cleanly = (fits_before and fills_before) or guess.is_break(start)
    ends_cleanly = (fits_after and fills_after) or guess.is_break(start + letters.size)
    if starts_cleanly and ends_cleanly { return true }
  }

  false
}

// Whether the guess has the phrase's word lengths, at least from one of its letters to another. For
// "PER pesca re", "per pestare" does, but "mela" and "tre" only have the right length together.
fn has_word_lengths(phrase: Reading, guess: Reading, from: Size, to: Size, shift: Int) -> Bool {
  require shift <= guess.letters.size

  guess.is_divided_like(phrase, from, to, shift) or guess.parts == phrase.parts
}

// A solver who writes out the first reading is naming pictures, so "tavola" isn't "ola". That can
// only be told from a try at the phrase if the phrase doesn't look the same.
fn is_first_reading(puzzle: Puzzle, text: Reading) -> Bool {
  copies_print(puzzle, text) and not copies_print(puzzle, puzzle.phrase)
}

// Whether this run is one word of a first reading that has a word for each piece. So for
// "S ali re", the "salita" of "S salita re" is no attempt, though it would be alone.
fn names_a_picture(puzzle: Puzzle, guess: Reading, run: Span) -> Bool {
  word = guess.parts.find(run) else return false
  if not is_first_reading(puzzle, guess) { return false }
  for piece in 0..puzzle.kinds.size {
    if has_word_per_piece(puzzle, guess, word - piece) { return true }
  }

  false
}

// Whether the words from `first` on could be one for each piece, with the printed ones copied.
fn has_word_per_piece(puzzle: Puzzle, guess: Reading, first: Int) -> Bool {
  require first <= guess.parts.size

  for piece, span in puzzle.first_reading.parts {
    typed = guess.part(first + piece) else return false
    if puzzle.kinds[piece] is :printed and typed != puzzle.first_reading.at(span) { return false }
  }

  true
}

// Whether this text has all the printed pieces in order, as whole words.
fn copies_print(puzzle: Puzzle, text: Reading) -> Bool {
  var rest = text.parts[..]
  for piece, span in puzzle.first_reading.parts {
    if puzzle.kinds[piece] is :pictured { continue }
    found = rest.first_where(word => {
      text.letters[word.start..].starts_with(puzzle.first_reading.at(span))
        and text.is_break(word.start + span.size())
    })

    end = (found else return false).start + span.size()
    rest = rest[rest.partition_point(word => word.start < end)..]
  }

  true
}

// An attempt has all the printed letters, and its pieces make up half of the whole guess and the
// rebus, taken together. In anything else, a short piece would too often turn up by chance.
fn is_attempt(puzzle: Puzzle, placed: [Placement], guess_size: Size) -> Bool {
  shared_letters = placed.sum(placement => i128(placement.in_guess.size()))
  has_print(puzzle, placed) and 4 * shared_letters >= guess_size + puzzle.first_reading.letters.size
}

fn has_print(puzzle: Puzzle, placed: [Placement]) -> Bool {
  for piece, kind in puzzle.kinds {
    if kind is :printed and not placed.any(placement => placement.piece == piece) { return false }
  }

  true
}

// Whether some printed piece is a word of its own here, but isn't in the phrase.
fn sets_print_apart(puzzle: Puzzle, words: Reading, placed: [Placement]) -> Bool {
  proved require every placement in placed { placement.piece < puzzle.kinds.size }

  placed.any(placement => {
    puzzle.kinds[placement.piece] is :printed
      and words.is_whole(placement.in_guess)
      and not puzzle.phrase.is_whole(placement.in_rebus)
  })
}

// How good some placements are. Printed pieces count before all else, since an attempt needs them.
data Score { printed: Int, worth: Int }

Score is Ordered

inline fn Score.plus(self, kind: PieceKind, worth: Int) -> Score {
  Score { printed: @printed + if kind is :printed { 1 } else { 0 }, worth: @worth + worth }
}

// Finds whole pieces in the guess, in order and without overlap, so that they score the most.
fn place(puzzle: Puzzle, guess: Reading) -> List<Placement> {
  claim every placement in result { placement.is_true_of(puzzle.first_reading, guess.letters) }

  first_reading = puzzle.first_reading
  size = guess.letters.size

  // best[piece][at] is the most that the pieces from `piece` on score in the letters from `at` on.
  var best =
    List.filled(first_reading.parts.size + 1, List.filled(size + 1, Score { printed: 0, worth: 0 }))
  for piece, span in reverse first_reading.parts {
    invariant is_bounded(best, size)

    for at in reverse 0..size {
      best[piece][at] = max(best[piece + 1][at], best[piece][at + 1])
      if worth_at(first_reading, span, guess, at) is some(worth) {
        score = best[piece + 1][at + span.size()].plus(puzzle.kinds[piece], worth)
        best[piece][at] = max(best[piece][at], score)
      }
    }
  }

  var placed = List<Placement>(), piece = 0, at = 0
  while piece < first_reading.parts.size and at < size {
    span = first_reading.parts[piece]
    end = at + span.size()
    if worth_at(first_reading, span, guess, at) is some(worth)
        and best[piece][at] == best[piece + 1][end].plus(puzzle.kinds[piece], worth) {
      placed.push(Placement { piece, in_rebus: span, in_guess: Span { start: at, end } })
      (piece, at) = (piece + 1, end)
    } else if best[piece][at] == best[piece][at + 1] {
      at += 1
    } else {
      piece += 1
    }
  }

  placed
}

// No letter is worth more than 5, so the scores can't overflow.
spec fn is_bounded(best: [List<Score>], letters: Int) -> Bool {
  every row in best {
    every at, score in row {
      score.printed <= letters - at and score.worth <= 5 * (letters - at)
    }
  }
}

// Scores a piece at one position in the guess, or returns none if its letters aren't there. It's
// worth more as a word of its own, and a little more at its true distance from either end. Those
// settle where a repeated letter belongs.
fn worth_at(first_reading: Reading, piece: Span, guess: Reading, at: Size) -> Int? {
  require piece.end <= first_reading.letters.size, at <= guess.letters.size

  if not guess.letters[at..].starts_with(first_reading.at(piece)) { return none }
  is_in_step =
    at == piece.start or guess.letters.size - at == first_reading.letters.size - piece.start
  is_whole = guess.is_whole(Span { start: at, end: at + piece.size() })
  2 * piece.size() + (if is_whole { 2 } else { 0 }) + (if is_in_step { 1 } else { 0 })
}
