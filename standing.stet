// Decides which of the pieces that were found in some words stand in their places. Letters that are
// joined to a piece have to be just enough for its missing neighbors, as the "te" of "salite" is
// for "re". Otherwise the solver may mean a longer word, such as "pesca" for "esca".

import ./letters { Reading, Span }
import ./placing { PlacedWords, Placement, has_letters_of }
import ./puzzle { Puzzle }

// Returns those of the placed pieces that stand in their places.
pub fn standing_pieces(puzzle: Puzzle, placed: PlacedWords) -> List<Size> {
  proved require placed.is_true_of(puzzle.first_reading)
  claim every piece in result { has_letters_of(puzzle.first_reading, piece, placed.words) }

  var pieces = List<Size>()
  for index, placement in placed.placements {
    if is_in_place(puzzle.phrase, placed, index) { pieces.push(placement.piece) }
  }

  pieces
}

// What lies on one side of a piece in the rebus. Any pieces between `edge` and `limit` are missing.
data Side {
  // Where the piece starts, or ends.
  edge: Size,
  // Where the neighbor is reached, or else that end of the rebus.
  limit: Size,
  // The nearest piece that was found on this side.
  neighbor: read Placement?,
}

// Whether the piece is clean on both sides somewhere. Every place that has its letters is tried,
// since its placement can't tell the S of "forse" from that of "salite".
fn is_in_place(phrase: Reading, placed: PlacedWords, index: Size) -> Bool {
  proved require index < placed.placements.size,
    every placement in placed.placements { placement.in_words.end <= placed.words.letters.size }

  words = placed.words
  piece = placed.placements[index].in_rebus
  letters = words.at(placed.placements[index].in_words)
  (previous, next) = (placed.placements.get(index - 1), placed.placements.get(index + 1))
  before = Side { edge: piece.start, limit: previous?.in_rebus.end else 0, neighbor: previous }
  after = Side {
    edge: piece.end,
    limit: next?.in_rebus.start else phrase.letters.size,
    neighbor: next,
  }

  for start in 0..words.letters.size {
    if not words.letters[start..].starts_with(letters) { continue }
    shift = start - piece.start
    if before.is_clean(phrase, words, piece, shift)
        and after.is_clean(phrase, words, piece, shift) {
      return true
    }
  }

  false
}

// Whether no extra letter is joined to this side of the piece, if it stands `shift` letters later
// in the words than it does in the rebus.
inline fn Side.is_clean(self, phrase: Reading, words: Reading, piece: Span, shift: Int) -> Bool {
  if words.is_break(@edge + shift) { return true }
  @has_right_length(words, shift) and @is_divided_rightly(phrase, words, piece, shift)
}

// Whether the neighbor, or else the edge of a word, is as far from the piece as the limit is.
inline fn Side.has_right_length(self, words: Reading, shift: Int) -> Bool {
  neighbor = @neighbor else return words.is_break(@limit + shift)
  start = neighbor.in_rebus.start + shift

  // Its letters may be in several places, but if it was found as a word of its own, it's there.
  if words.is_whole(neighbor.in_words) { return start == neighbor.in_words.start }
  0 <= start <= words.letters.size
    and words.letters[start..].starts_with(words.at(neighbor.in_words))
}

// Whether the piece and the letters that stand for any missing ones are divided as the phrase is.
// For "PER pesca re", "per pestare" is, but "mela" and "tre" only have the right length together.
fn Side.is_divided_rightly(self, phrase: Reading, words: Reading, piece: Span, shift: Int) -> Bool {
  require shift <= words.letters.size

  if @limit == @edge { return true }  // No piece is missing.
  has_same_word_lengths(words, phrase)
    or words.is_divided_like(phrase, min(@limit, piece.start), max(@limit, piece.end), shift)
}

// Such words are divided rightly wherever a piece stands in them, though measuring from the piece
// may say otherwise. "esalit el scale" has the lengths of "Salire le scale", but its "ali" is a
// letter late, so from there its first space seems to be a letter early.
fn has_same_word_lengths(words: Reading, phrase: Reading) -> Bool { words.parts == phrase.parts }
