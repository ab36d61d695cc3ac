// Keeps one solver's progress on an Italian rebus, and answers their guesses and requests for help.
//
// A reply names pieces and words by their positions, counted from 0, and the server puts it into
// words.

import ./align
import ./letters { Reading, Span }
import ./near
import ./puzzle { Hint, Puzzle }

// What to ask the solver.
pub type Question =
  // What does this picture show?
  | what_is(Size)
  // You're close to this piece. Could it be a slightly different word?
  | almost_piece(Size)
  // You're close to this word of the phrase. Could it be slightly different?
  | almost_word(Size)
  // I have no more hints to give. What does this picture show?
  | out_of_hints(Size)
  // You have every piece. How else can those letters be divided?
  | regroup

// What a guess had right, even if an earlier guess had it too, and what to ask next.
pub data Confirmation {
  // Pictured pieces, including any that this guess completed together with earlier ones.
  pieces: List<Size>,
  // Words of the phrase.
  words: List<Size>,
  next: Question,
}

pub type Ending = found | gave_up
pub data Answer { phrase: Text, ending: Ending }

pub type Reply =
  | confirmation(Confirmation)
  | question(Question)
  | hint(Hint)
  // The session is over, and every later call gets this reply again.
  | answer(Answer)

// Why a guess can't be read. The session is left as it was.
pub type BadGuess = not_utf8

// One solver's attempt at one rebus.
pub type Session {
  puzzle: Puzzle,
  // For each letter, whether it's printed, or is in a piece or a word that a guess had right.
  known: List<Bool>,
  // For each of the puzzle's hints.
  given: List<Bool>,
  // The piece that a guess last came close to.
  last_near_miss: Size? = none,
  ending: Ending? = none,
}
  claim @known.size == @puzzle.first.letters.size and @given.size == @puzzle.hints.size

// Starts a session. It has its own copy of the puzzle, so either may be freed first.
export fn Session.new(puzzle: Puzzle) -> Session {
  var known = List.filled(puzzle.first.letters.size, false)
  for index, piece in puzzle.first.parts {
    if puzzle.kinds[index] is :printed { learn(edit known, piece) }
  }

  Session { puzzle, known, given: List.filled(puzzle.hints.size, false) }
}

// Answers a guess, which may be a picture's word, a part of either reading, or the whole phrase.
// It takes bytes, since a Str that wasn't UTF-8 would stop the call and cost the server its
// session.
export fn Session.guess(edit self, typed: [u8]) -> Reply fails BadGuess {
  if @ending is some(ending) { return @answer(ending) }
  guess = Reading.of_words(typed.utf8() else fail :not_utf8)

  unsolved_before = @unsolved()
  var pieces = align.right_pieces(@puzzle, guess)
  words = align.right_words(@puzzle, guess)
  for piece in pieces { learn(edit @known, @puzzle.first.parts[piece]) }
  for word in words { learn(edit @known, @puzzle.second.parts[word]) }
  if guess.is_same_as(@puzzle.second) {
    @ending = :found
    return @answer(:found)
  }

  // A piece that lies across several words is solved by the last of them to be found.
  for piece in unsolved_before {
    if @is_solved(piece) { pieces.push_unique(piece) }
  }

  pieces.sort()

  next = @next_question(guess)
  if next is :almost_piece(piece) { @last_near_miss = piece }
  if pieces.is_empty() and words.is_empty() { return :question(next) }
  :confirmation(Confirmation { pieces, words, next })
}

// Answers a request for help with the gentlest new hint about an unsolved piece, or with a question
// if there's none.
export fn Session.help(edit self) -> Reply {
  if @ending is some(ending) { return @answer(ending) }
  piece = @unsolved().first() else return :question(:regroup)
  chosen = @smallest_useful_hint() else return :question(:out_of_hints(piece))
  @given[chosen] = true
  :hint(@puzzle.hints[chosen])
}

// Ends the session, and reveals the answer.
export fn Session.give_up(edit self) -> Reply {
  ending = @ending else :gave_up
  @ending = ending
  @answer(ending)
}

// Returns the pictured pieces that the solver doesn't have yet, in order.
export fn Session.unsolved(self) -> List<Size> {
  var pieces = List<Size>()
  for piece in 0..@puzzle.first.parts.size {
    if not @is_solved(piece) { pieces.push(piece) }
  }

  pieces
}

fn learn(edit known: [Bool], span: Span) {
  for at in span.start..span.end { known[at] = true }
}

fn Session.is_solved(self, piece: Int) -> Bool { @unknown_letters(@puzzle.first.parts[piece]) == 0 }

fn Session.unknown_letters(self, span: Span) -> Int {
  @known[span.start..span.end].count(is_known => not is_known)
}

fn Session.smallest_useful_hint(self) -> Size? {
  var useful = List<Size>()
  for index, hint in @puzzle.hints {
    if not @given[index] and not @is_solved(hint.piece) { useful.push(index) }
  }

  useful.min_by(index => @rank(@puzzle.hints[index]))
}

// Lower comes first. Between hints that are as gentle, it's the one for the piece that the solver
// nearly had, and then the one with the fewest letters to give away.
fn Session.rank(self, hint: Hint) -> (Int, Bool, Int) {
  is_elsewhere = @last_near_miss is not some(piece) or piece != hint.piece
  (hint.strength, is_elsewhere, @unknown_letters(@puzzle.first.parts[hint.piece]))
}

fn Session.next_question(self, guess: Reading) -> Question {
  first_unsolved = @unsolved().first() else return :regroup
  if @near_miss(guess, @puzzle.first) is some(piece) { return :almost_piece(piece) }
  if @near_miss(guess, @puzzle.second) is some(word) { return :almost_word(word) }
  :what_is(first_unsolved)
}

// Returns the first part of one of the readings that's still hidden, and that the guess is close
// to.
fn Session.near_miss(self, guess: Reading, reading: Reading) -> Size? {
  reading.parts.find_where(span => {
    @unknown_letters(span) > 0 and near.comes_close(@puzzle, guess, reading.at(span))
  })
}

fn Session.answer(self, ending: Ending) -> Reply {
  :answer(Answer { phrase: @puzzle.phrase, ending })
}
