// Keeps one solver's progress on an Italian rebus, and answers their guesses and requests for help.
//
// A reply names pieces by their positions, counted from 0, and the server puts it into words.

import ./align
import ./letters { Reading }
import ./puzzle { Hint, Puzzle }

// What to ask the solver.
pub type Question =
  // What does this picture show?
  | what_is(Size)
  // I have no more hints to give. What does this picture show?
  | out_of_hints(Size)
  // You have every piece. How else can those letters be divided?
  | regroup

// What a guess had right, even if an earlier guess had it too, and what to ask next.
pub data Confirmation { pieces: List<Size>, next: Question }

pub type Ending = found | gave_up
pub data Answer { phrase: Text, ending: Ending }

pub type Reply =
  | confirmation(Confirmation)
  | question(Question)
  | hint(Hint)
  // The session is over, and every later call gets this reply again.
  | answer(Answer)

// Why a guess can't be read. The session is left as it was.
pub type BadGuess = not_utf8

// One solver's attempt at one rebus.
pub type Session {
  puzzle: Puzzle,
  // For each piece. Printed letters are solved from the start.
  solved: List<Bool>,
  // For each of the puzzle's hints.
  given: List<Bool>,
  ending: Ending? = none,
}
  claim @solved.size == @puzzle.kinds.size and @given.size == @puzzle.hints.size

// Starts a session. It has its own copy of the puzzle, so either may be freed first.
export fn Session.new(puzzle: Puzzle) -> Session {
  Session {
    puzzle,
    solved: puzzle.kinds.map(kind => kind is :printed),
    given: List.filled(puzzle.hints.size, false),
  }
}

// Answers a guess, which may be a picture's word, a part of either reading, or the whole phrase.
// It takes bytes, since a Str that wasn't UTF-8 would stop the call and cost the server its
// session.
export fn Session.guess(edit self, typed: [u8]) -> Reply fails BadGuess {
  if @ending is some(ending) { return @answer(ending) }
  guess = Reading.of_words(typed.utf8() else fail :not_utf8)

  pieces = align.right_pieces(@puzzle, guess)
  for piece in pieces { @solved[piece] = true }
  if guess.is_same_as(@puzzle.second) {
    @ending = :found
    return @answer(:found)
  }

  next = @next_question()
  if pieces.is_empty() { :question(next) } else { :confirmation(Confirmation { pieces, next }) }
}

// Answers a request for help with the gentlest new hint about an unsolved piece, or with a question
// if there's none.
export fn Session.help(edit self) -> Reply {
  if @ending is some(ending) { return @answer(ending) }
  piece = @solved.find(false) else return :question(:regroup)
  chosen = @smallest_useful_hint() else return :question(:out_of_hints(piece))
  @given[chosen] = true
  :hint(@puzzle.hints[chosen])
}

// Ends the session, and reveals the answer.
export fn Session.give_up(edit self) -> Reply {
  ending = @ending else :gave_up
  @ending = ending
  @answer(ending)
}

// Returns the pictured pieces that the solver doesn't have yet, in order.
export fn Session.unsolved(self) -> List<Size> {
  var pieces = List<Size>()
  for piece, is_solved in @solved {
    if not is_solved { pieces.push(piece) }
  }

  pieces
}

fn Session.smallest_useful_hint(self) -> Size? {
  var useful = List<Size>()
  for index, hint in @puzzle.hints {
    if not @given[index] and not @solved[hint.piece] { useful.push(index) }
  }

  useful.min_by(index => @rank(@puzzle.hints[index]))
}

// Lower comes first. Between hints that are as gentle, it's the one with fewer letters at stake.
fn Session.rank(self, hint: Hint) -> (Int, Int) {
  (hint.strength, @puzzle.first.parts[hint.piece].size())
}

fn Session.next_question(self) -> Question {
  if @solved.find(false) is some(piece) { :what_is(piece) } else { :regroup }
}

fn Session.answer(self, ending: Ending) -> Reply {
  :answer(Answer { phrase: @puzzle.phrase, ending })
}
