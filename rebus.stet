// Keeps one solver's progress on an Italian rebus, and answers their guesses and requests for help.
//
// A reply names pieces and words by their positions, counted from 0, and the server puts it into
// words.
//
// This file has the replies, a session's state, and the calls that a server makes on it. Their
// helpers are in session/, and so are the terms that their claims use. The calls that check a rebus
// are in puzzle.stet.

part session/credit, session/hints, session/questions, session/shown_words, session/terms

must only panic explicitly

import ./align
import ./letters { Reading, Span, wording_of }
import ./near
import ./positions { is_rising }
import ./puzzle { Hint, Puzzle, Subject }

// ---- Replies ----

// What to ask the solver.
pub type Question =
  // What does this picture show?
  | what_is(Size)
  // You're close to this piece. Could it be a slightly different word?
  | almost_piece(Size)
  // You're close to this word of the phrase. Could it be slightly different?
  | almost_word(Size)
  // I have no more hints to give. What does this picture show?
  | out_of_hints(Size)
  // You have every piece. How else can those letters be divided, to make this word of the phrase?
  | regroup(Size)
  // I have no more hints to give. What is this word of the phrase?
  | out_of_word_hints(Size)
  // You have every word. Can you write the phrase alone, and in order?
  | write_phrase

// What a guess had right, even if an earlier guess had it too, and what to ask next.
pub data Confirmation {
  // Pictured pieces, including any that this guess completed together with earlier ones.
  pieces: List<Size>,
  // Words of the phrase.
  words: List<Size>,
  next: Question,
}

// A word of the phrase that the solver is shown, and still has to write.
pub data ShownWord {
  position: Size,
  // In lower case, and without accents.
  letters: Text,
}

pub type Ending = found | gave_up
pub data Answer { phrase: Text, ending: Ending }

pub type Reply =
  | confirmation(Confirmation)
  | question(Question)
  | hint(Hint)
  // The session is over, and every later call gets this reply again.
  | answer(Answer)
  // Only `show_word` gets this reply.
  | shown_word(ShownWord)

// Why a guess can't be read. The session is left as it was.
pub type BadGuess = not_utf8

// ---- A session, and what always holds of it ----

// One solver's progress on one rebus.
pub type Session {
  puzzle: Puzzle,
  // For each letter, whether it's printed, or is in a piece or a word that a guess had right.
  known: List<Bool>,
  // For each word of the phrase, whether a guess has confirmed it.
  found: List<Bool>,
  // For each word of the phrase, whether the solver was shown it.
  shown: List<Bool>,
  // For each of the puzzle's hints.
  given: List<Bool>,
  // For each word of the phrase, whether it was shown or a hint about it was given. It saves a
  // guess from searching the hints.
  helped: List<Bool>,
  // The piece, and the word, whose near miss was last asked about.
  last_near_piece: Size? = none,
  last_near_word: Size? = none,
  ending: Ending? = none,
  // Every guess that was judged.
  guesses: ProofOnly<List<Reading>> = proof_only([]),
}
  claim @known.size == @puzzle.first_reading.letters.size and @given.size == @puzzle.hints.size
  claim @found.size == @puzzle.phrase.parts.size and @helped.size == @found.size
  claim @shown.size == @found.size
  claim every word, is_helped in @helped {
    is_helped
      == (@shown[word]
        or any index, hint in @puzzle.hints { @given[index] and hint.about == :word(word) })
  }
  // Printed letters are never left to solve.
  claim every piece, span in @puzzle.first_reading.parts {
    if @puzzle.kinds[piece] is :printed { @knows(span) }
  }
  // **Fair credit.** No picture is solved, even in part, before its letters were written.
  claim is_earned(@known, @puzzle, @guesses)
  // **Fair credit.** No word is found before it was written whole.
  claim every word, span in @puzzle.phrase.parts {
    if @found[word] { wrote_word(@guesses, @puzzle.phrase.at(span)) }
  }
  // Finding the answer finds every word.
  claim if @ending == :found { @has_every_word() }
  // **Gentle first.** No hint that could still help is gentler than one that was given.
  claim every past in 0..@given.size {
    every future in 0..@given.size {
      if @given[past] and @could_help(future) {
        @puzzle.hints[past].strength <= @puzzle.hints[future].strength
      }
    }
  }
  // **No spoiler.** Some word of the phrase is never shown.
  claim if @shown.has(true) { @shown.has(false) }
  // **Fair credit.** Nothing is forgotten, and an ending is final.
  claim every method {
    identical(@puzzle, old @puzzle)
      and keeps(old @known, @known)
      and keeps(old @found, @found)
      and keeps(old @given, @given)
      and (old @ending is none or @ending == old @ending)
  }
  // **No free credit.** Only a guess solves or finds anything.
  claim every method except [guess] {
    @known == old @known
      and @found == old @found
      and @last_near_piece == old @last_near_piece
      and @last_near_word == old @last_near_word
      and identical(@guesses, old @guesses)
  }
  claim every method except [help, show_word] { @given == old @given }
  claim every method except [show_word] { @shown == old @shown }
  // **No spoiler.** Only a guess or giving up ends a session.
  claim every method except [guess, give_up] { @ending == old @ending }

// ---- The calls that a server makes ----

// Starts a session. It has its own copy of the puzzle, so either may be freed first.
export fn Session.new(puzzle: Puzzle) -> Session {
  claim identical(result.puzzle, puzzle) and result.ending is none and not result.given.has(true)
  claim not result.shown.has(true)

  // **Fair credit.** Nothing has been guessed, and every picture and word is left to find.
  claim result.guesses.size == 0 and not result.found.has(true)
  claim result.last_near_piece is none and result.last_near_word is none
  claim every piece, span in puzzle.first_reading.parts {
    result.knows(span) == (puzzle.kinds[piece] is :printed)
  }

  var known = List.filled(puzzle.first_reading.letters.size, false)
  for index, piece in puzzle.first_reading.parts {
    if puzzle.kinds[index] is :printed { mark_span(edit known, piece) }
  }

  found = List.filled(puzzle.phrase.parts.size, false)
  shown = List.filled(puzzle.phrase.parts.size, false)
  helped = List.filled(puzzle.phrase.parts.size, false)
  Session { puzzle, known, found, shown, given: List.filled(puzzle.hints.size, false), helped }
}

// Answers a guess, which may be a picture's word, a part of either reading, or the whole phrase.
// It takes bytes, since a Str that wasn't UTF-8 would stop the call and cost the server its
// session.
export fn Session.guess(edit self, typed: [u8]) -> Reply fails BadGuess {
  // No claim below speaks of `written` unless the guess is UTF-8.
  spec written = Reading.of_words(typed.utf8() else "")
  spec is_judged = old @ending is none and typed.utf8() is not none
  spec is_the_phrase = identical(written, Reading.of_words(old @puzzle.phrase_text))
  claim fails == (old @ending is none and typed.utf8() is none)
  claim if fails or old @ending is not none { identical(self, old self) }

  // **No spoiler.** The reply is the answer exactly when the session is over, and a guess ends it
  // exactly when it has the phrase's letters, divided into the phrase's words.
  claim if succeeds {
    (result is :answer(_)) == (@ending is not none) and result is not :hint(_) | :shown_word(_)
  }

  claim if succeeds and result is :answer(answer) { @is_its_answer(answer) }
  claim if is_judged {
    @ending == if is_the_phrase { some(:found) } else { none }
  }

  // **Fair credit.** What earns credit is this guess, as it was typed, and the reply names it all.
  claim if is_judged { identical(@guesses, old @guesses + [written]) }
  claim if is_judged { @knows_pictures_spelled_by(written) }
  claim if succeeds and @ending is none { @confirms_each_new_piece(result, old self) }
  claim if succeeds and @ending is none { @confirms_each_new_letter(result, old self) }
  claim if succeeds and @ending is none { @confirms_just_the_words_of(written, result, old self) }
  claim if succeeds and @ending is none { @finds_just_the_confirmed_words(result, old self) }
  claim if succeeds and result is :confirmation(right) { @is_true_confirmation(right, written) }
  claim if succeeds and result is :confirmation(right) { @names_each_covered_picture(right) }

  // Its question is about something that's still hidden, and the latest near miss is remembered.
  claim if succeeds and @ending is none {
    question_in(result) is some(question)
      and @is_worth_asking(question, written)
      and @remembers_near_miss(question, old self)
  }

  if @ending is some(ending) { return @answer(ending) }
  guess = Reading.of_words(typed.utf8() else fail :not_utf8)

  unsolved_before = @unsolved()
  var pieces = align.right_pieces(@puzzle, guess)
  words = align.right_words(@puzzle, guess, @found, @helped)
  @guesses = proof_only(@guesses + [guess])
  mark_parts(edit @known, @puzzle.first_reading, pieces)
  mark_parts(edit @known, @puzzle.phrase, words)
  mark_each(edit @found, words)
  prove is_earned(@known, @puzzle, @guesses)
  if guess.is_same_as(@puzzle.phrase) {
    @found = List.filled(@found.size, true)
    @ending = :found
    return @answer(:found)
  }

  // A piece that lies across several words is solved by the last of them to be found, and is
  // confirmed again by any guess that has them all.
  @add_solved(edit pieces, unsolved_before)
  @add_solved(edit pieces, pictures_within(@puzzle, words))

  next = @next_question(guess)
  if next is :almost_piece(piece) { @last_near_piece = piece }
  if next is :almost_word(word) { @last_near_word = word }
  if pieces.is_empty() and words.is_empty() { return :question(next) }
  :confirmation(Confirmation { pieces, words, next })
}

// Answers a request for help with the gentlest new hint about an unsolved piece or an unfound word,
// or with a question if there's none.
export fn Session.help(edit self) -> Reply {
  // **No wasted hint.** It's one of the author's, it's new, and its piece is unsolved or its word
  // unfound.
  claim if result is :hint(hint) {
    any index in 0..@given.size {
      hint == @puzzle.hints[index] and (old self).could_help(index) and @given[index]
    }
  }

  // **Gentle first.** No other hint is used up, none that could help is gentler, and help is only
  // refused when there's none.
  claim @given.count(is_given => is_given)
    == (old @given).count(is_given => is_given) + if result is :hint(_) { 1 } else { 0 }
  claim every index in 0..@given.size {
    if @ending is none and (old self).could_help(index) {
      result is :hint(hint) and hint.strength <= @puzzle.hints[index].strength
    }
  }

  // Ties go to pictures, then the latest near miss, then the fewest unknown letters, and then the
  // author's order.
  claim every index in 0..@given.size {
    if @given[index] and not (old @given)[index] { (old self).wins_every_tie(index) }
  }

  // With no hint to give, it names the first unsolved piece, or else the first unfound word.
  claim match result {
    :question(:out_of_hints(piece)) => @is_first_unsolved(piece)
    :question(:out_of_word_hints(word)) => @has_every_piece() and @is_first_unfound(word)
    :question(:write_phrase) => @has_every_piece() and @has_every_word()
    :question(_) | :confirmation(_) | :shown_word(_) => false
    :hint(_) | :answer(_) => true
  }

  // **No spoiler.**
  claim (result is :answer(_)) == (@ending is not none)
  claim if result is :answer(answer) { @is_its_answer(answer) }

  if @ending is some(ending) { return @answer(ending) }
  chosen = @smallest_useful_hint() else return :question(@question_without_hints())
  @given[chosen] = true
  if @puzzle.hints[chosen].about is :word(word) { @helped[word] = true }
  :hint(@puzzle.hints[chosen])
}

// Answers a request to be shown a word. That's the first one that's neither found nor shown, once
// no hint could help. The last such word is never shown, since it would complete the answer. With
// no word to show, the reply is the one that `help` gives.
export fn Session.show_word(edit self) -> Reply {
  // **Hints before words.**
  claim if result is :shown_word(_) {
    every index in 0..@given.size { not (old self).could_help(index) }
  }

  // **No wasted word.** It's the first that was neither found nor shown, with the phrase's letters.
  claim if result is :shown_word(word) {
    (old self).is_first_hidden(word.position)
      and word.letters.char_list() == @puzzle.phrase.at(@puzzle.phrase.parts[word.position])
  }

  // That word is remembered as shown, and no other.
  claim every position, is_shown in @shown {
    is_shown
      == ((old @shown)[position] or (result is :shown_word(word) and word.position == position))
  }

  // **No spoiler.** The solver is left with a word that they've neither found nor been shown.
  claim if result is :shown_word(_) {
    any word in 0..@found.size { @is_hidden(word) }
  }

  claim (result is :answer(_)) == (@ending is not none)
  claim if result is :answer(answer) { @is_its_answer(answer) }

  // A word is only refused for a hint, the end of the session, or to keep the last one back.
  claim if result is :question(_) { not @hides_two_words() }

  // Any other reply comes from one request for help.
  claim Session.help.calls.size == 1
  claim result is :shown_word(_) or Session.help returned result

  // A hint that it gets is used up, and no other.
  claim if result is :hint(hint) { not @is_new(hint) }
  claim @given.count(is_given => is_given)
    == (old @given).count(is_given => is_given) + if result is :hint(_) { 1 } else { 0 }

  reply = @help()
  if reply is not :question(_) { return reply }
  position = @word_to_show() else return reply
  @shown[position] = true
  @helped[position] = true
  letters = Text.from_chars(@puzzle.phrase.at(@puzzle.phrase.parts[position]))
  :shown_word(ShownWord { position, letters })
}

// Ends the session, and reveals the answer.
export fn Session.give_up(edit self) -> Reply {
  claim result is :answer(answer) and @is_its_answer(answer)
  claim if old @ending is none { @ending == :gave_up }

  ending = @ending else :gave_up
  @ending = ending
  @answer(ending)
}

// Returns the pictured pieces that the solver doesn't have yet, in order.
export fn Session.unsolved(self) -> List<Size> {
  claim is_rising(result)
  claim every piece in result { piece < @puzzle.first_reading.parts.size }
  claim every piece, span in @puzzle.first_reading.parts { result.has(piece) == not @knows(span) }

  // **Fair credit.** A picture stays on the list until the solver has written all its letters.
  claim every piece, span in @puzzle.first_reading.parts {
    if @puzzle.kinds[piece] is :pictured and not result.has(piece) {
      wrote_piece(@guesses, @puzzle.first_reading.at(span))
        or every at in span.start..span.end { wrote_word_at(@guesses, @puzzle.phrase, at) }
    }
  }

  var pieces = List<Size>()
  for piece in 0..@puzzle.first_reading.parts.size {
    if not @is_solved(piece) { pieces.push(piece) }
  }

  pieces
}

// Returns the words of the phrase that no guess has confirmed yet, in order.
export fn Session.unfound(self) -> List<Size> {
  claim is_rising(result)
  claim every word in result { word < @puzzle.phrase.parts.size }
  claim every word in 0..@puzzle.phrase.parts.size { result.has(word) == not @found[word] }

  // **Fair credit.** A word stays on the list until the solver has written it whole.
  claim every word, span in @puzzle.phrase.parts {
    result.has(word) or wrote_word(@guesses, @puzzle.phrase.at(span))
  }

  var words = List<Size>()
  for word, is_found in @found {
    if not is_found { words.push(word) }
  }

  words
}

fn Session.answer(self, ending: Ending) -> Reply {
  :answer(Answer { phrase: @puzzle.phrase_text, ending })
}
