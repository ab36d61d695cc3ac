// Plays random games on random rebuses, and judges each reply only by what the solver has typed and
// been told. It shares no code with the library.

import ../puzzle { Hint, Piece, PieceKind, Puzzle, Subject }
import ../rebus { Question, Reply, Session, ShownWord }

// With so few syllables, pieces repeat and guesses often hit them.
table Syllable | plain: Str | fancy: Str {
  re           | "re"       | "RÈ"
  a            | "a"        | "à"
  li           | "li"       | "Lì"
}

type Strength = Int where 0 <= it <= 3
type Position = Int where 0 <= it <= 5

// A syllable of the rebus, and whether a piece or a word ends after it.
data Cell { syllable: Syllable, ends_piece: Bool, is_printed: Bool, ends_word: Bool }

type Step =
  | say(List<List<Syllable>>)
  | name_piece(Position)
  | name_words(List<Position>)
  | help
  | show_word
  | solve
  | give_up

data Rebus { pieces: List<Piece>, words: List<Text> }

// The last piece is always pictured, and gets one more syllable if the readings would be divided
// alike, so the rebus is sound.
fn rebus_from(cells: [Cell]) -> Rebus {
  var pieces = List<Piece>(), words = List<Text>(), piece = "", word = ""
  for cell in cells {
    piece.add(cell.syllable.plain)
    word.add(cell.syllable.plain)
    if cell.ends_word { words.push(replace(edit word, "")) }
    if cell.ends_piece {
      kind = if cell.is_printed { PieceKind.printed } else { PieceKind.pictured }
      pieces.push(Piece { kind, text: replace(edit piece, "") })
    }
  }

  piece.add("re")
  words.push(word + "re")
  if cells.all(cell => cell.ends_piece == cell.ends_word) {
    piece.add("a")
    words.push("a")
  }

  pieces.push(Piece { kind: :pictured, text: piece })
  Rebus { pieces, words }
}

// What someone watching the game has seen.
type Referee {
  rebus: Rebus,
  hints: List<Hint>,
  confirmed: Set<Int> = Set(),
  found: Set<Int> = Set(),
  shown: Set<Int> = Set(),
  given: List<Hint> = [],
  // Each guess's letters, without its spaces.
  typed: List<Text> = [],
}

fn Referee.is_open(self, piece: Int) -> Bool {
  @rebus.pieces[piece].kind is :pictured and not @confirmed.has(piece)
}

fn Referee.open_pieces(self) -> List<Int> {
  List.filled_by(@rebus.pieces.size, piece => piece).filter(piece => @is_open(piece))
}

fn Referee.open_words(self) -> List<Int> {
  List.filled_by(@rebus.words.size, word => word).filter(word => not @found.has(word))
}

fn Referee.needs_help_with(self, subject: Subject) -> Bool {
  match subject {
    :piece(piece) => @is_open(piece)
    :word(word) => not @found.has(word)
  }
}

// Whether each letter of a piece is in a piece or a word that some guess contained.
fn Referee.has_seen(self, piece: Int) -> Bool {
  if @typed.any(guess => guess.contains(@rebus.pieces[piece].text)) { return true }
  start = @rebus.pieces[..piece].sum(earlier => earlier.text.size)
  end = start + @rebus.pieces[piece].text.size
  var at = 0
  for word in @rebus.words {
    overlaps = at < end and start < at + word.size
    if overlaps and not @typed.any(guess => guess.contains(word)) { return false }
    at += word.size
  }

  true
}

// Returns the words of the phrase that a guess with these words should have confirmed.
fn Referee.earned_words(self, typed: [Text]) -> List<Size> {
  var earned = List<Size>()
  for index, word in @rebus.words {
    is_printed = @rebus.pieces.has(Piece { kind: :printed, text: word })
    is_helped = @shown.has(index) or @given.any(hint => hint.about == :word(index))
    may_stand_alone = not is_printed or is_helped or @found.has(index - 1) or @found.has(index + 1)
    if (may_stand_alone and typed.has(word))
        or @has_pair(typed, index - 1)
        or @has_pair(typed, index) {
      earned.push(index)
    }
  }

  earned
}

// Whether a guess has this word of the phrase, followed by the next.
fn Referee.has_pair(self, typed: [Text], first: Int) -> Bool {
  0 <= first < @rebus.words.size - 1
    and " {typed.join(" ")} ".contains(" {@rebus.words[first]} {@rebus.words[first + 1]} ")
}

fn Referee.judge_question(self, question: Question) {
  match question {
    :what_is(piece) | :almost_piece(piece) | :out_of_hints(piece) => { expect @is_open(piece) }
    :almost_word(word) => { expect @open_words().has(word) }
    :regroup(word) | :out_of_word_hints(word) => {
      expect @open_pieces().is_empty() and @open_words().first() == Int(word)
    }
    :write_phrase => {
      expect @open_pieces().is_empty() and @open_words().is_empty()
    }
  }
}

fn Referee.useful_hints(self) -> List<Hint> {
  @hints.filter(hint => @needs_help_with(hint.about) and not @given.has(hint))
}

fn Referee.judge_help(edit self, reply: Reply) {
  useful = @useful_hints()
  match reply {
    :hint(hint) => {
      expect useful.has(hint) and useful.all(other => hint.strength <= other.strength)
      expect @given.all(earlier => earlier.strength <= hint.strength)
      @given.push(hint)
    }
    :question(question) => {
      expect useful.is_empty()
      @judge_question(question)
    }
    :confirmation(_) | :answer(_) | :shown_word(_) => panic("help should give a hint or a question")
  }
}

fn Referee.ask_for_word(edit self, edit session: Session) {
  hidden = @open_words().filter(word => not @shown.has(word))
  if @useful_hints().is_empty() and hidden.size > 1 {
    expect session.show_word()
      == :shown_word(ShownWord { position: hidden[0], letters: @rebus.words[hidden[0]] })
    @shown.add(hidden[0])
    return
  }

  // Otherwise it's a request for help, which is judged on a copy.
  var twin = copy session
  reply = twin.help()
  @judge_help(reply)
  expect session.show_word() == reply
}

// Types `text`, whose plain words are `words`, and returns whether that ended the game.
fn Referee.guess(edit self, edit session: Session, text: Str, words: [Text]) -> Bool {
  @typed.push(words.join(""))
  earned = @earned_words(words)
  reply = session.guess(text)
  expect (reply is :answer(_)) == (words == @rebus.words)
  match reply {
    :answer(answer) => {
      expect answer.phrase == @rebus.words.join(" ") and answer.ending is :found
      expect session.unfound() == []
      return true
    }
    :confirmation(right) => {
      expect right.pieces.all(piece => @has_seen(piece))
      expect right.words.all(word => words.has(@rebus.words[word]))
      expect right.words == earned
      for piece in right.pieces { @confirmed.add(piece) }
      for word in right.words { @found.add(word) }
      @judge_question(right.next)
    }
    :question(question) => {
      expect earned.is_empty()
      @judge_question(question)
    }
    :hint(_) | :shown_word(_) => panic("nobody asked for help")
  }

  expect @open_pieces().all(piece => not words.has(@rebus.pieces[piece].text))
  false
}

test "every reply of a random game keeps the rules" (
  cells: List<Cell>,
  wishes: List<(Bool, Position, Strength)>,
  steps: List<Step>,
) {
  rebus = rebus_from(cells.first_items(9))
  var referee = Referee { rebus, hints: [] }
  pictures = referee.open_pieces()
  for number, (is_about_word, position, strength) in wishes {
    about: Subject = if is_about_word {
      :word(position % rebus.words.size)
    } else {
      :piece(pictures[position % pictures.size])
    }

    referee.hints.push(Hint { about, strength, text: "#{number}" })
  }

  phrase = rebus.words.join(" ")
  var session = Session.new(Puzzle.of_texts(rebus.pieces, phrase, referee.hints))
  for step in steps {
    match step {
      :say(said) => {
        spoken = said.first_items(4).filter(word => not word.is_empty())
        text =
          spoken.map(word => word.first_items(3).map(part => Text(part.fancy)).join("")).join(", ")
        words = spoken.map(word => word.first_items(3).map(part => Text(part.plain)).join(""))
        if referee.guess(edit session, text, words) { return }
      }
      :name_piece(position) => {
        word = rebus.pieces[position % rebus.pieces.size].text
        if referee.guess(edit session, word, [word]) { return }
      }
      :name_words(positions) => {
        words = positions.first_items(4).map(position => rebus.words[position % rebus.words.size])
        if referee.guess(edit session, words.join(" "), words) { return }
      }
      :help => referee.judge_help(session.help())
      :show_word => referee.ask_for_word(edit session)
      // Each ending is tried on a copy, so that the game goes on.
      :solve => {
        var winner = copy session, watcher = copy referee
        expect watcher.guess(edit winner, phrase.upper_ascii(), rebus.words)
      }
      :give_up => {
        var quitter = copy session
        expect quitter.give_up() is :answer(answer)
          and answer.phrase == phrase
          and answer.ending is :gave_up
        expect quitter.show_word() == quitter.give_up()
        expect quitter.unfound() == session.unfound()
      }
    }

    expect session.unsolved().map(piece => Int(piece)) == referee.open_pieces()
    expect session.unfound().map(word => Int(word)) == referee.open_words()
  }
}

test "no bytes that a solver sends can stop a session" (
  guesses: List<List<u8>>,
  texts: List<Text>,
) {
  rebus = rebus_from([Cell { syllable: :a, ends_piece: true, is_printed: true, ends_word: false }])
  var session = Session.new(Puzzle.of_texts(rebus.pieces, "are", []))
  for text in texts { expect session.guess(text) succeeds }
  for guess in guesses {
    _ = session.guess(guess) catch :not_utf8 {
      expect guess.utf8() is none
      continue
    }
  }
}
