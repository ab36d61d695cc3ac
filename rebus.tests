// Tests a session from its start to its end. Each part in session/ has its own tests, which share
// the helpers here.

import ./samples { dragon, rebus_of, stairs }

// ---- Replies ----

fn confirms(take pieces: List<Size>, next: Question, take words: List<Size> = []) -> Reply {
  :confirmation(Confirmation { pieces, words, next })
}

fn stairs_answer(ending: Ending) -> Reply { :answer(Answer { phrase: "Salire le scale", ending }) }

fn shows(position: Size, letters: Str) -> Reply { :shown_word(ShownWord { position, letters }) }

// ---- Sample hints and words ----

// Each of these is named for its picture and its strength.
const esca_minus_1 = Hint { about: :piece(4), strength: -1, text: "esca -1" }
const ali_2 = Hint { about: :piece(1), strength: 2, text: "ali 2" }
const ali_5 = Hint { about: :piece(1), strength: 5, text: "ali 5" }
const re_5_first = Hint { about: :piece(2), strength: 5, text: "re 5, first" }
const re_5_second = Hint { about: :piece(2), strength: 5, text: "re 5, second" }
const esca_9 = Hint { about: :piece(4), strength: 9, text: "esca 9" }

// Out of order on purpose.
const stairs_hints: List<Hint> = [esca_9, ali_5, esca_minus_1, re_5_first, re_5_second, ali_2]

const steps_hint = Hint { about: :word(2), strength: 1, text: "Hanno i gradini." }
const verb_hint = Hint { about: :word(0), strength: 1, text: "Un verbo di moto." }
const hook_hint = Hint { about: :piece(4), strength: 1, text: "Sta sull'amo." }
const fish_hint = Hint { about: :piece(4), strength: 2, text: "Attira i pesci." }
const article_hint = Hint { about: :word(1), strength: 3, text: "Un articolo." }

fn session_with_both_kinds() -> Session {
  Session.new(stairs([steps_hint, verb_hint, hook_hint, fish_hint, article_hint]))
}

fn hint_about(piece: Int) -> Hint { Hint { about: :piece(piece), strength: 1, text: "Guarda." } }
fn hints_about(pieces: [Int]) -> List<Hint> { pieces.map(piece => hint_about(piece)) }

// Asks for help until the reply isn't a hint.
fn Session.remaining_hints(edit self) -> List<Hint> {
  var hints = List<Hint>()
  while @help() is :hint(hint) { hints.push(hint) }
  hints
}

// Each is a near miss of the others.
type Rhyme = vino | pino | lino | tino | fino

// ---- Whole sessions ----

test "guesses add up, and each reply asks about what's left" {
  var session = Session.new(stairs())
  expect session.guess("piume") == :question(:what_is(1))
  expect session.guess("ali") == confirms([1], :what_is(2))
  expect session.guess("esca") == confirms([4], :what_is(2))
  expect session.guess("") == :question(:what_is(2))
  expect session.guess("ali") == confirms([1], :what_is(2))
  expect session.unsolved() == [2]
  expect session.guess("re") == confirms([2], :regroup(0))
  expect session.guess("salire le scale") == stairs_answer(:found)
}

test "the phrase is found whatever its case, accents and punctuation" {
  var session = Session.new(stairs())
  expect session.guess(" SALÌRE, le  scale!\r\n") == stairs_answer(:found)
  expect session.unsolved() == []
}

test "a digit is a letter, and its name doesn't stand for it" {
  ships = rebus_of("7 N avi", "7 navi")
  expect ships.diagram() == [1, 4]

  var session = Session.new(ships)
  expect session.guess("7") == :question(:what_is(2))
  expect session.guess("sette navi") == confirms([2], :regroup(0), words: [1])
  expect session.guess("7") == confirms([], :write_phrase, words: [0])
  expect session.guess("7 NAVI!") == :answer(Answer { phrase: "7 navi", ending: :found })
}

test "the right letters aren't the answer until they're divided rightly" {
  var session = Session.new(dragon())
  reply = session.guess(each("DR ago V ola N tè", "dragovolante"))
  expect reply == confirms([1, 3, 5], :regroup(0))

  var near_a_word = Session.new(dragon())
  expect near_a_word.guess("dra govolante") == confirms([1, 3, 5], :almost_word(0))
}

test "a session keeps the ending that it had first" {
  var quitter = Session.new(stairs())
  expect quitter.give_up() == stairs_answer(:gave_up)
  expect quitter.guess("salire le scale") == stairs_answer(:gave_up)
  expect quitter.unsolved() == [1, 2, 4]

  var winner = Session.new(stairs())
  _ = winner.guess("salire le scale")
  expect winner.give_up() == stairs_answer(:found)
  expect winner.guess("ali") == stairs_answer(:found)
}

test "help after the end repeats the answer" {
  var session = Session.new(stairs(stairs_hints))
  _ = session.give_up()
  expect session.help() == stairs_answer(:gave_up)

  var winner = Session.new(stairs(stairs_hints))
  _ = winner.guess("SALIRE, LE SCALE")
  expect winner.help() == stairs_answer(:found)
}

test "a guess in Latin-1 is refused, and changes nothing" {
  var session = Session.new(dragon())
  expect session.guess(concat(["ago t", [0xe8]])) fails :not_utf8
  expect session.unsolved() == [1, 3, 5]
}
