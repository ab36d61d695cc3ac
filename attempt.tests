// The examples go through align.stet, so they show every picture that a guess has, whether in its
// place or spelled by whole words.

import ./align { right_in }
import ./placing { Slot, puzzle_of, text_of }
import ./samples { dragon, evening, rebus_of, stairs }

// ---- What makes an attempt ----

test "an attempt at the whole rebus has the pieces that stand in their places" {
  expect right_in(stairs(), each("salite le scale", "salitelescale")) == [1, 4]
  expect right_in(stairs(), "salite le scuole") == [1]
  expect right_in(dragon(), each("drago volente", "dragovolnte", "drago vonente")) == [1, 5]
}

test "an attempt needs every printed letter" {
  expect right_in(stairs(), "valite le scale") == [4]
  expect right_in(stairs(), each("salite te scale", "salite le scala")) == []
}

test "an attempt needs half of all the letters in its pieces" {
  // Its pieces have 11 of the rebus's 13 letters, and 11 of its own 31.
  expect right_in(stairs(), "salite le scale {"z".repeat(18)}") == [1, 4]
  expect right_in(stairs(), "salite le scale {"z".repeat(19)}") == [4]
}

test "a piece in its place counts for nothing if most of the guess is wrong" {
  expect right_in(dragon(), each("dolce mente", "lungo torrente")) == []
  expect right_in(stairs(), "sapere molto e male") == []
}

test "a picture's letters in the wrong place don't stop a guess from being an attempt" {
  expect right_in(stairs(), each("salite là le vette", "salite là le scala")) == [1]
  expect right_in(dragon(), each("dragoviva nera", "dragovite nera")) == [1]
}

test "a long piece is judged as a short one is" {
  long = rebus_of("E precipitevolissimevolmente", "E precipitevolissimevol mente")
  expect right_in(long, each("", "ali", "E precipitevolissimevolmenti")) == []
  expect right_in(long, "precipitevolissimevolmente") == [1]
}

// ---- Which pieces stand in their places (standing.stet) ----

test "a longer word in a piece's place isn't that piece" {
  expect right_in(stairs(), each("S ali re L pesca LE", "ali re pesca")) == [1, 2]
  expect right_in(stairs(), each("S ali regina L esca LE", "S ali mare L esca LE")) == [1, 4]
  expect right_in(stairs(), "S alibi re L esca LE") == [2, 4]
  expect right_in(stairs(), "salire L pesca LE") == [1, 2]
  expect right_in(stairs(), each("sali regina le scale", "sali mare le scale")) == [1, 4]
}

test "a longer word isn't the piece at either end of an attempt" {
  expect right_in(rebus_of("esca LE", "E scale"), "pesca le") == []
  expect right_in(rebus_of("S ali re", "Salire"), "S ali regina") == [1]
}

test "a piece that's out of step is in place if a word starts or ends with it" {
  expect right_in(stairs(), "S poi alite le scale") == [1, 4]
  expect right_in(stairs(), "sapore poi le scale") == [2, 4]
}

test "two wrong words for pictures aren't right for having the right length together" {
  expect right_in(evening(), each("CA blu tre", "cablu tre")) == []
}

type Division = Int where 0 <= it < 8

test "two words as long as two pictures have one only if it's a word, or they're as the phrase's" (
  in_phrase: Division,
  is_first: Bool,
  is_print_apart: Bool,
) {
  (reading, right, typed, edge) = if is_first {
    ("ABCD efg hilmn", "efghilmn", "efgzzzzz", 3)
  } else {
    ("ABCD hilmn efg", "hilmnefg", "zzzzzefg", 5)
  }

  in_guess = each(1..8)
  puzzle = rebus_of(reading, "abcd{right[..in_phrase]} {right[in_phrase..]}")
  guess = "abcd{if is_print_apart { " " } else { "" }}{typed[..in_guess]} {typed[in_guess..]}"
  expect right_in(puzzle, guess).has(if is_first { 1 } else { 2 })
    == (in_guess == edge or (in_guess == in_phrase and not is_print_apart))
}

// ---- A first reading is no attempt (first_reading.stet) ----

test "a wrong word for a picture isn't right for having a printed letter inside it" {
  expect right_in(dragon(), "DR spillo V tavola N tè") == [5]
  expect right_in(dragon(), each("DR ago V Olanda N tè", "drago V Olanda N tè")) == [1, 5]
  expect right_in(dragon(), "drspillo V tavola ntè") == [5]
  expect right_in(dragon(), "DR ago V elefante N caffè") == [1]
}

test "printed letters may stand alone in an attempt if they do in the phrase" {
  expect right_in(rebus_of("IL pesce cane", "Il pescecane"), "il pesceluna") == [1]
  expect right_in(rebus_of("re mare", "Remare"), "domare") == [1]
}

test "printed letters that stand alone out of order don't make a first reading" {
  expect right_in(stairs(), "salite le scale, l'ho letto da S") == [1, 4]
}

test "printed pieces beside an attempt don't make it a first reading" {
  expect right_in(evening(), each("ca case rade", "case rade, ca")) == [1]
  expect right_in(rebus_of("E lega nte", "Elegante"), "ma è eleganti") == [1]
}

test "a picture's word in a full first reading isn't an attempt, though it would be alone" {
  climb = rebus_of("S ali re", "Salire")
  expect right_in(climb, each("salita", "S salita")) == [1]
  expect right_in(climb, each("S salita re", "è S salita re")) == [2]
}

test "without the phrase's word lengths, a guess that could be naming pictures is taken so" {
  rowing = rebus_of("re MA re", "Remare")
  expect right_in(rowing, each("remae", "ma remate")) == [0]
  expect right_in(rowing, "ma remae") == []
  expect right_in(stairs(), "sal ite le scale") == [4]
}

test "a solver who writes a word for each piece has none that's inside a word" (slots: List<Slot>) {
  var pieces: List<Text> = ["A", "b"], words: List<Text> = ["a", "b"]
  for slot in slots.first_items(5) {
    pieces.push(slot.text())
    words.push(text_of(if slot.is_printed { slot.piece } else { slot.typed }))
  }

  var whole_words = Set<Text>()
  for end in 1..=words.size {
    for start in 0..end { whole_words.add(words[start..end].join("")) }
  }

  in_place = pieces_in_place(puzzle_of(pieces), Reading.of_words(words.join(" ")))
  expect in_place.all(piece => whole_words.has(pieces[piece].lower_ascii()))
}

// ---- Which words are the attempt (locate.stet) ----

test "other words around an attempt don't cost it a piece" {
  opening = each("boh,", "forse", "sì,")
  expect right_in(stairs(), "{opening} salite le scale, no?") == [1, 4]
  expect right_in(stairs(), "sembra dire sapore le scale, no?") == [2, 4]
  expect right_in(rebus_of("S ali re", "Salire"), each("salite", "salite, no?")) == [1]
}

test "a word beside an attempt doesn't mend its printed letters, or make half of it right" {
  expect right_in(stairs(), "{each("salite le scala", "salitelescala")}, male") == []
  expect right_in(rebus_of("S ali re", "Salire"), "salite, {each("credo", "penso")}") == []
}

test "each of two attempts has its own pieces" {
  expect right_in(stairs(), "salite le scale o sapore le scale") == [1, 2, 4]
}

test "words beside an attempt of another length neither earn nor cost it a piece" {
  expect right_in(dragon(), "drago {each("volantino", "volan")}, niente") == [1, 3]
  expect right_in(dragon(), "drago vola, {each("niente", "ovviamente")}") == [1, 3]
  expect right_in(dragon(), "drago volati, ovviamente") == [1]
  expect right_in(stairs(), "s salite le scuole") == [1]
  expect right_in(stairs(), "sai salite L scale") == [1]
  expect right_in(rebus_of("AB cd EF gh il mn", "abc defghilmn"), "xabcdx ab zefghilmn")
    == [3, 4, 5]
  expect right_in(stairs(), each("alite le scale", "forse alite le scale")) == [4]
  expect right_in(evening(), "capo blu, serata") == []
  expect right_in(rebus_of("AB cd ef gh il mn", "ab cdefghilmn"), "ab zzzzzghilmn xcdef ghilx")
    == []
}

test "a word that brings a short attempt closer to the rebus is a part of it" {
  expect right_in(stairs(), "salite le scal") == [4]
  expect right_in(stairs(), "salite le scal, è") == [1, 4]
}

// ---- Random attempts, among words that are made from the rebus's pieces ----

// No two pieces share a letter.
const pairs: List<Text> = ["ab", "cd", "ef", "gh", "il", "mn"]

type Pair = Int where 0 <= it < 6

// It never has all six, so a rebus is left with a picture.
type SomePairs = List<Pair> where it.size < 6

// The phrase has a space after this many letters, so with 0 it's one word.
type Cut = Int where 0 <= it < 12

// A rebus of those pieces, and the pieces that a solver gets wrong.
data Trial { printed: SomePairs, cut: Cut, wrong: SomePairs }

fn Trial.is_printed(self, piece: Int) -> Bool { @printed.any(one => one == piece) }
fn Trial.is_right(self, piece: Int) -> Bool { @wrong.all(one => one != piece) }
fn Trial.divided(self, letters: Str) -> Text { "{letters[..@cut]} {letters[@cut..]}" }

// Makes most of the attempt right, and at least half of the pieces pictures.
fn Trial.mostly_right(self) -> Trial {
  Trial { ..self, printed: @printed.first_items(3), wrong: @wrong.first_items(2) }
}

fn Trial.attempt(self) -> Text {
  @divided(List.filled_by(6, piece => if @is_right(piece) { pairs[piece] } else { "zz" }).join(""))
}

fn Trial.right_pieces(self) -> List<Size> {
  List.filled_by(6, piece => Size(piece)).filter(piece => @is_right(piece))
}

// Returns what the rules give a guess that has the attempt among its words.
fn Trial.pictures_due(self, guess: Str) -> List<Size> {
  is_half_right = 4 * 2 * @right_pieces().size >= guess.replace(" ", "").size + 12
  has_all_print = @wrong.all(piece => not @is_printed(piece))
  @right_pieces().filter(piece => is_half_right and has_all_print and not @is_printed(piece))
}

fn Trial.pictures_in_place(self, guess: Str) -> List<Size> {
  pieces = List.filled_by(6, piece => {
    if @is_printed(piece) { pairs[piece].upper_ascii() } else { pairs[piece] }
  })

  puzzle = rebus_of(pieces.join(" "), @divided(pairs.join("")))
  pieces_in_place(puzzle, Reading.of_words(guess)).filter(piece => not @is_printed(piece))
}

table Padding | start: Str | end: Str {
  bare        | ""         | ""
  leading     | "x"        | ""
  trailing    | ""         | "x"
  both        | "x"        | "x"
}

// A word beside an attempt, which has one or two pieces.
data Aside { piece: Pair, has_next: Bool, padding: Padding }

// Writes at most `limit` of the asides, and takes their letters from these pieces.
fn asides_of(asides: [Aside], limit: Size, pieces: [Text]) -> Text {
  words = asides.first_items(limit).map(aside => {
    taken = pieces[aside.piece % pieces.size..].first_items(if aside.has_next { 2 } else { 1 })
    Text("{aside.padding.start}{taken.join("")}{aside.padding.end}")
  })

  words.join(" ")
}

// Leaves out bare pieces, which could be a part of an attempt or of a first reading.
fn padded(asides: [Aside]) -> List<Aside> { asides.filter(aside => aside.padding is not :bare) }

test "an attempt has every picture that it got right, whatever words are around it" (
  drawn: Trial,
  before: List<Aside>,
  after: List<Aside>,
) {
  // The attempt is one word with all the print, and any number of its pictures may be wrong. The
  // words around it repeat pieces that it has.
  trial = Trial { ..drawn, cut: 0, wrong: drawn.wrong.filter(piece => not drawn.is_printed(piece)) }
  kept = trial.right_pieces().map(piece => pairs[piece])
  (opening, closing) = (asides_of(padded(before), 3, kept), asides_of(padded(after), 3, kept))
  guess = "{opening} {trial.attempt()} {closing}"
  expect trial.pictures_in_place(guess) == trial.pictures_due(guess)
}

test "an attempt with the phrase's word lengths has just its right pictures, whatever is beside it" (
  drawn: Trial,
  before: List<Aside>,
  after: List<Aside>,
) {
  trial = drawn.mostly_right()
  attempt = trial.attempt().replace(" ", each(" ", ""))
  guess = "{asides_of(before, 2, pairs)} {attempt} {asides_of(after, 2, pairs)}"
  expect trial.pictures_in_place(guess) == trial.pictures_due(guess)
}

test "the letters inside words beside it don't matter to an attempt that's too long or short" (
  drawn: Trial,
  spoiled: Pair,
  before: List<Aside>,
  after: List<Aside>,
) {
  // The attempt has all the print, and at least one wrong picture.
  near = Trial { ..drawn, wrong: [spoiled] + drawn.wrong.first_items(1) }.mostly_right()
  trial = Trial { ..near, printed: near.printed.filter(piece => near.is_right(piece)) }
  (opening, closing) = (asides_of(padded(before), 2, pairs), asides_of(padded(after), 2, pairs))

  (start, end) = trial.attempt().cut('z')
  attempt = "{start}{each("", "zz")}{end else panic("some piece is wrong")}"
  expect trial.pictures_in_place("{opening} {attempt} {closing}")
    == trial.pictures_in_place("{blanked(opening)} {attempt} {blanked(closing)}")
}

fn blanked(text: Str) -> Text { text.words().map(word => "x".repeat(word.size)).join(" ") }
