import ./placing { Slot, puzzle_of, text_of }
import ./samples { rebus_of }

test "a solver who writes a word for each piece has none that's inside a word" (slots: List<Slot>) {
  var pieces: List<Text> = ["A", "b"], words: List<Text> = ["a", "b"]
  for slot in slots.first_items(5) {
    pieces.push(slot.text())
    words.push(text_of(if slot.is_printed { slot.piece } else { slot.typed }))
  }

  var whole_words = Set<Text>()
  for end in 1..=words.size {
    for start in 0..end { whole_words.add(words[start..end].join("")) }
  }

  in_place = pieces_in_place(puzzle_of(pieces), Reading.of_words(words.join(" ")))
  expect in_place.all(piece => whole_words.has(pieces[piece].lower_ascii()))
}

// ---- Random attempts, among words that are made from the rebus's pieces ----

// No two pieces share a letter.
const pairs: List<Text> = ["ab", "cd", "ef", "gh", "il", "mn"]

type Pair = Int where 0 <= it < 6

// It never has all six, so a rebus is left with a picture.
type SomePairs = List<Pair> where it.size < 6

// The phrase has a space after this many letters, so with 0 it's one word.
type Cut = Int where 0 <= it < 12

// A rebus of those pieces, and the pieces that a solver gets wrong.
data Trial { printed: SomePairs, cut: Cut, wrong: SomePairs }

fn Trial.is_printed(self, piece: Int) -> Bool { @printed.any(one => one == piece) }
fn Trial.is_right(self, piece: Int) -> Bool { @wrong.all(one => one != piece) }
fn Trial.divided(self, letters: Str) -> Text { "{letters[..@cut]} {letters[@cut..]}" }

// Makes most of the attempt right, and at least half of the pieces pictures.
fn Trial.mostly_right(self) -> Trial {
  Trial { ..self, printed: @printed.first_items(3), wrong: @wrong.first_items(2) }
}

fn Trial.attempt(self) -> Text {
  @divided(List.filled_by(6, piece => if @is_right(piece) { pairs[piece] } else { "zz" }).join(""))
}

fn Trial.right_pieces(self) -> List<Size> {
  List.filled_by(6, piece => Size(piece)).filter(piece => @is_right(piece))
}

// Returns what the rules give a guess that has the attempt among its words.
fn Trial.pictures_due(self, guess: Str) -> List<Size> {
  is_half_right = 4 * 2 * @right_pieces().size >= guess.replace(" ", "").size + 12
  has_all_print = @wrong.all(piece => not @is_printed(piece))
  @right_pieces().filter(piece => is_half_right and has_all_print and not @is_printed(piece))
}

fn Trial.pictures_in_place(self, guess: Str) -> List<Size> {
  pieces = List.filled_by(6, piece => {
    if @is_printed(piece) { pairs[piece].upper_ascii() } else { pairs[piece] }
  })

  puzzle = rebus_of(pieces.join(" "), @divided(pairs.join("")))
  pieces_in_place(puzzle, Reading.of_words(guess)).filter(piece => not @is_printed(piece))
}

table Padding | start: Str | end: Str {
  bare        | ""         | ""
  leading     | "x"        | ""
  trailing    | ""         | "x"
  both        | "x"        | "x"
}

// A word beside an attempt, which has one or two pieces.
data Aside { piece: Pair, has_next: Bool, padding: Padding }

// Writes at most `limit` of the asides, and takes their letters from these pieces.
fn asides_of(asides: [Aside], limit: Size, pieces: [Text]) -> Text {
  words = asides.first_items(limit).map(aside => {
    taken = pieces[aside.piece % pieces.size..].first_items(if aside.has_next { 2 } else { 1 })
    Text("{aside.padding.start}{taken.join("")}{aside.padding.end}")
  })

  words.join(" ")
}

// Leaves out bare pieces, which could be a part of an attempt or of a first reading.
fn padded(asides: [Aside]) -> List<Aside> { asides.filter(aside => aside.padding is not :bare) }

test "an attempt has every picture that it got right, whatever words are around it" (
  drawn: Trial,
  before: List<Aside>,
  after: List<Aside>,
) {
  // The attempt is one word with all the print, and any number of its pictures may be wrong. The
  // words around it repeat pieces that it has.
  trial = Trial { ..drawn, cut: 0, wrong: drawn.wrong.filter(piece => not drawn.is_printed(piece)) }
  kept = trial.right_pieces().map(piece => pairs[piece])
  (opening, closing) = (asides_of(padded(before), 3, kept), asides_of(padded(after), 3, kept))
  guess = "{opening} {trial.attempt()} {closing}"
  expect trial.pictures_in_place(guess) == trial.pictures_due(guess)
}

test "an attempt with the phrase's word lengths has just its right pictures, whatever is beside it" (
  drawn: Trial,
  before: List<Aside>,
  after: List<Aside>,
) {
  trial = drawn.mostly_right()
  attempt = trial.attempt().replace(" ", each(" ", ""))
  guess = "{asides_of(before, 2, pairs)} {attempt} {asides_of(after, 2, pairs)}"
  expect trial.pictures_in_place(guess) == trial.pictures_due(guess)
}

test "the letters inside words beside it don't matter to an attempt that's too long or short" (
  drawn: Trial,
  spoiled: Pair,
  before: List<Aside>,
  after: List<Aside>,
) {
  // The attempt has all the print, and at least one wrong picture.
  near = Trial { ..drawn, wrong: [spoiled] + drawn.wrong.first_items(1) }.mostly_right()
  trial = Trial { ..near, printed: near.printed.filter(piece => near.is_right(piece)) }
  (opening, closing) = (asides_of(padded(before), 2, pairs), asides_of(padded(after), 2, pairs))

  (start, end) = trial.attempt().cut('z')
  attempt = "{start}{each("", "zz")}{end else panic("some piece is wrong")}"
  expect trial.pictures_in_place("{opening} {attempt} {closing}")
    == trial.pictures_in_place("{blanked(opening)} {attempt} {blanked(closing)}")
}

fn blanked(text: Str) -> Text { text.words().map(word => "x".repeat(word.size)).join(" ") }
