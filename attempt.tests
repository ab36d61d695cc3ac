import ./placing { Slot, puzzle_of, text_of }
import ./samples { rebus_of }

test "a solver who writes a word for each piece has none that's inside a word" (slots: List<Slot>) {
  var pieces: List<Text> = ["A", "b"], words: List<Text> = ["a", "b"]
  for slot in slots.first_items(5) {
    pieces.push(slot.text())
    words.push(text_of(if slot.is_printed { slot.piece } else { slot.typed }))
  }

  var whole_words = Set<Text>()
  for end in 1..=words.size {
    for start in 0..end { whole_words.add(words[start..end].join("")) }
  }

  in_place = pieces_in_place(puzzle_of(pieces), Reading.of_words(words.join(" ")))
  expect in_place.all(piece => whole_words.has(pieces[piece].lower_ascii()))
}

type Fate = printed | guessed_right | guessed_wrong

// A word beside an attempt, which happens to have one of its pieces at its start or its end.
data Stray { piece: u8, starts_with_it: Bool }

fn strays_of(strays: [Stray], pieces: [Text]) -> Text {
  words = strays.first_items(3).map(stray => {
    piece = pieces[Int(stray.piece) % pieces.size]
    if stray.starts_with_it { Text("{piece}x") } else { Text("x{piece}") }
  })

  words.join(" ")
}

test "an attempt has every picture that it got right, whatever words are around it" (
  fates: [Fate; 6],
  before: List<Stray>,
  after: List<Stray>,
) {
  if not fates.has(:guessed_right) { return }

  // No two pieces share a letter, and the attempt is one word.
  var pieces = List<Text>(), kept = List<Text>(), right = List<Size>(), attempt = ""
  for index, fate in fates {
    piece = "abcdefghilmn"[2 * index..2 * index + 2]
    pieces.push(if fate is :printed { piece.upper_ascii() } else { Text(piece) })
    attempt.add(if fate is :guessed_wrong { "zz" } else { piece })
    if fate is not :guessed_wrong { kept.push(piece) }
    if fate is :guessed_right { right.push(index) }
  }

  guess = Reading.of_words("{strays_of(before, kept)} {attempt} {strays_of(after, kept)}")
  pictures = pieces_in_place(puzzle_of(pieces), guess).filter(piece => fates[piece] is not :printed)
  is_half_right = 4 * kept.join("").size >= guess.letters.size + attempt.size
  expect pictures == if is_half_right { right } else { [] }
}

// No two pieces share a letter.
const pairs: List<Text> = ["ab", "cd", "ef", "gh", "il", "mn"]

type Pair = Int where 0 <= it < 6
type Cut = Int where 1 <= it < 12

// A rebus of those pieces, whose phrase is two words, and the pieces that a solver gets wrong.
data Trial { printed: List<Pair>, cut: Cut, wrong: [Pair; 2] }

fn Trial.is_printed(self, piece: Int) -> Bool { @printed.first_items(3).any(one => one == piece) }
fn Trial.is_right(self, piece: Int) -> Bool { @wrong.all(one => one != piece) }
fn Trial.divided(self, letters: Str) -> Text { "{letters[..@cut]} {letters[@cut..]}" }

fn Trial.attempt(self) -> Text {
  @divided(List.filled_by(6, piece => if @is_right(piece) { pairs[piece] } else { "zz" }).join(""))
}

fn Trial.pictures_in_place(self, guess: Str) -> List<Size> {
  pieces = List.filled_by(6, piece => {
    if @is_printed(piece) { pairs[piece].upper_ascii() } else { pairs[piece] }
  })

  puzzle = rebus_of(pieces.join(" "), @divided(pairs.join("")))
  pieces_in_place(puzzle, Reading.of_words(guess)).filter(piece => not @is_printed(piece))
}

table Padding | start: Str | end: Str {
  bare        | ""         | ""
  leading     | "x"        | ""
  trailing    | ""         | "x"
  both        | "x"        | "x"
}

// A word beside an attempt that has one or two of the pieces, whether the attempt does or not.
data Aside { piece: Pair, has_next: Bool, padding: Padding }

fn asides_of(asides: [Aside]) -> Text {
  words = asides.first_items(2).map(aside => {
    letters = pairs[aside.piece..].first_items(if aside.has_next { 2 } else { 1 }).join("")
    Text("{aside.padding.start}{letters}{aside.padding.end}")
  })

  words.join(" ")
}

test "an attempt with the phrase's word lengths has just its right pictures, whatever is beside it" (
  trial: Trial,
  before: List<Aside>,
  after: List<Aside>,
) {
  attempt = trial.attempt().replace(" ", each(" ", ""))
  guess = "{asides_of(before)} {attempt} {asides_of(after)}"

  right = List.filled_by(6, piece => Size(piece)).filter(piece => trial.is_right(piece))
  is_half_right = 4 * 2 * right.size >= guess.replace(" ", "").size + 12
  has_print = trial.wrong.all(piece => not trial.is_printed(piece))
  expect trial.pictures_in_place(guess)
    == right.filter(piece => is_half_right and has_print and not trial.is_printed(piece))
}

test "the letters inside words beside it don't matter to an attempt that's too long or short" (
  trial: Trial,
  before: List<Aside>,
  after: List<Aside>,
) {
  // An attempt has all the printed letters, and here a bare piece could be a part of it.
  sound = Trial { ..trial, printed: trial.printed.filter(piece => trial.is_right(piece)) }
  opening = asides_of(before.filter(aside => aside.padding is not :bare))
  closing = asides_of(after.filter(aside => aside.padding is not :bare))

  (start, end) = sound.attempt().cut('z')
  attempt = "{start}{each("", "zz")}{end else panic("some piece is wrong")}"
  expect sound.pictures_in_place("{opening} {attempt} {closing}")
    == sound.pictures_in_place("{blanked(opening)} {attempt} {blanked(closing)}")
}

fn blanked(text: Str) -> Text { text.words().map(word => "x".repeat(word.size)).join(" ") }
