// Reduces text to what counts in a rebus: its letters, and where they're divided.

import unicode

// A stretch of letters, from `start` up to but not including `end`.
pub data Span { start: Size, end: Size } where start <= end

pub fn Span.size(self) -> Size { @end - @start }
pub fn Span.overlaps(self, other: Span) -> Bool { @start < other.end and other.start < @end }

// A string of letters, divided into parts. Those are a phrase's words, or a first reading's pieces.
pub type Reading { pub readonly letters: List<Char> = [], pub readonly parts: List<Span> = [] }
  claim every span in @parts { span.start < span.end <= @letters.size }
  // The parts are in order, and share no letter.
  claim every later, span in @parts {
    every earlier in 0..later { @parts[earlier].end <= span.start }
  }

pub fn Reading.empty() -> Reading { Reading {} }

// Reads a text as words, in lower case and without accents.
pub fn Reading.of_words(text: Str) -> Reading {
  var reading = Reading {}, word = List<Char>()
  for c in unicode.fold_full(unicode.nfkd(text)).chars {
    match role_of(c) {
      :letter => word.push(c)
      :ignored => {}
      :divider => {
        reading.add_part(word)
        word.clear()
      }
    }
  }

  reading.add_part(word)
  reading
}

// Adds a part at the end, unless it has no letters.
pub fn Reading.add_part(edit self, letters: [Char]) {
  if letters.is_empty() { return }
  start = @letters.size
  @letters.extend(letters)
  @parts.push(Span { start, end: @letters.size })
}

// Returns the letters of the part at this position, if there's one.
pub fn Reading.part(self, index: Int) -> [Char]? { @at(try @parts.get(index)) }

// Returns the letters of each part.
pub fn Reading.part_list(self) -> List<List<Char>> {
  claim result.size == @parts.size and every index, span in @parts { result[index] == @at(span) }

  @parts.map(span => copy @at(span))
}

// Returns this stretch as a reading of its own, divided in the same places.
pub fn Reading.excerpt(self, span: Span) -> Reading {
  require span.end <= @letters.size
  claim result.letters == @at(span)
  claim every wanted: [Char] {
    if result.has_in_a_row(wanted) { @has_in_a_row(wanted) }
  }

  var excerpt = Reading {}, start = span.start
  for at in span.start..span.end {
    if not @is_break(at) { continue }
    excerpt.add_part(@letters[start..at])
    start = at
  }

  excerpt.add_part(@letters[start..span.end])
  prove every wanted: [Char] {
    every at in 0..span.size() + 1 {
      if excerpt.has_at(at, wanted) { @has_at(span.start + at, wanted) }
    }
  }

  excerpt
}

// Whether a part starts at this letter, or the reading ends there.
pub fn Reading.is_break(self, at: Int) -> Bool {
  next = @parts.get(@parts.partition_point(span => span.start < at))
  at == if next is some(span) { span.start } else { @letters.size }
}

// Whether this stretch is made of whole parts.
pub fn Reading.is_whole(self, span: Span) -> Bool { @is_break(span.start) and @is_break(span.end) }

// Whether this reading is divided only where `model` is, between two of the model's letters. Each
// of those stands `shift` letters later here.
pub fn Reading.is_divided_like(self, model: Reading, from: Size, to: Size, shift: Int) -> Bool {
  require shift <= @letters.size

  for at in from + 1..to {
    if @is_break(at + shift) and not model.is_break(at) { return false }
  }

  true
}

pub fn Reading.has_part(self, wanted: [Char]) -> Bool {
  claim result == any span in @parts { @letters[span.start..span.end] == wanted }
  claim if result { @spells(wanted) }

  @parts.any(span => @at(span) == wanted)
}

// Whether one whole part, or several whole parts in a row, have just these letters.
pub spec fn Reading.spells(self, wanted: [Char]) -> Bool {
  any first in 0..@parts.size { @spells_from(first, wanted) }
}

pub spec fn Reading.spells_from(self, first: Int, wanted: [Char]) -> Bool {
  start = @parts[first].start
  @has_at(start, wanted)
    and any last in first..@parts.size { @parts[last].end == start + wanted.size }
}

pub fn Reading.at(self, span: Span) -> [Char] {
  require span.end <= @letters.size
  claim result.size == span.end - span.start and @has_at(span.start, result)

  @letters[span.start..span.end]
}

// Whether both have the same letters, divided in the same places.
pub fn Reading.is_same_as(self, other: Reading) -> Bool {
  @letters == other.letters and @parts == other.parts
}

pub spec fn Reading.has_at(self, start: Int, wanted: [Char]) -> Bool {
  0 <= start <= @letters.size - wanted.size and @letters[start..start + wanted.size] == wanted
}

// Whether these letters come one after another anywhere in the reading, whatever divides them.
pub spec fn Reading.has_in_a_row(self, wanted: [Char]) -> Bool {
  any start in 0..@letters.size + 1 { @has_at(start, wanted) }
}

pub fn Reading.contains_in_a_row(self, wanted: [Char]) -> Bool {
  claim result == @has_in_a_row(wanted)

  for start in 0..@letters.size + 1 {
    if @letters[start..].starts_with(wanted) { return true }
  }

  false
}

// Whether each part of `wanted` is a whole part of this reading, in order, whatever is between
// them.
pub spec fn Reading.has_in_order(self, wanted: Reading) -> Bool { @has_rest(0, wanted, 0) }

// The same, for this reading's parts from `at` on, and those of `wanted` from `next` on. Any part
// may be used once, or passed over.
spec fn Reading.has_rest(self, at: Int, wanted: Reading, next: Int) -> Bool {
  if not (0 <= next < wanted.parts.size) { return true }
  if not (0 <= at < @parts.size) { return false }
  @has_rest(at + 1, wanted, next)
    or (@at(@parts[at]) == wanted.at(wanted.parts[next]) and @has_rest(at + 1, wanted, next + 1))
}

pub fn Reading.contains_in_order(self, wanted: Reading) -> Bool {
  claim result == @has_in_order(wanted)

  var found = 0
  for at, span in @parts {
    invariant found <= wanted.parts.size and @has_in_order(wanted) == @has_rest(at, wanted, found)

    word = wanted.part(found) else return true
    proof wanting_less_is_no_harder(self, at + 1, wanted, found)
    if @at(span) == word { found += 1 }
  }

  found == wanted.parts.size
}

// So nothing is lost by using the first part that matches.
proof fn wanting_less_is_no_harder(reading: Reading, at: Int, wanted: Reading, next: Int) {
  require 0 <= at, 0 <= next
  claim if reading.has_rest(at, wanted, next) { reading.has_rest(at, wanted, next + 1) }
  decreases reading.parts.size - at

  if at < reading.parts.size { wanting_less_is_no_harder(reading, at + 1, wanted, next) }
}

pub fn letters_of(text: Str) -> List<Char> { Reading.of_words(text).letters }

// Whether a reader would see nothing in this text.
pub fn is_invisible(text: Str) -> Bool {
  text.chars.all(c => {
    unicode.is_default_ignorable(c)
      or unicode.category(c) is :space_separator | :line_separator | :paragraph_separator | :control
  })
}

// Returns a text with no white space at its ends, and with each accent encoded after its letter.
pub fn wording_of(text: Str) -> Text {
  // Only accented stretches are decomposed, since NFD also swaps a few other characters for ones
  // that look the same, such as the Greek question mark for ";".
  var wording = "", accented = ""
  for c in unicode.trim(text).chars {
    if has_accent(c) {
      accented.push_char(c)
    } else {
      if not accented.is_empty() { wording.add(unicode.nfd(replace(edit accented, ""))) }
      wording.push_char(c)
    }
  }

  wording + unicode.nfd(accented)
}

fn has_accent(c: Char) -> Bool {
  c.utf8_size() > 1 and unicode.nfd("{c}").chars.any(is_accent)
}

fn is_accent(c: Char) -> Bool {
  unicode.category(c) is :nonspacing_mark | :spacing_mark | :enclosing_mark
}

type Role = letter | ignored | divider

// `c` comes from decomposed text, in which an accent is a character of its own.
fn role_of(c: Char) -> Role {
  if unicode.is_default_ignorable(c) { return :ignored }
  match unicode.category(c) {
    :nonspacing_mark | :spacing_mark | :enclosing_mark => :ignored
    // Unicode calls some apostrophes letters, such as U+02BC.
    :modifier_letter => :divider
    else => if unicode.is_letter(c) or unicode.is_digit(c) { :letter } else { :divider }
  }
}
