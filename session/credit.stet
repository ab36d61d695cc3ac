// Keeps track of the letters that a solver knows. A piece is solved once all its letters are known.

part of rebus

fn Session.is_solved(self, piece: Int) -> Bool {
  require 0 <= piece < @puzzle.first_reading.parts.size
  claim result == @knows(@puzzle.first_reading.parts[piece])

  @unknown_letters(@puzzle.first_reading.parts[piece]) == 0
}

fn Session.unknown_letters(self, span: Span) -> Int {
  require span.end <= @known.size

  @known[span.start..span.end].count(is_known => not is_known)
}

// Adds those of the candidates that are now solved, and keeps the pieces in order.
fn Session.add_solved(self, edit pieces: List<Size>, candidates: [Size]) {
  proved require is_rising(pieces),
    every piece in candidates { piece < @puzzle.first_reading.parts.size }
  claim is_rising(pieces)
  claim every piece: Size {
    pieces.has(piece)
      == ((old pieces).has(piece)
        or (candidates.has(piece) and @knows(@puzzle.first_reading.parts[piece])))
  }

  for done, piece in candidates {
    invariant every later, listed in pieces {
      every earlier in 0..later { pieces[earlier] != listed }
    }

    invariant every other: Size {
      pieces.has(other)
        == ((old pieces).has(other)
          or (candidates[..done].has(other) and @knows(@puzzle.first_reading.parts[other])))
    }

    if @is_solved(piece) { pieces.push_unique(piece) }
  }

  pieces.sort()
}

// Returns the pictured pieces whose letters are all in these words of the phrase.
fn pictures_within(puzzle: Puzzle, words: [Size]) -> List<Size> {
  proved require every word in words { word < puzzle.phrase.parts.size }
  claim every piece in result { piece < puzzle.first_reading.parts.size }
  claim every piece, span in puzzle.first_reading.parts {
    result.has(piece)
      == (puzzle.kinds[piece] is :pictured
        and every at in span.start..span.end { is_in_parts(at, puzzle.phrase, words) })
  }

  var covered = List.filled(puzzle.phrase.letters.size, false), pictures = List<Size>()
  mark_parts(edit covered, puzzle.phrase, words)
  for piece, span in puzzle.first_reading.parts {
    if puzzle.kinds[piece] is :printed { continue }
    if covered[span.start..span.end].all(is_covered => is_covered) { pictures.push(piece) }
  }

  pictures
}

// Marks each letter that's in one of these parts of the reading.
fn mark_parts(edit marks: [Bool], reading: Reading, parts: [Size]) {
  proved require marks.size == reading.letters.size,
    every part in parts { part < reading.parts.size }
  claim keeps(old marks, marks)
  claim every part in parts {
    every at in reading.parts[part].start..reading.parts[part].end { marks[at] }
  }

  claim every at in 0..marks.size {
    if marks[at] and not (old marks)[at] { is_in_parts(at, reading, parts) }
  }

  for part in parts { mark_span(edit marks, reading.parts[part]) }
}

fn mark_span(edit marks: [Bool], span: Span) {
  require span.end <= marks.size
  claim every at in 0..marks.size {
    marks[at] == ((old marks)[at] or span.start <= at < span.end)
  }

  for at in span.start..span.end { marks[at] = true }
}

fn mark_each(edit marks: [Bool], positions: [Size]) {
  proved require every at in positions { at < marks.size }
  claim every at in 0..marks.size { marks[at] == ((old marks)[at] or positions.has(at)) }

  for at in positions { marks[at] = true }
}
