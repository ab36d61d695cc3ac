// What claims say about a list of positions, such as the pieces or the words that a reply names.

// Whether these positions are in order, with no repeats.
pub spec fn is_rising(positions: [Size]) -> Bool {
  every later, position in positions {
    every earlier in 0..later { positions[earlier] < position }
  }
}
