fn are_close(typed: Str, wanted: Str) -> Bool { is_close(typed.char_list(), wanted.char_list()) }

test are_close {
  "ala", "ali"          => true
  "pesca", "esca"       => true
  "esche", "esca"       => true
  "tre", "re"           => true
  "valente", "volante"  => true
  "le", "re"            => false
  "ape", "ali"          => false
  "erba", "esca"        => false
  "elefante", "volante" => false
  "", "ali"             => false
}

// The lengths are those of the longer word.
table slips_allowed(length: Int) -> Int {
  3..=4   => 1
  5..=7   => 2
  8..=10  => 3
  11..=13 => 4
  else    => 0
}

test "about one letter in three may be wrong, missing or extra" {
  for length in 1..=13 {
    word = "abcdefghilmno"[..length]
    for slips in 1..=length {
      is_few = slips <= slips_allowed(length)
      expect are_close("z".repeat(slips) + word[slips..], word) == is_few
      expect are_close(word[slips..], word) == is_few
      expect are_close(word, word[slips..]) == is_few
    }
  }
}

fn plain_distance(from: [Char], to: [Char]) -> Int {
  if from.is_empty() or to.is_empty() { return from.size + to.size }
  if from[0] == to[0] { return plain_distance(from[1..], to[1..]) }
  changed = plain_distance(from[1..], to[1..])
  1 + min(changed, min(plain_distance(from[1..], to), plain_distance(from, to[1..])))
}

type Letter = Char where it is 'a'..='c'

test "the distance agrees with its definition" (from: List<Letter>, to: List<Letter>) {
  left: List<Char> = from.first_items(6).map(letter => letter)
  right: List<Char> = to.first_items(6).map(letter => letter)
  expect distance(left, right) == plain_distance(left, right)
}
