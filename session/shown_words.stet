// Chooses which word of the phrase to show.

part of rebus

// Returns the first word that's neither found nor shown, if another would be left after it.
fn Session.word_to_show(self) -> Size? {
  claim if result is some(chosen) {
    @is_first_hidden(chosen) and any later in chosen + 1..@found.size { @is_hidden(later) }
  }

  claim if result is none { not @hides_two_words() }

  var first: Size? = none
  for word, is_found in @found {
    invariant if first is some(chosen) { chosen < word and @is_hidden(chosen) }
    invariant every seen in 0..word {
      if @is_hidden(seen) { first is some(chosen) and chosen == seen }
    }

    if is_found or @shown[word] { continue }
    if first is not none { return first }
    first = word
  }

  none
}
