import ./samples { dragon, stairs }

fn confirms(take pieces: List<Size>, next: Question) -> Reply {
  :confirmation(Confirmation { pieces, next })
}

fn stairs_answer(ending: Ending) -> Reply { :answer(Answer { phrase: "Salire le scale", ending }) }

test "guesses add up, and each reply asks about what's left" {
  var session = Session.new(stairs())
  expect session.guess("piume") == :question(:what_is(1))
  expect session.guess("ali") == confirms([1], :what_is(2))
  expect session.guess("esca") == confirms([4], :what_is(2))
  expect session.guess("") == :question(:what_is(2))
  expect session.guess("ali") == confirms([1], :what_is(2))
  expect session.unsolved() == [2]
  expect session.guess("re") == confirms([2], :regroup)
  expect session.guess("salire le scale") == stairs_answer(:found)
}

test "the phrase is found whatever its case, accents and punctuation" {
  var session = Session.new(stairs())
  expect session.guess(" SALÌRE, le  scale!\r\n") == stairs_answer(:found)
  expect session.unsolved() == []
}

test "the right letters aren't the answer until they're divided rightly" {
  var session = Session.new(dragon())
  reply = session.guess(each("DR ago V ola N tè", "dragovolante", "dra govolante"))
  expect reply == confirms([1, 3, 5], :regroup)
}

test "a session keeps the ending that it had first" {
  var quitter = Session.new(stairs())
  expect quitter.give_up() == stairs_answer(:gave_up)
  expect quitter.guess("salire le scale") == stairs_answer(:gave_up)
  expect quitter.unsolved() == [1, 2, 4]

  var winner = Session.new(stairs())
  _ = winner.guess("salire le scale")
  expect winner.give_up() == stairs_answer(:found)
  expect winner.guess("ali") == stairs_answer(:found)
}

test "a guess in Latin-1 is refused, and changes nothing" {
  var session = Session.new(dragon())
  expect session.guess(concat(["ago t", [0xe8]])) fails :not_utf8
  expect session.unsolved() == [1, 3, 5]
}
