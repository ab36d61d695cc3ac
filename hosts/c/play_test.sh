#!/bin/sh
# Plays games through the caller whose path is the first argument, and compares all that it prints.
set -eu
play=$1
work=$(mktemp -d)
trap 'rm -r "$work"' EXIT

# Plays the lines in $1, which is a format for printf, and expects the replies on standard input.
# $2 may name a variant of the sample.
game() {
  printf "$1" | "$play" "${2:-puzzles/stairs.txt}" > "$work/printed"
  {
    echo 'S [2] [3] L [5] LE = (6, 2, 5)'
    echo 'Type a guess, ? for help, ?? to be shown a word, or ! to give up.'
    cat
  } | diff - "$work/printed"
}

# Runs the caller with the arguments after $1. It has to exit with status 1, and print nothing but
# the message in $1, on standard error.
quits() {
  message=$1
  shift
  status=0
  "$play" "$@" < /dev/null > "$work/printed" 2> "$work/errors" || status=$?
  echo "play: $message" | diff - "$work/errors"
  diff /dev/null "$work/printed"
  [ "$status" = 1 ]
}

# Changes the sample by the sed command in $1, and expects it to be refused with the message in $2.
refused() {
  LC_ALL=C sed "$1" puzzles/stairs.txt > "$work/puzzle"
  quits "$2" "$work/puzzle"
}

game 'piume\n?\nRÈ\r\n?\nS ali re L esca LE\n?\nsalire le scale\nunread\n' <<'END'
What does [2] show?
About [3]: Guarda che cosa porta in testa.
[3] is "re". What does [2] show?
About [2]: Non conta l'uccello, ma una sua parte.
[2] is "ali". [3] is "re". [5] is "esca". You have every piece. Divide their letters afresh: what is word 1?
About word 1: È un verbo di moto.
Solved: Salire le scale
END

game 'r\350\nali\000re\n?\n?\n?\n?\n?\n?\n?\n?\n!\n' <<'END'
I can only read UTF-8.
[2] is "ali". [3] is "re". What does [5] show?
About [5]: Pensa a che cosa serve quel verme.
About word 1: È un verbo di moto.
About [5]: Il pescatore la mette sull'amo.
About word 3: Hanno i gradini.
About [5]: È una "pesca" senza l'iniziale.
About word 1: È il contrario di scendere.
About word 2: È un articolo plurale.
I have no more hints. What does [5] show?
The answer: Salire le scale
END

game 'pesca\n?\nsalite\nle scale\n' <<'END'
You're close to [5]. Could it be a slightly different word?
About [5]: Pensa a che cosa serve quel verme.
You're close to word 1. Could it be slightly different?
[5] is "esca". You have word 2 of the phrase. You have word 3 of the phrase. What does [2] show?
END

game 'ali re esca\nsalire le scala\n?\n?\nscale\n?\nsalire le scale\n' <<'END'
[2] is "ali". [3] is "re". [5] is "esca". You have every piece. Divide their letters afresh: what is word 1?
[2] is "ali". [3] is "re". You have word 1 of the phrase. You have word 2 of the phrase. You're close to word 3. Could it be slightly different?
About word 3: Hanno i gradini.
I have no more hints. What is word 3?
You have word 3 of the phrase. You have every word. Can you write the phrase alone, and in order?
You have every word. Can you write the phrase alone, and in order?
Solved: Salire le scale
END

game 'ali re esca\n??\n??\n??\n??\n?\n???\n??\r\n??\n??\nle\nsalire le scale\n' <<'END'
[2] is "ali". [3] is "re". [5] is "esca". You have every piece. Divide their letters afresh: what is word 1?
About word 1: È un verbo di moto.
About word 3: Hanno i gradini.
About word 1: È il contrario di scendere.
About word 2: È un articolo plurale.
I have no more hints. What is word 1?
You have every piece. Divide their letters afresh: what is word 1?
Word 1 is "salire".
Word 2 is "le".
I have no more hints. What is word 1?
You have word 2 of the phrase. You have every piece. Divide their letters afresh: what is word 1?
Solved: Salire le scale
END

grep -Ev '^(hint|word) ' puzzles/stairs.txt > "$work/no_hints"

# Blanks around a request are ignored. Anything else, or a blank inside it, makes it a guess.
for before in '' ' ' '\t' ' \t '; do
  for after in '' ' ' '\t' '\t  ' ' \r'; do
    lines=
    for typed in '?' '??' '' '? ?' '?!' '! no' '!'; do lines="$lines$before$typed$after\n"; done
    game "$lines" "$work/no_hints" <<'END'
I have no more hints. What does [2] show?
Word 1 is "salire".
What does [2] show?
What does [2] show?
What does [2] show?
What does [2] show?
The answer: Salire le scale
END
  done
done

game '? \n\t?? \nali?\n !\n' "$work/no_hints" <<'END'
I have no more hints. What does [2] show?
Word 1 is "salire".
[2] is "ali". What does [3] show?
The answer: Salire le scale
END

# A solver who just leaves isn't told the answer.
game '' < /dev/null

refused 's/^printed L$/printed -/' 'piece 4 has no letters'
refused 's/^pictured/printed/' 'no piece is pictured'
refused 's/^pictured esca/pictured amo/' 'the readings differ at letter 8'
refused 's/^pictured re/printed RE/' "hint 3 isn't about a picture"
refused 's/^hint 3 .*/hint 3 /' 'hint 7 is blank'
refused 's/^hint 3 .*/hint 3 S ali re L esca LE/' 'hint 7 spells the answer'
refused "s/^pictured re/pictured r$(printf '\350')/" "piece 3 isn't UTF-8"
refused "s/^phrase Salire/phrase Sal$(printf '\354')re/" "the phrase isn't UTF-8"
refused "s/^hint 2 È/hint 2 $(printf '\310')/" "hint 4 isn't UTF-8"
refused 's/^phrase .*/phrase S ali re L esca LE/' "the phrase isn't divided afresh"

for position in 4 0 -1 99999999999999999999 -99999999999999999999; do
  refused "s/^word 3/word $position/" "hint 11 is about a word that the phrase doesn't have"
done
refused 's/^word 3 .*/word 3 2 Le SCÀLE mobili/' "hint 11 has the word that it's about"
refused 's/^word 3 .*/word tre 2 Gradini/' "a word's hint needs a position, a strength and a text: tre 2 Gradini"
refused 's/^word 3 .*/word 3 Gradini/' 'a hint needs a strength and a text: Gradini'

quits 'usage: play PUZZLE'
quits "can't open $work/missing" "$work/missing"
refused '/^phrase /d' "there's no phrase in $work/puzzle"
{ cat puzzles/stairs.txt; echo 'phrase Sali'; } > "$work/two_phrases"
quits 'unexpected line: phrase Sali' "$work/two_phrases"
