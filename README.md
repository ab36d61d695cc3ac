# Rebus Hint Keeper
This is a library for a puzzle server in C. It compares a solver's guesses with the hidden pieces of an Italian rebus, confirms what they have right, and chooses the gentlest of the author's hints about what's left. When the hints run out, a solver can ask to be shown a word. The server keeps the pictures, the connections and the clock.

A rebus has two readings of the same letters. The *first reading* is a row of *pieces*, each of which is either printed letters or the word for a picture, as in **S** *ali* *re* **L** *esca* **LE**. The *phrase* divides those letters afresh, into *Salire le scale*, and is the answer.

## Play a rebus
hosts/c/play.c is a small caller that plays one rebus. Run these commands from the project's top folder to build it, and to send it six lines from a solver.
```sh
stet build --lib c rebus.stet -o dist/c
cc -O2 -iquote dist/c hosts/c/play.c dist/c/rebus_rt.c dist/c/librebus.a -pthread -o dist/play
printf '%s\n' pesca '?' salire esca '?' 'salire le scale' | dist/play puzzles/stairs.txt
```
It shows the rebus, with a number for each picture and the lengths of the phrase's words. Then it replies to each line.
```text
S [2] [3] L [5] LE = (6, 2, 5)
Type a guess, ? for help, ?? to be shown a word, or ! to give up.
You're close to [5]. Could it be a slightly different word?
About [5]: Pensa a che cosa serve quel verme.
[2] is "ali". [3] is "re". You have word 1 of the phrase. What does [5] show?
[5] is "esca". You have every piece. Divide their letters afresh: what is word 2?
About word 3: Hanno i gradini.
Solved: Salire le scale
```
To type your own guesses, run `dist/play puzzles/stairs.txt` by itself. Spaces and tabs around `?`, `??` or `!` are ignored.

## Write a puzzle file
The small caller reads a rebus from a file in UTF-8. This is the sample, with fewer hints.
```text
# Wings marked S, a king, and bait between L and LE.
phrase Salire le scale
printed S
pictured ali
hint 1 Non conta l'uccello, ma una sua parte.
hint 2 Sono due, e servono per volare.
pictured re
printed L
pictured esca
printed LE
word 3 2 Hanno i gradini.
```

| Line | What it means |
|-|-|
| `phrase TEXT` | This is the answer, as it will be shown at the end. A file has exactly one, on any line. |
| `printed TEXT` | The next piece of the first reading is these letters, which the solver can see. |
| `pictured TEXT` | The next piece is a picture, and this is the word or words that the solver has to find for it. |
| `hint STRENGTH TEXT` | This is a hint about the nearest piece above it, which has to be a picture. |
| `word POSITION STRENGTH TEXT` | This is a hint about a word of the phrase, counting from 1. |

Hints are optional. A strength is a whole number, and lower is gentler. Empty lines and lines that start with `#` are skipped. Any other line is refused, even one that has only a space or starts with a byte order mark. If the file or its rebus is refused, the caller says why on standard error and exits with status 1.

## Call it from a server
Start from hosts/c/play.c, which makes most of these calls and handles every reply. The build writes dist/c/rebus.h, which documents each type. To ship the library, build it with `release` in place of `build`.

| Call | What it does |
|-|-|
| `rebus_Puzzle_new(pieces, phrase, hints)` | It checks a rebus, and returns either a puzzle or what's wrong. |
| `rebus_Puzzle_diagram(&puzzle)` | It gives the length of each word of the phrase. |
| `rebus_Session_new(&puzzle, &session)` | It starts a session for one solver. |
| `rebus_Session_guess(&session, bytes)` | It replies with a confirmation, a question, or the answer if this was it, and never with a hint. A guess may be a picture's word, or any part of either reading. |
| `rebus_Session_help(&session)` | It replies with one of the author's hints, or with a question if no hint could help. |
| `rebus_Session_show_word(&session)` | Once no hint could help, it shows the first word that's neither found nor shown, unless that's the last such word. The reply has the word's position, and its letters in lower case without accents. Otherwise the call is just a request for help. |
| `rebus_Session_give_up(&session)` | It ends the session, and replies with the answer. |
| `rebus_Session_unsolved(&session)` | It lists the pictures that are left. |
| `rebus_Session_unfound(&session)` | It lists the words of the phrase that no guess has confirmed. |

- Replies name pieces and words by position, from 0, so the server words them in its own language. Printed pieces are counted too.
- Free each puzzle, session, reply and list with its `rebus_drop_` function. Text from the library has no zero byte after it.
- Threads may share a puzzle. Use a session from one thread at a time.
- Every text goes in as bytes, and one that isn't UTF-8 is an ordinary failure. If it's an author's, the refusal names the piece, the phrase or the hint.
- The same calls always get the same replies, so to restore a session, replay them.

NOTES.md has the rules for checking a rebus, judging a guess, and choosing a question or a hint.

## Time and memory
The library sets no size limits. So limit the length of a line in the server, and the rate of guesses too, since a list of every noun would solve the pictures. A guess's work can also grow with the square of the rebus's length.

These are measurements of one guess through C, and other inputs may cost more. Each time is the median of nine runs on one x86-64 machine, and the memory is the whole process's peak. The long rebus is "S ali re SU" = "Salire su" repeated 500 times, which makes 2,000 pieces.

| Rebus | Guess | Time | Memory |
|-|-|-:|-:|
| The sample | "salite le scale" | 3 µs | 2 MB |
| The sample | "sai salite L scale" | 6 µs | 2 MB |
| The sample | A megabyte of "a " | 0.04 s | 13 MB |
| The sample | A megabyte of U+FDFA, which is read as four words | 0.41 s | 88 MB |
| The long one | "salite su " 500 times | 0.14 s | 124 MB |
| The long one | "salit esu " 1,500 times | 0.70 s | 370 MB |

Times vary widely between runs. The megabyte of U+FDFA has taken as little as 0.27 s, and an earlier measurement gave 0.54 s.

## Where a guess is unclear
A nearly right attempt at the phrase earns the pictures that stand in their places, so "salite le scale" has *ali*. An attempt is told from the words beside it by having the phrase's word lengths. If no words have those, only the ones that come closest to the rebus can earn a picture by its place, so "drago vola, niente" doesn't give away the *tè* of "Drago volante". Punctuation isn't read, and the library can still take a guess in a way that the solver didn't mean.
- A word that brings a short attempt closer to the rebus is taken as part of it. "salite le scal, è" has *ali*, and "drago, ovviamente" has *tè*.
- A guess that could be the first reading is taken as that, unless it has an attempt with the phrase's word lengths. For "re MA re", "ma remate" has the first *re*, but "ma remae" doesn't, though "remae" does. Nor does an attempt of one word count where it could be a picture's name, as in "è eleganti, no" for "E lega nte".
- A misplaced space can cost a picture that's inside a wrong word, as "sal ite le scale" loses *ali*. But wrong words that happen to have the phrase's own lengths are an attempt.

## What's left to the author
Nothing can check what a hint means, so the check for spoilers has three limits.
- An innocent hint is refused if it happens to have a short phrase's letters in a row, as "Che cosa li fa volare?" has those of "Sali", or its words in order. Such a hint needs rewording.
- A hint about a word is refused if it has that word whole. Even an innocent use of a short word needs rewording, as "Precede le cose" does in a hint about "le".
- Any other disguise is the author's to catch, such as the phrase backward or in other words, or one word spelled out as "S-C-A-L-E". So is a hint that talks about another piece or word. Each hint is checked by itself, so several hints, or a hint and the shown words, can give away the whole phrase between them.

The last word that's kept back may also be no secret. It may be printed, be named in a hint, or repeat a shown word, as in "Piano piano".

## What's proved
These hold for every rebus and every series of calls that return. The proofs start from the letters and words that a text is read as, and end at the reply that's handed to C.
- **Only a sound rebus is played.** It's accepted exactly when its readings have the same letters and it passes the other checks in NOTES.md. A refusal names a real fault.
- **Credit is earned.** Until the session ends, writing a picture's word solves it. No picture is solved before the solver has written its letters, and no word is found before they've written it whole. Only a guess earns anything, and nothing is taken back.
- **Replies are true.** A confirmation names every picture that the guess solved and every word that it found, and nothing that's still unsolved or unfound. A question only names a picture or a word that's still left.
- **Hints are useful, and come gentlest first.** Each is the author's own, is about something that's still left, and isn't given twice. None is given while a gentler one could help, and ties go as NOTES.md says. Until the session ends, help is never refused while a hint could help.
- **Words are shown last.** A request shows a word exactly when the session is open, no hint could help, and at least two words are neither found nor shown. It shows the first of those.
- **The answer waits for the end.** The reply is the answer exactly when the solver has guessed the phrase or given up.
- **No index is out of range** in the library's own code.

## What's only tested
- Reading a text as letters and words is only tested, and the proofs rely on it. So is telling whether a hint is blank, and whether two hints are the same.
- Which pictures a guess earns beyond their own words is only tested, such as that "salire" and "salite le scale" have *ali* and "alibi" doesn't. That includes the rule that words beside an attempt neither earn nor cost it a picture. The tests use examples, random attempts and comparisons with full searches.
- Tests also cover how near a miss has to be, which solved pictures a confirmation repeats, and that a shown word is found when it's typed back.
- Tests check that checking a rebus returns whatever bytes it's given, which of several faults is named, and the letter at which two readings are said to differ.
- The C callers are run under AddressSanitizer, with several threads sharing a puzzle.

Random games are also refereed against the rules, by code that shares nothing with the library.

## Change the library
Run `stet prove --thorough` and then `stet test --thorough --scripts` to check a change. Claims are beside the code that they're about, and so are most tests, in the .tests file of the same name.

| File | What it does |
|-|-|
| rebus.stet | It has the replies, a session's state and the calls on a session. |
| session/ | These are the session's helpers for credit, hints, questions and shown words, and the terms that its claims use. |
| puzzle.stet, letters.stet | They check a rebus, and read a text as letters and words. |
| align.stet, near.stet | They find the pictures and words that one guess has right, or nearly has. |
| attempt.stet | It judges an attempt at the whole rebus, with help from the next four files. Its tests have the worked examples for them all. |
| locate.stet, first_reading.stet | They choose the words to judge, and set aside a guess that writes out the first reading. |
| placing.stet, standing.stet | They find the pieces in those words, and decide which stand in their places. |
| samples.tests, tests/games.tests, test/hosts.sh | They hold the sample rebuses, referee the random games, and run the C callers. |
