# Rebus Hint Keeper
A library for a puzzle server in C. It compares a solver's guesses with the hidden pieces of an Italian rebus, and chooses the smallest useful hint about a piece that's still unsolved.

A rebus has two readings of the same letters. In the first, printed letters alternate with pictured words, as in **S** *ali* *re* **L** *esca* **LE**. The second divides them afresh, into *Salire le scale*. The server keeps the pictures, the connections and the clock.

## Try it
```sh
stet build --lib c rebus.stet -o dist/c
cc -O2 -iquote dist/c hosts/c/play.c dist/c/rebus_rt.c dist/c/librebus.a -pthread -o dist/play
dist/play puzzles/stairs.txt
```
The solver's lines are marked here with `>`.
```text
S [2] [3] L [5] LE = (6, 2, 5)
Type a guess, ? for help, or ! to give up.
> pesca
You're close to [5]. Could it be a slightly different word?
> ?
About [5]: Pensa a che cosa serve quel verme.
> salire
[2] is "ali". [3] is "re". You have word 1 of the phrase. What does [5] show?
> esca
[5] is "esca". You have every piece. What phrase do their letters make?
> salire le scale
Solved: Salire le scale
```

## Calling it
Start from hosts/c/play.c, which makes most of these calls and handles every reply. The build writes dist/c/rebus.h, which documents each type. To ship the library, build it with `release` in place of `build`.

| Call | What it does |
|-|-|
| `rebus_Puzzle_new(pieces, phrase, hints)` | Checks a rebus, or says what's wrong with it. Each hint has a pictured piece, a strength (lower is gentler) and a text. |
| `rebus_Puzzle_diagram(&puzzle)` | Gives the length of each word of the phrase. |
| `rebus_Session_new(&puzzle, &session)` | Starts one solver's attempt. |
| `rebus_Session_guess(&session, bytes)` | Replies with a confirmation, a question, or the answer if this was it. A guess may be a picture's word, or any part of either reading. |
| `rebus_Session_help(&session)` | Replies with a hint, or with a question if no hint could help. |
| `rebus_Session_give_up(&session)` | Replies with the answer. |
| `rebus_Session_unsolved(&session)` | Lists the pictured pieces that are left. |

- Replies name pieces and words by position, from 0, so the server words them in its own language. Printed pieces are counted too.
- Free each puzzle, session, reply and list with its `rebus_drop_` function. Text from the library has no zero byte after it.
- Threads may share a puzzle. Use a session from one thread at a time.
- A guess that isn't UTF-8 is an ordinary failure. An author's text that isn't stops the call, so put `rebus_Puzzle_new` inside `rebus_TRY`, as play.c does.
- The same calls always get the same replies, so to restore a session, replay them.
- There are no size limits. With the sample rebus, a guess takes a few microseconds, and one of a megabyte takes up to a quarter of a second and 90 MB. So limit the length of a line in the server, and the rate of guesses too, since a list of every noun would solve the pictures.

NOTES.md says how guesses are judged, and how hints are chosen.

## What's proved
- A rebus is accepted only if its readings have the same letters in order, and no hint spells all of those letters in a row.
- Every hint is one of the author's, is about a piece that isn't solved, and is given at most once.
- No hint is given while a gentler one could help, so hints never get gentler as a session goes on. Until the session ends, a request for help gets a hint whenever one could help.
- The reply is the answer exactly when the session is over. Only giving up ends it, or a guess with the phrase's letters and words, and such a guess always does.
- Until then, writing a picture's word, as one word anywhere in a guess, solves that piece. A solved piece stays solved.
- No index in the library's own code is out of range.

## What's only tested
- Turning text into letters and words, and comparing those words, which the proofs above rely on.
- That a sound rebus is accepted, and the other reasons for refusing one.
- The rest of judging a guess: that a piece isn't credited wrongly, what's inferred from the phrase's words or from a nearly right attempt, and which question is asked. Random games are refereed against the rules.
- The choice between hints of equal strength.
- The C callers, which run under AddressSanitizer in test/hosts.sh.

Nothing can check what a hint means. One that gives the phrase away in other words, or talks about another piece, is the author's to catch.
