# Rebus Hint Keeper
A library for a puzzle server in C. It compares a solver's guesses with the hidden pieces of an Italian rebus, and chooses the smallest useful hint about a piece that's still unsolved, or a word of the phrase that's still unfound. When the hints run out, a solver can ask to be shown a word.

A rebus has two readings of the same letters. In the first, printed letters alternate with pictured words, as in **S** *ali* *re* **L** *esca* **LE**. The second divides them afresh, into *Salire le scale*. The server keeps the pictures, the connections and the clock.

## Try it
```sh
stet build --lib c rebus.stet -o dist/c
cc -O2 -iquote dist/c hosts/c/play.c dist/c/rebus_rt.c dist/c/librebus.a -pthread -o dist/play
dist/play puzzles/stairs.txt
```
The solver's lines are marked here with `>`.
```text
S [2] [3] L [5] LE = (6, 2, 5)
Type a guess, ? for help, ?? to be shown a word, or ! to give up.
> pesca
You're close to [5]. Could it be a slightly different word?
> ?
About [5]: Pensa a che cosa serve quel verme.
> salire
[2] is "ali". [3] is "re". You have word 1 of the phrase. What does [5] show?
> esca
[5] is "esca". You have every piece. Divide their letters afresh: what is word 2?
> ?
About word 3: Hanno i gradini.
> salire le scale
Solved: Salire le scale
```
Spaces and tabs around `?`, `??` or `!` are ignored. In a puzzle's file, `hint STRENGTH TEXT` is about the picture above it, and `word POSITION STRENGTH TEXT` is about a word of the phrase, counting from 1.

## Calling it
Start from hosts/c/play.c, which makes most of these calls and handles every reply. The build writes dist/c/rebus.h, which documents each type. To ship the library, build it with `release` in place of `build`.

| Call | What it does |
|-|-|
| `rebus_Puzzle_new(pieces, phrase, hints)` | Checks a rebus, or says what's wrong with it. Each hint is `about` a pictured piece or a word of the phrase, and has a strength (lower is gentler) and a text. |
| `rebus_Puzzle_diagram(&puzzle)` | Gives the length of each word of the phrase. |
| `rebus_Session_new(&puzzle, &session)` | Starts one solver's attempt. |
| `rebus_Session_guess(&session, bytes)` | Replies with a confirmation, a question, or the answer if this was it. A guess may be a picture's word, or any part of either reading. |
| `rebus_Session_help(&session)` | Replies with a hint, whose `about` says which kind it is, or with a question if no hint could help. |
| `rebus_Session_show_word(&session)` | Replies as help does while a hint could help. Otherwise it replies with a `shown_word`, which has the position and plain letters of the first word that's neither found nor shown. The last such word is kept back, since it would complete the answer, and the reply is then help's. |
| `rebus_Session_give_up(&session)` | Replies with the answer. |
| `rebus_Session_unsolved(&session)` | Lists the pictured pieces that are left. |
| `rebus_Session_unfound(&session)` | Lists the words of the phrase that no guess has confirmed. |

- Replies name pieces and words by position, from 0, so the server words them in its own language. Printed pieces are counted too.
- Free each puzzle, session, reply and list with its `rebus_drop_` function. Text from the library has no zero byte after it.
- Threads may share a puzzle. Use a session from one thread at a time.
- Every text goes in as bytes, and one that isn't UTF-8 is an ordinary failure. If it's an author's, the refusal names the piece, the phrase or the hint.
- The same calls always get the same replies, so to restore a session, replay them.
- There are no size limits. With the sample rebus, a guess takes a few microseconds, and one of a megabyte takes up to a quarter of a second and 90 MB. So limit the length of a line in the server, and the rate of guesses too, since a list of every noun would solve the pictures. A guess's work also grows with the square of the rebus's length, to 120 MB for one of 2,000 pieces, or 400 MB if the guess is three times as long as that rebus.

NOTES.md says how a rebus is checked, how guesses are judged, how hints are chosen, and when a word is shown.

## Where a guess is unclear
An attempt is told from the words beside it by having the phrase's word lengths. If no words have those, only the ones that come closest to the rebus can earn a picture by its place, so "drago vola, niente" doesn't give away the *tè* of "Drago volante". Punctuation isn't read, and the library can still take a guess in a way that the solver didn't mean.
- A word that brings a short attempt closer to the rebus is taken as part of it. "salite le scal, è" has *ali*, and "drago, ovviamente" has *tè*.
- A guess that could be the first reading is taken as that, unless it has an attempt with the phrase's word lengths. For "re MA re", "ma remate" has the first *re*, but "ma remae" doesn't, though "remae" does. Nor does an attempt of one word count where it could be a picture's name, as in "è eleganti, no" for "E lega nte".
- A misplaced space can cost a picture that's inside a wrong word, as "sal ite le scale" loses *ali*. But wrong words that happen to have the phrase's own lengths are an attempt.

## What's proved
These hold for every rebus and every series of calls that return. They start from the letters and words that a text is read as, and end at the reply that's handed to C. The claims are beside the code, and session/terms.stet defines the words that a session's claims use.

**The rebus**
- If any of its texts isn't UTF-8, it's refused for the first of them, before any other fault.
- Otherwise it's accepted exactly when all of these hold:
  - Its readings have the same letters in order, but not the same words.
  - It has a picture, and every piece has a letter.
  - Every hint is about a picture or a word of the phrase, and isn't blank.
  - No one hint spells the answer, by having all the phrase's letters in a row or all its words in order.
  - No hint about a word has that word whole.
- A refusal names a real fault. It says that a hint has its own word only if that hint doesn't spell the answer, and that the phrase isn't divided afresh only if there's no other fault.
- A session plays the author's own pieces, with their kinds, and the author's phrase and hints. The diagram has the length of each of that phrase's words.

**Credit**
- At the start, every picture is unsolved and every word is unfound. A printed piece is never unsolved.
- Until the session ends, writing a picture's word anywhere in a guess, as one whole word or several, solves that piece. A solved piece stays solved.
- A picture is never solved before its letters are written: either one guess had them all in a row, or each of them belongs to a word of the phrase that some guess had whole. Which other guesses with those letters earn it is only tested, such as that "salire" has *ali* and "alibi" doesn't.
- A word is found just when a reply confirms it or the answer is found, and never before some guess had it whole. It stays found. Help, being shown a word and giving up find none.

**The reply to a guess**
- Unless it's the answer, it confirms every piece that the guess solved, and every picture that its confirmed words cover. Every piece that it confirms is a solved picture.
- It confirms exactly those words of the phrase that the guess has whole. But a word that's also printed needs a right word beside it, unless it was shown, a hint about it was given, or a word next to it was found before that guess.
- The letters of whatever it confirms count as known from then on, and no others become known. Pieces and words are listed in order, with no repeats.
- Its question is about the first unsolved piece that the guess nearly has, or else the first unfound word that the guess nearly has, or else the first unsolved piece. Failing those, it asks for the letters to be divided afresh and names the first unfound word. With every word found, it asks for the phrase alone.
- A word that's itself a piece or a word of the phrase is never a near miss. One word of a longer piece, such as the "vino" of *di vino*, can only be a near miss of a piece or a word with just that piece's letters, such as "divino". How near a miss has to be is only tested.
- A guess fails only if it isn't UTF-8, and then it changes nothing.

**Hints**
- Every hint is one of the author's, exactly as written, and is about a picture that isn't solved or a word that isn't found. Only a request for help or for a word gets one.
- No two hints with the same wording are given for one piece, or for one word. Which texts have the same wording is only tested.
- No hint is given while a gentler one of either kind could help, so hints never get gentler as a session goes on. Until the session ends, a request for help gets a hint whenever one could help.
- Between hints of equal strength, pictures come before words. Within each kind, the one whose near miss was last asked about comes first, then the one with the fewest unknown letters, and then the author's order.

**Showing a word**
- A word is never shown while one of the author's hints could help, and only a request for a word gets one.
- It's the first word that's neither found nor shown before, with that word's letters. Being shown it solves no picture, finds no word and makes no letter known.
- After a word is shown, there's still another place in the phrase whose word is neither found nor shown. That word may be no secret, though: it may be printed, be named in a hint, or repeat a shown word, as in "Piano piano".
- Until the session ends, a request shows a word whenever no hint could help and at least two words are neither found nor shown. Any other reply is the one that help gives, and a hint that it gets is used up.

**The answer**
- The reply is the answer exactly when the session is over. Only giving up ends it, or a guess with the letters and words of the author's phrase, and such a guess always does.
- Every answer, from any call, has the author's phrase and says how the session ended, which never changes.

No index in the library's own code is out of range.

## What's only tested
- Turning text into letters and words, which all the proofs above rely on, and telling whether a hint is blank.
- That two hints have the same wording just when they differ only in white space at their ends, or in how an accent is encoded.
- Which pieces a guess has right beyond their own words. Stretches of the rebus, the words closest to it, and the placing of pieces in a nearly right attempt, are compared with full searches. What counts as an attempt, and as a longer word in a piece's place, is tried on examples, on random first readings, and on pairs of wrong words that are divided in every way.
- That words beside an attempt neither earn nor cost it a picture. It's tried on random attempts, among words that are made from the rebus's pieces.
- That a confirmation repeats a solved piece that the guess spells, and no piece that the guess has nothing to do with.
- How near a miss has to be.
- That a shown word's letters, typed back, are read as that word.
- That checking a rebus returns, whatever bytes it's given.
- Which fault is named if a rebus has several of the other kinds, and the letter at which two readings are said to differ.
- The C callers, which run under AddressSanitizer in test/hosts.sh, with several threads sharing a puzzle.

Random games are also refereed against the rules, by code that shares nothing with the library.

## What's left to the author
Nothing can check what a hint means, so the check for spoilers has three limits.
- An innocent hint is refused if it happens to have a short phrase's letters in a row, as "Che cosa li fa volare?" has those of "Sali", or its words in order. Such a hint needs rewording.
- A hint about a word is refused if it has that word whole. Even an innocent use of a short word needs rewording, as "Precede le cose" does in a hint about "le".
- Any other disguise is the author's to catch, such as the phrase backward or in other words. So is a hint that talks about another piece or word. Each hint is checked by itself, so several hints, or a hint and the shown words, can give away the whole phrase between them.
