# Reviews

## 2027-01-08, at 2aad3e9
Everything was tried through the C library and hosts/c/play.c. Printed pieces are in capitals.

- 4,428 random games (64,787 turns), with tied hints, repeated words, accents, mixed case and soft hyphens. A separate referee checked the hints, the shown and confirmed words, the pictures named by their own word, and the ending. It found nothing wrong.
- Attempts built from 20 known answers, with one letter of a picture changed, alone and among other words. That found the bug below.
- The last ticket's cases for House with no hints, hints that are nearly blank or nearly the answer, and the gaps that README.md and NOTES.md name.
- Guesses of a megabyte (at most 0.3 s and 88 MB), 1,000 hints asked for one by one (0.7 s in all), and a rebus of 2,000 pieces. There a guess as long as the rebus took 134 MB, and one three times as long took 401 MB, where README.md says 120 MB. No real rebus is that long.

### Bug
**A word such as "è" before an attempt can cost the solver a picture, and they then get a hint about it.**
- **Input:** the rebus "E lega N te S arto" = "Elegante sarto", with one hint, about *lega*. In a new session, guess "è eleganti sarto", and then ask for help.
- **Right answer:** *lega* and *arto* are confirmed, and help has no more hints. By NOTES.md, a piece is right if it stands in its place in an attempt. This guess has every printed letter in order, 11 of its 14 letters are in right pieces, and *lega* is between its E and its N. It isn't a first reading, since N and S aren't words of their own. "eleganti sarto", "o eleganti sarto" and "forse eleganti sarto" all get that answer.
- **What it did:** of the pictures, it confirmed only *arto*. Help then gave the hint about *lega*.
- **Also seen:** "è eleganti sarti" confirms nothing, while "o eleganti sarti" confirms *lega*. With the sample rebus, "s salite le scale" loses the *ali* that "salite le scale" has.

### For the owner to decide
These follow the written rules, so they aren't counted as bugs.
1. **A solver who lacks just one word can only give up.** In "S ali re SU" = "Salire su", "salire" and then "??" gets "no more hints". The ticket would show the word. This is the open question in NOTES.md.
2. **Keeping the last word back doesn't always hide anything.** In that rebus, "??" shows "salire", and the word that's kept back is printed. For "Piano piano", it shows "piano", and keeps back the same word.
3. **Requests alone can give every word, since each hint is checked by itself.** For "Salire le scale", the hints "Viene prima di le scale" about *salire* and "Vengono dopo salire le" about *scale* are both given. With just "Precede scale" about *le*, three "??" give that hint, "salire" and "le".
4. **A hint about a word can spell it out.** "S-C-A-L-E" is accepted as a hint about *scale*, though the whole phrase would be refused in that form.
5. **Copying the print can solve a picture.** In "TE S te" = "Teste", the guess "TE S boh" confirms the pictured *te*, though the solver wrote another word for it.
6. **Two rare kinds of character.** A hint of just U+2800, the blank Braille cell, is accepted and given as an empty line. A stroke isn't taken for an accent, so "sm ore" = "Smøre" is refused.
7. **In play.c, a request with a space beside it is a guess.** "? ", "?? " and " !" each get "What does [2] show?".

## 2027-01-08, at ea067c1
A second review of the same code, also through the C library and hosts/c/play.c. The bug above is still there.

- 31,508 attempts built from 32 known answers, each with one wrong letter and an everyday word such as "credo" beside it, and compared with the attempt alone. 256 lost a picture (bug 1), and 40 gained one (bug 2).
- Wrong words written for the pictures, by hand (bug 3). In 1,333 attempts with a letter added or dropped, no picture was lost beyond that one and its neighbors.
- Each of the 144,762 characters of Unicode 14 inside a phrase, which was then shown, typed back, and typed in either case and either encoding of accents. The only mismatch was that "I" isn't the Turkish "ı".
- The threads of server_test.c with the C side under ThreadSanitizer, a session of a million turns (0.9 s, with no growth in peak memory), and the lowest and highest strengths. Nothing was wrong.
- The sample's file with CRLF, doubled, and cut at every byte. Each was played or refused, with no crash.
- A megabyte of characters that expand when they're read. U+FDFA was the worst, at 88 MB and 0.54 s, where README.md says a quarter of a second.

### Bugs
Each guess starts a new session, and each picture has one hint, of strength 1.

**1. A word beside an attempt can cost the solver a picture, if it happens to contain the picture that they got wrong.** Unlike the "è" above, it needn't be a printed piece, and it may come before or after.
- **Input:** the rebus "CA sera re" = "Case rare". Guess "case rade, credo", and then ask for help.
- **Right answer:** *sera* is confirmed, and the hint is about *re*. By NOTES.md, *sera* stands in its place in an attempt, and the "de" just fills the place of its neighbor. "case rade" gets that answer, and so do "case rade, penso" and "case rade, forse", which are as long as this guess.
- **What it did:** it confirmed no picture, and help gave the hint about *sera*.
- **Also seen:** the same with "direi" or "mi pare". In "S ali re E S cende re", "salire e scendete, credo" loses the *cende* that "salire e scendete" has.

**2. A word beside an attempt can solve a picture that the solver got wrong, which gives it away and withholds its hints.**
- **Input:** the rebus "DR ago V ola N tè" = "Drago volante". Guess "drago volanti, ovviamente", and then ask for help.
- **Right answer:** of the pictures, just *ago* and *ola* are confirmed, and the hint is about *tè*. The attempt has "ti" in its place, and no whole words spell a stretch that includes it. "drago volanti" and "drago volanti, suppongo" get that answer, and "ovviamente" alone confirms nothing.
- **What it did:** it also said `[6] is "tè"`, and help said that it had no more hints.
- **Also seen:** the same with "certamente" or "niente".

**3. Two wrong words can solve a picture by having the right length together, if the phrase has the printed pieces as words.**
- **Input:** the rebus "PER pesca re" = "Per pescare". Guess "PER mela tre" or "PER uva mare", and then ask for help twice.
- **Right answer:** nothing is confirmed, and both hints are given. By NOTES.md, a longer word in a piece's place isn't right unless its other letters just fill the place of a neighbor, and neither "t" nor "ma" fills that of *pesca*. "PER uva tre" and "PER mela mare" get that answer.
- **What it did:** it said `[3] is "re"`, and never gave the hint about *re*.

### For the owner to decide
These aren't counted as bugs, since the written rules allow them.
1. **A picture of several words may get no near miss when it's written that way.** For *di vino*, "divini" is told that it's close, and "di vini" isn't.
2. **An attempt solves a word that's pictured twice in only one place.** In "re MA re", "remate" confirms the first *re*, and help then gives the hint about the second. "re" solves both. NOTES.md's "solved in both places" could be read as covering attempts too.
3. **Small talk can solve a short picture.** "drago volanti, secondo te?" solves *tè*, as rule 5 requires.
4. **play.c refuses a file with a byte order mark, or with a line of just a space.** It says "unexpected line", and the fault can't be seen in what it prints.
