# Reviews

## 2027-01-08, at 2aad3e9
Everything was tried through the C library and hosts/c/play.c. Printed pieces are in capitals.

- 4,428 random games (64,787 turns), with tied hints, repeated words, accents, mixed case and soft hyphens. A separate referee checked the hints, the shown and confirmed words, the pictures named by their own word, and the ending. It found nothing wrong.
- Attempts built from 20 known answers, with one letter of a picture changed, alone and among other words. That found the bug below.
- The last ticket's cases for House with no hints, hints that are nearly blank or nearly the answer, and the gaps that README.md and NOTES.md name.
- Guesses of a megabyte (at most 0.3 s and 88 MB), 1,000 hints asked for one by one (0.7 s in all), and a rebus of 2,000 pieces. There a guess as long as the rebus took 134 MB, and one three times as long took 401 MB, where README.md says 120 MB. No real rebus is that long.

### Bug
**A word such as "è" before an attempt can cost the solver a picture, and they then get a hint about it.**
- **Input:** the rebus "E lega N te S arto" = "Elegante sarto", with one hint, about *lega*. In a new session, guess "è eleganti sarto", and then ask for help.
- **Right answer:** *lega* and *arto* are confirmed, and help has no more hints. By NOTES.md, a piece is right if it stands in its place in an attempt. This guess has every printed letter in order, 11 of its 14 letters are in right pieces, and *lega* is between its E and its N. It isn't a first reading, since N and S aren't words of their own. "eleganti sarto", "o eleganti sarto" and "forse eleganti sarto" all get that answer.
- **What it did:** of the pictures, it confirmed only *arto*. Help then gave the hint about *lega*.
- **Also seen:** "è eleganti sarti" confirms nothing, while "o eleganti sarti" confirms *lega*. With the sample rebus, "s salite le scale" loses the *ali* that "salite le scale" has.

### For the owner to decide
These follow the written rules, so they aren't counted as bugs.
1. **A solver who lacks just one word can only give up.** In "S ali re SU" = "Salire su", "salire" and then "??" gets "no more hints". The ticket would show the word. This is the open question in NOTES.md.
2. **Keeping the last word back doesn't always hide anything.** In that rebus, "??" shows "salire", and the word that's kept back is printed. For "Piano piano", it shows "piano", and keeps back the same word.
3. **Requests alone can give every word, since each hint is checked by itself.** For "Salire le scale", the hints "Viene prima di le scale" about *salire* and "Vengono dopo salire le" about *scale* are both given. With just "Precede scale" about *le*, three "??" give that hint, "salire" and "le".
4. **A hint about a word can spell it out.** "S-C-A-L-E" is accepted as a hint about *scale*, though the whole phrase would be refused in that form.
5. **Copying the print can solve a picture.** In "TE S te" = "Teste", the guess "TE S boh" confirms the pictured *te*, though the solver wrote another word for it.
6. **Two rare kinds of character.** A hint of just U+2800, the blank Braille cell, is accepted and given as an empty line. A stroke isn't taken for an accent, so "sm ore" = "Smøre" is refused.
7. **In play.c, a request with a space beside it is a guess.** "? ", "?? " and " !" each get "What does [2] show?".
