# Notes

## Rules that must always hold
1. **Same letters.** I'm only given a rebus whose two readings have exactly the same letters in order, ignoring spaces, punctuation and accents.
2. **No wasted hint.** I never get a hint about a piece that I've solved or a word that I've found, or the same hint twice.
3. **Gentle first.** I never get a hint of either kind while a gentler one could help me, and I'm never refused one while any could.
4. **No spoiler.** I see the full answer only when I've found it or given up. I never get a hint that spells it, by having all the phrase's words in order or all its letters in a row. I'm never shown the only word that I've neither found nor been shown, even if it's printed or is the phrase's only word.
5. **Fair credit.** A piece counts as solved when I've written its word, and never before I've written its letters. It then stays solved. A word of the phrase is never found before I've written it whole, and then stays found.
6. **No fatal text.** Whatever bytes an author's texts hold, I get a rebus or a refusal that names a real fault, and my server goes on.
7. **Hints before words.** I'm never shown a word while one of the author's hints could help me.
8. **No wasted word.** I'm never shown a word that I've found, or that I've been shown before.
9. **No free credit.** Being shown a word never solves a picture or finds a word for me.
10. **No stray credit.** A word beside my attempt never solves a picture just by having its letters inside it.
11. **No stray loss.** A word beside my attempt never costs me a picture just by having some piece's letters.

Rules 10 and 11 go by "Which words are the attempt" below, and README.md gives their limits. An example that names no rebus is for "S ali re L esca LE", which is "Salire le scale".

## Reading text
- Case is ignored, and digits count as letters.
- Anything but a letter or an accent divides words, including an apostrophe or a hyphen, so "l'amo" is two words. Invisible characters, such as a soft hyphen, are skipped. An author's texts are read as a guess is.

## Checking a rebus
- A text that isn't UTF-8 is named before any other fault. Of several, it's the first: pieces in order, then the phrase, then hints in order.
- A rebus is refused if it has no picture, a piece with no letters, a hint with nothing visible in it, or a hint that isn't about a picture or a word of the phrase.
- It's refused for a hint that spells the answer, however the letters are divided and whatever stands between the words. Each word has to be whole, and one that's twice in the phrase has to be there twice. Failing that, it's refused for a hint that has the word of the phrase that it's about. A hint may name its own picture.
- It's refused if the phrase has exactly the words of the first reading, where a piece of several words counts as those words. That fault is named only if there's no other.

## Solving a picture
- A piece is right if whole words of the guess spell a stretch of the rebus that includes it. That holds even if they were copied from the print, so a printed "TE" solves a pictured "tè".
- It's also right if it stands in its place in an attempt. A longer word in its place, such as "pesca", isn't right, unless its other letters just fill the place of a neighbor, as the "te" of "salite" does. The piece and those letters may only be divided where the phrase is, unless the attempt has exactly the phrase's word lengths. So for "PER pesca re", "per pestare" has *re*, and "PER mela tre" doesn't.
- It's also solved once confirmed words cover all its letters, even from separate guesses.
- If a word is pictured twice, its own word solves both places. A longer stretch, an attempt or the phrase's confirmed words solve only the places that they fit.

## Which words are the attempt
- **Plain attempts come first.** Words in a row are one if they have the phrase's word lengths, perhaps with spaces left out, and either are the whole guess or have most of their letters in the right places. A guess may have several. Of two that overlap, it's the one with more such letters, or else the first.
- **If there's none, it's the closest words.** Those are the words in a row that take the fewest changed, added or removed letters to spell the rebus. Ties go to the fewest added or removed, and then to the first.
- **The closest words may be widened.** If they lack a printed piece, or set one apart that the phrase doesn't, they're joined by the printed pieces near them, and a picture has to stand in its place both ways. Such a piece is exactly where it should be, or is a word of its own within half the rebus's length of there.
- **A first reading is no attempt.** Words are taken as one if they have every printed piece in order as words of their own, as "S a mare L esca LE" does, unless the phrase does too or nothing is printed. That's asked of each plain attempt, or of the whole guess if there's none. Nor is one word an attempt if it stands for a piece, in a first reading with a word for each. So for "S ali re", "salita" has *ali*, and "S salita re" doesn't.
- **The chosen words have to be about half right.** They need all the printed letters in order, and about half of the guess's letters have to be in their right pieces. Words beside them add to the guess's letters but never to the right ones, and earn what they would alone, as the "te" of "secondo te" does.

## Finding a word, and the answer
- A word of the phrase is confirmed, and so found, if the guess has it whole. One that's also a printed piece, such as "le", or a word of one, needs a right word beside it, unless a word next to it in the phrase was found before that guess, a hint about it was given, or it was shown. Two printed words that are neighbors in the phrase, such as "E LA", confirm each other.
- Words go by position. One that's twice in the phrase is shown once for each place, and a hint, being shown or a found neighbor only counts for the one in that place.
- The answer has to be the phrase alone, in one guess. The right letters with the wrong spaces aren't the answer, though they solve every piece.
- Finding the answer finds every word, and giving up finds none. After either, every guess and request gets the answer again.

## Confirmations and questions
- A confirmation repeats what a guess has right even if it was known. A piece that lies across words is listed by the guess that completes it, and by any later one that has all those words. Pieces and words are listed in the rebus's order.
- A word is a near miss if about one letter in three is wrong, unless it's itself a piece or a word of the phrase. It gets a question, and solves nothing. One word of a longer piece can only be a near miss of a piece or a word with just that piece's letters. So "di vino" solves a pictured *di vino*, and is asked about the word "divino".
- The question after a guess is about the first of these that there is: a near miss of an unsolved piece; a near miss of an unfound word, even if all its letters are known; what the first unsolved piece shows; how the letters divide afresh, naming the first unfound word, even if it was shown. Of several near misses, it's the first in the rebus.
- With no hint to give, help says that there are no more, and names the first unsolved piece, or else the first unfound word.
- After a guess or a request, a solver who has every word is asked to write the phrase alone and in order, and the session goes on.

## Choosing a hint
- A hint about a word can help from the start until that word is found, even if the pictures under it are solved.
- Between hints of equal strength, pictures come before words. Within each kind, the one whose near miss was last asked about comes first, then the one with the fewest unknown letters, and then the author's order. The latest near miss of a picture and that of a word are remembered separately.
- Hints about different pieces or words are never the same. Two for one piece, or for one word, are the same if they differ only in white space at their ends, or in whether an accent is encoded with its letter or after it. Any other difference makes two hints, even of case, punctuation or a character that can't be seen. White space is Unicode's, so it includes a no-break space but not a zero-width one.
- A hint that's listed twice doesn't get the rebus refused. Of those that are the same, only the gentlest is given, or the first listed among equals, exactly as the author wrote it.
