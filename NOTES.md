# Notes

## Rules that must always hold
1. **Same letters.** I'm only given a rebus whose two readings have exactly the same letters in order, ignoring spaces, punctuation and accents.
2. **No wasted hint.** I never get a hint about a piece that I've solved or a word that I've found, or the same hint twice.
3. **Gentle first.** I never get a hint of either kind while a gentler one could help me, and I'm never refused one while any could.
4. **No spoiler.** I see the full answer only when I've found it or given up. I never get a hint that has all the phrase's words in order, or all its letters in a row. I'm never shown the only word that I've neither found nor been shown.
5. **Fair credit.** A piece counts as solved when I've written its word, and never before I've written its letters. It then stays solved. A word of the phrase is never found before I've written it whole, and then stays found.
6. **No fatal text.** Whatever bytes an author's texts hold, I get a rebus or a refusal that names a real fault, and my server goes on.
7. **Hints before words.** I'm never shown a word while one of the author's hints could help me.
8. **No wasted word.** I'm never shown a word that I've found, or that I've been shown before.
9. **No free credit.** Being shown a word never solves a picture or finds a word for me.
10. **No stray credit.** A word beside my attempt never solves a picture just by having its letters inside it.
11. **No stray loss.** A word beside my attempt never costs me a picture just by having some piece's letters.

## Reading text
- Case is ignored too. Digits count as letters.
- Anything else divides words, including an apostrophe or a hyphen, so "l'amo" is two words. Invisible characters, such as a soft hyphen, are skipped.

## Checking a rebus
- A text that isn't UTF-8 is named before any other fault. Of several, it's the first: pieces in order, then the phrase, then hints in order.
- A rebus is refused if it has no pictured piece, a piece with no letters, a hint with nothing visible in it, a hint that isn't about a pictured piece or a word of the phrase, or a hint that spells the whole answer.
- A hint spells the answer if it has all the phrase's letters in a row, however they're divided, or every word of the phrase, whole and in order, whatever stands between them. Its words are read as a guess's are, and one that's twice in the phrase has to be there twice.
- A hint about a word is refused if it has that word whole, read as a guess's words are. If it also spells the answer, that's the reason given.
- A rebus is also refused if the phrase has exactly the words of the first reading, where a piece of several words counts as those words. That fault is named only if there's no other.

## Judging a guess
The examples are for "S ali re L esca LE", which is "Salire le scale".
- A piece is right if whole words of the guess spell a stretch of the rebus that includes it. "ali" and "salire" have *ali*, and "alibi" doesn't.
- If a word is pictured twice, its own word solves both places. A longer stretch, an attempt or the phrase's confirmed words solve only the places that they fit.
- It's also right if it stands in its place in an attempt at the whole rebus, as *ali* does in "salite le scale". An attempt has all the printed letters in order, and about half of its letters are in right pieces. A longer word in a piece's place, such as "pesca", isn't right, unless its other letters just fill the place of a neighbor, as the "te" of "salite" does.
- That piece and the letters that fill its neighbor's place may only be divided where the phrase is. So for "PER pesca re", "per pestare" has *re*, and "PER mela tre" doesn't.
- A guess with every printed piece as a word of its own, such as "S a mare L esca LE", is taken as the first reading, where a piece inside a wrong word is never right. That doesn't apply if the phrase itself has all those words, or nothing is printed, or to a plain attempt among the guess's words (see below).
- A word of the phrase is confirmed if the guess has it whole. One that's also a printed piece, such as "le", or a word of one, needs a right word beside it, unless a word next to it in the phrase was found before that guess, a hint about it was given, or it was shown.
- A word is found once a guess confirms it. Knowing its letters doesn't find it, and nor does a hint. Finding the answer finds every word, and giving up finds none.
- Words go by position. If a printed word is twice in the phrase, a hint, being shown or a found neighbor only counts for the one in that place.
- Copying printed letters can earn credit, since the solver may have meant them. A printed "TE" solves a pictured "tè", and two printed words that are neighbors in the phrase, such as "E LA", confirm each other.
- A piece is also solved once confirmed words cover all its letters, even from separate guesses.
- A confirmation repeats what a guess has right even if it was known. A piece that lies across words is listed by the guess that completes it, and by any later one that has all those words. Pieces and words are listed in the rebus's order. A guess never gets a hint.
- A word is a near miss if about one letter in three is wrong, unless it's itself a piece, one of another piece's words or a word of the phrase. It gets a question, and solves nothing.
- One word of a piece can be a near miss of a word of the phrase that has just that piece's letters. So "di vino" solves a pictured *di vino*, and is asked about the word "divino".
- The question after a guess is about the first of these that there is: a near miss of an unsolved piece; a near miss of an unfound word, even if all its letters are known; what the first unsolved piece shows; how the letters divide afresh, naming the first unfound word. Of several near misses, it's the first in the rebus.
- A solver who has every word is asked to write the phrase alone and in order, and the session goes on.
- The right letters with the wrong spaces aren't the answer, though they solve every piece.
- The answer has to be the phrase alone, in one guess. After the end, every guess and request gets the answer again.

## Which words are the attempt
Rules 10 and 11 go by these. README.md says where they can differ from what a solver meant.
- Words beside an attempt earn what they would alone, as the "te" of "secondo te" does. They also add to the letters of which about half have to be right, though never to the right ones.
- Words in a row are a *plain attempt* if they have the phrase's word lengths, perhaps with spaces left out, and either are the whole guess or have most of their letters in the right places. A guess may have several. Of two that overlap, it's the one with more such letters, or else the first.
- One word isn't an attempt if it stands for a piece, in a first reading with a word for each. So for "S ali re", "salita" has *ali*, and "S salita re" doesn't.
- **If there's no plain attempt, only the closest words can have a picture in its place.** Those are the words in a row that take the fewest changed, added or removed letters to spell the rebus. Ties go to the fewest added or removed, and then to the first.
- If the closest words lack a printed piece, or set one apart that the phrase doesn't, a picture also has to stand in its place once they're joined by the printed pieces near them. Such a piece is exactly where it should be, or is a word of its own within half the rebus's length of there.

## Choosing a hint
- Every hint is about one picture or one word of the phrase. One about a word can help from the start until that word is found, even if the pictures under it are solved.
- Gentler hints come first across the whole rebus and both kinds. A solver gets the gentle hints of every unsolved piece and unfound word before any stronger one.
- Between hints of equal strength, pictures come before words. Within each kind, the one whose near miss was last asked about comes first, then the one with the fewest unknown letters, and then the author's order. The latest near miss of a picture and that of a word are remembered separately.
- With no hint to give, help says that there are no more, and names the first unsolved piece, or else the first unfound word. With neither, it asks for the phrase alone and in order.
- Hints about different pieces or words are never the same. Two for one piece, or for one word, are the same if they differ only in white space at their ends, or in whether an accent is encoded with its letter or after it. Any other difference makes two hints, even of case, punctuation or a character that can't be seen. White space is Unicode's, so it includes a no-break space but not a zero-width one.
- A hint that's listed twice doesn't get the rebus refused. Of those that are the same, only the gentlest is given, or the first listed among equals, exactly as the author wrote it.
- A hint may name its own piece, but only a guess solves one. The library makes up no hints of its own.

## Showing a word
- A request to be shown a word gets a hint while one could help, just as a request for help would, and that hint is used up.
- Otherwise it shows the first word of the phrase that's neither found nor shown, unless that's the only one. With no word to show, it gets the reply that help would get. A plain request for help never shows a word.
- The last such word is kept back, since it would complete the answer. That holds whether the others were shown or found, and in a phrase of one word.
- The reply has the word's position, and its letters in lower case and without accents. A word that's twice in the phrase is shown once for each place.
- The solver still has to write a shown word, and questions go on naming it. Until it's found, its letters count toward no picture, and it does nothing for its neighbors.
