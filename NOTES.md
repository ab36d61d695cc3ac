# Notes

## Open questions
- **What is a "part"?** It's taken to be a pictured piece, so every hint is about one picture. There are no hints about the phrase as a whole, since those would concern solved pieces too. A solver who has every picture is asked to divide the letters afresh.
- **Do gentler hints come first for each piece, or across the rebus?** Across the rebus, which gives both. A solver gets the gentle hints of every unsolved piece before any stronger one.
- **Is a guess with the right letters and the wrong spaces the answer?** No, since dividing the letters is the puzzle. It solves every piece.

## Rules that must always hold
1. **Same letters.** I'm only given a rebus whose two readings have exactly the same letters in order, ignoring spaces, punctuation and accents.
2. **No wasted hint.** I never get a hint about a piece that I've solved, or the same hint twice.
3. **Gentle first.** I never get a hint while a gentler one could help me, and I'm never refused one while any could.
4. **No spoiler.** I see the full answer only when I've found it or given up.
5. **Fair credit.** A piece counts as solved when I've written its word, and never before I've written its letters. It then stays solved.
