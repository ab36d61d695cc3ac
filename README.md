# Rebus Hint Keeper
A library for a puzzle server in C. It compares a solver's guesses with the hidden pieces of an Italian rebus, and chooses the smallest useful hint about a piece that's still unsolved.
