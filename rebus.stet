// Compares a solver's guesses with an Italian rebus, and chooses hints.

import ./puzzle
