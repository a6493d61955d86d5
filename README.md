# crabcanon
A variable-length code that decodes from either end, so that a simulated music box can play one packed strip of notes forwards and backwards at once.
