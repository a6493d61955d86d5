// A variable-length code that decodes from either end, so that one packed strip of notes can be
// played forwards and backwards at once.

pub module
