// Words that several parts of a label's reader look for. Each list builds on the one above it, and
// every difference between them changes an answer, which vocabulary.tests shows. The words for a
// bound are in caveat.stet, and those for a unit are in units.stet.

// ---- Multiplying ----

// These multiply wherever they are, so "Retry * 8 bits" is refused.
pub const times_symbols: List<Str> = ["*", "×"]

// What a length may multiply with. `x` is also an axis, so outside a length it only multiplies if
// there's an amount beside it, and "Speed x axis" is a name.
pub const times_marks: List<Str> = times_symbols + ["x"]

// What makes a label suspected of multiplying. `times` is also a noun, as in "Retry Times 8 bits"
// and "(8 bits transit times)", so it's never taken as a part of a size.
pub const times_words: List<Str> = times_marks + ["times"]

// ---- Other arithmetic ----

// These change any size that they're beside.
pub const plain_signs: List<Str> = ["+", "/", "÷", "plus", "minus", "div"]

// The rest only change a length. Beside a fixed width they're about the value, as in "mod 256".
pub const signs: List<Str> = plain_signs + ["%", "^", "&", "mod"]

// ---- Being there only sometimes ----

// These count in two more places than the rest. They hedge a width whatever follows, as in "Key 8
// bits when set", and they make `bit` a flag and not a unit, as in "(if C bit is set)".
pub const plain_ifs: List<Str> = ["if", "when"]

// These may start a clause anywhere in a label, depending on what's around them.
pub const if_words: List<Str> = plain_ifs + ["iff", "unless"]

// These say the same with no clause after them.
pub const optional_words: List<Str> = ["optional", "conditional"]

// At the start of a note, these say so whatever follows. `iff` doesn't, since "(IFF)" is an
// acronym. Anywhere else `only` and `present` may be plain English.
pub const condition_openers: List<Str> = plain_ifs + optional_words + ["unless", "only", "present"]

// ---- Speaking of a size ----

pub const measures: List<Str> = ["length", "len", "size", "width"]

// These may come before a measure, as in "variable length".
pub const variable_words: List<Str> = ["var", "variable"]

// `varies` never comes before one, but it may be a note by itself, as the others may.
pub const variations: List<Str> = variable_words + ["varies"]
