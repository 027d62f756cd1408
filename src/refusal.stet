// Why a diagram can't be read.

// It has the number of the document's line that's at fault.
pub data Refusal { line: Int, message: Text }

// A label doesn't know its line, so this becomes a Refusal at its field's first line.
pub data BadLabel { message: Text }
