// Why a diagram can't be read, with the number of the document's line that's at fault.
pub data Refusal { line: Int, message: Text }
