// Why an input can't be used, and the line of its file that's at fault.
pub data Refusal { line: Int, reason: Text }
