// Returns the width that one line takes up, at a size of 1.
pub fn width_of(line: Str) -> F64 { measure(line).lines(1, F64.infinity())[0].width }
