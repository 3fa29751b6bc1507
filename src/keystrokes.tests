// What a terminal sends for the keys that aren't plain characters.
pub const up = "\x1b[A"
pub const down = "\x1b[B"
pub const left = "\x1b[D"
pub const right = "\x1b[C"
pub const backspace = "\x7f"
