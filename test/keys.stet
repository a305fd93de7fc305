// What a terminal sends for each key that isn't a letter, for the tests in src/ and the script
// here. Enter and Tab need no names, since a string has "\r" and "\t".
pub const escape = "\x1b"
pub const up = "\x1b[A"
pub const down = "\x1b[B"
pub const right = "\x1b[C"
pub const left = "\x1b[D"
pub const home = "\x1b[H"
pub const end = "\x1b[F"
pub const delete = "\x1b[3~"
pub const backspace = "\x7f"
pub const ctrl_c = "\x03"
