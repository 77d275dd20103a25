// Names for the keys that tests press.

pub const up = "\x1b[A"
pub const down = "\x1b[B"
pub const right = "\x1b[C"
pub const end = "\x1b[F"
pub const back_tab = "\x1b[Z"
pub const escape = "\x1b"
