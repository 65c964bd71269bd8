// What a terminal sends for each key. Within a string of keys, Enter is just written as \r.
pub const enter = "\r"
pub const escape = "\x1b"
pub const backspace = "\x7f"
pub const up = "\x1b[A"
pub const down = "\x1b[B"
pub const left = "\x1b[D"
pub const right = "\x1b[C"
pub const page_up = "\x1b[5~"
pub const page_down = "\x1b[6~"
pub const shift_tab = "\x1b[Z"
pub const control_c = "\x03"

// These open the selected row at each level, from the agency to a worker's kinds of pay, or on to
// a pair's lines.
pub const to_kinds = "\r\r\r"
pub const to_lines = "\r\r\r\r"
