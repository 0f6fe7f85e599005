// What the tests type.
pub const up = "\x1b[A"
pub const down = "\x1b[B"
pub const right = "\x1b[C"
pub const left = "\x1b[D"
pub const far_up = "\x1b[1;2A"
pub const far_down = "\x1b[1;2B"
pub const far_right = "\x1b[1;2C"
pub const far_left = "\x1b[1;2D"
pub const back_tab = "\x1b[Z"
pub const escape = "\x1b"

// These start with nothing selected, in a plan such as the example, which has two boxes.
pub const select_a1 = "\t\t\t"
pub const select_a2 = "\t\t\t\t"
pub const add_a7 = "g300\ra"

const arrows: List<Text> = [up, down, left, right, far_up, far_down, far_left, far_right]

// Every key in the help but q, and also =, which is the same as +. The numbers are for forms.
pub const all_keys: List<Text> = arrows
  + ["\r", "\t", back_tab, escape, "45", "170"]
  + "uUmjadecCbxnlLf[]<>sSrgvpi?wW+=-02".char_list().map(key => "{key}")
