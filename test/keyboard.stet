// What a terminal sends for each key, for the scripts here and the tests in src/. Enter is "\r",
// and Tab is "\t".

pub const up = "\x1b[A"
pub const down = "\x1b[B"
pub const right = "\x1b[C"
pub const left = "\x1b[D"
pub const shift_up = "\x1b[1;2A"
pub const shift_down = "\x1b[1;2B"
pub const shift_left = "\x1b[1;2D"
pub const home_key = "\x1b[H"
pub const end_key = "\x1b[F"
pub const ctrl_home = "\x1b[1;5H"
pub const ctrl_end = "\x1b[1;5F"
pub const page_up = "\x1b[5~"
pub const page_down = "\x1b[6~"

pub const escape = "\x1b"
pub const backspace = "\x7f"
pub const delete = "\x1b[3~"
pub const f1 = "\x1bOP"
pub const f5 = "\x1b[15~"

pub const ctrl_c = "\x03"  // Copy, or quit if nothing is selected
pub const ctrl_d = "\x04"  // Discard, at the question on quitting
pub const ctrl_e = "\x05"  // Export as text
pub const ctrl_g = "\x07"  // Help
pub const ctrl_h = "\x08"  // Backspace
pub const ctrl_l = "\x0c"  // The editor has no use for this or for F5.
pub const ctrl_o = "\x0f"  // Overwrite, at the question on saving
pub const ctrl_p = "\x10"  // Change the grid
pub const ctrl_q = "\x11"  // Quit
pub const ctrl_r = "\x12"  // Give a guide
pub const ctrl_s = "\x13"  // Save
pub const ctrl_t = "\x14"  // Give the title and the author
pub const ctrl_u = "\x15"  // Empty the answer to a question
pub const ctrl_v = "\x16"  // Paste
pub const ctrl_w = "\x17"  // Export as pages
pub const ctrl_x = "\x18"  // Cut
pub const ctrl_y = "\x19"  // Redo
pub const ctrl_z = "\x1a"  // Undo

// A paste that the terminal marks as one.
pub fn marked_paste(text: Str) -> Text { "\x1b[200~{text}\x1b[201~" }
