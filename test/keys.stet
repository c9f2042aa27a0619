// What a terminal sends for each key, for the tests and the scripts. Enter is \r and Tab is \t.

pub const up = "\x1b[A"
pub const down = "\x1b[B"
pub const right = "\x1b[C"
pub const left = "\x1b[D"
pub const home = "\x1b[H"
pub const end = "\x1b[F"
pub const page_up = "\x1b[5~"
pub const page_down = "\x1b[6~"
pub const ctrl_end = "\x1b[1;5F"
pub const escape = "\x1b"
pub const f5 = "\x1b[15~"

pub const backspace = "\x7f"
pub const delete = "\x1b[3~"
pub const alt_backspace = "\x1b\x7f"
pub const ctrl_backspace = "\x1b[127;5u"
pub const ctrl_delete = "\x1b[3;5~"
pub const alt_d = "\x1bd"

pub const next_link = "\x0e"       // Ctrl-N
pub const back = "\x02"            // Ctrl-B
pub const open = "\x0f"            // Ctrl-O
pub const rename_page = "\x12"     // Ctrl-R
pub const rename_heading = "\x14"  // Ctrl-T
pub const undo = "\x1a"            // Ctrl-Z
pub const redo = "\x1bz"           // Alt-Z
pub const cut_line = "\x0b"        // Ctrl-K
pub const cut_to_start = "\x15"    // Ctrl-U
pub const cut_word = "\x17"        // Ctrl-W
pub const put_back = "\x19"        // Ctrl-Y
pub const save = "\x13"            // Ctrl-S
pub const quit = "\x11"            // Ctrl-Q
pub const interrupt = "\x03"       // Ctrl-C

// These open a rename's dialog, and clear the old name from it.
pub const rename_to = "{rename_page}{cut_to_start}"
pub const heading_to = "{rename_heading}{cut_to_start}"

pub fn paste(text: Str) -> Text { "\x1b[200~{text}\x1b[201~" }
