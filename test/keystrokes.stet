// The bytes that a terminal sends for each key, for the tests and the scripts to type. Enter is
// written as "\r", Tab as "\t", and a scanner's line feed as "\n".

pub const escape = "\x1b"
pub const backspace = "\x7f"
pub const down = "\x1b[B"
pub const left = "\x1b[D"
pub const home = "\x1bOH"
pub const page_down = "\x1b[6~"

pub const find = "\x02"         // Ctrl-B
pub const interrupt = "\x03"    // Ctrl-C
pub const allow_saves = "\x07"  // Ctrl-G
pub const add_as_new = "\x0e"   // Ctrl-N
pub const quit = "\x11"         // Ctrl-Q
pub const list_all = "\x13"     // Ctrl-S
pub const clear_field = "\x15"  // Ctrl-U
pub const suspend = "\x1a"      // Ctrl-Z

pub fn alt(key: Str) -> Text { "{escape}{key}" }

pub fn paste(text: Str) -> Text { "\x1b[200~{text}\x1b[201~" }
