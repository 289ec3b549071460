// What a terminal sends for the keys that the tests type. Enter is "\r" and Tab is "\t".
pub const escape = "\x1b"
pub const down = "\x1b[B"
pub const up_arrow = "\x1b[A"
pub const left_arrow = "\x1b[D"
pub const shift_right = "\x1b[1;2C"
pub const shift_tab = "\x1b[Z"
pub const end = "\x1b[F"
pub const delete = "\x1b[3~"
pub const backspace = "\x7f"
pub const erase = "\x15"  // Ctrl-U, which empties a field
pub const ctrl_c = "\x03"
pub const ctrl_z = "\x1a"

// A terminal sends Alt with a key as Esc and then that key.
pub fn alt(key: Str) -> Text { escape + key }

// Returns the keys that set the lane limit.
pub fn limit_keys(limit: Int) -> Text { "o{down.repeat(5)}{erase}{limit}\r" }

// Returns the keys that give the first shapes these numbers in the pack.
pub fn pack_keys(pack: [Int]) -> Text { "P{pack.map(count => "{erase}{count}").join(down)}\r" }

// A generated key, as a position in `any_keys`. Enter comes up most, so that there are pieces.
pub type Keystroke = Int where 0 <= it < any_keys.size
pub const any_keys = "\r\r\r \t{escape}hjklHJKLwasdrmxXuUf12[]neDobpcy+-R?PFT".char_list()
