// Turns bytes from the disk into text that's safe on a terminal and can be told from any other.
import ./fragment { Folder, Kind }

const plain_in_shell = ascii_set_where(byte => {
  byte.is_letter() or byte.is_digit() or byte is '_' | '-' | '.' | '/' | '+' | ',' | ':' | '@'
})

fn is_printable_ascii(byte: u8) -> Bool { ' ' <= byte <= '~' }

// Spells a name as a shell would read it. Every byte beyond ASCII is escaped, since a letter or a
// space that only looks like the usual one is a reason for a fix to do nothing.
pub fn name(bytes: [u8]) -> Text {
  if not bytes.is_empty() and bytes.all(byte => plain_in_shell.has(byte)) {
    return bytes.utf8_lossy()
  }

  if bytes.all(byte => is_printable_ascii(byte) and byte != '\'') {
    return "'{bytes.utf8_lossy()}'"
  }

  "$'{bytes.map(escaped).join("")}'"
}

pub fn path(folder: Folder, entry_name: [u8]) -> Text { name(folder.path_to(entry_name)) }

fn escaped(byte: u8) -> Text {
  if byte is '\'' | '\\' { return "\\{Char(byte)}" }
  if is_printable_ascii(byte) { "{Char(byte)}" } else { "\\x{Int(byte).hex(2)}" }
}

// Shows a value as it's written, unless it's empty, is unsafe or could be taken for a quoted one.
pub fn value(bytes: [u8]) -> Text {
  text = bytes.utf8() else return name(bytes)
  looks_quoted = text.starts_with("'") or text.starts_with("$'")
  is_unsafe = text.chars.any(char => char.is_unsafe_to_print())
  if text.is_empty() or looks_quoted or is_unsafe { name(bytes) } else { text }
}

pub fn kind(it: Kind) -> Text {
  match it {
    :file => "a file"
    :null_link => "a link to /dev/null"
    :broken_link => "a broken link"
    :folder => "a folder, which the loader doesn't enter"
    :special => "a pipe, a socket or a device"
    :unreadable(why) => "unreadable ({why})"
  }
}
