// The kinds of text that people give the desk. Each fits on one line of the protocol.
import unicode

pub const max_diff_size = 64 << 10

// A name is in lower case, so that `Ann` and `ann` can't pass for two people.
pub type Name = Text where 1 <= it.size <= 64 and it.bytes.all(byte => is_name_byte(byte))
pub type Snapshot = Text where 1 <= it.size <= 256 and it.bytes.all(byte => byte is '!'..='~')
pub type Diff = Text where it.size <= max_diff_size and is_readable(it)
pub type Reason = Text where it.size <= 1024 and is_readable(it)

// What may be submitted. `Diff` allows more, so that changes stored by older builds still open.
pub type VisibleDiff = Diff where not it.chars.any(char => unicode.is_default_ignorable(char))

// The people who can sign in to the running server. It isn't saved.
pub type Team = List<Name>

fn is_name_byte(byte: u8) -> Bool { byte is 'a'..='z' | '0'..='9' | '.' | '_' | '-' | '@' }

// With a control character or a change of direction, a diff could hide part of itself from the
// reviewer who reads it in a terminal.
fn is_readable(text: Str) -> Bool {
  for char in text.chars {
    if char != '\t' and char.is_unsafe_to_print() { return false }
  }

  not text.is_blank()
}
