// Reads a client's line. README.md describes the protocol.
import ./refusal { Refusal }
import ./words { Diff, Snapshot }

pub const max_line_size = words.max_diff_size + 1024

pub type Request = submit(snapshot: Snapshot, diff: Diff)

// Returns the token in a connection's first line.
pub fn parse_sign_in(line: [u8]) -> Text? { try (try line.utf8()).strip_prefix("AUTH ") }

pub fn parse(line: [u8]) -> Request fails Refusal {
  (verb, arguments) = first_word(line.utf8() else fail Refusal.unknown)
  request = match verb {
    "SUBMIT" => parse_submit(arguments)
    else => fail Refusal.unknown
  }

  request else fail Refusal.bad
}

fn parse_submit(arguments: Str) -> Request? {
  (snapshot, diff) = first_word(arguments)
  :submit(try Snapshot.of(snapshot), try Diff.of(diff))
}

// Only one space is dropped, since a diff may begin with more.
fn first_word(text: Str) -> (Str, Str) {
  (word, rest) = text.cut(' ')
  (word, rest else "")
}
