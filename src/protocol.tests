expect parse("SUBMIT prod/db  -a\t+é ") == :submit("prod/db", " -a\t+é ")

test "a line that isn't a command is unknown" {
  expect parse(each("", "submit a b", " SUBMIT a b", "AUTH again")) fails :unknown
  expect parse([0xff]) fails :unknown
}

test "a submission needs a snapshot and a diff" {
  expect parse(each("SUBMIT", "SUBMIT a", "SUBMIT a  ", "SUBMIT  a b", "SUBMIT é b")) fails :bad
}

test "a diff can't hide part of itself from a reviewer" {
  expect parse("SUBMIT a +bad{each("\r", "\u{1b}[2K", "\u{202e}", "\u{2028}")}+good") fails :bad
}

test "a diff may be 64 KiB and no more" {
  expect parse("SUBMIT a {"x".repeat(65_536)}") is :submit(_, _)
  expect parse("SUBMIT a {"x".repeat(65_537)}") fails :bad
}
