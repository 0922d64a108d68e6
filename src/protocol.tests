expect parse("SUBMIT prod/db  -a\t+é ") == :submit("prod/db", " -a\t+é ")

test "a line that isn't a command is unknown" {
  expect parse(each("", "submit a b", " SUBMIT a b", "AUTH again")) fails :unknown
  expect parse([0xff]) fails :unknown
}

test "a submission needs a snapshot and a diff" {
  expect parse(each("SUBMIT", "SUBMIT a", "SUBMIT a  ", "SUBMIT  a b", "SUBMIT é b")) fails :bad
}

test "a diff can't hide part of itself from a reviewer" {
  expect parse("SUBMIT a +bad{each("\r", "\u{1b}[2K", "\u{202e}", "\u{2028}")}+good") fails :bad
}

test "a diff may be 64 KiB and no more" {
  expect parse("SUBMIT a {"x".repeat(65_536)}") is :submit(_, _)
  expect parse("SUBMIT a {"x".repeat(65_537)}") fails :bad
}

test "a withdrawal needs an id and nothing else" {
  expect parse("WITHDRAW 7") == :withdraw(7)
  expect parse("WITHDRAW{each("", " ", " 0", " -1", " x", " 7 now")}") fails :bad
}

test "a wait is endless, or a whole number of seconds" {
  expect parse("NEXT") == :next(forever)
  expect parse("NEXT 5") == :next(5s)
  expect parse("NEXT {Int.max_value()}") is :next(timeout) and timeout >= forever
  expect parse("NEXT {each("0", "-1", "1.5", "1 2", "99999999999999999999")}") fails :bad
}

test "a rejection needs a reason, and an approval may have one" {
  expect parse("APPROVE 7") == :judge(7, :approved(none))
  expect parse("APPROVE 7 looks right") == :judge(7, :approved("looks right"))
  expect parse("REJECT 7 wrong port") == :judge(7, :rejected("wrong port"))
  expect parse(each("REJECT 7", "REJECT 7  ", "APPROVE", "APPROVE 0", "APPROVE x")) fails :bad
  expect parse("{each("APPROVE", "REJECT")} 7 {each("a\rb", "x".repeat(1025))}") fails :bad
}
