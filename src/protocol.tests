expect parse("SUBMIT prod/db  -a\t+é ") == :submit("prod/db", " -a\t+é ")

test "a line that isn't a command is unknown" {
  expect parse(each("", "submit a b", " SUBMIT a b", "AUTH again")) fails :unknown
  expect parse([0xff]) fails :unknown
}

test "a submission needs a snapshot and a diff" {
  expect parse(each("SUBMIT", "SUBMIT a", "SUBMIT a  ", "SUBMIT  a b", "SUBMIT é b")) fails :bad
}

test "a diff can't hide part of itself from a reviewer" {
  expect parse("SUBMIT a +bad{each("\r", "\u{1b}[2K", "\u{202e}", "\u{2028}")}+good") fails :bad
}

// Unicode's default-ignorable characters, as the owner listed them.
fn is_listed(code: Int) -> Bool {
  code is 0xad | 0x34f | 0x61c | 0x115f..=0x1160 | 0x17b4..=0x17b5 | 0x180b..=0x180f
    or code is 0x200b..=0x200f | 0x202a..=0x202e | 0x2060..=0x206f | 0x3164 | 0xfe00..=0xfe0f
    or code is 0xfeff | 0xffa0 | 0xfff0..=0xfff8 | 0x1bca0..=0x1bca3 | 0x1d173..=0x1d17a
    or code is 0xe0000..=0xe0fff
}

fn is_accepted(line: Str) -> Bool {
  _ = parse(line) catch :bad { return false }
  true
}

test "of all characters, a reason refuses the unsafe ones, and a diff the listed ones as well" {
  set_time_limit(120s)
  for code in 0..=0x10ffff {
    char = Char.of(u32(code)) else continue
    is_safe = char == '\t' or not char.is_unsafe_to_print()
    expect is_accepted("REJECT 1 a{char}b") == is_safe
    expect is_accepted("SUBMIT a a{char}b") == (is_safe and not is_listed(code))
  }
}

test "a hidden character is found anywhere in a diff, and may be escaped" {
  text = "+".repeat(each(0, 1, 32_000))
  expect parse("SUBMIT a {text}\u{feff}{each("", text)}") fails :bad
  expect parse(`SUBMIT a +mal\u200blory`) == :submit("a", `+mal\u200blory`)
}

test "a diff may be 64 KiB and no more" {
  expect parse("SUBMIT a {"x".repeat(65_536)}") is :submit(_, _)
  expect parse("SUBMIT a {"x".repeat(65_537)}") fails :bad
}

test "a proposal needs a snapshot, a version and a diff that could be submitted" {
  expect parse("PROPOSE web 0  +a") == :propose("web", 0, " +a")
  expect parse("PROPOSE{each("", " web", " web 2", " web 2  ", " é 2 +a")}") fails :bad
  expect parse("PROPOSE web {each("", "-1", "+1", "x", "9223372036854775808")} +a") fails :bad
  expect parse("PROPOSE web 2 {each("+a\u{200b}", "+a\r+b", "x".repeat(65_537))}") fails :bad
}

test "a follower needs an id and a diff that could be submitted" {
  expect parse("FOLLOW 7  +a") == :follow(7, " +a")
  expect parse("FOLLOW{each("", " 7", " 7  ", "  +a", " 0 +a", " x +a")}") fails :bad
  expect parse("FOLLOW 7 {each("+a\u{200b}", "+a\r+b", "x".repeat(65_537))}") fails :bad
}

test "a withdrawal needs an id and nothing else" {
  expect parse("WITHDRAW 7") == :withdraw(7)
  expect parse("WITHDRAW{each("", " ", " 0", " -1", " x", " 7 now")}") fails :bad
}

test "a handover needs an id and one name" {
  expect parse("HANDOVER 7 bob") == :hand_over(7, "bob")
  expect parse("HANDOVER{each("", " 7", " 7 ", " bob", " 0 bob", " bob 7", " 7  bob")}") fails :bad
  expect parse("HANDOVER 7 {each("bob cy", "bob ", "Bob", "b".repeat(65))}") fails :bad
}

test "a wait is endless, or a whole number of seconds" {
  expect parse("NEXT") == :next(forever)
  expect parse("NEXT 5") == :next(5s)
  expect parse("NEXT {Int.max_value()}") is :next(timeout) and timeout >= forever
  expect parse("NEXT {each("0", "-1", "1.5", "1 2", "99999999999999999999")}") fails :bad
}

test "a rejection needs a reason, and an approval may have one" {
  expect parse("APPROVE 7") == :judge(7, :approved(none))
  expect parse("APPROVE 7 looks right") == :judge(7, :approved("looks right"))
  expect parse("REJECT 7 wrong port") == :judge(7, :rejected("wrong port"))
  expect parse(each("REJECT 7", "REJECT 7  ", "APPROVE", "APPROVE 0", "APPROVE x")) fails :bad
  expect parse("{each("APPROVE", "REJECT")} 7 {each("a\rb", "x".repeat(1025))}") fails :bad
}

test "a version or a history needs a snapshot, and a history may start after a version" {
  expect parse("VERSION prod/Web") == :ask(:version("prod/Web"))
  expect parse("HISTORY web") == :ask(:history("web", 0))
  expect parse("HISTORY web 7") == :ask(:history("web", 7))
  expect parse("VERSION{each("", " ", " é", " web 1", " {"s".repeat(257)}")}") fails :bad
  expect parse("HISTORY{each("", "  1", " é", " web -1", " web x", " web 1 2")}") fails :bad
}
