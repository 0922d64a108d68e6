// Reads a client's line. README.md describes the protocol.
import ./change { Id, Verdict, Version }
import ./desk { Cursor }
import ./engine { Question }
import ./refusal { Refusal }
import ./words { Name, Reason, Snapshot, VisibleDiff }

pub const max_line_size = words.max_diff_size + 1024

pub type Request =
  | submit(snapshot: Snapshot, diff: VisibleDiff)
  | propose(snapshot: Snapshot, base: Version, diff: VisibleDiff)
  | follow(id: Id, diff: VisibleDiff)
  | withdraw(id: Id)
  | hand_over(id: Id, colleague: Name)
  | next(timeout: Duration)
  | judge(id: Id, verdict: Verdict)
  | ask(Question)

// Returns the token in a connection's first line.
pub fn parse_sign_in(line: [u8]) -> Text? { try (try line.utf8()).strip_prefix("AUTH ") }

pub fn parse(line: [u8]) -> Request fails Refusal {
  (verb, arguments) = first_word(line.utf8() else fail Refusal.unknown)
  request = match verb {
    "SUBMIT" => parse_submit(arguments)
    "PROPOSE" => parse_propose(arguments)
    "FOLLOW" => parse_follow(arguments)
    "WITHDRAW" => parse_id(arguments).map(id => Request.withdraw(id))
    "HANDOVER" => parse_hand_over(arguments)
    "NEXT" => parse_next(arguments)
    "APPROVE" => parse_approve(arguments)
    "REJECT" => parse_reject(arguments)
    "LIST" => parse_cursor(arguments).map(after => Request.ask(:list(after)))
    "SHOW" => parse_id(arguments).map(id => Request.ask(:show(id)))
    "PUBLISHED" => parse_cursor(arguments).map(after => Request.ask(:published(after)))
    "VERSION" => Snapshot.of(arguments).map(snapshot => Request.ask(:version(snapshot)))
    "HISTORY" => parse_history(arguments)
    else => fail Refusal.unknown
  }

  request else fail Refusal.bad
}

fn parse_submit(arguments: Str) -> Request? {
  (snapshot, diff) = first_word(arguments)
  :submit(try Snapshot.of(snapshot), try VisibleDiff.of(diff))
}

fn parse_propose(arguments: Str) -> Request? {
  (snapshot, rest) = first_word(arguments)
  (version, diff) = first_word(rest)
  base = try Version.of(try version.parse_digits(10))
  :propose(try Snapshot.of(snapshot), base, try VisibleDiff.of(diff))
}

fn parse_follow(arguments: Str) -> Request? {
  (id, diff) = first_word(arguments)
  :follow(try parse_id(id), try VisibleDiff.of(diff))
}

fn parse_hand_over(arguments: Str) -> Request? {
  (id, colleague) = first_word(arguments)
  :hand_over(try parse_id(id), try Name.of(colleague))
}

fn parse_next(arguments: Str) -> Request? {
  if arguments.is_empty() { return :next(forever) }
  seconds = try arguments.parse_digits(10)
  if seconds >= 1 { :next(Duration.from_seconds(seconds)) } else { none }
}

fn parse_approve(arguments: Str) -> Request? {
  (id, reason) = first_word(arguments)
  if reason.is_blank() { return :judge(try parse_id(id), :approved(none)) }
  :judge(try parse_id(id), :approved(try Reason.of(reason)))
}

fn parse_reject(arguments: Str) -> Request? {
  (id, reason) = first_word(arguments)
  :judge(try parse_id(id), :rejected(try Reason.of(reason)))
}

fn parse_history(arguments: Str) -> Request? {
  (snapshot, after) = first_word(arguments)
  :ask(:history(try Snapshot.of(snapshot), try parse_cursor(after)))
}

fn parse_id(word: Str) -> Id? { Id.of(try word.parse_digits(10)) }

fn parse_cursor(word: Str) -> Cursor? {
  if word.is_empty() { 0 } else { Cursor.of(try word.parse_digits(10)) }
}

// Only one space is dropped, since a diff may begin with more.
fn first_word(text: Str) -> (Str, Str) {
  (word, rest) = text.cut(' ')
  (word, rest else "")
}
