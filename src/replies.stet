// Writes the replies that describe changes. README.md describes the protocol.
import ./change { Change, Stage }
import ./desk { Cursor, Desk, Id }
import ./words { Name }

const page_size = 100

pub fn stage_word(stage: Stage) -> Str {
  match stage {
    :waiting => "waiting"
    :claimed(_, _) => "claimed"
    :published => "published"
    :returned => "returned"
  }
}

// The reply that gives a reviewer the change that they have claimed.
pub fn work(id: Id, claimed: Change) -> Text {
  :claimed(_, deadline) = claimed.stage else panic("only a claimed change is sent for review")
  "CHANGE {id} {claimed.snapshot} {claimed.author} {deadline} {claimed.diff}"
}

pub fn list(state: Desk, author: Name, after: Cursor) -> Text {
  listing(state.changes_by(author, after, page_size).map(id => standing(id, state.changes[id - 1])))
}

fn standing(id: Id, listed: Change) -> Text {
  var text = "{id} {listed.snapshot} {stage_word(listed.stage)} {listed.approvals()}"
  if listed.stage is :claimed(reviewer, _) { text.add(" {reviewer}") }
  for review in listed.reviews {
    if review.verdict is some(:rejected(reason)) { text.add(" {review.reviewer} {reason}") }
  }

  text
}

fn listing(lines: [Text]) -> Text {
  var text = "OK {lines.size}"
  for line in lines { text.add("\n{line}") }
  text
}
