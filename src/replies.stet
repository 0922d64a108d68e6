// Writes the replies that describe changes. README.md describes the protocol.
import ./change { Change, Id, Review, Stage }
import ./desk { Cursor, Desk }
import ./refusal { Refusal }
import ./words { Name, Snapshot, Team }

pub const page_size = 100

pub fn stage_word(stage: Stage) -> Str {
  match stage {
    :waiting => "waiting"
    :claimed(_, _) => "claimed"
    :published => "published"
    :returned => "returned"
    :withdrawn(_) => "withdrawn"
    :stale(_) => "stale"
    :blocked => "blocked"
  }
}

// The reply that gives a reviewer the change that they have claimed.
pub fn work(id: Id, claimed: Change) -> Text {
  :claimed(_, deadline) = claimed.stage else panic("only a claimed change is sent for review")
  "CHANGE {id} {claimed.snapshot} {claimed.author} {deadline} {claimed.diff}"
}

pub fn list(state: Desk, team: Team, author: Name, after: Cursor) -> Text {
  ids = state.changes_by(author, after, page_size)
  listing(ids.map(id => standing(id, state.changes[id - 1], team)))
}

pub fn published(state: Desk, after: Cursor) -> Text {
  if after >= state.published.size { return listing([]) }
  var lines = List<Text>()
  for index, id in state.published[after..].first_items(page_size) {
    lines.push("{after + index + 1} {id} {state.changes[id - 1].snapshot}")
  }

  listing(lines)
}

pub fn history(state: Desk, snapshot: Snapshot, after: Cursor) -> Text {
  ids = state.history(snapshot)
  if after >= ids.size { return listing([]) }
  var lines = List<Text>()
  for index, id in ids[after..].first_items(page_size) {
    listed = state.changes[id - 1]
    lines.push("{after + index + 1} {id} {listed.author} {listed.approvers().join(" ")}")
  }

  listing(lines)
}

// Until it's published, only its author and the reviewer who has it can look a change up.
pub fn show(state: Desk, team: Team, person: Name, id: Id, now: Moment) -> Text {
  // Whoever could give a verdict now sees all that the author does.
  claim if state.changes.get(id - 1) is some(found)
      and (found.author == person
        or found.stage is :published
        or state.can_judge(person, id, now)) {
    succeeds and result == details(id, found, team)
  } else {
    fails Refusal.missing
  }

  shown = state.at(id)
  may_see = shown.author == person or shown.stage is :published or shown.is_held_by(person, now)
  if not may_see { fail Refusal.missing }
  details(id, shown, team)
}

fn details(id: Id, shown: Change, team: Team) -> Text {
  var header: List<Text> = [standing(id, shown, team), "author {shown.author}"]
  if shown.submitted_by is some(submitter) { header.push("submitted-by {submitter}") }
  header.push("diff {shown.diff}")
  if shown.base is some(base) { header.push("base {base}") }
  if shown.follows is some(followed) { header.push("follows {followed}") }
  listing(header + shown.reviews.map(review => describe(review)))
}

fn describe(review: Review) -> Text {
  verdict = review.verdict else return "timed-out {review.reviewer}"
  match verdict {
    :approved(none) => "approved {review.reviewer}"
    :approved(some(reason)) => "approved {review.reviewer} {reason}"
    :rejected(reason) => "rejected {review.reviewer} {reason}"
  }
}

// A verdict's reply says `waiting` even for a stuck change, so only listings use this.
fn listed_stage(listed: Change, team: Team) -> Str {
  claim (result == "stuck") == (listed.stage is :waiting and not listed.can_be_published_by(team))

  if listed.is_stuck(team) { "stuck" } else { stage_word(listed.stage) }
}

fn standing(id: Id, listed: Change, team: Team) -> Text {
  var text = "{id} {listed.snapshot} {listed_stage(listed, team)} {listed.approvals()}"
  if listed.stage is :claimed(reviewer, _) { text.add(" {reviewer}") }
  for review in listed.reviews {
    if review.verdict is some(:rejected(reason)) { text.add(" {review.reviewer} {reason}") }
  }

  text
}

fn listing(lines: [Text]) -> Text {
  var text = "OK {lines.size}"
  for line in lines { text.add("\n{line}") }
  text
}
