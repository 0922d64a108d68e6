// Proves that nothing a person can ask to see depends on the changes that are hidden from them.
import ./desk { Cursor, Desk, ids_by }
import ./engine { Question }
import ./replies { page_size }
import ./words { Name, Team }

// A person may see their own changes, those that are published, and the one that they could judge.
spec fn may_see(person: Name, state: Desk, index: Int, now: Moment) -> Bool {
  state.changes.get(index) is some(seen)
    and (seen.author == person
      or seen.stage is :published
      or state.can_judge(person, index + 1, now))
}

// The desks may differ in any change that's hidden from this person, and in how many they have.
pub spec fn look_alike(person: Name, a: Desk, b: Desk, now: Moment) -> Bool {
  identical(a.published, b.published) and every i in 0..max(a.changes.size, b.changes.size) {
    if may_see(person, a, i, now) or may_see(person, b, i, now) {
      i < a.changes.size and i < b.changes.size and identical(a.changes[i], b.changes[i])
    }
  }
}

// This covers LIST, SHOW, PUBLISHED, VERSION and HISTORY, their refusals, and any question that's
// added later.
pub proof fn answers_agree(
  person: Name,
  a: Desk,
  b: Desk,
  team: Team,
  question: Question,
  now: Moment,
) {
  require look_alike(person, a, b, now)

  claim engine.find(a, team, :ask(person, question, now))
    == engine.find(b, team, :ask(person, question, now))

  match question {
    :list(after) => {
      same_page(person, a, b, now, after, max(a.changes.size, b.changes.size))
      prove replies.list(a, team, person, after) == replies.list(b, team, person, after)
    }
    :show(_) => {}
    :published(after) => prove replies.published(a, after) == replies.published(b, after)
    :version(snapshot) => prove a.history(snapshot) == b.history(snapshot)
    :history(snapshot, after) => {
      prove a.history(snapshot) == b.history(snapshot)
      prove every id in a.history(snapshot) { identical(a.changes[id - 1], b.changes[id - 1]) }
      prove replies.history(a, snapshot, after) == replies.history(b, snapshot, after)
    }
  }
}

proof fn same_page(person: Name, a: Desk, b: Desk, now: Moment, after: Cursor, last: Int) {
  require look_alike(person, a, b, now)
  decreases last - after

  claim ids_by(a.changes, person, after, page_size, min(last, a.changes.size))
    == ids_by(b.changes, person, after, page_size, min(last, b.changes.size))

  if last > after { same_page(person, a, b, now, after, last - 1) }
}
