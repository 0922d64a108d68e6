// What follows from several of the desk's functions together. These are here to be proved, and the
// server never runs them.
part of desk

// The published list holds each published change exactly once, and no others.
pub proof fn lists_what_is_published(desk: Desk, id: Id) {
  require desk.is_whole()

  claim desk.published.count(listed => listed == id)
    == Int(desk.changes.get(id - 1)?.stage is some(:published))
}

// A change is in its author's list, and in nobody else's.
pub proof fn lists_each_change_once(desk: Desk, id: Id, person: Name, limit: Size) {
  require id <= desk.changes.size and limit >= 1

  claim (desk.changes_by(person, id - 1, limit).first() == id)
    == (desk.changes[id - 1].author == person)
}

// A new claim can always be taken back, and every change is then exactly as it was.
pub fn taking_back_undoes_giving(
  desk: Desk,
  reviewer: Name,
  id: Id,
  now: Moment,
  deadline: Moment,
) -> Bool {
  claim succeeds and result

  if desk.pending.held.has(reviewer) { return true }
  var later = copy desk
  later.give(reviewer, id, now, deadline) catch _ { return later.changes == desk.changes }
  later.take_back(reviewer, id)
  later.changes == desk.changes and later.published == desk.published
}

// Nor does the claim leave a trace if the change is withdrawn before it's taken back.
pub fn taking_back_undoes_giving_after_withdrawal(
  desk: Desk,
  reviewer: Name,
  id: Id,
  now: Moment,
  deadline: Moment,
) -> Bool {
  claim succeeds and result

  if desk.pending.held.has(reviewer) { return true }
  var given = copy desk, never_given = copy desk
  given.give(reviewer, id, now, deadline) catch _ { return true }
  author = desk.changes[id - 1].author
  spec claimed = given
  given.withdraw(author, id)
  never_given.withdraw(author, id)
  proof reassessing_is_exact(id, claimed, given, desk, never_given, desk.changes.size)
  given.take_back(reviewer, id)
  given.changes == never_given.changes
}

// Restoring a desk's rows gives the same desk, since its indexes follow from its changes. Tests use
// this too.
pub fn Desk.reloaded(self) -> Desk {
  require @changes.size < 4_000_000_000  // A Map or a Set holds few more.

  claim if @is_whole() {
    result.is_whole() and result.changes == @changes and result.published == @published
  }

  claim if @is_whole() and @is_in_order() { result.is_in_order() }
  claim never panics

  var loaded = Desk.new()
  spec var rows = 0
  @each_row(row => {
    invariant if rows <= @changes.size {
      loaded.changes == @changes[..rows] and loaded.published.is_empty()
    } else {
      loaded.changes == @changes and loaded.published == @published[..rows - @changes.size]
    }

    invariant loaded.pending.ids.size <= loaded.changes.size
      and loaded.pending.unblocked.size <= loaded.changes.size
      and loaded.pending.held.size <= loaded.changes.size
      and loaded.unlisted.size <= loaded.changes.size

    prove if row is :change(saved) { rows < @changes.size and saved == @changes[rows] }
    prove if row is :change(saved) and saved.follows is some(followed) { followed <= rows }
    prove if row is :change(saved) and saved.stage is :claimed(reviewer, _) {
      @pending.held.get(reviewer) == rows + 1 and not loaded.pending.held.has(reviewer)
    }

    prove if row is :publication(id) {
      rows >= @changes.size
        and id == @published[rows - @changes.size]
        and not loaded.published.has(id)
        and loaded.unlisted.has(id)
    }

    loaded.restore(row)
    spec rows += 1
  })

  loaded
}
