// Keeps changes in the order of their bases, by unblocking them or making them stale.
part of desk

// Each published change is where its base puts it, and each pending one still can be. This isn't a
// claim of the type, since it doesn't hold partway through a restore or before a `reassess`.
pub spec fn Desk.is_in_order(self) -> Bool { are_in_order(@changes, @histories) }

spec fn are_in_order(changes: [Change], histories: Map<Snapshot, List<Id>>) -> Bool {
  (every snapshot: Snapshot { is_valid_history(ids_for(histories, snapshot), changes) })
    and every each in changes {
      not each.is_pending() or has_a_turn_coming(each, ids_for(histories, each.snapshot), changes)
    }
}

spec fn is_valid_history(history: [Id], changes: [Change]) -> Bool {
  every version, id in history {
    changes.get(id - 1) is some(listed) and fits_after(listed, version, history.get(version - 1))
  }
}

// Whether a change may come straight after this version, which the change `latest` made.
spec fn fits_after(next: Change, version: Int, latest: Id?) -> Bool {
  (next.base is none or next.base == version) and (next.follows is none or next.follows == latest)
}

// A blocked change has its turn after the one that it follows, and any other has it now.
spec fn has_a_turn_coming(pending: Change, history: [Id], changes: [Change]) -> Bool {
  if pending.stage is not :blocked { return fits_after(pending, history.size, history.last()) }
  pending.follows is some(id)
    and changes.get(id - 1) is some(followed)
    and followed.is_pending()
    and pending.is_on_top_of(followed)
}

// Whatever happens now, it could never be published that way.
pub spec fn Desk.is_too_late_for(self, late: Change) -> Bool {
  history = @history(late.snapshot)
  match late.follows {
    none => late.base is some(base) and base < history.size
    some(id) =>
      @changes.get(id - 1) is some(followed) and not followed.is_pending() and history.last() != id
  }
}

// A change is only published in its turn, and goes stale exactly when it has missed it.
pub spec fn respects_bases(before: Desk, after: Desk) -> Bool {
  before.changes.size <= after.changes.size and every i, was in before.changes {
    not was.is_pending() or match after.changes[i].stage {
      :published => {
        history = before.history(was.snapshot)
        fits_after(was, history.size, history.last())
          and after.history(was.snapshot) == history + [i + 1]
      }
      :stale(_) => after.is_too_late_for(was)
      :blocked | :waiting | :claimed(_, _) => not after.is_too_late_for(was)
      :returned | :withdrawn(_) => true
    }
  }
}

// The other changes are left alone, unless this one has ended, and they go stale or are unblocked.
pub spec fn spreads_only_from(id: Id, before: [Change], after: [Change]) -> Bool {
  id <= before.size and after.size == before.size and every i in 0..before.size {
    i == id - 1
      or after[i] == before[i]
      or (not after[id - 1].is_pending()
        and before[i].snapshot == before[id - 1].snapshot
        and (is_going_stale(before[i], after[i]) or is_unblocking(before[i], after[i])))
  }
}

pub spec fn reassesses_others(id: Id, before: Desk, after: Desk) -> Bool {
  snapshot = before.changes.get(id - 1)?.snapshot else return false
  every i in 0..before.changes.size {
    i == id - 1
      or is_reassessed(i, snapshot, after.version(snapshot), before.changes, after.changes)
  }
}

// What becomes of the change at index `i` once its snapshot is at `version`.
spec fn is_reassessed(
  i: Int,
  snapshot: Snapshot,
  version: Int,
  before: [Change],
  after: [Change],
) -> Bool {
  was = before.get(i) else return false
  now = after.get(i) else return false
  base = was.base else return now == was
  followed = if was.follows is some(id) { after.get(id - 1)?.stage } else { none }
  if not was.is_pending() or was.snapshot != snapshot {
    now == was
  } else if base < version or followed is some(:returned | :withdrawn(_) | :stale(_)) {
    is_going_stale(was, now)
  } else if was.stage is :blocked and followed is some(:published) {
    is_unblocking(was, now)
  } else {
    now == was
  }
}

// Has to be called whenever one of a snapshot's changes has ended. One pass is enough for a whole
// chain, since a follower is newer than the change that it follows.
fn Desk.reassess(edit self, snapshot: Snapshot) {
  claim @published == old @published and identical(@histories, old @histories)
  claim @changes.size == old @changes.size and every i in 0..@changes.size {
    is_reassessed(i, snapshot, @version(snapshot), old @changes, @changes)
  }

  ids = copy ids_for(@pending.versioned, snapshot)
  for place, id in ids {
    invariant @published == old @published and identical(@histories, old @histories)
    invariant identical(@pending.versioned, old @pending.versioned)
    invariant @changes.size == old @changes.size and every i in 0..@changes.size {
      if place == ids.size or i + 1 < ids[place] {
        is_reassessed(i, snapshot, @version(snapshot), old @changes, @changes)
      } else {
        identical(@changes[i], (old @changes)[i])
      }
    }

    @reassess_change(id)
  }

  remaining = ids.filter(id => @changes[id - 1].is_pending())
  if remaining.is_empty() {
    @pending.versioned.swap_remove(snapshot)
  } else {
    @pending.versioned[snapshot] = remaining
  }
}

fn Desk.reassess_change(edit self, id: Id) {
  require id <= @changes.size

  spec snapshot = (old @changes)[id - 1].snapshot
  claim @published == old @published and identical(@histories, old @histories)
  claim identical(@pending.versioned, old @pending.versioned)
    and differs_only_at(id, old @changes, @changes)
  claim is_reassessed(id - 1, snapshot, @version(snapshot), old @changes, @changes)

  assessed = @changes[id - 1]
  if not assessed.is_pending() { return }
  if @is_ruled_out(assessed) {
    @pending.remove(id, assessed.stage)
    @changes[id - 1].go_stale()
  } else if assessed.stage is :blocked
      and assessed.follows is some(followed)
      and @changes[followed - 1].stage is :published {
    _ = @pending.unblocked.put(id, ())
    @changes[id - 1].unblock()
  }
}

// Whether a pending change's snapshot has moved past its base, or will now never reach it.
fn Desk.is_ruled_out(self, assessed: Change) -> Bool {
  base = assessed.base else return false
  if base < @version(assessed.snapshot) { return true }
  followed = assessed.follows else return false
  @changes[followed - 1].stage is :returned | :withdrawn(_) | :stale(_)
}
