// Counts each person's pending changes against their quota.
part of desk

// So that a script that keeps submitting can't fill the server, or bury everyone else's changes. It
// limits the changes that a person has, and also those that they first submitted.
const max_pending_per_person = 1000

spec fn pending_owned_by(person: Name, changes: [Change]) -> Int {
  changes.count(each => each.is_pending() and each.author == person)
}

spec fn pending_submitted_by(person: Name, changes: [Change]) -> Int {
  changes.count(each => each.is_pending() and each.submitter() == person)
}

pub spec fn Desk.can_own_more(self, author: Name) -> Bool {
  pending_owned_by(author, @changes) < 1000
}

pub spec fn Desk.can_submit(self, author: Name) -> Bool {
  @can_own_more(author) and pending_submitted_by(author, @changes) < 1000
}

pub spec fn is_within_quota(changes: [Change]) -> Bool {
  every author: Name { pending_owned_by(author, changes) <= 1000 }
}

// However changes are passed around, one person's submissions can't take up more than one quota.
// An older build may have let them take more, and then they take no more than they did.
pub spec fn limits_submitters(before: [Change], after: [Change]) -> Bool {
  every person: Name {
    pending_submitted_by(person, after) <= max(1000, pending_submitted_by(person, before))
  }
}

// How many pending changes a person has, and how many they first submitted.
data QuotaUsage { owned: Int, submitted: Int }

fn Desk.quota_usage(self, person: Name) -> QuotaUsage {
  claim result.owned == pending_owned_by(person, @changes)
  claim result.submitted == pending_submitted_by(person, @changes)

  var owned = 0, submitted = 0
  for entry in @pending.ids.iter() {
    invariant owned + indexed_owned_by(person, @changes, _rest.entries())
      == indexed_owned_by(person, @changes, @pending.ids.entries())
    invariant submitted + indexed_submitted_by(person, @changes, _rest.entries())
      == indexed_submitted_by(person, @changes, @pending.ids.entries())

    counted = @changes[entry.key - 1]
    if counted.author == person { owned += 1 }
    if counted.submitter() == person { submitted += 1 }
  }

  proof index_counts_alike(@changes, @pending.ids.entries(), person)
  QuotaUsage { owned, submitted }
}
