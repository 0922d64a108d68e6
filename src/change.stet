// One change to a snapshot.
import bytes { Bytes }
import ./words { Diff, Name, Snapshot }

pub type Change {
  pub readonly author: Name,
  pub readonly snapshot: Snapshot,
  pub readonly diff: Diff,
}

pub Change is Bytes

pub fn Change.new(author: Name, snapshot: Snapshot, diff: Diff) -> Change {
  Change { author, snapshot, diff }
}
