// All the changes that were ever submitted. Nothing here waits or reads the clock.
import bytes { Bytes }
import server/state_machine
import ./change { Change }
import ./words { Diff, Name, Snapshot }

// Changes are numbered from 1, in the order that they were submitted.
pub type Id = Int where it >= 1

pub type Desk { changes: List<Change> = [] }

pub fn Desk.new() -> Desk { Desk {} }

pub fn Desk.submit(edit self, author: Name, snapshot: Snapshot, diff: Diff) -> Id {
  @changes.push(Change(author, snapshot, diff))
  @changes.size
}

// ## Saving

pub type SavedRow = change(Change)
pub SavedRow is Bytes

pub Desk is state_machine.InRows {
  Row = SavedRow

  fn each_row(self, save: fn(take SavedRow)) {
    for saved in @changes { save(:change(saved)) }
  }

  fn restore(edit self, row: SavedRow) {
    match row {
      :change(saved) => @changes.push(saved)
    }
  }
}
