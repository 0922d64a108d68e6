// Writes the desk as rows, and rebuilds it from them.
part of desk

pub type SavedRow = change(Change) | publication(Id)
pub SavedRow is Bytes

pub Desk is state_machine.InRows {
  Row = SavedRow

  fn each_row(self, save: fn(take SavedRow)) {
    for saved in @changes { save(:change(saved)) }
    for id in @published { save(:publication(id)) }
  }

  fn restore(edit self, row: SavedRow) {
    match row {
      :change(saved) => @restore_change(saved)
      :publication(id) => @restore_publication(id)
    }
  }
}

fn Desk.restore_change(edit self, saved: Change) {
  require saved.stage is not :claimed(reviewer, _) or not @pending.held.has(reviewer),
    "a reviewer has only one change"
  require saved.follows is not some(followed) or followed <= @changes.size,
    "a follower is saved after the change that it follows"

  // A SortedMap holds no more.
  require max(@pending.ids.size, @pending.unblocked.size) < (1 << 48) - 1

  claim never panics
  claim @changes == old @changes + [saved] and @published == old @published
  claim identical(@histories, old @histories)

  @changes.push(saved)
  if saved.is_pending() { @pending.add(@changes.size, saved) }
  if saved.stage is :published { @unlisted.add(@changes.size) }
}

fn Desk.restore_publication(edit self, id: Id) {
  require @unlisted.has(id), "only published ids are saved, and each once"

  claim identical(@changes, old @changes) and @published == old @published + [id]

  @unlisted.swap_remove(id)
  if @unlisted.is_empty() { @unlisted = Set() }  // This frees its room.
  @published.push(id)
  @histories.get_or_insert(@changes[id - 1].snapshot, []).push(id)
}
