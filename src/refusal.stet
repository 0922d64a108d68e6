// Why a request was refused. The client gets `ERR` and the case's name, and nothing has changed.
pub type Refusal =
  | unknown      // The line isn't a command.
  | bad          // The command's arguments aren't valid.
  | quota        // The would-be author has too many pending changes, or has submitted too many.
  | missing      // There's no such change, or it's someone else's to see or to act on.
  | unversioned  // The change has no base, so it can't be followed.
  | unclaimed    // The change isn't with this reviewer.
  | judged       // This reviewer has already given their verdict.
  | expired      // This reviewer's deadline has passed.
  | withdrawn    // The author withdrew the change while this reviewer had it.
  | stale        // A new change's base is out of date, or this reviewer's change went stale.
  | final        // The change has ended, so it can't be withdrawn or handed over.
  | reviewer     // The colleague has approved the change or has it, so can't become its author.
  | nothing_due  // No claim is overdue. Only the server asks about that, so no client gets this.
