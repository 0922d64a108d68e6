// Writes the replies that describe changes. README.md describes the protocol.
import ./change { Change, Stage }
import ./desk { Id }

pub fn stage_word(stage: Stage) -> Str {
  match stage {
    :waiting => "waiting"
    :claimed(_, _) => "claimed"
    :published => "published"
    :returned => "returned"
  }
}

// The reply that gives a reviewer the change that they have claimed.
pub fn work(id: Id, claimed: Change) -> Text {
  :claimed(_, deadline) = claimed.stage else panic("only a claimed change is sent for review")
  "CHANGE {id} {claimed.snapshot} {claimed.author} {deadline} {claimed.diff}"
}
