# Notes

## Open questions
- **Should a reviewer have to acknowledge a change?** No server can know that a reply arrived. Here
  a change is the reviewer's once their claim is saved and their connection is still seen to be
  open. If the reply is then lost, as when their network has silently dropped, or the server crashes
  or is stopped on a failing disk before it can take an unsent claim back, the claim may stand.
  Asking again gives them that change. Otherwise it times out, and they're barred from a change that
  they never saw, which rule 5 forbids. The alternative is to record a timeout only for a change
  that they acknowledged. That adds a step for every client, and one who never acknowledges could be
  given the same change again and again.
- **Should memory be set aside for reviews?** Submissions stop at 70% of the limit, however many
  changes are pending. With a limit of 48 MB, 15,000 pending changes and reasons of 1 KiB, reviews
  used up the rest, and nobody could sign in. The alternative is a cap on all pending changes.
- **Is the number of changes private?** Ids are consecutive, so anyone who's signed in can tell how
  many changes there are, though not what's in one that's hidden from them.
- **Should the desk apply diffs?** The spec gives no format for them, so a diff is opaque text, and
  publishing adds the change to an ordered list. Two changes to one snapshot aren't checked for
  conflicts.

## Rules that must always hold
1. A change is published only when two different reviewers approved it and nobody rejected it.
2. I never review my own change.
3. I'm never given a change that I've already judged, or one that I let time out.
4. A change is with at most one reviewer at any moment, and only that reviewer's verdict counts.
5. If my wait ends without a change, for any reason, every pending change is as it was.
6. A change goes to whoever has waited longest among those who may review it.
7. A submission, a claim, a verdict or a withdrawal that the server confirmed survives a crash.
8. Until it's published, only a change's author and the reviewers who are given it see what's in it.
9. Each published change is listed exactly once, and never moves from its position.
10. A waiting change shows as `stuck` exactly when the present team can't publish it.
11. Once I'm told `OK withdrawn`, that change is never claimed or published, and nobody but me can
    withdraw it.
12. No newly accepted diff holds one of Unicode's default-ignorable characters.

## Other rules
- A reviewer has one change at a time. Until it's judged, timed out or withdrawn, `NEXT` on any of
  their connections gives them that change again, with the same deadline.
- Otherwise a reviewer gets the oldest change that needs them.
- A reviewer who's passed over, because a change is theirs or they've judged it, keeps their place.
- A claim belongs to a person and not to a connection, so hanging up doesn't release it.
- While a claim is being saved or taken back, other reviewers wait and no timeout is recorded. If
  the disk is failing, a take-back is tried again until it recovers.
- A client that closes its sending side during `NEXT` counts as having hung up.
- A client that has sent too much behind a `NEXT` is refused when a change is ready for it. Neither
  then nor after a hang-up are the requests behind that `NEXT` run.
- Deadlines go by the date, so they pass while the server is down. A late verdict is refused at
  once, and the change is passed on within about a second. No other change is given out until the
  timeout has been saved, so on a failing disk reviewers wait.
- One rejection is final, even after an approval. Submitting again makes a new change, which anyone
  but its author may review.
- A reviewer isn't told of a withdrawal until they give a verdict. That gets `ERR withdrawn` however
  late it is, as long as their timeout hadn't been recorded before the withdrawal. One whose claim
  was never sent gets `ERR unclaimed` once it has been taken back.
- An approval still counts after its reviewer has left the team. `APPROVE` answers `OK waiting` even
  if the change is then stuck.
- A name is 1 to 64 of a-z, 0-9 and `. _ - @`. Several tokens with one name are one person.
- A token of more than about 1,000 bytes can't be used to sign in, and gets `ERR long`. Its owner
  still counts as one of the team.
- A client has a minute to sign in, and a minute to finish any line that it has begun. Once signed
  in, it may stay silent for as long as it likes.
