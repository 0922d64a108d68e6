# Notes

## Open questions
- **What should become of a change that nobody is left to review?** A timeout counts as having
  judged, so in a small team a change can run out of reviewers. It stays pending, and its author
  can submit it again as a new change.
- **When exactly does a wait end?** No server can know that a reply arrived. Here a change is the
  reviewer's once their claim is saved and their connection is still seen to be open. If the reply
  is then lost, or the server crashes or its disk fails just as the claim is saved, the claim
  stands. Asking again gives them that change, and otherwise it times out as usual.
- **Should the desk apply diffs?** The spec gives no format for them, so a diff is opaque text, and
  publishing adds the change to an ordered list. Two changes to one snapshot aren't checked for
  conflicts.

## Rules that must always hold
1. A change is published only when two different reviewers approved it and nobody rejected it.
2. I never review my own change.
3. I'm never given a change that I've already judged, or one that I let time out.
4. A change is with at most one reviewer at any moment, and only that reviewer's verdict counts.
5. If my wait ends without a change, for any reason, every pending change is as it was.
6. A change goes to whoever has waited longest among those who may review it.
7. A submission, a claim or a verdict that the server confirmed survives a crash.
