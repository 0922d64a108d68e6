# Notes

## Open questions
None.

## Rules that must always hold
1. A change is published only when two different reviewers approved it and nobody rejected it.
2. I never review my own change. That's any that I submitted, even once I've handed it over, and any
   that I'm now the author of.
3. I'm never given a change that I've already judged, or one that I let time out.
4. A change is with at most one reviewer at any moment, and only that reviewer's verdict counts.
5. If my wait ends without a change, for any reason, every pending change is as it was. The
   exception is a claim that stands after a lost reply, a crash or a stop (README.md, "Limits").
6. A change goes to whoever has waited longest among those who may review it.
7. A submission, a claim, a verdict, a withdrawal or a handover that the server confirmed survives a
   crash, and so does all that it unblocked or made stale.
8. Until it's published, only a change's author and the reviewers who are given it see what's in it.
   `SHOW` gives it only to its author, and to the reviewer who has it at that moment.
9. Each published change is listed exactly once, and never moves from its position.
10. A waiting change shows as `stuck` exactly when the present team can't publish it under its
    present author.
11. Once I'm told `OK withdrawn`, that change is never claimed or published, and nobody but me can
    withdraw it.
12. No newly accepted diff holds one of Unicode's default-ignorable characters.
13. A change with a base is only ever published as the version just after that base, and a follower
    only straight after the change that it follows.
14. A change goes stale exactly when it's pending and can no longer be published that way. A blocked
    or stale change is never claimed.
15. A snapshot's history has each of its published changes once, in the order of `PUBLISHED`, and
    tells nothing of unpublished ones.
16. Every change is in exactly one person's `LIST`, and only that person can hand it over.
17. Nobody ever has more than 1,000 pending changes.
18. No new change is accepted from someone who has 1,000 pending changes, or who first submitted
    1,000 that are still pending.
19. Nobody has more than 100 signed-in connections, and nobody is refused for connections that the
    server has seen end.

## Other rules
- A reviewer has one change at a time. Until it's judged, timed out, withdrawn or stale, `NEXT` on
  any of their connections gives them that change again, with the same deadline.
- Otherwise a reviewer gets the oldest change that needs them.
- A reviewer who's passed over, because a change is theirs or they've judged it, keeps their place.
- A claim belongs to a person and not to a connection, so hanging up doesn't release it.
- While a claim is being saved or taken back, other reviewers wait and no timeout is recorded. If
  the disk is failing, a take-back is tried again until it recovers.
- A client that closes its sending side during `NEXT` counts as having hung up.
- A client that has sent too much behind a `NEXT` gets `ERR long` when that wait ends, in place of a
  change, `NONE`, `ERR down` or `ERR unsure`. Neither then nor after a hang-up are the requests
  behind that `NEXT` run.
- Deadlines go by the date, so they pass while the server is down. A late verdict is refused at
  once, and the change is passed on within about a second. No other change is given out until the
  timeout has been saved, so on a failing disk reviewers wait.
- A reviewer can `SHOW` a change for as long as their verdict would count. That's from when their
  claim is saved, and it ends at their deadline, even if the timeout isn't recorded yet.
- One rejection is final, even after an approval. Submitting again makes a new change, which anyone
  but its author may review.
- A reviewer isn't told that their change is withdrawn or stale until they give a verdict. That gets
  `ERR withdrawn` or `ERR stale` however late it is, as long as their timeout hadn't been recorded
  first. One whose claim was never sent gets `ERR unclaimed` once it has been taken back.
- A claim that's saved just before its change is withdrawn or goes stale may still be sent.
- A claim that's saved just before its change is handed over may be sent with the earlier author's
  name.
- A reviewer can't be handed the change that they have until their timeout is recorded, or their
  unsent claim is taken back.
- Someone who only timed out on a change can be handed it, since they gave no verdict. Someone who
  was only handed a change, and has handed it on, may review it.
- A follower that's unblocked is as old as its id, so it's given out ahead of later changes.
- Being stuck doesn't make a change stale, since new people could still publish it. Nor is a
  handover refused for leaving a change stuck.
- A version that's too large for a signed 64-bit number gets `ERR bad`, as such an id does.
- An approval still counts after its reviewer has left the team. `APPROVE` answers `OK waiting` even
  if the change is then stuck.
- A name is 1 to 64 of a-z, 0-9 and `. _ - @`. Several tokens with one name are one person.
- A token of more than about 1,000 bytes can't be used to sign in, and gets `ERR long`. Its owner
  still counts as one of the team.
- A client has a minute from being accepted to finish its `AUTH` line. Once signed in, it may stay
  silent for as long as it likes, and has a minute to finish any line that it has begun. If either
  minute runs out, it's closed with no reply.
