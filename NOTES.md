# Notes

## Rules that must always hold
1. A change is published only when two different reviewers approved it and nobody rejected it.
2. I'm never given a change that I submitted, that I'm now the author of, that I've already judged
   or that I let time out.
3. A change is with at most one reviewer at any moment, and only that reviewer's verdict counts.
4. If my wait ends without a change, for any reason, every pending change is as it was. The
   exception is a claim that stands after a lost reply, a crash or a stop (README.md, "Limits").
5. A change goes to whoever has waited longest among those who may review it, so a reviewer who's
   passed over keeps their place.
6. A submission, a claim, a verdict, a withdrawal or a handover that the server confirmed survives a
   crash, and so does all that it unblocked or made stale.
7. Until it's published, only a change's author and the reviewers who are given it see what's in it.
   `SHOW` gives it only to its author, and to the reviewer who has it at that moment.
8. Each published change is listed exactly once in `PUBLISHED`, and never moves from its position. A
   snapshot's history is its part of that list, in the same order, and tells nothing of unpublished
   changes.
9. A waiting change shows as `stuck` exactly when the present team can't publish it under its
   present author.
10. Every change is in exactly one person's `LIST`, and only that person can withdraw it or hand it
    over.
11. A change with a base is only ever published as the version just after that base, and a follower
    only straight after the change that it follows. It goes stale exactly when it's pending and can
    no longer be published that way.
12. A blocked or stale change is never claimed. Once I'm told `OK withdrawn`, that change is never
    claimed or published.
13. No newly accepted diff holds one of Unicode's default-ignorable characters.
14. Nobody ever has more than 1,000 pending changes, and no new change is accepted from someone who
    has that many, or who first submitted that many that are still pending.
15. Nobody has more than 100 signed-in connections, and nobody is refused for connections that the
    server has seen end.

## Other rules

### Claims and deadlines
- A follower that's unblocked is as old as its id, so it's given out ahead of later changes.
- A change that's submitted again after a rejection is a new one, which the earlier one's reviewers
  may review.
- While a claim is being saved or taken back, other reviewers wait and no timeout is recorded. If
  the disk is failing, a take-back is tried again until it recovers.
- Deadlines go by the date. A late verdict is refused at once, and the change is passed on within
  about a second. No other change is given out until the timeout has been saved, so on a failing disk
  reviewers wait.
- A claim counts from when it's saved. So it may still be sent if its change is withdrawn or goes
  stale just afterwards, or with the earlier author's name if it's handed over.
- A reviewer isn't told that their change is withdrawn or stale until they give a verdict. That gets
  `ERR withdrawn` or `ERR stale` however late it is, as long as their timeout hadn't been recorded
  first. One whose claim was never sent gets `ERR unclaimed` once it has been taken back.
- A reviewer can be handed the change that they had once their timeout is recorded, or their unsent
  claim is taken back, and not before.

### Connections and requests
- A client that closes its sending side during `NEXT` counts as having hung up.
- A client has a minute from being accepted to finish its `AUTH` line. Once signed in, it may stay
  silent for as long as it likes, and has a minute to finish any line that it has begun. If either
  minute runs out, it's closed with no reply.
- A name is 1 to 64 of a-z, 0-9 and `. _ - @`.
- A token of more than 1,019 bytes can't be used to sign in, and gets `ERR long`. Its owner still
  counts as one of the team.
- An id or a version that's too large for a signed 64-bit number gets `ERR bad`.
