# Reviews

## 2027-01-07, at 47ba538
**No bug was found.** All of this was tried on the built server:
- 44,000 random requests, checked against a separate model, with kills, restarts and changes of team.
- 16 racing clients that hung up, reset and stalled, through 20 kills and stops. Everything that was
  confirmed was kept, and each change was in one `LIST`.
- The largest numbers, names and diffs, odd characters, CRLF, a line cut off by a hang-up, wrong
  tokens, exactly 65 KiB behind a `NEXT` and a byte more, and waits of over a minute.
- Data from four older builds, both stopped and killed. A killed build's data is refused until that
  build has been started and stopped again, and nothing is lost.
- Short memory, failing writes, two servers on one folder, and a folder that's linked or moved.
- Saved files that were cut short, altered or removed. The server refuses to start or loses nothing,
  except that a log cut short after a kill opens without its last changes, and logs a warning.
- 50 rival chains of 1,000 changes: 13 s to submit, 1 s to restart, and under 3 s to review.

### For the owner to decide
These follow from README.md, NOTES.md or the ticket, so they aren't bugs. Each was seen, and could
hurt someone. The worst come first.
1. **Handovers get round the quota.** ann submitted 3,000 changes, and handed each to bob, cy or di.
   All stayed pending, ahead of ed's next change. bob's own `SUBMIT` got `ERR quota`, and when he
   withdrew one, ann filled the place again. Should a change count against its submitter too?
2. **A change can be published in the name of someone who never saw it.** ann sends `SUBMIT w +a`
   and `HANDOVER 1 bob`. Reviewers get `CHANGE 1 w bob …`, and can't `SHOW` it to learn that ann wrote
   it. `HISTORY` then says `1 1 bob cy di`. Only `SHOW` names ann. Should `CHANGE` name her too?
3. **Nobody can withdraw a change whose author has left.** After that handover, restart without bob
   in `TOKENS`. ann's `WITHDRAW 1` gets `ERR missing`, and cy and di can still publish the change.
4. **A rejection is easily shed.** bob rejects a diff, ann submits it again, and cy and di publish
   it without being told of his reason.
5. **Removing or renaming someone doesn't alter past changes.** bob's approval still counted once he
   was out of `TOKENS`, which matters if his token was stolen. Renamed to `anne`, ann was given her
   own change, and approved it.
6. **In a team of three, a handover leaves a change `stuck`,** though it answers `OK bob`. It stays
   so until it's handed back to the person who's away. Then bob, its former author, may approve it.
   NOTES.md asks about this, and about `ERR reviewer`, which the ticket doesn't have.
7. **Memory can't be won back.** With `STET_MEMORY=64M`, about 660 of the largest changes, all
   withdrawn, left a further one with `ERR down`, even after a restart. With 32M and 16,435 pending
   changes, 1 KiB reasons used up the rest after 7,801 approvals. The next one was saved, but its
   connection was reset.
8. **A reviewer can lose a change through no fault of theirs.** bob's `APPROVE` came in time but got
   `ERR down`, and once the disk recovered he was `timed-out`. So was a reviewer who hung up without
   reading the reply to `NEXT`. Neither can be given that change again.
9. **A diff can still mislead.** `+host=pаy`, with a Cyrillic `а`, was published. The blank U+2800
   is accepted too.

## 2027-01-07, at 235c532
**No bug was found.** The code is the same as above, so this review looked elsewhere. All of this was
tried on the built server:
- 36 runs of racing authors and reviewers, with syncs that were slow or failed, or writes that failed,
  and then a recovery, a kill or a stop. Whatever got `OK` was kept, no submission, withdrawal or
  verdict that got `ERR down` was, and no unsent claim stood after a recovery.
- 3,000 waiting reviewers, who were served in order as 1,000 of them reset and 1,000 timed out.
- Clients that never read, read after two minutes, stop in mid-line, close their sending side or send
  TCP urgent data, and 1,500 silent strangers. None held up anyone else.
- Memory filled with diffs of five sizes, then a restart with the same limit, and every change was
  still there and could be reviewed. Hundreds of unfinished lines didn't delay a `NEXT`.
- 512,000 changes in 2 GB, killed again and again just after starting. The longest pause as it filled
  was about 1 s, and a start took 5 to 10 s.
- Copies of a busy data folder, going back to the build before `HANDOVER`, a deploy by
  `STET_TAKE_OVER`, a folder that's deleted in use, and one desk's folder inside another's.
- Odd `TOKENS` and claim times, signals, and diffs and snapshot names that look like the protocol.

### For the owner to decide
These are new, and each was seen. The worst come first.
1. **A diff with a raw line break is cut short, and can still be published.** `SUBMIT w -port=80`,
   a line break and `+port=443` got `OK 1`, then `ERR unknown`, and the connection closed. bob and cy
   were given `-port=80` alone, and published it. README.md says to escape line breaks, but a script
   that reads only the first reply sees success. Should a diff carry its length or a checksum?
2. **Reviewers aren't told a change's base, or that it has none.** ann had a chain of ten on `w`.
   bob and cy approved ed's `SUBMIT w +typo`, and all ten went stale. Its `CHANGE` line looked like
   any other, and their `SHOW` got `ERR missing`. Should `CHANGE` give the base?
3. **An outage can leave changes stuck.** In a team of three, bob and cy each had one of ann's
   changes, and the server was down past their deadlines. Both changes came back `stuck`, though
   neither reviewer could have answered. Withdrawing such a change to submit it again makes its
   followers stale. Should a deadline that passed during an outage count as a timeout?
4. **One person can lock everyone out.** With a limit of 1,024 files, ann opened 704 connections and
   left them silent. bob got `ERR busy`, and still did over a minute later. With `STET_MEMORY=256M` it
   took 504. A script that leaks connections would do it. Should each person have a limit?
5. **A hang-up that's hidden doesn't stop later requests.** bob sent `NEXT 1`, a `SUBMIT` and 250 KB
   more, and hung up. When the second ran out, the `SUBMIT` was run. A stop during a plain `NEXT` did
   the same. NOTES.md says that such requests aren't run after a hang-up, with no exception. It isn't
   counted as a bug because README.md forbids sending that much, and says that it could hide a hang-up.
   Within the 65 KiB, nothing was run. Should such a wait get `ERR long` in place of `NONE`?
6. **Removing a reviewer doesn't free their change.** bob took one under `--claim-time 365d`. After a
   restart without him, and with `--claim-time 1s`, it was still `claimed 0 bob`, and cy got `NONE`.
7. **Copying a backup over a running server's files spoils the folder without warning.** Three more
   submissions got `OK`, and nothing was logged. After a kill, the server refused the folder as
   damaged. README.md could say to stop the server before putting a copy back.
8. **With 2 GB of data, SIGTERM may not be enough before an upgrade.** One that came just after a start
   ran out of its 20 s, and exited with 0. Nothing was lost, but the log said that another build would
   refuse the data. README.md could say to look for that line.

NOTES.md's "minute to sign in" can be nearly two: a client that began its `AUTH` after 55 s and
finished it after 110 s was let in.
