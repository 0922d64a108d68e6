# Reviews

## 2027-01-07, at 47ba538
**No bug was found.** All of this was tried on the built server:
- 44,000 random requests, checked against a separate model, with kills, restarts and changes of team.
- 16 racing clients that hung up, reset and stalled, through 20 kills and stops. Everything that was
  confirmed was kept, and each change was in one `LIST`.
- The largest numbers, names and diffs, odd characters, CRLF, a line cut off by a hang-up, wrong
  tokens, exactly 65 KiB behind a `NEXT` and a byte more, and waits of over a minute.
- Data from four older builds, both stopped and killed. A killed build's data is refused until that
  build has been started and stopped again, and nothing is lost.
- Short memory, failing writes, two servers on one folder, and a folder that's linked or moved.
- Saved files that were cut short, altered or removed. The server refuses to start or loses nothing,
  except that a log cut short after a kill opens without its last changes, and logs a warning.
- 50 rival chains of 1,000 changes: 13 s to submit, 1 s to restart, and under 3 s to review.

### For the owner to decide
These follow from README.md, NOTES.md or the ticket, so they aren't bugs. Each was seen, and could
hurt someone. The worst come first.
1. **Handovers get round the quota.** ann submitted 3,000 changes, and handed each to bob, cy or di.
   All stayed pending, ahead of ed's next change. bob's own `SUBMIT` got `ERR quota`, and when he
   withdrew one, ann filled the place again. Should a change count against its submitter too?
2. **A change can be published in the name of someone who never saw it.** ann sends `SUBMIT w +a`
   and `HANDOVER 1 bob`. Reviewers get `CHANGE 1 w bob …`, and can't `SHOW` it to learn that ann wrote
   it. `HISTORY` then says `1 1 bob cy di`. Only `SHOW` names ann. Should `CHANGE` name her too?
3. **Nobody can withdraw a change whose author has left.** After that handover, restart without bob
   in `TOKENS`. ann's `WITHDRAW 1` gets `ERR missing`, and cy and di can still publish the change.
4. **A rejection is easily shed.** bob rejects a diff, ann submits it again, and cy and di publish
   it without being told of his reason.
5. **Removing or renaming someone doesn't alter past changes.** bob's approval still counted once he
   was out of `TOKENS`, which matters if his token was stolen. Renamed to `anne`, ann was given her
   own change, and approved it.
6. **In a team of three, a handover leaves a change `stuck`,** though it answers `OK bob`. It stays
   so until it's handed back to the person who's away. Then bob, its former author, may approve it.
   NOTES.md asks about this, and about `ERR reviewer`, which the ticket doesn't have.
7. **Memory can't be won back.** With `STET_MEMORY=64M`, about 660 of the largest changes, all
   withdrawn, left a further one with `ERR down`, even after a restart. With 32M and 16,435 pending
   changes, 1 KiB reasons used up the rest after 7,801 approvals. The next one was saved, but its
   connection was reset.
8. **A reviewer can lose a change through no fault of theirs.** bob's `APPROVE` came in time but got
   `ERR down`, and once the disk recovered he was `timed-out`. So was a reviewer who hung up without
   reading the reply to `NEXT`. Neither can be given that change again.
9. **A diff can still mislead.** `+host=pаy`, with a Cyrillic `а`, was published. The blank U+2800
   is accepted too.
