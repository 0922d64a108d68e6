# Two Reviewer Snapshot Desk

The desk is a TCP server for a team that shares configuration snapshots, and wants two people to
check each change before it goes live.

Authors submit changes, and reviewers block until one needs them. A second approval publishes a
change, a rejection returns it to its author, and a reviewer who goes quiet loses it to another.
Until a change is decided, its author can withdraw it or hand it over to a colleague. An author who
says which version a diff was written against is protected from conflicting changes.

## Try it

Paste this into a shell at the top of the project. It needs `stet` and `bash`, and port 7000 has to
be free. It starts a desk on an empty folder, where ann proposes a change and bob and cy approve it.

```sh
stet build && bash <<'EOF'
folder=$(mktemp -d)
export TOKENS=ann:ann-0123456789abcdef,bob:bob-0123456789abcdef,cy:cy-0123456789abcdef
tmp/main --listen 127.0.0.1:7000 --data "$folder" 2>tmp/example.log &
sleep 1

# Connects, signs in as $1, sends the request $2, and prints its reply.
ask() {
  exec 3<>/dev/tcp/127.0.0.1/7000
  printf '%s\n' "AUTH $1-0123456789abcdef" "$2" >&3
  read -r signed_in <&3 && read -r reply <&3
  printf '%s\n' "$1> $2" "$reply"
  exec 3>&-
}

ask ann 'PROPOSE prod/web 0 -port=80 +port=443'
ask bob 'NEXT'
ask bob 'APPROVE 1'
ask cy 'NEXT'
ask cy 'APPROVE 1 checked the certificate'
ask ann 'VERSION prod/web'

kill $! && wait
rm -r "$folder"
EOF
```

After the build's messages it prints this, with your own times for the reviewers' deadlines:

```text
listening on 127.0.0.1:7000
ann> PROPOSE prod/web 0 -port=80 +port=443
OK 1
bob> NEXT
CHANGE 1 prod/web ann 2027-01-07T10:15:00.250113Z -port=80 +port=443
bob> APPROVE 1
OK waiting
cy> NEXT
CHANGE 1 prod/web ann 2027-01-07T10:15:00.261504Z -port=80 +port=443
cy> APPROVE 1 checked the certificate
OK published
ann> VERSION prod/web
OK 1
```

## Running it

`stet build` writes the server to tmp/main. It runs until it gets SIGTERM, and logs to standard
error. You can talk to it by hand with a tool such as `nc`. It takes these settings:

| Setting | Meaning |
|-|-|
| `TOKENS=name:token,…` | This environment variable lists the team. Everyone on it may both submit and review, and one name may have several tokens. For real use, make each token from 16 random bytes. |
| `--listen HOST:PORT` | Clients connect here. There's no TLS, so listen only on a network that you trust. |
| `--data DIR` | The changes are kept in this folder, which is `data` by default. |
| `--claim-time 15m` | A reviewer has this long to judge a change. It may be from a second to a year, and is 15 minutes by default. |

## The protocol

A request is one line of UTF-8, with single spaces between its parts. A reply is one line too, except
that a listing is `OK n` and then n lines.

| Request | Reply |
|-|-|
| `AUTH token` | `OK name`. This has to be the first line. |
| `SUBMIT snapshot diff` | `OK id`, for a new change with no base. |
| `PROPOSE snapshot version diff` | `OK id`, for a new change that was written against that version. |
| `FOLLOW id diff` | `OK id`, for a new change on top of one of yours. |
| `WITHDRAW id` | `OK withdrawn` |
| `HANDOVER id name` | `OK name`. That person is now the change's author. |
| `NEXT [seconds]` | Blocks, and then `CHANGE id snapshot author deadline diff`. It's `NONE` if the seconds (1 or more) run out, or the server stops. |
| `APPROVE id [reason]` | `OK published` for the second approval, and otherwise `OK waiting`. |
| `REJECT id reason` | `OK returned` |
| `LIST [after-id]` | Lists up to 100 of your changes, as `id snapshot stage approvals`. A claimed one adds its reviewer, and a returned one its reviewer and reason. |
| `SHOW id` | Lists the change's `LIST` line, `author name`, `submitted-by name` if someone else first submitted it, `diff text`, `base n` and `follows id` if it has them, and then each review as `approved name [reason]`, `rejected name reason` or `timed-out name`. |
| `PUBLISHED [after-position]` | Lists up to 100 changes in the order that they were published, as `position id snapshot`. |
| `VERSION snapshot` | `OK n`, where n is how many changes to that snapshot have been published. |
| `HISTORY snapshot [after-version]` | Lists up to 100 versions, oldest first, as `version id author first-approver second-approver`. |

### Snapshots, diffs and reasons

A snapshot's name is up to 256 visible ASCII characters, and has to match exactly. A diff is up to
64 KiB, and a reason is up to 1 KiB. A diff is opaque, so escape its line breaks however your team
likes. Diffs and reasons can't hold control characters other than tab, or marks that change the
direction of text.

A new diff can't hold any of Unicode's default-ignorable characters either, since reviewers couldn't
see them. They include zero-width spaces and joiners, soft hyphens, variation selectors and tags, so
escape them, as in some emoji, if you need them. Changes that an older build stored with one can
still be reviewed and published.

### Stages

A change is *pending* in the first four of these stages. The other four are final.

| Stage | Meaning |
|-|-|
| `blocked` | The change that it follows is still pending, so it's given to nobody yet. |
| `waiting` | It needs a reviewer. |
| `stuck` | It's waiting, but its approvals, plus the people in `TOKENS` who may still be given it, come to fewer than two. It's still given out, and it's `waiting` again if the server is restarted with enough new people. Only `LIST` and `SHOW` use this word. |
| `claimed` | A reviewer has it. |
| `published` | Two people approved it. |
| `returned` | A reviewer rejected it. One rejection is enough, even after an approval. |
| `withdrawn` | Its author withdrew it. |
| `stale` | It can no longer be published on top of its base. |

### Reviewing

`NEXT` gives you the oldest change that needs you, and reviewers who are waiting are served in the
order that they asked. You're never given a change that you're the author of, that you first
submitted, or that you've already judged or timed out on.

You have one change at a time. While it's with you, `NEXT` on any of your connections gives you that
change again, with the same deadline, and hanging up doesn't release it. If the deadline passes, you
have *timed out*, and the change goes to someone else.

### Who can see a change

You can `SHOW` a change that's yours, is published or is with you for review. `CHANGE` names only the
author, so use `SHOW` before you judge a change, to see who first submitted it, its base and its
earlier reviews.

### Versions and conflicts

A change's *base* is the version of its snapshot that it was written against, and the change is only
published as the version just after that. `PROPOSE` has to give the present version.

`FOLLOW` takes a change of yours that has a base, and is pending or is its snapshot's latest
publication. The new change is to the same snapshot, and its base is that change's base plus one.
Several changes may follow one.

A pending change with a base goes `stale` as soon as its snapshot has a change published that it
doesn't follow, directly or through others, or the change that it follows is returned, withdrawn or
stale. Propose it again on the new version.

A change made by `SUBMIT` is never blocked or stale, so **it isn't protected from conflicts**.
Publishing it still raises the version.

### Withdrawing

You can withdraw a pending change of yours, and withdrawing it again gets the same reply. A change
that's withdrawn or goes stale keeps its reviews. A reviewer who has it loses it at once, with no
timeout recorded.

### Handing over

You can hand a pending change of yours to anyone else in `TOKENS`, who needn't be connected or agree.
Nobody reviews their own change, so you can't hand one to someone who has it or has approved it.

The change is then in their `LIST`, and it's theirs, and not yours, to show, withdraw, follow or hand
over. `CHANGE`, `SHOW` and `HISTORY` name them as its author. Nothing else about it changes, and the
changes before and after it in a chain stay with their authors.

Neither its submitter nor its new author can review it, so **a handover can leave one reviewer
fewer**. In a team of three, the change is `stuck` until it's handed back.

### Quotas

You may have 1,000 pending changes, including those that you were handed. You can't add a change, or
be handed one, while you have that many.

Nor can you add one while 1,000 that you first submitted are pending, so handing yours over doesn't
let you submit more. If an older build let you submit more than that, they all stay.

### Connections

You may have 100 signed-in connections at once, across all your tokens. A further `AUTH` gets
`ERR busy`, which doesn't count as a wrong token or disturb your other connections. A connection
keeps its place until the server sees it end, and the server doesn't look while a request waits for
the disk.

You may send requests ahead of their replies, but no more than 65 KiB behind a `NEXT`, since more
could hide a hang-up until that wait ends. If you do send more, you get `ERR long` however the wait
ends. Neither then nor after a hang-up are the requests behind that `NEXT` run.

### Errors

A request that fails gets `ERR` and one of these words. A new change is only refused for `quota` if
nothing else is wrong with it. A handover's refusals come in the order `bad`, `missing`, `final`,
`quota`, `reviewer`.

| Word | Meaning |
|-|-|
| `bad` | The arguments aren't valid, or the name to hand a change to is yours or isn't in `TOKENS`. |
| `missing` | There's no such change, or it isn't yours to see, follow, withdraw or hand over. |
| `unversioned` | Your change has no base, so it can't be followed. |
| `unclaimed`, `judged`, `expired` | The change isn't with you, you've already judged it, or your deadline has passed. |
| `withdrawn` | Its author withdrew the change while you had it. |
| `stale` | The version isn't the present one, the change to follow is neither pending nor the latest, or the change went stale while you had it. |
| `final` | Your change is published, returned or stale, so it can't be withdrawn or handed over. Nor can a withdrawn one be handed over. |
| `quota` | Your quota is full, or for a handover, your colleague's is. |
| `reviewer` | Your colleague has the change for review, or has approved it. |
| `down` | The disk is failing, or it or memory is full. Nothing was done. |
| `unsure` | The request may or may not have been saved. Check `LIST` before you submit or hand over again. `NEXT`, `WITHDRAW` and verdicts are safe to repeat. |
| `auth`, `unknown`, `long`, `busy` | The token is wrong, the line isn't a command, you sent too much, or there are too many connections or wrong tokens. The server then closes the connection. |

## Limits

### Diffs
- A raw line break ends a diff. The part before it is accepted, and can be published.
- Look-alike characters, such as a Cyrillic `а` for a Latin `a`, aren't caught.
- The desk doesn't apply or interpret diffs, so it takes an author's word for their base. Two
  changes with one base are rivals even if they touch different settings.

### People
- A name is a person. Someone who's renamed can review their old changes, and a removed person's
  approvals and claim stand. Nobody can withdraw a removed author's change, but a reviewer can
  reject it.
- The number of changes isn't private within a team, since ids are consecutive. `HANDOVER` tells
  whether a colleague's quota is full, and a follower's stage tells whether the change before it has
  ended, even if that's now someone else's.
- Anyone can fill a colleague's quota by handing them changes. The colleague can withdraw those.
  If you hand a change over, you can't withdraw it to make room for another of your own.

### Lost replies and outages
- Reviewers don't acknowledge a change. If a reply is lost, or the server can't take an unsent claim
  back before it crashes or stops, the claim stands. Reconnect and send `NEXT` again before the
  deadline to get that change, or it counts as your timeout.
- A deadline that passes during an outage is a timeout, which leaves a change stuck in a team of
  three.

### Memory and files
- Every change is kept, in memory as well as on disk. When memory is short, new changes are refused
  and reviews go on, but no memory is set aside for reviews. Their reasons take up to about 2 KiB
  for each pending change. If that uses up the rest, connections are dropped until the server is
  restarted with more.
- Withdrawn and stale changes aren't limited, so a runaway script can fill memory with them. To stop
  it, remove its token from `TOKENS` and restart the server.
- A team can fill the server unless it has room for 100 connections each. A limit of 1,024 files
  leaves room for 704, and each 100 need about 51 MiB of the memory limit.

### Backups and upgrades
- Stop the server before putting a backup back.
- Before an upgrade, stop the server with SIGTERM, and look in its log for a stop that ran out of
  time. If a newer build refuses a folder, start and stop the older build on it first.
- Builds from before `HANDOVER` can't open data once this one has run on it, so copy the folder
  first if you might go back.

## What's proved

`stet prove` checks that these rules hold for every input, and `stet test --scripts` runs the tests.
What isn't proved is listed under "Only tested".

A reviewer *claims* a change when `NEXT` picks it for them. The server saves the claim and then
sends the change. If it can't be sent, the server *takes the claim back*. A change's *author* is
whoever owns it now, and its *submitter* is whoever first sent it.

The proofs cover what a valid request does to the stored changes, unless it gets `ERR down`. Reading
the request, passing it on and writing its reply are only tested, except as "Connections" says.

### Reviews
- A change is published exactly when two different people approved it and nobody rejected it.
  Neither of them is its author or submitter. Someone who only owned it in between may be one.
- A change is never with its author, its submitter, or someone who has judged it or timed out on it.
  No verdict or timeout is ever removed.
- A change has at most one reviewer, and never passes straight from one to another. A reviewer has
  at most one change.
- A verdict is accepted exactly when it comes from that reviewer, before their deadline.
- A claim only ends in a verdict or a timeout, by being taken back, or because its change is
  withdrawn or goes stale.
- A check for overdue claims records a timeout for each of them, and touches nothing else.
- The search for work picks the first reviewer who has any, of those that it's asked about. It picks
  the change that they already have, or else the oldest that needs them.
- Taking back a new claim puts every change exactly as it was. If the change was withdrawn in
  between, it's as if it had never been claimed. If it went stale, it no longer names that reviewer.

### Authors
- A new change is accepted exactly when its author has fewer than 1,000 pending changes, first
  submitted fewer than 1,000 that are still pending, and:
  - for `PROPOSE`, the version is the present one
  - for `FOLLOW`, the change to follow is theirs, has a base, and is pending or its snapshot's
    latest publication
- It's stored as it was given, and a follower's snapshot and base come from the change that it
  follows. Its snapshot, diff, base and submitter never change.
- A change only gets a new author when its present one hands it over, which alters nothing else.
- A handover to someone else on the team succeeds exactly when the change is yours and pending, and
  they have fewer than 1,000 pending changes, aren't reviewing it and haven't judged it.
- Nobody ever has more than 1,000 pending changes.
- No request takes anyone past 1,000 pending changes that they first submitted, or further past it
  than an older build left them.
- The search behind `LIST` finds each change for its author, and for nobody else.
- Only its author can withdraw a change, and they can unless it's published, returned or stale.

### Versions
- The published list holds each published change exactly once, and no others. No position changes.
- A snapshot's history is its part of that list, in the same order. Its version is that history's
  length.
- A change with a base is only published as the version just after that base, and a follower only
  straight after the change that it follows.
- A pending change with a base is either on its snapshot's present version, or blocked behind the
  pending change that would make that base. A blocked change is never claimed.
- A change only goes stale when its snapshot moves past its base, or for a follower, when the
  change that it follows is neither pending nor the latest publication.
- A change with no base is never blocked or stale.

### Any request
- A published or returned change never changes. A withdrawn or stale one stays so, keeps its
  reviews, gains none, and uses no quota.
- Claiming, taking back, judging or withdrawing a change leaves the others alone, except that ending
  it may unblock others to its snapshot or make them stale.
- A refused request changes nothing.
- Rebuilding the desk from the records that it saves gives the same changes and published list, for
  up to four billion changes. All of the above then still holds.

### Connections
- A connection only submits, withdraws, hands over, judges, waits and lists as the person who signed
  in. It only hands a change to someone on the team.
- A connection's requests are only run while it has one of that person's places. Nobody has more
  than 100 places, and they're given one exactly when they have fewer.
- No new diff holds a character that Stet's unicode library calls default-ignorable.
- `SHOW` gives a change exactly when it's yours, it's published, or it's with you and your deadline
  hasn't come. Everyone who's given it gets the same lines.
- The replies to `LIST`, `SHOW`, `PUBLISHED`, `VERSION` and `HISTORY` don't depend on any change
  that you can't `SHOW`. This leaves out timing, and what the ids and stages that you can see tell
  you (see "Limits").
- Withdrawing, following or handing over someone else's change is refused as `missing`, unless it's
  `bad`. Judging one that you never claimed is refused as `unclaimed`, whatever its stage.
- The word chosen for a change's stage is `stuck` exactly when it's waiting, and its approvers,
  plus the people on the team who may still review it, come to fewer than two.
- No reply is held back while the next request is run.
- A `NEXT` that gets `NONE` had no claim confirmed. One that gets a change keeps it, and has checked
  that the connection was still open. One that fails leaves any new claim marked to be taken back.
- However a wait ends, the requests behind it are only run if the connection was then seen to be
  open, with no more than 65 KiB behind that `NEXT`.
- The server takes back a marked claim before it records a timeout or offers another change, and
  tries to before it stops. It takes back no other claim. "Limits" says when an unsent claim stands.
- It checks for overdue claims before each search for work, so having one doesn't cost a reviewer
  their place.

The proofs are in src/change.stet, src/desk.stet, src/desk/ and src/engine.stet, and for connections,
in src/talk.stet, src/seats.stet, src/line.stet, src/replies.stet and src/privacy.stet.

### Only tested
These are tested against a model, with racing clients, under simulated crashes and disk faults, and
on the built server:
- that whatever was confirmed survives a crash, that a restart reads back all that was saved, and
  that an older build's data still opens
- checking tokens, the minute to sign in, and that the team is the people in `TOKENS`
- reading requests, that each valid one is run and answered, and the text and paging of replies
- that a waiting reviewer is woken when there's work, and that reviewers are served one at a time,
  in arrival order, each with the change that was picked for them
- that a hang-up or a reset is noticed, and that a take-back at a shutdown is saved
- that a connection frees its own place, and no other, however it ends
- that overdue claims are checked for each second, and that the right time and deadline are used
- which `ERR` a refused request gets, other than `missing` and `unclaimed` above
- that the library's default-ignorable characters are Unicode's, which is tested for every character

### Checked at each start
The server stops if its saved data breaks one of these: each change meets its own rules, no reviewer
has two, a follower comes after the change that it follows, and only published changes are listed,
none of them twice.
