#!/usr/bin/env python3
"""Runs the built server on real sockets, with the largest lines, a full quota and many reviewers."""
import os
import resource
import socket
import subprocess
import time
from concurrent.futures import ThreadPoolExecutor

PORT = int(os.environ["PORT"])
QUOTA = 1000
AUTHORS = ["ann", "bob"]
REVIEWERS = [f"reviewer{n}" for n in range(50)]
SNAPSHOT = "s" * 256
DIFF = "+" * 65536
REASON = "r" * 1024


def token_of(person):
    return f"{person}-0123456789abcdef"


def start():
    tokens = ",".join(f"{person}:{token_of(person)}" for person in AUTHORS + REVIEWERS)
    server = subprocess.Popen(
        [os.environ["PROGRAM"], "--listen", f"127.0.0.1:{PORT}", "--data", "saved"],
        env={**os.environ, "TOKENS": tokens},
        stdout=subprocess.PIPE,
        preexec_fn=lambda: resource.setrlimit(resource.RLIMIT_NOFILE, (1024, 1024)),
    )
    assert server.stdout.readline().startswith(b"listening")
    return server


def connect():
    return socket.create_connection(("127.0.0.1", PORT), timeout=60)


class Client:
    def __init__(self, person):
        with connect() as connection:
            self.file = connection.makefile("rw", encoding="utf-8")
        assert self.ask(f"AUTH {token_of(person)}") == f"OK {person}"

    def send(self, line):
        self.file.write(line + "\n")
        self.file.flush()

    def receive(self):
        return self.file.readline().rstrip("\n")

    def ask(self, line):
        self.send(line)
        return self.receive()

    def listing(self, line):
        return [self.receive() for _ in range(int(self.ask(line).removeprefix("OK ")))]

    def all_pages(self, verb):
        rows = []
        while page := self.listing(f"{verb} {rows[-1][0] if rows else 0}"):
            rows += [line.split() for line in page]
        return rows


def approve_all(person, authors=("ann",)):
    """Returns (id, reviewer, reply) for each change that this reviewer approved."""
    client, approvals = Client(person), []
    while (reply := client.ask("NEXT 2")) != "NONE":
        _, change, snapshot, author, _, diff = reply.split(" ")
        assert (snapshot, diff) == (SNAPSHOT, DIFF) and author in authors
        approvals.append((int(change), person, client.ask(f"APPROVE {change} {REASON}")))
    return approvals


def check_reviews():
    # These reviewers are first in line, and must leave no trace.
    for person in REVIEWERS:
        leaver = Client(person)
        leaver.send("NEXT")
        leaver.file.close()

    author = Client("ann")
    for change in range(1, QUOTA + 1):
        assert author.ask(f"SUBMIT {SNAPSHOT} {DIFF}") == f"OK {change}"
    assert author.ask("SUBMIT web +a") == "ERR quota"
    assert [row[2:] for row in author.all_pages("LIST")] == [["waiting", "0"]] * QUOTA

    with ThreadPoolExecutor(len(REVIEWERS)) as pool:
        approvals = sum(pool.map(approve_all, REVIEWERS), [])
    assert len({(change, person) for change, person, _ in approvals}) == len(approvals) == 2 * QUOTA
    for reply in ["OK waiting", "OK published"]:
        assert sorted(change for change, _, got in approvals if got == reply) == [*range(1, QUOTA + 1)]


def check_hang_up(lines_ahead):
    """A reviewer sends some of the largest lines behind a NEXT, and hangs up."""
    leaver, author = Client(REVIEWERS[0]), Client("ann")
    leaver.send("NEXT" + f"\nSUBMIT {SNAPSHOT} {DIFF}" * lines_ahead)
    leaver.file.close()
    time.sleep(0.2)

    change = author.ask("SUBMIT web +a").removeprefix("OK ")
    reviewer = Client(REVIEWERS[1])
    assert reviewer.ask("NEXT 10").startswith(f"CHANGE {change} "), author.listing(f"SHOW {change}")
    assert reviewer.ask(f"REJECT {change} no") == "OK returned"


def leave_requests_behind(wait):
    """A reviewer with no work to do sends a submission and 250 KB more behind a NEXT, and hangs up."""
    leaver = Client(REVIEWERS[2])
    leaver.send(f"{wait}\nSUBMIT w +late" + "\nVERSION w" * 25000)
    leaver.file.close()
    time.sleep(2)


def check_withdrawals():
    """An author withdraws a full quota of the largest changes, as reviewers race to approve them."""
    author = Client("ann")
    assert author.ask(f"SUBMIT {SNAPSHOT} {DIFF[3:]}\u200b") == "ERR bad"
    changes = [author.ask(f"SUBMIT {SNAPSHOT} {DIFF}").removeprefix("OK ") for _ in range(QUOTA)]
    with ThreadPoolExecutor(len(REVIEWERS)) as pool:
        reviews = pool.map(approve_all, REVIEWERS)
        replies = {int(change): author.ask(f"WITHDRAW {change}") for change in changes}
        approvals = sum(reviews, [])

    rows = {int(row[0]): row[2:] for row in author.all_pages("LIST")}
    for change, reply in replies.items():
        verdicts = sorted(got for judged, _, got in approvals if judged == change)
        if reply == "ERR final":
            assert verdicts == ["OK published", "OK waiting"] and rows[change] == ["published", "2"]
        else:
            assert reply == "OK withdrawn"
            assert verdicts in ([], ["OK waiting"], ["ERR withdrawn"], ["ERR withdrawn", "OK waiting"])
            assert rows[change] == ["withdrawn", str(verdicts.count("OK waiting"))]


def check_chains():
    """Two authors fill their quotas with rival chains of the largest changes, and reviewers race."""
    reader = Client("ann")
    base = int(reader.ask(f"VERSION {SNAPSHOT}").removeprefix("OK "))
    chains = {}
    for person in AUTHORS:
        author = Client(person)
        chain = chains[person] = [author.ask(f"PROPOSE {SNAPSHOT} {base} {DIFF}").removeprefix("OK ")]
        for _ in range(QUOTA - 1):
            chain.append(author.ask(f"FOLLOW {chain[-1]} {DIFF}").removeprefix("OK "))
        assert author.ask(f"FOLLOW {chain[-1]} +a") == "ERR quota"

    with ThreadPoolExecutor(len(REVIEWERS)) as pool:
        approvals = sum(pool.map(lambda person: approve_all(person, AUTHORS), REVIEWERS), [])

    history = reader.all_pages(f"HISTORY {SNAPSHOT}")
    assert [int(row[0]) for row in history] == [*range(1, base + QUOTA + 1)]
    winner = history[base][2]
    assert [row[1] for row in history[base:]] == chains[winner]
    given = {(change, reply): person for change, person, reply in approvals}
    for _, change, _, first, second in history[base:]:
        assert [first, second] == [given[int(change), f"OK {word}"] for word in ["waiting", "published"]]

    (loser,) = set(AUTHORS) - {winner}
    stages = {row[0]: row[2] for row in Client(loser).all_pages("LIST")}
    assert [stages[change] for change in chains[loser]] == ["stale"] * QUOTA
    assert Client(loser).ask(f"PROPOSE {SNAPSHOT} {base + QUOTA} +a").startswith("OK ")


def check_handovers():
    """Both authors race to hand a full quota of the largest changes to one colleague."""
    colleague, changes = REVIEWERS[0], {}
    for person in AUTHORS:
        author = Client(person)
        for row in author.all_pages("LIST"):
            if row[2] == "waiting":
                assert author.ask(f"WITHDRAW {row[0]}") == "OK withdrawn"
        changes[person] = [int(author.ask(f"SUBMIT {SNAPSHOT} {DIFF}")[3:]) for _ in range(QUOTA)]

    def hand_over_all(person):
        author = Client(person)
        return {change: author.ask(f"HANDOVER {change} {colleague}") for change in changes[person]}

    with ThreadPoolExecutor(len(AUTHORS)) as pool:
        replies = dict(zip(AUTHORS, pool.map(hand_over_all, AUTHORS)))

    def answered(person, reply):
        return [change for change, got in replies[person].items() if got == reply]

    pending = {person: answered(person, "ERR quota") for person in AUTHORS}
    pending[colleague] = [change for person in AUTHORS for change in answered(person, f"OK {colleague}")]
    assert len(pending[colleague]) == QUOTA and sum(map(len, pending.values())) == 2 * QUOTA
    for person in AUTHORS:
        assert Client(person).ask("SUBMIT web +a") == "ERR quota"
    return pending


def check_pending(pending):
    for person, changes in pending.items():
        assert [int(row[0]) for row in Client(person).all_pages("LIST") if row[2] == "waiting"] == changes


def check_leaked_connections():
    """A script signs in on as many connections as the server has room for, and never closes any."""
    leaked = [connect() for _ in range(704)]
    for connection in leaked:
        connection.sendall(f"AUTH {token_of('ann')}\n".encode())
    assert sorted(connection.recv(100) for connection in leaked) == [b"ERR busy\n"] * 604 + [b"OK ann\n"] * 100
    assert Client("bob").ask("VERSION db") == "OK 0"
    for connection in leaked:
        connection.close()
    time.sleep(1)
    assert Client("ann").ask("VERSION db") == "OK 0"


def check_published():
    reader = Client(REVIEWERS[0])
    assert sorted(int(row[1]) for row in reader.all_pages("PUBLISHED")) == [*range(1, QUOTA + 1)]
    assert f"diff {DIFF}" in reader.listing(f"SHOW {QUOTA}")


server = start()
try:
    check_leaked_connections()
    leave_requests_behind("NEXT 1")
    leave_requests_behind("NEXT")
    server.terminate()
    assert server.wait(30) == 0

    server = start()
    assert Client(REVIEWERS[2]).listing("LIST") == []
    check_reviews()
    server.kill()
    server.wait()

    server = start()
    check_published()
    check_hang_up(4)
    check_withdrawals()
    check_chains()
    pending = check_handovers()
    server.kill()
    server.wait()

    server = start()
    check_pending(pending)
    server.terminate()
    assert server.wait(30) == 0
finally:
    server.kill()
