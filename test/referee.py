#!/usr/bin/env python3
"""Plays the built program as a stranger would, knowing only what it prints.

The proofs end where the words begin. So this reads each printed book, applies the spec's rules to
it, and checks every board, hint, nudge and win against them.
"""
import os
import random
import re
import signal
import subprocess
from collections import Counter, deque

signal.alarm(300)  # The program has to answer each line before it gets the next.
program = subprocess.Popen(
    [os.environ["PROGRAM"]], stdin=subprocess.PIPE, stdout=subprocess.PIPE, text=True
)


def say(line):
    """Returns the answer. A line of nonsense follows, to mark where the answer ends."""
    program.stdin.write(line + "\nnonsense\n")
    program.stdin.flush()
    answer = ""
    for printed in program.stdout:
        if printed.startswith("The footman looks blank"):
            return answer
        answer += printed
    raise AssertionError(f"the program ended after {line!r}")


def singular(word):
    return "walrus" if word.startswith("walrus") else word.removesuffix("s")


def gifts(text):
    return Counter({singular(word): int(n) for n, word in re.findall(r"(\d+) ([a-z]+)", text)})


def rooms(board):
    rows = re.findall(r"\] +\d+ of (\d+) +(.*)", board)
    return [(int(limit), gifts(held)) for limit, held in rows]


def holdings(board):
    return sum((held for _, held in rooms(board)), Counter())


class Palace:
    def __init__(self, board):
        self.rooms = rooms(board)
        self.start = holdings(board)
        self.book = {
            int(number): (gifts(sent), gifts(reply))
            for number, sent, reply in re.findall(r"(?m)^[* ] (\d+)  (.*)->(.*)", board)
        }
        self.goal = Counter([re.search(r"Wanted: one (\w+)", board)[1]])
        assert self.fits(self.start)

    def fits(self, held):
        return all(sum(held[gift] for gift in kinds) <= limit for limit, kinds in self.rooms)

    def moves(self, held):
        owned = {n: held - sent + reply for n, (sent, reply) in self.book.items() if sent <= held}
        return {number: after for number, after in owned.items() if self.fits(after)}

    def solve(self, held):
        waiting, seen = deque([(held, [])]), set()
        while waiting:
            held, route = waiting.popleft()
            if held == self.goal:
                return route
            if frozenset(held.items()) not in seen:
                seen.add(frozenset(held.items()))
                waiting.extend((after, route + [n]) for n, after in self.moves(held).items())
        return None


def check_hint(palace, held, text):
    formula, keepers, aspect, changer, now, end, advice = re.search(
        r"Count (.*?)\. Exchanges (.*?) never change (.*?)\. Only exchange (\d+) does.*?"
        r"It's (-?\d+).*? end at (-?\d+).*? So (.*)",
        " ".join(text.split()),
    ).groups()
    weights = {
        singular(word): int(sign + (factor or "1"))
        for sign, factor, word in re.findall(r"([+-]) (?:(\d+) x )?([a-z]+)", "+ " + formula)
    }
    modulus = 2 if "odd" in aspect else 3 if "by 3" in aspect else None

    def score(counts):
        return sum(weight * counts[gift] for gift, weight in weights.items())

    def same(a, b):
        return (a - b) % modulus == 0 if modulus else a == b

    kept = [n for n, (sent, reply) in palace.book.items() if same(score(sent), score(reply))]
    assert kept == [int(n) for n in re.findall(r"\d+", keepers)], text
    assert palace.book.keys() - kept == {int(changer)}, text
    assert (int(now), int(end)) == (score(held), score(palace.goal)), text

    route = palace.solve(held)
    if route is not None:
        said = re.match(rf"you (?:need|must leave) exchange {changer} (?:alone|\w+ (\d+))", advice)
        assert said and same(int(said[1] or 0), route.count(int(changer))), text


def check_nudge(palace, trail):
    answer = " ".join(say("nudge").split())
    route = palace.solve(trail[-1])
    if route is None:
        back = int(re.search(r"Undo (\d+)", answer)[1])
        assert palace.solve(trail[-1 - back]) is not None and palace.solve(trail[-back]) is None
    else:
        number, left = map(int, re.search(r"Exchange (\d+).* finish in (\d+)", answer).groups())
        assert left == len(route) == 1 + len(palace.solve(palace.moves(trail[-1])[number]))


def play(number):
    rng = random.Random(number)
    palace = Palace(say(f"palace {number}"))
    trail = [palace.start]
    for turn in range(30):
        entry = rng.choice(list(palace.book))
        after = palace.moves(trail[-1]).get(entry)
        answer = say(str(entry))
        assert ("Nothing is sent" in " ".join(answer.split())) == (after is None), answer
        assert ("You won" in answer) == (after == palace.goal), answer
        if after is not None:
            trail.append(after)
        if len(trail) > 1 and (after == palace.goal or rng.random() < 0.1):
            say("undo")
            trail.pop()

        board = say("look")
        assert holdings(board) == trail[-1], board
        starred = [int(n) for n in re.findall(r"(?m)^\* (\d+)", board)]
        assert starred == list(palace.moves(trail[-1])), board
        if turn in (0, 9):
            check_hint(palace, trail[-1], say("hint"))
            check_nudge(palace, trail)

    say("restart")
    route = palace.solve(palace.start)
    for entry in route:
        answer = say(str(entry))
    assert f"You won in {len(route)} exchanges. It can't be done in fewer." in answer, answer


say("look")  # This reads past the greeting, which has a board of its own.
for number in [*range(1, 201), 2**63 - 1]:
    play(number)

program.stdin.close()
assert program.wait() == 0
