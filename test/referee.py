#!/usr/bin/env python3
"""Plays the built program as a stranger would, knowing only what it prints.

The proofs end where the words begin. So this reads each printed book, applies the spec's rules to
it, and checks every board, hint, nudge and win against them.
"""
import functools
import random
import re
import signal
from collections import Counter, deque

from game import Game

NUMBERS = "no one two three four five six seven eight nine ten".split()
LENGTHS = [range(8, 12), range(11, 16), range(16, 23)]  # Invented palaces take these in turn.
MODULI = {"that number": None, "whether that's odd or even": 2, "its remainder on dividing by 3": 3}

# Play is random, so this makes sure that it still reaches each of the rarer things to check.
unheard = {
    "(hint 3 of 3)",
    "no more to tell",
    "it adds",
    "it takes away",
    "so you can't win from here",
    "so you must leave",
    "(odd), so",
    "(remainder 2), so",
    "nothing left that you can send",
    "It can't be done from here",
    "You can finish in",
    "That takes",
    "Her reply would make",
    "It can be done in",
}

signal.alarm(300)  # The program has to answer each line before it gets the next.
game = Game()


def answer_to(line):
    """Returns the game's answer, and crosses off the rarer things that it says."""
    answer = game.say(line)
    unheard.difference_update([words for words in unheard if words in unwrapped(answer)])
    return answer


def unwrapped(text):
    return " ".join(text.split())


def read(pattern, text):
    """Returns the pattern's groups. It has to match all of the text, wherever the lines break."""
    found = re.fullmatch(pattern, unwrapped(text))
    assert found, (pattern, text)
    return found.groups()


def singular(word):
    return "walrus" if word.startswith("walrus") else word.removesuffix("s")


def gifts(text):
    return Counter({singular(word): int(n) for n, word in re.findall(r"(\d+) ([a-z]+)", text)})


def spoken_gifts(text):
    """Reads words such as "an elephant and two harps"."""
    terms = [term.split() for term in re.split(", | and ", re.sub(r"\ban?\b", "one", text))]
    return Counter({singular(word): NUMBERS.index(number) for number, word in terms})


def rooms(board):
    """Returns each room's limit and gifts, by its name. Its plan and its load have to agree."""
    found = {}
    for row in re.findall(r"(?m)^  (.*?) +\[(.*)\] +(\d+) of (\d+) +(.*)", board):
        name, plan, load, limit, held = row
        initials = "".join(gift[0].upper() for gift in gifts(held).elements())
        assert (plan, int(load)) == (initials.ljust(int(limit), "."), len(initials)), board
        found[name] = (int(limit), gifts(held))
    return found


def holdings(board):
    return sum((held for _, held in rooms(board).values()), Counter())


def remembered(method):
    """Works out a palace's answer for each position only once."""
    cached = functools.cache(lambda palace, items: method(palace, Counter(dict(items))))
    return lambda palace, held: cached(palace, frozenset(held.items()))


class Palace:
    def __init__(self, board):
        self.rooms = rooms(board)
        self.start = holdings(board)
        self.book = {
            int(number): (gifts(sent), gifts(reply))
            for number, sent, reply in re.findall(r"(?m)^[* ] (\d+)  (.*)->(.*)", board)
        }
        self.goal = Counter([re.search(r"Wanted: one (\w+)", board)[1]])
        assert not self.overflows(self.start)

    def overflows(self, held):
        """Returns the load and the limit of each room that's too full, by its name."""
        return {
            name: (load, limit)
            for name, (limit, kinds) in self.rooms.items()
            if (load := sum(held[gift] for gift in kinds)) > limit
        }

    @remembered
    def moves(self, held):
        owned = {n: held - sent + reply for n, (sent, reply) in self.book.items() if sent <= held}
        return {number: after for number, after in owned.items() if not self.overflows(after)}

    @remembered
    def solve(self, held):
        waiting, seen = deque([(held, [])]), set()
        while waiting:
            held, route = waiting.popleft()
            if held == self.goal:
                return route
            if frozenset(held.items()) not in seen:
                seen.add(frozenset(held.items()))
                waiting.extend((after, route + [n]) for n, after in self.moves(held).items())
        return None

    def detour(self):
        """Returns a win that takes a few exchanges more than the fewest. Most palaces have none."""
        fewest = len(self.solve(self.start))
        positions = [(self.start, [])]
        for _ in range(fewest + 10):
            positions = {
                frozenset(after.items()): (after, route + [n])
                for held, route in positions
                for n, after in self.moves(held).items()
                if held != self.goal
            }.values()
            for held, route in positions:
                if held == self.goal and len(route) > fewest:
                    return route
        return None


class Hint:
    """Reads a hint as it's revealed, and checks every sentence of it."""

    def __init__(self, palace, held, text):
        self.palace = palace
        self.formula, keepers, aspect, changer, effect, now, end, advice = read(
            r"Count (.*?)\. Exchanges (.*?) never change (.*?)\. Only exchange (\d+) does(.*?)\. "
            r"It's (.*?) now, and has to end at (.*?)\. So (.*)\.",
            text,
        )
        terms = re.findall(r"([+-]) (?:(\d+) x )?([a-z]+)", "+ " + self.formula)
        self.weights = {singular(word): int(sign + (factor or "1")) for sign, factor, word in terms}
        self.modulus = MODULI[aspect]
        self.changer = int(changer)

        shifts = {n: self.score(back) - self.score(sent) for n, (sent, back) in palace.book.items()}
        kept = [n for n, shift in shifts.items() if self.same(shift, 0)]
        assert kept == [int(n) for n in re.findall(r"\d+", keepers)], text
        assert palace.book.keys() - kept == {self.changer}, text

        self.shift = shifts[self.changer]
        if self.modulus:
            assert effect == "", text
        else:
            verb = "adds" if self.shift > 0 else "takes away"
            assert effect == f": it {verb} {abs(self.shift)}", text

        assert (now, end) == (self.reading(held), self.reading(palace.goal)), text
        self.check_advice(held, advice)

    def score(self, held):
        return sum(weight * held[gift] for gift, weight in self.weights.items())

    def same(self, a, b):
        return (a - b) % self.modulus == 0 if self.modulus else a == b

    def reading(self, held):
        score = self.score(held)
        if self.modulus == 2:
            return f"{score} ({'odd' if score % 2 else 'even'})"
        return f"{score} (remainder {score % 3})" if self.modulus else str(score)

    def check_advice(self, held, advice):
        """Tries each number of uses in turn, to see which would bring the count to its goal."""
        now, end = self.score(held), self.score(self.palace.goal)
        uses = [n for n in range(abs(end - now) + 30) if self.same(now + n * self.shift, end)]
        exchange = f"exchange {self.changer}"
        match uses:
            case []:
                expected = "you can't win from here"
            case [0]:
                expected = f"you must leave {exchange} alone"
            case [n]:
                expected = f"you need {exchange} exactly {n} more time{'s' if n > 1 else ''}"
            case [a, b, c, *_]:
                expected = f"you need {exchange} another {a}, {b}, {c}... times"
        assert advice == expected, (self.formula, held, advice, expected)

        route = self.palace.solve(held)
        assert route is None or route.count(self.changer) in uses, (route, advice)

    def check_reminder(self, held, text):
        formula, reading, advice = read(r"(.*) = (.*?), so (.*)\.", text)
        assert (formula, reading) == (self.formula, self.reading(held)), text
        self.check_advice(held, advice)


def ask_for_hint(palace, held, hints):
    """Adds the next hint to those revealed, and returns whether the game says that it has more."""
    number, total, text = read(r".* \(hint (\d+) of (\d+)\): (.*)", answer_to("hint"))
    hints.append(Hint(palace, held, text))
    assert len(hints) == int(number) <= int(total) <= 3, text
    assert len({hint.changer for hint in hints}) == len(hints), text
    efforts = [sum(map(abs, hint.weights.values())) for hint in hints]
    assert efforts == sorted(efforts), text
    return len(hints) < int(total)


def check_board(palace, held, hints, board):
    assert holdings(board) == held, board
    starred = [int(n) for n in re.findall(r"(?m)^\* (\d+)", board)]
    assert starred == list(palace.moves(held)), board

    marks = dict(re.findall(r"(?m)^  (\d+) .* overflows (.*)", board))
    for n, (sent, reply) in palace.book.items():
        too_full = palace.overflows(held - sent + reply) if sent <= held else {}
        assert marks.get(str(n)) in (too_full or [None]), board

    shown, stuck, _ = board.partition("There's nothing left that you can send.")
    assert bool(stuck) == (not starred), board
    for hint, reminder in zip(hints, shown.split("\nHint: ")[1:], strict=True):
        hint.check_reminder(held, reminder)


def check_nudge(palace, trail):
    answer = unwrapped(answer_to("nudge"))
    route = palace.solve(trail[-1])
    if route is None:
        back = int(re.search(r"Undo (\d+)", answer)[1])
        assert palace.solve(trail[-1 - back]) is not None and palace.solve(trail[-back]) is None
    else:
        number, left = map(int, re.search(r"Exchange (\d+).* finish in (\d+)", answer).groups())
        assert left == len(route) == 1 + len(palace.solve(palace.moves(trail[-1])[number]))


def send(palace, held, entry, rng):
    """Names an exchange by its number or its gifts, and returns the answer once it's checked."""
    sent, reply = palace.book[entry]
    shuffled = rng.sample(list(sent.elements()), sent.total())
    answer = answer_to(rng.choice([str(entry), "send " + " and ".join(shuffled)]))
    after = palace.moves(held).get(entry)
    if after is not None:
        went, came = read(r"You send (.*?), and receive (.*?)\..*", answer)
        assert (spoken_gifts(went), spoken_gifts(came)) == (sent, reply), answer
    elif sent <= held:
        load, room, limit = read(
            r"Her reply would make (\d+) gifts in the (.*), which holds (\d+)\. Nothing is sent\.",
            answer,
        )
        assert palace.overflows(held - sent + reply).get(room) == (int(load), int(limit)), answer
    else:
        needed, owned = read(r"That takes (.*), and you have (.*)\. Nothing is sent\.", answer)
        [(gift, count)] = spoken_gifts(needed).items()
        assert count == sent[gift] > held[gift], answer
        assert dict(spoken_gifts(owned)) == {gift: held[gift]}, answer

    assert ("You won" in answer) == (after == palace.goal), answer
    return answer


def win(palace, hints, route, rng):
    """Restarts and follows a route to its end. Returns the verdict on it."""
    held, answer = palace.start, answer_to("restart")
    for entry in route:
        check_board(palace, held, hints, answer)
        answer = send(palace, held, entry, rng)
        held = palace.moves(held)[entry]

    [wanted] = palace.goal
    fewest = len(palace.solve(palace.start))  # play() takes nudges, and wins this way first.
    pattern = (
        rf".* One {wanted}, .* You won in {len(route)} exchanges\. (.*) "
        rf"This win: {len(route)} exchanges, with nudges\. "
        rf"Your best: {fewest} exchanges, with nudges\. Type next .*"
    )
    return read(pattern, answer)[0]


def play(number):
    rng = random.Random(number)
    palace = Palace(answer_to(f"palace {number}"))
    trail, hints, has_more_hints = [palace.start], [], True
    for turn in range(30):
        entry = rng.choice(list(palace.book))
        after = palace.moves(trail[-1]).get(entry)
        answer = send(palace, trail[-1], entry, rng)
        if after is not None:
            trail.append(after)
            if after != palace.goal:
                check_board(palace, after, hints, answer)
        if len(trail) > 1 and (after == palace.goal or rng.random() < 0.1):
            trail.pop()
            check_board(palace, trail[-1], hints, answer_to("undo"))

        if turn in (0, 4, 9):
            has_more_hints = has_more_hints and ask_for_hint(palace, trail[-1], hints)
            check_nudge(palace, trail)
        check_board(palace, trail[-1], hints, answer_to("look"))

    assert "no more to tell" in answer_to("hint")

    route = palace.solve(palace.start)
    assert number < 9 or len(route) in LENGTHS[(number - 9) % 3], (number, route)
    assert win(palace, hints, route, rng) == "It can't be done in fewer.", number
    if detour := palace.detour():
        assert win(palace, hints, detour, rng) == f"It can be done in {len(route)}.", number


for number in [*range(1, 201), 2**63 - 1]:
    play(number)

assert game.end_with("") == (0, "", "")
assert not unheard, unheard
