#!/usr/bin/env python3
"""Checks the built server's reports at their limits and past them, and how long they take."""
import heapq
import random
import socket
import time

from harness import PORT, running_server, talk, text_command

TOO_MANY_COLLISIONS = "ERR too_many_collisions more than 262144 different pairs collide"
TOO_MANY_UNATTACHED = "ERR too_many_unattached more than 65536 different pairs are unattached"


def g(number):
    return chr(0x4E00 + number)


def m(number):
    return chr(0x6000 + number)


# Any two of these letters collide. The marks have no ink, and no anchor to attach to.
FONT = "".join(
    [f"GLYPH g{n} 1 0..2\nCHAR {g(n)} g{n}\n" for n in range(513)]
    + [f"GLYPH m{n} 0\nCHAR {m(n)} m{n}\nMARK m{n} top 0 0\n" for n in range(256)]
)


def line(*characters):
    return f"LINE {''.join(characters)}\n"


def letter_pairs(count):
    return [line(g(first), g(second)) for first in range(count) for second in range(count)]


def mark_pairs(base_count):
    return [line(g(base), m(mark)) for base in range(base_count) for mark in range(256)]


def reports(commands):
    """Returns the lines of each flush's reply, less its shapes. They have to come in 10 seconds."""
    request = "".join(commands)
    started = time.monotonic()
    reply = talk(request)
    seconds = time.monotonic() - started
    assert seconds < 10, f"the replies took {seconds:.0f} seconds"

    answers, lines = [], []
    for text in reply:
        if not text.startswith("SHAPE"):
            lines.append(text)
        if text.startswith(("OK", "ERR")):
            answers.append(lines)
            lines = []

    sent = request.splitlines()
    assert len(answers) == len(sent)
    return [answer for command, answer in zip(sent, answers) if command.startswith("FLUSH")]


def check_past_the_limits():
    """The most frequent pair in each text is the first that isn't counted."""
    colliding = letter_pairs(513) + [line(g(511), g(0))] * 2 + [line(g(511), g(1))] * 5
    unattached = mark_pairs(257) + [line(g(255), m(255))] * 2 + [line(g(256), m(0))] * 5
    assert reports([FONT, *colliding, "FLUSH 2\nFLUSH 0\n"]) == [
        ["COLLISION g511 g0 3 786429 1", "COLLISION g0 g0 1 0 1", TOO_MANY_COLLISIONS],
        ["OK"],
    ]
    assert reports([FONT, *unattached, "FLUSH 2\n"]) == [
        ["UNATTACHED g255 m255 3 196606", "UNATTACHED g0 m0 1 1", TOO_MANY_UNATTACHED]
    ]
    assert reports([FONT, *unattached, *colliding, "FLUSH 1\n"]) == [
        ["UNATTACHED g255 m255 3 196606", "COLLISION g511 g0 3 983826 1", TOO_MANY_COLLISIONS]
    ]


def check_both_lists_too_long():
    """Each of 513 letters collides with each of 512 marks, which have nothing to attach to."""
    font = [f"GLYPH g{n} 1 0..2\nCHAR {g(n)} g{n}\n" for n in range(1025)]
    font += [f"MARK g{n} top 0 0\n" for n in range(512)]
    pairs = [g(512 + (n >> 9)) + g(n & 511) + "\n" for n in range(513 * 512)]
    assert talk("".join(font).encode() + text_command("?" + "".join(pairs)))[-43:] == [
        "OK",
        "MISSING U+003F 1 0",
        *[f"UNATTACHED g512 g{n} 1 {2 + 3 * n}" for n in range(20)],
        *[f"COLLISION g512 g{n} 1 {1 + 3 * n} 1" for n in range(20)],
        "ERR too_many_collisions more than 262144 different pairs collide",
    ]


class ModelList:
    """The figures of every pair, in the order that they were met, and what a flush says of them."""

    def __init__(self, word, limit, error):
        self.word, self.limit, self.error, self.pairs = word, limit, error, {}

    def add(self, pair, place, *depth):
        count, first, *worst = self.pairs.get(pair, (0, place))
        self.pairs[pair] = (count + 1, first, *max(worst, list(depth)))

    def lines(self, count):
        counted = list(self.pairs.items())[: self.limit]
        listed = heapq.nlargest(count, counted, key=lambda entry: entry[1][0])  # It's stable.
        return [" ".join([self.word, pair, *map(str, figures)]) for pair, figures in listed]

    def errors(self, count):
        return [self.error] if count > 0 and len(self.pairs) > self.limit else []


def check_crossing_the_limits():
    """Nearly fills both lists, and then draws old and new pairs, with flushes among them."""
    def add_letters(first, second, depth=1):
        colliding.add(f"g{first} g{second}", size, depth)
        add_line(g(first), *"<" * (depth - 1), g(second))

    def add_mark(base, mark):
        unattached.add(f"g{base} m{mark}", size + 1)
        add_line(g(base), m(mark))

    def add_line(*characters):
        nonlocal size
        size += len(characters) + 1
        commands.append(line(*characters))

    colliding = ModelList("COLLISION", 262_144, TOO_MANY_COLLISIONS)
    unattached = ModelList("UNATTACHED", 65_536, TOO_MANY_UNATTACHED)
    letters = " ".join(f"g{n}" for n in range(513))
    deepen = f"GLYPH back 0\nCHAR < back\nGROUP FIRST @all {letters}\nKERN @all back -1\n"
    commands, size, expected = [FONT, deepen], 0, []
    add_letters(0, 0, depth=2)
    for n in range(262_144 - 15):
        add_letters(n >> 9, n & 511)
    for n in range(65_536 - 8):
        add_mark(n >> 8, n & 255)

    rng = random.Random(1)
    for _ in range(40):
        for _ in range(rng.randrange(6)):
            depth = rng.choice([1, 1, 1, 2])
            add_letters(rng.choice([0, 511, 512]), rng.randrange(500, 513), depth)
            add_mark(rng.choice([0, 255, 256]), rng.randrange(250, 256))

        count = rng.choice([0, 1, 5, 50])
        commands.append(f"FLUSH {count}\n")
        ending = (colliding.errors(count) + unattached.errors(count) + ["OK"])[0]
        expected.append(unattached.lines(count) + colliding.lines(count) + [ending])

    assert {lines[-1] for lines in expected} == {"OK", TOO_MANY_COLLISIONS, TOO_MANY_UNATTACHED}
    assert reports(commands) == expected


def check_flushes_with_many_collisions():
    flushes = (line(g(511), g(511)) + "FLUSH 1\n") * 30_000
    assert reports([FONT, *letter_pairs(512), flushes]) == [
        [f"COLLISION g511 g511 {count} 786429 1", "OK"] for count in range(2, 30_002)
    ]


def check_flushes_with_many_unattached():
    flushes = (line(g(255), m(255)) + "FLUSH 1\n") * 30_000
    assert reports([FONT, *mark_pairs(256), flushes]) == [
        [f"UNATTACHED g255 m255 {count} 196606", "OK"] for count in range(2, 30_002)
    ]


def check_flushes_with_many_rules():
    font = [f"GLYPH g{n} 1\nCHAR {g(n)} g{n}\n" for n in range(500)]
    font += [f"KERN g{first} g{second} -5\n" for first in range(500) for second in range(500)]
    *pairs, last_pair = letter_pairs(500)
    flushes = (line(g(0), g(0)) + "FLUSH\n") * 30_000
    expected = [["UNUSED kern g499,g499", "OK"]] * 30_000 + [["OK"]]
    assert reports([*font, *pairs, flushes, last_pair, "FLUSH\n"]) == expected


def check_changing_ranks():
    forward, back = line(g(0), g(1)), line(g(1), g(0))
    commands = [FONT, forward, "FLUSH 1\n", back, back, "FLUSH 0\nFLUSH 1\n"]
    assert reports(commands + [forward, "FLUSH 1\nFLUSH 5\n"]) == [
        ["COLLISION g0 g1 1 0 1", "OK"],
        ["OK"],
        ["COLLISION g1 g0 2 3 1", "OK"],
        ["COLLISION g0 g1 2 0 1", "OK"],
        ["COLLISION g0 g1 2 0 1", "COLLISION g1 g0 2 3 1", "OK"],
    ]


def crowded_proof(past_limits):
    """Returns a font and a text that leave a connection with much of all that a flush needn't list:
    glyphs, groups, rules of each kind that have all applied, and both kinds of pairs."""
    font, text = [FONT], []
    for first in range(512):
        for second in range(512):
            font.append(f"KERN g{first} g{second} 0\n")
            text.append(f"{g(first)}{g(second)}\n")

    for n in range(32_768):
        base, mark = chr(0x10000 + n), chr(0x20000 + n)
        font.append(f"JOIN {base} {base} = g0\n")
        text.append(f"{base}{base}\n")
        if n < 32_000:  # That nearly fills the quota of glyphs.
            font.append(f"GLYPH b{n} 1\nCHAR {base} b{n}\nGROUP FIRST @b{n} b{n}\n")
            font.append(f"GLYPH a{n} 0\nCHAR {mark} a{n}\nMARK a{n} {n} 0 0\nANCHOR b{n} {n} 0 0\n")
            text.append(f"{base}{mark}\n")

    text += [f"{g(base)}{m(mark)}\n" for base in range(256) for mark in range(256)]
    if past_limits:
        text.append(f"{g(512)}{g(0)}\n{g(512)}{m(0)}\n")
    return "".join(font).encode() + text_command("".join(text))


def drawn_line(rng):
    """Some of its pairs are common and some rare, but all of them are within the limits."""
    def number(count):
        return rng.randrange(rng.choice([4, 32, count]))

    words = [g(number(512)) + g(number(256)) + m(number(256)) for _ in range(rng.randrange(8))]
    return line(*words)


def check_cost_of_flushes(past_limits):
    """Whatever a connection holds, a flush after each line of a book adds little to its time."""
    def seconds_for(commands, limit):
        started = time.monotonic()
        client.sendall(commands + b"IGNORE ~\n")  # Its refusal marks the end of the replies.
        for text in reply:
            seconds = time.monotonic() - started
            assert seconds < limit, f"the book was still going after {seconds:.1f} seconds"
            if text.startswith(b"ERR too_late"):
                return seconds
            assert not text.startswith((b"MISSING", b"UNUSED"))
        raise AssertionError("the connection was closed")

    rng = random.Random(past_limits)
    book = [drawn_line(rng) for _ in range(30_000)]
    flushed = [f"{text}FLUSH {rng.randrange(4)}\n" for text in book]
    with socket.create_connection(("127.0.0.1", PORT), timeout=120) as client:
        reply = client.makefile("rb")
        seconds_for(crowded_proof(past_limits) + b"FLUSH 262144\n", limit=120)
        unflushed = seconds_for("".join(book).encode(), limit=120)
        seconds_for("".join(flushed).encode(), limit=2 + 4 * unflushed)


def main():
    with running_server(gigabytes=4):
        check_past_the_limits()
        check_both_lists_too_long()
        check_crossing_the_limits()
        check_changing_ranks()
        check_flushes_with_many_collisions()
        check_flushes_with_many_unattached()
        check_flushes_with_many_rules()
        for past_limits in (False, True):
            check_cost_of_flushes(past_limits)


main()
