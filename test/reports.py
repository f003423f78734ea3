#!/usr/bin/env python3
"""Checks the built server's reports at their limits and past them."""
import time

from harness import running_server, talk

TOO_MANY_COLLISIONS = "ERR too_many_collisions more than 262144 different pairs collide"
TOO_MANY_UNATTACHED = "ERR too_many_unattached more than 65536 different pairs are unattached"


def g(number):
    return chr(0x4E00 + number)


def m(number):
    return chr(0x6000 + number)


# Any two of these letters collide. The marks have no ink, and no anchor to attach to.
FONT = "".join(
    [f"GLYPH g{n} 1 0..2\nCHAR {g(n)} g{n}\n" for n in range(513)]
    + [f"GLYPH m{n} 0\nCHAR {m(n)} m{n}\nMARK m{n} top 0 0\n" for n in range(256)]
)


def line(*characters):
    return f"LINE {''.join(characters)}\n"


def letter_pairs(count):
    return [line(g(first), g(second)) for first in range(count) for second in range(count)]


def mark_pairs(base_count):
    return [line(g(base), m(mark)) for base in range(base_count) for mark in range(256)]


def reports(commands):
    """Returns the lines of each flush's reply, less its shapes. They have to come in 10 seconds."""
    request = "".join(commands)
    started = time.monotonic()
    reply = talk(request)
    seconds = time.monotonic() - started
    assert seconds < 10, f"the replies took {seconds:.0f} seconds"

    answers, lines = [], []
    for text in reply:
        if not text.startswith("SHAPE"):
            lines.append(text)
        if text.startswith(("OK", "ERR")):
            answers.append(lines)
            lines = []

    sent = request.splitlines()
    assert len(answers) == len(sent)
    return [answer for command, answer in zip(sent, answers) if command.startswith("FLUSH")]


def check_past_the_limits():
    """The most frequent pair in each text is the first that isn't counted."""
    colliding = letter_pairs(513) + [line(g(511), g(0))] * 2 + [line(g(511), g(1))] * 5
    loose = mark_pairs(257) + [line(g(255), m(255))] * 2 + [line(g(256), m(0))] * 5
    assert reports([FONT, *colliding, "FLUSH 2\nFLUSH 0\n"]) == [
        ["COLLISION g511 g0 3 786429 1", "COLLISION g0 g0 1 0 1", TOO_MANY_COLLISIONS],
        ["OK"],
    ]
    assert reports([FONT, *loose, "FLUSH 2\n"]) == [
        ["UNATTACHED g255 m255 3 196606", "UNATTACHED g0 m0 1 1", TOO_MANY_UNATTACHED]
    ]
    assert reports([FONT, *loose, *colliding, "FLUSH 1\n"]) == [
        ["UNATTACHED g255 m255 3 196606", "COLLISION g511 g0 3 983826 1", TOO_MANY_COLLISIONS]
    ]


def main():
    with running_server(gigabytes=4):
        check_past_the_limits()


main()
