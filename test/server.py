#!/usr/bin/env python3
"""Checks the built server on real sockets."""
import socket
import subprocess
import sys
import time
from concurrent.futures import ThreadPoolExecutor
from contextlib import ExitStack, contextmanager
from pathlib import Path

from harness import PORT, running_server, talk, text_command


def check_example():
    """README.md shows this report."""
    folder = Path(__file__).resolve().parent.parent / "example"
    command = [sys.executable, "proof.py", "127.0.0.1", str(PORT), "font.txt", "book.txt"]
    reply = subprocess.check_output(command, cwd=folder, text=True, timeout=120).splitlines()
    assert [line for line in reply if not line.startswith(("OK", "SHAPE"))] == [
        "MISSING U+0021 1 14",
        "COLLISION f l 1 10 30",
        "UNUSED kern T,@round",
    ]


def check_end_of_input():
    font = b"GLYPH f 300\nCHAR f f\nJOIN f i = f\n"
    flushed = ["SHAPE 0 1 1 0 f - -", "UNUSED join f,i", "OK"]
    cut_short = ["ERR cut_short the input ended in the middle of a command"]
    assert talk(font + b"TEXT 1\nf")[4:] == flushed
    assert talk(font + b"TEXT 1\nfFLUSH\n")[4:] == flushed
    assert talk(font + b"TEXT 1\nfFLU")[4:] == flushed + cut_short
    assert talk(font + b"TEXT 2\nf")[3:] == flushed + cut_short
    assert talk(font + b"TEXT 1\n\xc3")[4:] == [
        "ERR mid_character the text stops in the middle of a character"
    ]
    assert talk(font + b"TEXT 3\nff\xc3")[3:] == [
        "SHAPE 0 1 1 0 f - -",
        "OK",
        "SHAPE 1 1 1 300 f - -",
        "ERR mid_character the text stops in the middle of a character",
    ]


def check_end_after_ignored():
    shape = ["SHAPE 0 1 1 0 <ignored> - -"]
    assert talk(b"IGNORE ~\nTEXT 1\n~")[2:] == shape + ["OK"]
    assert talk(b"IGNORE ~\nTEXT 1\n~FLUSH\n")[2:] == shape + ["OK"]
    assert talk(b"IGNORE ~\nTEXT 2\n~\xc3")[2:] == shape + [
        "ERR mid_character the text stops in the middle of a character"
    ]


def check_end_of_empty_book():
    font = b"GLYPH f 300\nCHAR f f\nJOIN f i = f\n"
    assert talk(font + b"TEXT 0\n")[4:] == ["UNUSED join f,i", "OK"]
    assert talk(font + b"FLUSH\nKERN f f 1\n")[6:] == ["UNUSED join f,i", "UNUSED kern f,f", "OK"]


def check_book():
    """A book as long as War and Peace, on a single line, whose end is past 2^32 units."""
    count = 400_000
    font = b"""GLYPH f 3000 0..3001
        GLYPH i 2000 0..2000
        GLYPH fi 4000 0..4000
        CHAR f f
        CHAR i i
        JOIN f i = fi
        KERN i f -7
        KERN i i 5
    """
    reply = talk(font + text_command("fiiffi\u00e9" * count))[8:]
    expected = []
    for n in range(count):
        start, x = 7 * n, 12_993 * n
        expected += [
            f"SHAPE {start} 2 1 {x} fi f,i -",
            f"SHAPE {start + 2} 1 1 {x + 4000} i - -",
            f"SHAPE {start + 3} 1 1 {x + 5993} f - i,f",
            f"SHAPE {start + 4} 2 1 {x + 8993} fi f,i -",
            f"SHAPE {start + 6} 1 1 {x + 12_993} <missing> - -",
        ]

    assert reply == expected + [
        "OK",
        f"MISSING U+00E9 {count} 6",
        f"COLLISION i f {count} 2 7",
        f"COLLISION f fi {count} 3 1",
        "UNUSED kern i,i",
        "OK",
    ]


def check_longest_line():
    assert len(talk("LINE " + "a" * 65_531 + "\n")) == 65_532 + 3
    assert talk("LINE " + "a" * 65_532 + "\n") == ["ERR too_long a line has at most 65536 bytes"]


def name(number):
    return f"{number:063}"


def letter(number):
    return chr(0x10000 + number)


def other_characters():
    """Every character but the line endings and the 131,072 letters that a font has room for."""
    return [
        chr(code)
        for code in range(0x110000)
        if code not in (10, 13) and not 0xD800 <= code < 0xE000 and not 0x10000 <= code < 0x30000
    ]


def full_font(band, anchored, kerned):
    """Returns commands that fill the quotas, with the longest names, profiles and joins, and then
    one command too many for each quota, with its error. The arguments give the nth glyph's bands,
    the nth anchor's glyph and the nth kerning rule's pair."""
    def fill(quota, what, command):
        font.extend(map(command, range(quota)))
        too_many[command(quota)] = f"ERR limit a font has at most {quota} {what}"

    font, too_many = [], {}
    fill(65_536, "glyphs", lambda n: f"GLYPH {name(n)} 1" + f" {band(n)}" * 32)
    fill(131_072, "characters", lambda n: f"CHAR {letter(n)} {name(n % 65_536)}")
    fill(32_768, "joins", lambda n: f"JOIN {(letter(n) + ' ') * 16}= {name(0)}")
    fill(131_072, "anchors", lambda n: f"ANCHOR {anchored(n)} {name(n)} 0 0")
    for side in ("FIRST", "SECOND"):
        font += [f"GROUP {side} @{name(n)} {name(n)}" for n in range(65_536)]
    fill(262_144, "kerning rules", lambda n: f"KERN {kerned(n)} 0")
    return font, too_many


def check_quotas():
    """Fills every quota on one connection, and tries to pass each."""
    font, too_many = full_font(
        band=lambda n: "0..2",
        anchored=lambda n: name(0),
        kerned=lambda n: f"{name(n >> 9)} {name(n & 511)}",
    )
    commands = font + list(too_many)
    expected = ["OK"] * len(font) + list(too_many.values())

    # Every other character is missing, and then one pair too many collides.
    missing = other_characters()
    pairs = [letter(n >> 9) + letter(n & 511) + "\n" for n in range(262_145)]
    reply = talk(
        "\n".join(commands + [""]).encode()
        + text_command("".join(missing + pairs[:-1]))
        + b"FLUSH 4294967295\n"
        + text_command(pairs[-1] + letter(0))
        + b"FLUSH\nLINE\nFLUSH 0\n"
    )

    def count(word):
        return sum(line.startswith(word) for line in reply)

    assert reply[: len(expected)] == expected
    assert count("MISSING") == 3 * len(missing)
    assert count("COLLISION") == 262_144 + 20
    assert count("UNUSED join") == 3 * 32_768
    assert count("UNUSED anchor") == 3 * 131_072
    assert count("UNUSED") == 3 * 163_840

    # The pairs that were counted are still listed, and the text carries on.
    size = len(missing) + 3 * len(pairs) + 2
    absent = [f"MISSING U+{ord(character):04X} 1 {at}" for at, character in enumerate(missing)]
    unused = [line for line in reply if line.startswith("UNUSED")][:163_840]  # as in the first
    ending = [
        f"SHAPE {size - 2} 1 {len(pairs) + 1} 0 {name(0)} - -",
        *absent,
        *[f"COLLISION {name(0)} {name(n)} 1 {len(missing) + 3 * n} 1" for n in range(20)],
        *unused,
        "ERR too_many_collisions more than 262144 different pairs collide",
        f"SHAPE {size - 1} 1 {len(pairs) + 1} 1 <newline> - -",
        "OK",
        *absent,
        *unused,
        "OK",
    ]
    assert count("SHAPE") == size
    assert reply[-len(ending) :] == ending


def check_tall_stack():
    """A million marks on one letter, each as far from the last as it can be, and then one that has
    to find the letter under them all."""
    count = 1_000_000
    font = b"""GLYPH a 5 0..5
        GLYPH up 9 0..5
        GLYPH down 9 0..5
        CHAR a a
        CHAR ' up
        CHAR ; down
        MARK up top -1000000 -1000
        MARK down low 0 0
        ANCHOR a top 1000000 1000
        ANCHOR a low 2 -1
        ANCHOR up top 1000000 1000
    """
    stack = [
        f"SHAPE {n} 1 1 {2_000_000 * n} up - - {2000 * n} {'a' if n == 1 else 'up'},top"
        for n in range(1, count + 1)
    ]
    assert talk(font + text_command("a" + "'" * count + ";a"))[11:] == [
        "SHAPE 0 1 1 0 a - -",
        *stack,
        f"SHAPE {count + 1} 1 1 2 down - - -1 a,low",
        f"SHAPE {count + 2} 1 1 5 a - -",
        "OK",
        "OK",
    ]


def check_long_ignored_runs():
    """Each run has all 1,024 ignored characters. The second has more than a connection's memory
    could hold, at 4 bytes each."""
    ignored = [chr(0x4E00 + n) for n in range(1023)] + ["~"]
    font = "GLYPH fi 5\nJOIN f i = fi\n" + "".join(f"IGNORE {c}\n" for c in ignored + ["!"])
    run, count = "".join(ignored), 170_000_000
    assert talk(font.encode() + text_command(f"{run}f{run}{'~' * count}i{run}"))[1026:] == [
        "ERR limit a font has at most 1024 ignored characters",
        f"SHAPE 0 {count + 2050} 1 0 fi f,i -",
        "OK",
        f"SHAPE {count + 2050} 1024 1 5 <ignored> - -",
        "OK",
    ]


def check_many_anchors(each):
    """Shares all the anchors among marks that have this many each. Each mark attaches to the last
    one of its own glyph, which is behind all the others."""
    count, size = 131_072 // each, 200_000
    font = []
    for n in range(count):
        font += [f"GLYPH m{n} 0", f"CHAR {letter(n)} m{n}", f"MARK m{n} {n}.0 0 0"]
        font += [f"ANCHOR m{n} {n}.{k} 3 1" for k in range(each)]

    text = "".join(letter(n % count) for n in range(size))
    reply = talk("\n".join(font + [""]).encode() + text_command(text))[len(font) :]
    assert reply[count:size] == [
        f"SHAPE {n} 1 1 {3 * (n // count)} m{n % count} - - {n // count} m{n % count},{n % count}.0"
        for n in range(count, size)
    ]


def check_many_designers():
    def proof(width):
        reply = talk(f"GLYPH a {width}\nCHAR a a\nLINE {'a' * 5000}\n")
        assert reply[2:5002] == [f"SHAPE {n} 1 1 {n * width} a - -" for n in range(5000)]

    with ThreadPoolExecutor(8) as pool:
        list(pool.map(proof, range(100)))


def check_shutdown(server):
    with socket.create_connection(("127.0.0.1", PORT), timeout=120) as client:
        reply = client.makefile("rb")
        client.sendall(b"GLYPH f 300\nCHAR f f\nJOIN f i = f\nTEXT 1\nf")
        assert reply.read(12) == b"OK\n" * 4
        server.terminate()
        assert reply.read() == b"SHAPE 0 1 1 0 f - -\nERR stopping the server is shutting down\n"


@contextmanager
def every_place_taken():
    """Connects until the server says that it's full, and gives the clients that it took."""
    with ExitStack() as stack:
        clients = []
        for _ in range(100):
            client = stack.enter_context(socket.create_connection(("127.0.0.1", PORT), 120))
            client.sendall(b"FLUSH\n")
            reply = client.makefile("rb").readline()
            if reply != b"OK\n":
                break
            clients.append(client)

        assert reply == b"ERR full the server has no room, so try again later\n"
        yield clients


def largest_proof():
    """Returns a request that fills every quota and uses no rule, and its report's last line. All
    but 512 glyphs are marks, whose ink keeps apart so that the collisions can still be listed."""
    font, _ = full_font(
        band=lambda n: "-1000000..2" if n < 512 else f"{2 * n}..{2 * n + 2}",
        anchored=lambda n: name(n >> 1),
        kerned=lambda n: f"@{name(512 + (n >> 9))} @{name(n & 511)}",
    )
    font += [f"MARK {name(n)} {name(131_072 + n)} 0 0" for n in range(512, 65_536)]
    font += [f"IGNORE {letter(65_536 + n)}" for n in range(1024)]
    text = [letter(n >> 9) + letter(n & 511) + "\n" for n in range(262_144)] + other_characters()
    text += [letter(0), *map(letter, range(512, 1024)), "\n"]
    text += [letter(1), *map(letter, range(512, 65_536))]  # That makes 65,536 unattached pairs.
    request = "\n".join(font + [""]).encode() + text_command("".join(text)) + b"FLUSH 262144\n"
    return request, f"UNUSED kern @{name(1023)},@{name(511)}\n".encode()


def check_full_server():
    """Every client that the server takes gets the longest report there is, and stays connected,
    even if it sends so much before it reads the report that the server holds 16 MiB of it."""
    request, last_rule = largest_proof()
    request += b"FLUSH 262144\n" + (b"#" * 65_535 + b"\n") * 256
    with every_place_taken() as clients, ThreadPoolExecutor(1) as pool:
        assert len(clients) > 1
        for client in clients:
            sending = pool.submit(client.sendall, request)
            reply = client.makefile("rb")
            assert any(line.startswith(b"MISSING") for line in reply)
            sending.result()
            for _ in range(2):
                assert last_rule in reply and reply.readline() == b"OK\n"

        for client in clients:
            client.sendall(b"LINE\n")
            assert client.makefile("rb").readline().endswith(b" <newline> - -\n")


def check_places(gigabytes):
    """Whatever its cores, a server takes one client for each GiB of its memory."""
    with running_server(gigabytes), every_place_taken() as clients:
        assert len(clients) == gigabytes, f"{len(clients)} clients in {gigabytes} GiB"


def check_pause_on_full_server():
    """A client that hasn't sent a whole command yet doesn't lose its place to a newcomer."""
    with running_server(gigabytes=4), ExitStack() as stack:
        address = ("127.0.0.1", PORT)
        clients = [stack.enter_context(socket.create_connection(address, 120)) for _ in range(4)]
        for sent, client in enumerate(clients):
            client.sendall(b"FLUSH\n"[:sent])

        time.sleep(6)  # By default, a listener would give their places away after 5 seconds.
        for _ in range(30):  # A newcomer could only take a place on its own core.
            assert talk("") == ["ERR full the server has no room, so try again later"]

        for sent, client in enumerate(clients):
            client.sendall(b"FLUSH\n"[sent:])
            assert client.makefile("rb").readline() == b"OK\n"


def main():
    with running_server(gigabytes=16) as server:
        check_example()
        check_end_of_input()
        check_end_after_ignored()
        check_end_of_empty_book()
        check_book()
        check_longest_line()
        check_quotas()
        check_tall_stack()
        check_long_ignored_runs()
        for each in (2, 256, 257, 131_072):
            check_many_anchors(each)
        check_many_designers()
        check_shutdown(server)
        assert server.wait(10) == 0

    with running_server(gigabytes=2):
        check_full_server()

    for gigabytes in range(1, 10):
        check_places(gigabytes)

    check_pause_on_full_server()


main()
