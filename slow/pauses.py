#!/usr/bin/env python3
"""Pauses in real time, since a simulated network lacks the system's own buffers and timeouts.
This takes 12 minutes. Run it with: stet build && PROGRAM=tmp/main PORT=7070 slow/pauses.py"""
import socket
import sys
import time
from concurrent.futures import ThreadPoolExecutor
from functools import partial
from pathlib import Path

sys.path.append(str(Path(__file__).resolve().parent.parent / "test"))
from harness import PORT, running_server

MINUTE = 60


def begin_text(client, size, sent):
    client.sendall(b"GLYPH a 5 0..5\nCHAR a a\nTEXT %d\n" % size + b"a" * sent)


def replies_to(count):
    return b"OK\nOK\n" + b"".join(b"SHAPE %d 1 1 %d a - -\n" % (n, 5 * n) for n in range(count))


def check_pause_after_closing(client, count):
    begin_text(client, count, sent=count)
    client.shutdown(socket.SHUT_WR)
    time.sleep(9 * MINUTE)
    assert client.makefile("rb").read() == replies_to(count) + b"OK\nOK\n"


def check_stalls(client):
    begin_text(client, 3, sent=1)
    for minutes in (9, 3):
        time.sleep(minutes * MINUTE)
        client.sendall(b"a")
    client.shutdown(socket.SHUT_WR)
    assert client.makefile("rb").read() == replies_to(3) + b"OK\nOK\n"


def check_long_stall(client):
    begin_text(client, 3, sent=1)
    time.sleep(10.5 * MINUTE)
    idle = b"ERR idle the connection was silent for too long\n"
    assert client.makefile("rb").read() == replies_to(1) + idle


def check_slow_upload(client):
    begin_text(client, 3_000_000, sent=0)
    for _ in range(12):
        client.sendall(b"a" * 250_000)
        time.sleep(MINUTE)
    client.shutdown(socket.SHUT_WR)
    assert client.makefile("rb").read() == replies_to(3_000_000) + b"OK\nOK\n"


def check_pager(client, count):
    begin_text(client, count, sent=count)
    reply = client.makefile("rb")
    time.sleep(3 * MINUTE)
    page = reply.read(150_000)
    time.sleep(9 * MINUTE)
    client.shutdown(socket.SHUT_WR)
    assert page + reply.read() == replies_to(count) + b"OK\nOK\n"


def check_never_reading(client, count):
    def answer_to_newcomer():
        with socket.create_connection(address, 20) as newcomer:
            newcomer.sendall(b"FLUSH\n")
            return newcomer.makefile("rb").readline()

    address = client.getpeername()
    begin_text(client, count, sent=count)
    client.shutdown(socket.SHUT_WR)
    time.sleep(9.5 * MINUTE)
    assert answer_to_newcomer().startswith(b"ERR full")
    time.sleep(MINUTE)
    assert answer_to_newcomer() == b"OK\n"


def run_alone(check, port):
    """Each check has a server of its own, with one place."""
    with running_server(gigabytes=1, port=port):
        with socket.create_connection(("127.0.0.1", port), 20) as client:
            check(client)


def main():
    checks = [check_stalls, check_long_stall, check_slow_upload]
    for count in (10_000, 1_000_000):  # The shapes of the first fit in the systems' buffers.
        for check in (check_pause_after_closing, check_pager, check_never_reading):
            checks.append(partial(check, count=count))

    with ThreadPoolExecutor(len(checks)) as pool:
        list(pool.map(run_alone, checks, range(PORT, PORT + len(checks))))


main()
