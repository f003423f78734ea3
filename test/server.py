#!/usr/bin/env python3
"""Checks the built server on real sockets."""
import os
import socket
import subprocess

PORT = int(os.environ["PORT"])


def talk(request):
    """Sends all of the request before it reads anything, and returns the lines of the reply."""
    with socket.create_connection(("127.0.0.1", PORT), timeout=120) as client:
        client.sendall(request if isinstance(request, bytes) else request.encode())
        client.shutdown(socket.SHUT_WR)
        return client.makefile("rb").read().decode().splitlines()


def check_end_of_input():
    font = b"GLYPH f 300\nCHAR f f\nJOIN f i = f\n"
    flushed = ["SHAPE 0 1 1 0 f - -", "UNUSED join f,i", "OK"]
    cut_short = ["ERR cut_short the input ended in the middle of a command"]
    assert talk(font + b"TEXT 1\nf")[4:] == flushed
    assert talk(font + b"TEXT 1\nfFLUSH\n")[4:] == flushed
    assert talk(font + b"TEXT 1\nfFLU")[4:] == flushed + cut_short
    assert talk(font + b"TEXT 2\nf")[3:] == flushed + cut_short
    assert talk(font + b"TEXT 1\n\xc3")[4:] == [
        "ERR mid_character the text stops in the middle of a character"
    ]


def main():
    command = [os.environ["PROGRAM"], "--listen", f"127.0.0.1:{PORT}"]
    server = subprocess.Popen(command, stdout=subprocess.PIPE)
    try:
        assert server.stdout.readline().startswith(b"listening on")
        check_end_of_input()
        server.terminate()
        assert server.wait(10) == 0
    finally:
        server.kill()


main()
