#!/usr/bin/env python3
"""Usage: proof.py HOST PORT FONT BOOK

Sends a font from one file and a book from another, and prints the server's replies."""
import shutil
import socket
import sys
import threading
from pathlib import Path


def main(host, port, font_path, book_path):
    def send():
        # The blank line first keeps a font's opening comment from being taken for HTTP.
        server.sendall(b"\n%s\nTEXT %d\n%sFLUSH\n" % (font, len(book), book))
        server.shutdown(socket.SHUT_WR)

    font, book = Path(font_path).read_bytes(), Path(book_path).read_bytes()
    with socket.create_connection((host, int(port))) as server:
        threading.Thread(target=send, daemon=True).start()  # Replies come while it's sending.
        shutil.copyfileobj(server.makefile("rb"), sys.stdout.buffer)


if len(sys.argv) != 5:
    sys.exit(__doc__)
main(*sys.argv[1:])
