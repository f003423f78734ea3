"""Starts the built server and talks to it, for the scripts in this folder and in slow/."""
import os
import socket
import subprocess
from concurrent.futures import ThreadPoolExecutor
from contextlib import contextmanager

PORT = int(os.environ["PORT"])


@contextmanager
def running_server(gigabytes, port=PORT):
    """The server's memory decides how many clients it takes, so that isn't left to the machine."""
    command = [os.environ["PROGRAM"], "--listen", f"127.0.0.1:{port}"]
    settings = {**os.environ, "STET_MEMORY": f"{gigabytes}G"}
    with subprocess.Popen(command, stdout=subprocess.PIPE, env=settings) as server:
        try:
            assert server.stdout.readline().startswith(b"listening on")
            yield server
        finally:
            server.kill()


def talk(request):
    """Returns the lines of the reply. It reads nothing until the whole request is sent, unless
    that's more than the 16 MiB that the server will hold."""
    def send():
        client.sendall(request if isinstance(request, bytes) else request.encode())
        client.shutdown(socket.SHUT_WR)

    with socket.create_connection(("127.0.0.1", PORT), timeout=120) as client:
        with ThreadPoolExecutor(1) as pool:
            sending = pool.submit(send)
            if len(request) <= 16 << 20:
                sending.result()
            reply = client.makefile("rb").read()
            sending.result()
            return reply.decode().splitlines()


def text_command(text):
    encoded = text.encode()
    return b"TEXT %d\n%s" % (len(encoded), encoded)
