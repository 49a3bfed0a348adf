#!/usr/bin/env python3
"""Changes the lists under the built server, on a real disk, where a file's time can be put back."""
import contextlib
import os
import socket
import subprocess
import time
from pathlib import Path

ADDRESS = ("127.0.0.1", int(os.environ["PORT"]))
LISTS = Path("animals.csv")
COMMAND = [os.environ["PROGRAM"], "--listen", "%s:%d" % ADDRESS, "--animals", LISTS]
ROWS = "owner,tag,species,sex,color,markings\nAna,417,,,,\nBen,526,,,,\n"


def look_up_417():
    with socket.socket(socket.AF_INET, socket.SOCK_DGRAM) as client:
        client.settimeout(30)
        client.sendto(b"find 1 tag=417", ADDRESS)
        return client.recv(65535).decode()


@contextlib.contextmanager
def serving():
    LISTS.write_text(ROWS)
    with subprocess.Popen(COMMAND, stdout=subprocess.PIPE) as server:
        try:
            assert server.stdout.readline().startswith(b"listening on ")
            time.sleep(2.5)  # The server's first check reads the file even if it hasn't changed.
            assert look_up_417().startswith("certain 1 fit=1 ")
            yield
        finally:
            server.kill()


with serving():
    before = LISTS.stat()
    LISTS.write_text(ROWS.replace("526", "417"))
    os.utime(LISTS, ns=(before.st_atime_ns, before.st_mtime_ns))
    reply = look_up_417()
    assert reply.startswith("possible 1 "), reply
