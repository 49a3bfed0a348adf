#!/usr/bin/env python3
"""Changes the lists under the built server, on a real disk, where a file's time can be put back."""
import contextlib
import itertools
import os
import signal
import socket
import subprocess
import time
from pathlib import Path

ADDRESS = ("127.0.0.1", int(os.environ["PORT"]))
LISTS = Path("animals.csv")
COMMAND = [os.environ["PROGRAM"], "--listen", "%s:%d" % ADDRESS, "--animals", LISTS]
ROWS = "owner,tag,species,sex,color,markings\nAna,417,,,,\nBen,526,,,,\n"


def look_up_417():
    with socket.socket(socket.AF_INET, socket.SOCK_DGRAM) as client:
        client.settimeout(30)
        client.sendto(b"find 1 tag=417", ADDRESS)
        return client.recv(65535).decode()


@contextlib.contextmanager
def serving():
    LISTS.write_text(ROWS)
    with subprocess.Popen(COMMAND, stdout=subprocess.PIPE) as server:
        try:
            assert server.stdout.readline().startswith(b"listening on ")
            time.sleep(2.5)  # The server's first check reads the file even if it hasn't changed.
            assert look_up_417().startswith("certain 1 fit=1 ")
            yield server
        finally:
            server.kill()


def list_a_twin(keeps_size, keeps_time, keeps_inode):
    before = LISTS.stat()
    written = LISTS if keeps_inode else Path("new.csv")
    written.write_text(ROWS.replace("526", "417" if keeps_size else "0417"))
    if keeps_time:
        os.utime(written, ns=(before.st_atime_ns, before.st_mtime_ns))
    written.replace(LISTS)


def reload_until(server, start):
    server.send_signal(signal.SIGHUP)
    deadline = time.monotonic() + 30
    while not (reply := look_up_417()).startswith(start):
        assert time.monotonic() < deadline, reply
        time.sleep(0.2)


with serving() as server:
    for keeps in itertools.product([False, True], repeat=3):
        list_a_twin(*keeps)
        reply = look_up_417()
        is_stale = reply.startswith("possible 1 fit=1 shown=1 omitted=0\nstale ")
        assert is_stale or reply.startswith("possible 1 fit=2 "), (keeps, reply)
        reload_until(server, "possible 1 fit=2 shown=2 omitted=0\nnext ")
        LISTS.write_text(ROWS)
        reload_until(server, "certain 1 fit=1 ")
