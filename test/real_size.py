#!/usr/bin/env python3
"""Runs the built server on real sockets, with the largest lists and requests that it allows."""
import contextlib
import itertools
import os
import re
import select
import socket
import string
import subprocess
import time

ADDRESS = ("127.0.0.1", int(os.environ["PORT"]))
COMMAND = [os.environ["PROGRAM"], "--listen", "%s:%d" % ADDRESS, "--animals", "animals.csv"]
COLORS = ["black", "gray", "white", "tan", "red", "brown"]
SHADES = ["", "dark ", "light ", "dark light "]

# Their time goes on choosing a check, on many clues, on gaps and on lost zeros.
COSTLY_REQUESTS = [
    "find 1",
    "find 1" + " tag=8" * 15,
    "find 1 tag=8".ljust(100, "*"),
    "find 1 tag=".ljust(512, "9"),
]


def write_lists(row_for, count=10_000):
    with open("animals.csv", "w", encoding="utf-8") as file:
        file.write("owner,tag,species,sex,color,markings\n")
        for n in range(count):
            file.write(row_for(n) + "\n")


def coat(n):
    """Goes through every mix of colors."""
    return "/".join(color for bit, color in enumerate(COLORS) if (n % 63 + 1) >> bit & 1)


def long_row(n, has_two_tags=False):
    """Has a tag of 20 digits, or two. 10,000 of these come to nearly 4 MiB."""
    owner, tags = "ñ" * 90, f"{'8' * 15}{n:05}"
    if has_two_tags:
        owner, tags = "ñ" * 70, f"yellow {tags}; orange {n:05}{'8' * 15}"
    return f"{owner},{tags},goat,{'fm'[n % 2]},{coat(n)},{'horns;' * 30}"


def wordy_row(n, words):
    """Has an owner's name with all these words, and then a number."""
    return f"{' '.join(words)} {n // 2:04},{n},,,,"


def shaded_row(n):
    """Goes through every coat in every shade. Its name is mostly accents and direction marks."""
    owner = "N\u0303\u200e" * 60
    return f'\ufeff"{owner}","{n:04}, red",goat,,{SHADES[n % 4]}{coat(n)},'


def pad_lists(size):
    """Adds blank lines until the file has this many bytes."""
    with open("animals.csv", "ab") as file:
        file.write(b"\n" * (size - file.tell()))


@contextlib.contextmanager
def serving():
    server = subprocess.Popen(COMMAND, stdout=subprocess.PIPE)
    try:
        assert server.stdout.readline().startswith(b"listening on ")
        yield
        server.terminate()
        assert server.wait(10) == 0
    finally:
        server.kill()


def handheld(address="127.0.0.1"):
    client = socket.socket(socket.AF_INET, socket.SOCK_DGRAM)
    client.settimeout(30)
    client.bind((address, 0))
    client.connect(ADDRESS)
    return client


def ask(request):
    """Checks a reply's size and counts, and returns its verdict and how many animals fit."""
    with handheld() as client:
        start = time.monotonic()
        client.send(request.encode())
        reply = client.recv(65535)
    print(f"{time.monotonic() - start:.3f} s: {request[:50]}")
    first, *rest = reply.decode().splitlines()
    verdict, *counts = re.fullmatch(r"(\w+) 1 fit=(\d+) shown=(\d+) omitted=(\d+)", first).groups()
    fit, shown, omitted = map(int, counts)
    assert len(reply) <= 1200
    assert shown == sum(line.startswith("row ") for line in rest) > 0
    assert omitted == fit - shown
    return verdict, fit


def check_lookups():
    assert ask("find 1") == ("possible", 10_000)
    assert ask("find 1 sex=f") == ("possible", 5_000)
    assert ask("find 1 right1=4 right2=3 right3=2 right4=1") == ("certain", 1)
    assert ask("find 1 tag=8".ljust(512, "*")) == ("possible", 10_000)
    assert ask("find 1" + " tag=8" * 84) == ("possible", 10_000)
    assert ask("find 1 tag=".ljust(512, "9")) == ("possible", 10_000)


def check_two_tags():
    """Most of these fit every row in both pairings."""
    assert ask("find 1 tag-color=yellow") == ("possible", 10_000)
    assert ask("find 1 right1=4 right2=3 right3=2 right4=1 other-tag=[01234") == ("certain", 1)
    assert ask("find 1" + " tag=8" * 84) == ("possible", 10_000)
    assert ask("find 1 other-tag=".ljust(512, "9")) == ("possible", 10_000)


def check_owners(words):
    """Each row has every word of these names, or all but the last."""
    assert ask("find 1") == ("possible", 10_000)
    name = "-".join(reversed(words))
    assert ask(f"find 1 owner={name}") == ("possible", 10_000)
    assert ask(f"find 1 owner={name}-4999") == ("possible", 2)
    assert ask(f"find 1 owner={name}-4999 right1=8 right2=9 right3=9 right4=9") == ("certain", 1)
    assert ask(f"find 1 owner={name}-nobody") == ("possible", 10_000)
    assert ask("find 1 owner=".ljust(512, "-")) == ("possible", 10_000)


def check_shades():
    assert ask("find 1 color=gray") == ("possible", 10_000)
    assert ask("find 1 owner=" + "ñ\u202a\u202c" * 60 + " skip=9999") == ("possible", 10_000)
    one = "find 1 right1=4 right2=3 right3=2 right4=1"
    assert ask(one + " tag=." * 78) == ("certain", 1)
    assert ask(one + " tag=." * 77 + " tag=.4") == ("possible", 1)


def check_odd_datagrams():
    """None of these stops the server, and nor does a sender that has left before its reply."""
    largest = 65_507
    for datagram in [b"", b"\xff" * largest, b"find 1 ".ljust(largest, b"x"), b"find 1 tag=\xff\0"]:
        with handheld() as client:
            client.setsockopt(socket.SOL_SOCKET, socket.SO_SNDBUF, 2 * largest)
            client.send(datagram)
        assert ask("find 1 sex=f") == ("possible", 5_000)


def check_other_address():
    """Another address still has its whole burst."""
    with handheld("127.0.0.2") as client:
        for _ in range(50):
            client.send(b"find 1 species=cow")
            assert client.recv(65535).startswith(b"unlisted 1 ")


def check_flood():
    """A flood gets only so many replies, and then the server answers as usual."""
    with handheld() as client:
        start = time.monotonic()
        for _ in range(200):
            client.send(b"find 1 species=cow")
        client.recv(65535)
        replies = 1
        client.settimeout(1)
        try:
            while client.recv(65535):
                replies += 1
        except socket.timeout:
            pass
        assert replies <= 50 + 10 * (time.monotonic() - start), replies
    check_other_address()
    assert ask("find 1 sex=m") == ("possible", 5_000)


def check_whole_burst():
    """Requests that have to wait for their turn are all answered."""
    with handheld("127.0.0.7") as client:
        for n in range(50):
            client.send(b"find %d right1=4 right2=3" % n)
        assert sorted(int(client.recv(65535).split()[1]) for _ in range(50)) == list(range(50))


def check_busy_neighbor(address, request):
    """Another handheld doesn't have to wait until this one's whole burst has been answered."""
    with handheld(address) as busy:
        for _ in range(50):
            busy.send(request.encode())
        assert ask("find 1 right1=4 right2=3 right3=2 right4=1") == ("certain", 1)
        went_first = 0
        while select.select([busy], [], [], 0)[0]:
            busy.recv(65535)
            went_first += 1
        assert went_first < 25, (request[:50], went_first)


write_lists(long_row, count=10_001)
refused = subprocess.run(COMMAND, capture_output=True, timeout=30)
assert refused.returncode == 2 and b"more than 10000" in refused.stderr, refused

write_lists(long_row)
pad_lists((4 << 20) + 1)
refused = subprocess.run(COMMAND, capture_output=True, timeout=30)
assert refused.returncode == 2 and b"--animals" in refused.stderr, refused

write_lists(long_row)
pad_lists(4 << 20)
with serving():
    check_lookups()
    check_odd_datagrams()
    check_flood()
    check_whole_burst()
    for n, request in enumerate(COSTLY_REQUESTS):
        check_busy_neighbor(f"127.0.0.{3 + n}", request)

write_lists(lambda n: long_row(n, has_two_tags=True))
with serving():
    check_two_tags()

write_lists(shaded_row)
with serving():
    check_shades()

# This is about as many different words as 10,000 rows have room for.
SYMBOLS = string.ascii_lowercase + string.digits
WORDS = [*SYMBOLS, *map("".join, itertools.product(SYMBOLS, repeat=2))][:145]
write_lists(lambda n: wordy_row(n, WORDS))
with serving():
    check_owners(WORDS)
