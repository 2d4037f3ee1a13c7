#!/usr/bin/env python3
"""Runs the built program, $PROGRAM, on a pseudo-terminal with a busy day at 100 samples a second,
and then grows the file under it and changes the band, while a thread keeps reading the catalog.
An argument gives another number of hours."""
import datetime
import fcntl
import math
import os
import pty
import random
import re
import select
import struct
import subprocess
import sys
import termios
import threading
import time

RATE = 100
HOURS = int(sys.argv[1]) if len(sys.argv) > 1 else 24
START = datetime.datetime(2027, 1, 9)
FILLS = {3: ["0\n"] * 30, 6: ["-2147483648\n"]}
CATALOG = "later/day.csv"
random.seed(1)


def two_minutes(quake, counts):
    """Returns the samples of two minutes of noise, with a quake in the middle."""
    samples = [random.gauss(3000, 15) for _ in range(120 * RATE)]
    for i, height in enumerate(quake):
        samples[60 * RATE + i] += counts * height
    return "".join(f"{round(sample)}\n" for sample in samples)


def block(number):
    """Every tenth block is missing its first sample, which leaves a gap. Two others in each ten
    have a dropout that the recorder filled, twenty seconds in."""
    samples = PIECES[number % len(PIECES)]
    if number % 10 in FILLS:
        fill, lines = FILLS[number % 10], samples.splitlines(keepends=True)
        lines[20 * RATE : 20 * RATE + len(fill)] = fill
        samples = "".join(lines)
    start = START + datetime.timedelta(minutes=2 * number)
    if number % 10 == 9:
        samples = samples.partition("\n")[2]
        start += datetime.timedelta(seconds=1 / RATE)
    header = f"TIMESERIES XX_DAY__HHZ_D, 12000 samples, {RATE} sps, {start.isoformat()}"
    return f"{header}, SLIST, INTEGER, Counts\n{samples}"


def plain(output):
    """A whole screen is drawn by moving the cursor over the spaces."""
    return re.sub(rb"(\x1b\[[0-9;?]*[A-Za-z])+", b" ", output)


def wait_for(text):
    """Asks for whole screens, by Ctrl-L, until one shows the text."""
    deadline = time.monotonic() + 20 * max(HOURS, 24)  # An unoptimized build is 30 times slower.
    screen = b""
    while text.encode() not in plain(screen):
        assert time.monotonic() < deadline, f"it didn't show {text!r}"
        if select.select([keyboard], [], [], 0.3)[0]:
            screen = screen[-4000:] + os.read(keyboard, 65536)
        else:
            os.write(keyboard, b"\x0c")


def read_catalog():
    """Adds each different text that the catalog has to `catalogs`. It's "" while that's missing."""
    while program.poll() is None:
        text = ""
        if os.path.exists(CATALOG):
            with open(CATALOG) as catalog:
                text = catalog.read()
        if text != catalogs[-1]:
            catalogs.append(text)
        time.sleep(0.0002)


def summary(text):
    """Returns a whole catalog's number of events, its number of families and its band."""
    header, *lines, rest = text.split("\n")
    assert header == "event,onset,peak,size,family,closest,alike,band" and rest == ""
    rows = [line.split(",") for line in lines]
    assert [(row[0], len(row)) for row in rows] == [(str(i + 1), 8) for i in range(len(rows))]
    (band,) = {row[7] for row in rows}
    return len(rows), len({row[4] for row in rows}), band


def wait_for_catalog(count):
    deadline = time.monotonic() + 30
    while len(catalogs) <= count:
        assert time.monotonic() < deadline, f"catalog {count} wasn't saved"
        time.sleep(0.05)


SOURCES = [[random.gauss(0, 1) * math.exp(-i / RATE) for i in range(5 * RATE)] for _ in range(5)]
PIECES = [two_minutes(source, counts) for counts in (150, 900, 40000) for source in SOURCES]
blocks = HOURS * 30
with open("day.slist", "w") as file:
    file.writelines(block(number) for number in range(blocks))

keyboard, terminal = pty.openpty()
fcntl.ioctl(terminal, termios.TIOCSWINSZ, struct.pack("4H", 40, 130, 0, 0))
began = time.monotonic()
command = [os.environ["PROGRAM"], "day.slist", "--catalog", CATALOG]
program = subprocess.Popen(command, stdin=terminal, stdout=terminal)
os.close(terminal)
catalogs = [""]
threading.Thread(target=read_catalog, daemon=True).start()
try:
    wait_for(f"{blocks:,} events, 5 families")
    print(f"{HOURS} hours took {time.monotonic() - began:.1f} s")

    wait_for("can't be saved")
    os.mkdir("later")
    wait_for_catalog(1)

    # The next block arrives in pieces that cut through its header and its numbers.
    more = block(blocks).encode()
    with open("day.slist", "ab", buffering=0) as file:
        for piece in (more[:5], more[5:50], more[50:30001], more[30001:]):
            file.write(piece)
            time.sleep(0.3)

    wait_for(f"{blocks + 1:,} events, 5 families")
    wait_for_catalog(2)
    os.write(keyboard, b"[[")
    wait_for(f"Event {blocks + 1 - 5} and its closest")

    # 1-4 is the slowest of the usual bands. The later keys come while the file is being read.
    began = time.monotonic()
    for key in (b"b", b"b", b"B"):
        os.write(keyboard, key)
        time.sleep(0.2)

    wait_for(" 1-4 Hz ")
    wait_for(f"{blocks + 1:,} events, 5 families")
    print(f"with the band 1-4, they took {time.monotonic() - began:.1f} s")

    wait_for_catalog(3)
    os.write(keyboard, b"s")
    wait_for("strongest:")
    os.write(keyboard, b"q")
    try:
        while os.read(keyboard, 65536):
            pass
    except OSError:
        pass  # On Linux, this is how a read says that the program has closed the terminal.
    assert program.wait() == 0

    # On a short recording, the band 2-8 may have had time for a catalog of its own.
    saved = [summary(text) for text in catalogs[1:]]
    assert saved[:2] == [(blocks, 5, ""), (blocks + 1, 5, "")], saved
    assert saved[-1] == (blocks + 1, 5, "1-4") and (len(saved) == 3 or HOURS < 24), saved
finally:
    program.kill()
