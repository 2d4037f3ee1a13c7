#!/usr/bin/env python3
"""Runs README.md's example as it's shown, on a pseudo-terminal, and checks its catalog."""
import fcntl
import os
import pathlib
import pty
import re
import select
import signal
import struct
import subprocess
import termios
import time

readme = (pathlib.Path(__file__).parent.parent / "README.md").read_text(encoding="utf-8")
blocks = re.findall(r"^```(\w+)\n(.*?)^```", readme, re.DOTALL | re.MULTILINE)
(commands,) = [text for kind, text in blocks if kind == "sh" and "--catalog" in text]
(expected,) = [text for kind, text in blocks if kind == "csv"]

os.mkdir("tmp")
os.symlink(os.environ["PROGRAM"], "tmp/main")
catalog = pathlib.Path("tmp/events.csv")

keyboard, terminal = pty.openpty()
fcntl.ioctl(terminal, termios.TIOCSWINSZ, struct.pack("4H", 24, 80, 0, 0))
shell = subprocess.Popen(
    ["sh", "-ec", commands], stdin=terminal, stdout=terminal, start_new_session=True
)
deadline = time.monotonic() + 60
try:
    while shell.poll() is None:
        assert time.monotonic() < deadline, "the example didn't finish"
        if select.select([keyboard], [], [], 0.1)[0]:
            os.read(keyboard, 65536)
        elif catalog.exists():
            os.write(keyboard, b"q")
finally:
    if shell.poll() is None:
        os.killpg(shell.pid, signal.SIGKILL)

assert shell.returncode == 0
assert catalog.read_text() == expected, catalog.read_text()
