#!/usr/bin/env python3
# Interrupts the built program, $PROGRAM, while it's unpacking into a file. It has to stop promptly,
# by that signal, and leave the folder as it was.
import datetime
import os
import signal
import subprocess
import time

PROGRAM = os.environ["PROGRAM"]


def pack(archive, days, rows):
    with subprocess.Popen([PROGRAM, "pack", "-", "-o", archive], stdin=subprocess.PIPE) as packing:
        for offset in range(days):
            date = datetime.date(2026, 1, 6) + datetime.timedelta(offset)
            packing.stdin.write("".join(f"{date},{row}\n" for row in rows).encode())
    assert packing.returncode == 0


def interrupt(archive, kind):
    before = set(os.listdir())
    unpacking = subprocess.Popen(
        [PROGRAM, "unpack", archive, "-o", "out.csv"],
        stderr=subprocess.PIPE,
        # A program that's started in the background may inherit a signal as ignored.
        preexec_fn=lambda: signal.signal(kind, signal.SIG_DFL),
    )

    while set(os.listdir()) == before:
        assert unpacking.poll() is None, "it ended before it could be interrupted"
        time.sleep(0.001)

    unpacking.send_signal(kind)
    _, messages = unpacking.communicate(timeout=4)
    assert set(os.listdir()) == before, os.listdir()
    assert open("out.csv").read() == "kept\n"
    assert (unpacking.returncode, messages) == (-kind, b""), (unpacking.returncode, messages)


with open("out.csv", "w") as out:
    out.write("kept\n")

# Long names make 600 MB of rows, which the fast coders restore as quickly as they can be written.
names = [f"{number:02}" * 250 for number in range(40)]
pack("long.pp", 365, [f"8,{origin},{destination},2" for origin in names for destination in names])

# The general coder gets these days, and is still busy with them when the signal comes.
pack("slow.pp", 3, [f"8,a{number},b{number},1" for number in range(999)])

for archive in ["long.pp", "slow.pp"]:
    for kind in [signal.SIGINT, signal.SIGTERM, signal.SIGHUP]:
        interrupt(archive, kind)

# A stream leaves nothing to remove, so it stops at once even if nobody is reading it.
for options in [[], ["-o", "/dev/stdout"]]:
    with subprocess.Popen([PROGRAM, "unpack", "long.pp", *options], stdout=subprocess.PIPE) as printing:
        printing.stdout.read(1)
        printing.terminate()
        assert printing.wait(timeout=4) == -signal.SIGTERM
