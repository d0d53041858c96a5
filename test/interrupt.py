#!/usr/bin/env python3
# Interrupts the built program, $PROGRAM, while it's unpacking into a file. It has to stop promptly,
# by that signal, and leave the folder as it was.
import datetime
import os
import signal
import subprocess
import time

PROGRAM = os.environ["PROGRAM"]


def pack(archive, days, rows):
    with subprocess.Popen([PROGRAM, "pack", "-", "-o", archive], stdin=subprocess.PIPE) as packing:
        for offset in range(days):
            date = datetime.date(2026, 1, 6) + datetime.timedelta(offset)
            packing.stdin.write("".join(f"{date},{row}\n" for row in rows).encode())
    assert packing.returncode == 0


def interrupt(archive, kind):
    before = set(os.listdir())
    unpacking = subprocess.Popen(
        [PROGRAM, "unpack", archive, "-o", "out.csv"],
        stderr=subprocess.PIPE,
        # A program that's started in the background may inherit a signal as ignored.
        preexec_fn=lambda: signal.signal(kind, signal.SIG_DFL),
    )

    while set(os.listdir()) == before:
        assert unpacking.poll() is None, "it ended before it could be interrupted"
        time.sleep(0.001)

    unpacking.send_signal(kind)
    _, messages = unpacking.communicate(timeout=4)
    assert set(os.listdir()) == before, os.listdir()
    assert open("out.csv").read() == "kept\n"
    assert (unpacking.returncode, messages) == (-kind, b""), (unpacking.returncode, messages)


def processor_time(run):
    before = os.times().children_user
    run()
    return os.times().children_user - before


with open("out.csv", "w") as out:
    out.write("kept\n")

# Long names make 600 MB of rows, which the fast coders restore as quickly as they can be written.
names = [f"{number:02}" * 250 for number in range(40)]
pack("long.pp", 365, [f"8,{origin},{destination},2" for origin in names for destination in names])

# The general coder gets this day, and is still busy with it when the signal comes.
cells = [f"s{at},s{at * 7 % 2500},{1 if at else 70000}" for at in range(2500)]
pack("slow.pp", 1, [f"{hour},{cell}" for hour in range(8) for cell in cells])
whole = processor_time(lambda: subprocess.check_output([PROGRAM, "unpack", "slow.pp"]))

for kind in [signal.SIGINT, signal.SIGTERM, signal.SIGHUP]:
    interrupt("long.pp", kind)
    assert processor_time(lambda: interrupt("slow.pp", kind)) < whole / 2, "it kept decoding"

# A stream leaves nothing to remove, so it stops at once even if nobody is reading it.
for options in [[], ["-o", "/dev/stdout"]]:
    command = [PROGRAM, "unpack", "long.pp", *options]
    with subprocess.Popen(command, stdout=subprocess.PIPE) as printing:
        printing.stdout.read(1)
        printing.terminate()
        assert printing.wait(timeout=4) == -signal.SIGTERM
