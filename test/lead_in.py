#!/usr/bin/env python3
# Reviews a large study in the built program, PROGRAM, with the longest lead-in. This isn't part of
# run.stet, since Stet allows no option after a program that comes from a variable.
import csv
import fcntl
import os
import pty
import signal
import struct
import subprocess
import termios


# 1,000 trials of 200 beats, and one of 50,000 that's tapped between the beats throughout.
def write_large_study():
    with open("taps.csv", "w") as file:
        file.write("participant,trial,condition,event,time_ms\n")
        for trial, (beats, delay) in enumerate([(50_000, 240)] + [(200, -30)] * 1000):
            for time in range(trial, trial + beats * 500, 500):
                file.write(f"p,{trial},c,beat,{time}\np,{trial},c,tap,{time + delay}\n")


def next_output(terminal):
    try:
        return os.read(terminal, 65536)
    except OSError:  # This is how Linux says that the program has closed its terminal.
        return b""


def review(arguments, keys):
    terminal, child_end = pty.openpty()
    fcntl.ioctl(child_end, termios.TIOCSWINSZ, struct.pack("4H", 24, 80, 0, 0))
    child = subprocess.Popen([os.environ["PROGRAM"], *arguments], stdin=child_end, stdout=child_end)
    os.close(child_end)
    shown = b""
    while b"decided" not in shown:
        output = next_output(terminal)
        assert output, f"it ended after showing {shown}"
        shown += output

    os.write(terminal, keys)
    while next_output(terminal):
        pass

    assert child.wait() == 0


def total(column):
    with open("results/left-out.csv") as file:
        return sum(int(row[column]) for row in csv.DictReader(file))


signal.alarm(120)
write_large_study()

# The option comes first, where the limits in package.stet mustn't take its value for an operand.
review(["--lead-in", "1000", "taps.csv", "results"], b"atfeq")
totals = [total("pairs"), total("lead_in_beats"), total("lead_in_taps")]
assert totals == [49_000, 201_000, 201_000], totals
