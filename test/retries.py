#!/usr/bin/env python3
"""Checks that each command takes about as long on a jam whose robots retry as on an ordinary log
with as many lines. To try another size, pass the numbers of robots and seconds."""
import itertools
import os
import resource
import subprocess
import sys

ROBOTS, SECONDS = map(int, sys.argv[1:3]) if len(sys.argv) > 1 else (200, 1800)
MAX_RATIO = 4  # This is of processor time, so that a busy machine matters little.
COMMANDS = [["report"], ["causes"], ["map", "00:00:30"], ["history", "1"]]


def turns():
    """Each robot but R0 has a turn once a second, at a microsecond of its own."""
    for second in range(SECONDS):
        for robot in range(1, ROBOTS + 1):
            yield second, second * 1_000_000 + robot * 1_000_000 // (ROBOTS + 1), robot


def ordinary():
    """Each robot drives down its own column, and waits a second for each square."""
    for second, micros, robot in turns():
        event, y = [("request", 1), ("grant", 1), ("release", 0)][second % 3]
        yield micros, event, robot, f"{robot},{second // 3 + y}"


# What a robot logs on each turn after its first, given the square that it wants and its own.
RETRIES = {
    "repeat": lambda wanted, own: [("request", wanted)],
    "withdraw and ask": lambda wanted, own: [("release", wanted), ("request", wanted)],
    "second grant": lambda wanted, own: [("grant", own)],
}


def jam(retry, is_circle):
    """Each robot waits for the square before its own, and retries until R0 is rescued."""
    if is_circle:
        yield 0, "request", 0, f"{ROBOTS},0"
    for second, micros, robot in turns():
        wanted = f"{robot - 1},0"
        lines = retry(wanted, f"{robot},0") if second > 0 else [("request", wanted)]
        if second % len(lines) == 0:  # That keeps every log about as long.
            for event, square in lines:
                yield micros, event, robot, square
    yield SECONDS * 1_000_000, "rescue", 0, ","


def write_log(events):
    with open("log.csv", "w") as log:
        log.write("time,event,robot,x,y\n")
        for robot in range(ROBOTS + 1):
            log.write(f"2027-01-05T00:00:00Z,grant,R{robot},{robot},0\n")
        for micros, event, robot, square in events:
            seconds, fraction = divmod(micros, 1_000_000)
            clock = f"{seconds // 3600:02}:{seconds // 60 % 60:02}:{seconds % 60:02}.{fraction:06}"
            log.write(f"2027-01-05T{clock}Z,{event},R{robot},{square}\n")


def run(command, *arguments):
    """Returns the output, and the processor time that it took."""
    before = resource.getrusage(resource.RUSAGE_CHILDREN)
    program = [os.environ["PROGRAM"], command, "log.csv", *arguments]
    output = subprocess.run(program, capture_output=True, text=True, check=True).stdout
    after = resource.getrusage(resource.RUSAGE_CHILDREN)
    return output, after.ru_utime + after.ru_stime - before.ru_utime - before.ru_stime


write_log(ordinary())
usual = [run(*command)[1] for command in COMMANDS]

for (name, retry), is_circle in itertools.product(RETRIES.items(), [False, True]):
    write_log(jam(retry, is_circle))
    for command, usual_time in zip(COMMANDS, usual):
        output, time = run(*command)
        shape = "circle" if is_circle else "line"
        print(f"{name} in a {shape}, {command[0]}: {time:.2f}s against {usual_time:.2f}s")
        assert time <= MAX_RATIO * usual_time
        assert command != ["report"] or " in 1 jam\n" in output
