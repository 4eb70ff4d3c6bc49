#!/usr/bin/env python3
"""Simulates a warehouse shift, and checks the built program's output against the simulator's own
counts. To try another size, pass the numbers of robots and minutes."""
import heapq
import os
import random
import re
import subprocess
import sys

ROBOTS, MINUTES = map(int, sys.argv[1:3]) if len(sys.argv) > 1 else (300, 45)
END_MS = MINUTES * 60_000
SIDE = 6 * int(ROBOTS**0.5)  # One-way aisles run along every third row and column, and wrap around.
RESCUE_AFTER_MS = 120_000
PLANTED_FAULTS = ROBOTS // 2


def next_square(square, rng):
    x, y = square
    choices = []
    if y % 3 == 0:
        choices.append(((x + (1 if y % 6 == 0 else -1)) % SIDE, y))
    if x % 3 == 0:
        choices.append((x, (y + (1 if x % 6 == 0 else -1)) % SIDE))
    # A robot sometimes backs up, which is how most standoffs start.
    if rng.random() < 0.002:
        return tuple((2 * here - ahead) % SIDE for here, ahead in zip(square, choices[0]))
    return rng.choice(choices)


def simulate(log):
    """Writes the log, and returns the milliseconds that robots waited."""
    rng = random.Random(1)
    aisles = [(x, y) for x in range(SIDE) for y in range(SIDE) if x % 3 == 0 or y % 3 == 0]
    holder, queues, position, waits = {}, {}, {}, {}
    agenda = [(0, "enter", robot, None) for robot in range(ROBOTS)]
    waited = 0

    def write(now, event, robot, square=("", "")):
        clock = f"{now // 3_600_000:02}:{now // 60_000 % 60:02}:{now // 1000 % 60:02}"
        log.write(f"2027-01-05T{clock}.{now % 1000:03}Z,{event},R{robot},{square[0]},{square[1]}\n")

    def later(time, action, robot, detail):
        heapq.heappush(agenda, (time, action, robot, detail))

    def vacate(now, square):
        del holder[square]
        later(now + rng.randrange(40), "offer", -1, square)

    def end_wait(now, robot):
        nonlocal waited
        square, since = waits.pop(robot)
        queues[square].remove(robot)
        waited += now - since

    log.write("time,event,robot,x,y\n")
    while agenda[0][0] < END_MS:
        now, action, robot, detail = heapq.heappop(agenda)
        if action == "enter":
            while (square := rng.choice(aisles)) in holder:
                pass
            holder[square], position[robot] = robot, square
            write(now, "grant", robot, square)
            later(now + rng.randrange(1, 2000), "ask", robot, None)
        elif action == "ask":
            square = next_square(position[robot], rng)
            waits[robot] = (square, now)
            queues.setdefault(square, []).append(robot)
            write(now, "request", robot, square)
            later(now + rng.randrange(40), "offer", -1, square)
        elif action == "offer" and detail not in holder and queues.get(detail):
            robot = queues[detail][0]
            end_wait(now, robot)
            holder[detail] = robot
            write(now, "grant", robot, detail)
            later(now + rng.randrange(1500, 2500), "arrive", robot, detail)
        elif action == "offer" and queues.get(detail):
            robot = queues[detail][-1]
            later(now + RESCUE_AFTER_MS, "rescue", robot, waits[robot])
        elif action == "arrive":
            write(now, "release", robot, position[robot])
            vacate(now, position[robot])
            position[robot] = detail
            later(now + (rng.randrange(90_000) if rng.random() < 0.002 else 0), "ask", robot, None)
        elif action == "rescue" and waits.get(robot) == detail:
            end_wait(now, robot)
            write(now, "rescue", robot)
            vacate(now, position[robot])
            later(now + 60_000, "enter", robot, None)

    for square in list(holder)[:PLANTED_FAULTS]:
        write(END_MS, "grant", "-ghost", square)
    return waited + sum(END_MS - since for _, since in waits.values())


def milliseconds(amount):
    hours, minutes, seconds = re.fullmatch(r"(?:(\d+)h)?(?:(\d+)m)?([\d.]+)s", amount).groups("0")
    return (int(hours) * 60 + int(minutes)) * 60_000 + round(float(seconds) * 1000)


def total(pattern, output):
    return sum(milliseconds(amount) for amount in re.findall(pattern, output, re.M))


def square_rows(report):
    rows = re.findall(r"^\((\d+),(\d+)\)( .*% .*)$", report, re.M)
    return [((int(x), int(y)), figures.split()) for x, y, figures in rows]


def run(*arguments):
    done = subprocess.run([os.environ["PROGRAM"], *arguments], capture_output=True, text=True)
    assert (done.returncode, done.stderr) == (1, ""), (done.returncode, done.stderr)
    assert done.stdout.count("R-ghost got it while") == PLANTED_FAULTS
    assert done.stdout.count("Fault in the evidence") == 1
    return done.stdout


with open("shift.csv", "w") as log:
    waited = simulate(log)

report = run("report", "shift.csv", "--top", "1000000")
assert "\nStandoffs: " in report and "\nWorst intersections\n" in report
assert total(r"^Waiting +(\S+) in", report) == waited
assert total(r"^(?:Standoffs|Lines|Waits).* (\S+) of waiting$", report) == waited
assert total(r"^\(\S+\) +\d +(\S+) ", report) == waited

# Every third row is an aisle, and every other one of those is now all stations.
stations = {(x, y) for x in range(SIDE) for y in range(0, SIDE, 6)}
apart = run("report", "shift.csv", "--top", "1000000", *(f"--station={x},{y}" for x, y in stations))
assert apart.split("\n\n")[:2] == report.split("\n\n")[:2]  # the totals and the standoffs
titles = re.findall(r"^(?:Standoffs|Lines|Waits).*: ([\d,]+) jams?, (\S+) of waiting$", apart, re.M)
assert len(titles) == 4 and sum(milliseconds(amount) for _, amount in titles) == waited
jams = re.search(r"^Waiting .* in ([\d,]+) jams$", report, re.M)[1]
assert sum(int(count.replace(",", "")) for count, _ in titles) == int(jams.replace(",", ""))
assert square_rows(apart) == [row for row in square_rows(report) if row[0] not in stations]

histories = run("history", "shift.csv", "--min-waiting", "1s")
standoffs = re.search(r"^Standoffs: ([\d,]+)", report, re.M)[1].replace(",", "")
assert histories.count(": a standoff of ") == int(standoffs)

causes = run("causes", "shift.csv", "--top", "1000000")
assert total(r"^(?:Behind|For free) .* (\S+)$", causes) == waited
assert total(r"^All waiting +(\S+)$", causes) == waited
circles, stalled, rescues = causes.split("\n\n")[1:4]
assert total(r"^ *\d+ +\S+ +\S+ +(\S+) ", circles) == total(r"^Behind circles +(\S+)$", causes)
assert total(r"^R\d+ +\d+ +(\S+) ", stalled) == total(r"^Behind stalled robots +(\S+)$", causes)
assert len(circles.splitlines()[2:]) >= int(standoffs)
with open("shift.csv") as log:
    assert len(rescues.splitlines()[2:]) == sum(",rescue," in line for line in log)

assert "Jam " in run("map", "shift.csv", "00:10:00")
