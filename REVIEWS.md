# Reviews

## 2027-01-07, at 3fb0b5f
One bug, which is about time. I found no wrong answer and no panic.

### Bug: a jam whose robots retry their requests takes minutes
**Input.** 60 robots wait for two hours behind a stalled one, and each repeats its request ten times
a second. This writes that log, which has 4.3 million lines:

    n, minutes, every_ms = 60, 120, 100
    def at(ms): return f"2027-01-05T{8+ms//3600000:02}:{ms//60000%60:02}:{ms//1000%60:02}.{ms%1000:03}Z"
    print("time,event,robot,x,y")
    for i in range(n + 1): print(f"{at(0)},grant,R{i},{i},0")
    for ms in range(0, minutes * 60000, every_ms):
        for i in range(1, n + 1): print(f"{at(ms + i * every_ms // (n + 1))},request,R{i},{i-1},0")
    print(f"{at(minutes * 60000)},rescue,R0,,")

**The right answer** is one jam with 119h59m57.030s of waiting, in a few seconds. A long jam of
dozens of robots is what SPEC.md is about, and NOTES.md expects repeated requests, which change
nothing. README.md gives 25 seconds for 37 million lines, and the same build reports on a simulated
shift of a million lines in 1 second.

**What it did.** The answer is right, but `report` took 1m29s, and `history` took 3m41s to print 152
lines. Without the repeats, `report` prints the same, but for the count of events, in 0.01s. `causes`
and `map` are slow too. It gets much worse as the jam grows, as `report` shows with
`minutes, every_ms = 30, 1000`:

| `n` | Lines | Time |
|-|-|-|
| 60 | 108,063 | 2s |
| 200 | 360,203 | 20s |
| 500 | 900,503 | 2m27s |

### For the owner to decide
README.md or NOTES.md owns up to each of these, so I don't count them as bugs. I saw each happen.
- **A standoff at a station stays under Standoffs,** though the ticket says that every jam there is
  a line. That's the open question in NOTES.md. Its squares do leave the worst squares.
- **A station can hide a breakdown elsewhere.** A robot waits 10m01s at the station (0,0), is
  rerouted, and waits 10m00s behind a stalled robot at (5,5). All 20m01s go to the station's row,
  and there's no line behind a stalled robot. Only the worst squares still show (5,5).
- **A lost release can make a standoff that never was.** A moves on from (1,1), but its release is
  lost. Then A waits for B, and B asks for (1,1). That's listed as a standoff. If the log ends before
  anyone gets (1,1), it also says "no faults" and exits with 0.
- **The report doesn't mark a circle that's in doubt.** One through a square that's held twice looks
  like any other there, though `map` marks it, and the fault is listed at the end.
- **A wait can go unseen.** A holds (1,1) and asks for it again, B is granted it a second later, and
  A gets it ten minutes after that. The report lists the fault, but has "0s in 0 jams".
- **A log that's cut inside its last cell is read as whole.** Cutting `grant,B,1,12` to
  `grant,B,1,1` hid a double hold, with exit code 0. README.md only warns of numbers, but if `robot`
  is the last column, a cut name becomes another robot: `ann` cut to `an` made a jam behind `ann`.

### What I tried
- 10,000 random logs, with ties, faults, reroutes, rescues, shuffled lines and stations, against a
  model written apart from the project's own. It compared the rows of jams, stations and `causes`,
  the squares' waiting, the faults' lines, the exit code, each history's heads and peak, and which
  jams `map` shows. All agreed.
- Odd text: CR, CR LF, a byte order mark, Latin-1, NULs, stray quotes, notes with times in them,
  Chinese names and names with commas. An empty log, the same log twice, a link, a pipe, and the
  report piped back in.
- Edges: odd and impossible times, the years 1 and 9999, the largest coordinates, a circle of 50,000
  robots, a shift with no releases, and bad values for each option.

## 2027-01-07, a second review, at 2402e9f
Two small bugs, both in what's only tested. Neither changes a jam's waiting or a fault. The code is
as it was for the review above, so that one's bug is still open.

### Bug: a history says that a robot stops waiting when it's still in the standoff
**Input.** A withdraws its request and asks again at the same time, as after a timeout:

    time,event,robot,x,y
    2027-01-05T08:00:00Z,grant,A,1,0
    2027-01-05T08:00:00Z,grant,B,2,0
    2027-01-05T08:00:01Z,request,A,2,0
    2027-01-05T08:00:01Z,request,B,1,0
    2027-01-05T08:00:30Z,release,A,2,0
    2027-01-05T08:00:30Z,request,A,2,0
    2027-01-05T08:10:00Z,rescue,B,,
    2027-01-05T08:10:00Z,grant,A,2,0

**The right answer** leaves A waiting at the end of the row for 08:00:30. Line 7 comes after line 6,
and A waits until 08:10:00, as the jam's 19m58s and `map` at 08:00:30 both say.

**What it did.** `history` tells it in the wrong order, so its last word on A for 9m30s is false:

    08:00:30       2  circle  A releases (2,0) [line 6]
                              A waits for (2,0), held by B [line 7]
                              A stops waiting

The same happens if A withdraws and asks for another square, with a robot in line behind it.

### Bug: a second grant can take an intersection off the list
**Input.** Robots come to (1,1) from three sides. Line 7 grants A a square that it still holds:

    time,event,robot,x,y
    2027-01-05T08:00:00Z,grant,S,1,0
    2027-01-05T08:00:00Z,grant,A,3,1
    2027-01-05T08:00:00Z,grant,B,0,1
    2027-01-05T08:00:01Z,grant,S,1,1
    2027-01-05T08:00:01Z,grant,A,2,1
    2027-01-05T08:00:02Z,grant,A,3,1
    2027-01-05T08:00:03Z,request,A,1,1
    2027-01-05T08:00:03Z,request,B,1,1
    2027-01-05T08:10:00Z,rescue,S,,

**The right answer** has (1,1) under Worst intersections, with 3 sides, as `report` gives without
line 7. NOTES.md says that "a second grant to a robot whose hold isn't overtaken changes nothing".

**What it did.** `report` has no Worst intersections, and puts (1,1) under Worst squares elsewhere,
with 2 sides. Adding such grants changed the tables of squares for 799 of 5,000 random logs.

`history` doesn't keep that rule either. If a stalled robot's grant is repeated each second for ten
minutes, it has 600 rows of "B gets (2,0)", though B had the square all along.

### For the owner to decide
These follow from rules in README.md or NOTES.md, so I don't count them as bugs. I saw each happen,
and all but the last come with "no faults".
- **A robot that's granted another square than it asked for goes on waiting.** A asks for B's
  square, is granted (1,1) instead, moves there and parks. B then asks for (1,1). That's listed as a
  standoff, which `causes` says stood for 9m50s.
- **Any later request ends a wait, and can hide a standoff.** A and B wait for each other for ten
  minutes. If A asks once more for the square that it stands on, `causes` has a circle of 1s, and
  blames the rest on A as a stalled robot. If A reserves a free square as well before B asks, there's
  no standoff at all.
- **A standoff whose robots all withdraw and ask again at one time is "released".** One of ten
  minutes became two of five. The first one's history ends with "The jam is released", and doesn't
  mention the new requests or the next jam.
- **A wrong grant hides a real standoff.** C is granted B's square and gives it back, and then A and
  B wait for each other. That's listed under Waits for a free square. The fault is listed too.

### What I tried
- 5,000 random logs, sound and faulty, for what the review above left out. I checked each history's
  rows and sentences against `map` at every time and against a floor of my own, and each map's cells
  and arrows. I also compared a history alone with the same one among all, the log in another time
  zone, and the log with second grants added. Only the two bugs above showed.
- README.md's shift of 37 million lines: `report` took 32s and 3.7 GB, `causes` 23s, `map` 43s, and
  `history --min-waiting 1m` 48s and 5.2 GB. Queues of 60 and 200 robots that inch up to a station
  for 8 hours took 13s at most. I also ran every history of a shift of 2.3 million lines (17s), with
  a jam that lasts throughout (17s), and with no releases (79s).
- A folder, gzip, UTF-16, a 30 MB line, an unclosed quote, line numbers after blank lines and long
  notes, `map` at a leap second and with an offset, negative stations, and forms of `--min-waiting`.
