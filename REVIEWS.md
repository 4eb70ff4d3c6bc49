# Reviews

## 2027-01-07, at 3fb0b5f
One bug, which is about time. I found no wrong answer and no panic.

### Bug: a jam whose robots retry their requests takes minutes
**Input.** 60 robots wait for two hours behind a stalled one, and each repeats its request ten times
a second. This writes that log, which has 4.3 million lines:

    n, minutes, every_ms = 60, 120, 100
    def at(ms): return f"2027-01-05T{8+ms//3600000:02}:{ms//60000%60:02}:{ms//1000%60:02}.{ms%1000:03}Z"
    print("time,event,robot,x,y")
    for i in range(n + 1): print(f"{at(0)},grant,R{i},{i},0")
    for ms in range(0, minutes * 60000, every_ms):
        for i in range(1, n + 1): print(f"{at(ms + i * every_ms // (n + 1))},request,R{i},{i-1},0")
    print(f"{at(minutes * 60000)},rescue,R0,,")

**The right answer** is one jam with 119h59m57.030s of waiting, in a few seconds. A long jam of
dozens of robots is what SPEC.md is about, and NOTES.md expects repeated requests, which change
nothing. README.md gives 25 seconds for 37 million lines, and the same build reports on a simulated
shift of a million lines in 1 second.

**What it did.** The answer is right, but `report` took 1m29s, and `history` took 3m41s to print 152
lines. Without the repeats, `report` prints the same, but for the count of events, in 0.01s. `causes`
and `map` are slow too. It gets much worse as the jam grows, as `report` shows with
`minutes, every_ms = 30, 1000`:

| `n` | Lines | Time |
|-|-|-|
| 60 | 108,063 | 2s |
| 200 | 360,203 | 20s |
| 500 | 900,503 | 2m27s |

### For the owner to decide
README.md or NOTES.md owns up to each of these, so I don't count them as bugs. I saw each happen.
- **A standoff at a station stays under Standoffs,** though the ticket says that every jam there is
  a line. That's the open question in NOTES.md. Its squares do leave the worst squares.
- **A station can hide a breakdown elsewhere.** A robot waits 10m01s at the station (0,0), is
  rerouted, and waits 10m00s behind a stalled robot at (5,5). All 20m01s go to the station's row,
  and there's no line behind a stalled robot. Only the worst squares still show (5,5).
- **A lost release can make a standoff that never was.** A moves on from (1,1), but its release is
  lost. Then A waits for B, and B asks for (1,1). That's listed as a standoff. If the log ends before
  anyone gets (1,1), it also says "no faults" and exits with 0.
- **The report doesn't mark a circle that's in doubt.** One through a square that's held twice looks
  like any other there, though `map` marks it, and the fault is listed at the end.
- **A wait can go unseen.** A holds (1,1) and asks for it again, B is granted it a second later, and
  A gets it ten minutes after that. The report lists the fault, but has "0s in 0 jams".
- **A log that's cut inside its last cell is read as whole.** Cutting `grant,B,1,12` to
  `grant,B,1,1` hid a double hold, with exit code 0. README.md only warns of numbers, but if `robot`
  is the last column, a cut name becomes another robot: `ann` cut to `an` made a jam behind `ann`.

### What I tried
- 10,000 random logs, with ties, faults, reroutes, rescues, shuffled lines and stations, against a
  model written apart from the project's own. It compared the rows of jams, stations and `causes`,
  the squares' waiting, the faults' lines, the exit code, each history's heads and peak, and which
  jams `map` shows. All agreed.
- Odd text: CR, CR LF, a byte order mark, Latin-1, NULs, stray quotes, notes with times in them,
  Chinese names and names with commas. An empty log, the same log twice, a link, a pipe, and the
  report piped back in.
- Edges: odd and impossible times, the years 1 and 9999, the largest coordinates, a circle of 50,000
  robots, a shift with no releases, and bad values for each option.
