# Notes

## Rules that must always hold
1. A standoff is reported only for a time throughout which all the waits in its circle existed
   together.
2. Each second that a robot waits belongs to exactly one jam, even if the robot is waiting for a
   square on which its own hold is overtaken. No second is lost, and none is counted twice.
3. Two robots holding one square is always reported as a fault in the evidence. Overtaking never
   excuses this or any other fault: a line that would be one if no hold were ever overtaken is one.
4. Robots are in the same jam exactly when their waits link them, and a jam with a circle in it is
   never passed off as a line behind a stalled robot.
5. A line of the log that can't be understood is never skipped or guessed at.
6. No standoff or line rests on an overtaken hold.
7. Each second of waiting is charged to exactly one cause, the head that it was behind in that
   second, so the causes add up to the report's total.
8. The report counts each jam in exactly one table, so the titles add up to its total.
9. No option changes a jam's number. Nor does `--station` change the report's first four lines, the
   other squares' figures or the list of faults.
10. A history never says that a robot stops waiting when that wait goes on.
11. A second grant in the midst of a log changes no jam, square or sentence, so it's no traffic and
    doesn't make that square its robot's newest. It still counts toward the log's events, period
    and first robot.

## Other rules that a user would notice

### Reading the log
- A grant needs no request, so a log can begin by granting each robot the square that it stands on.
  Without those lines, each robot's first release is a fault.
- A quoted cell may run over several lines, but is refused if a comma sets off a time in it, or if
  it has four commas or more and one sets off an event's name. Two stray quotes could otherwise hide
  all the events between them.
- Lines are sorted by their times to the nanosecond. Everywhere else, the lines of one microsecond
  have the same time. A leap second counts as part of the microsecond before it.
- Where robots break a tie, the *first* robot is the one whose name comes first in the log's lines.

### Double holds
- A square that's granted one line before its release is reported as held twice, even if both lines
  have the same time.
- If two robots get one square at the same time, the hold on the earlier line is overtaken.
- If the older holder is waiting for its square, one release ends both the wait and the hold.
- A double hold's line names the newest of the earlier holders. It adds that this robot "let go at
  the same time" only if no other robot is left on the square after that time's lines.
- A circle through a square that's held twice is marked as in doubt in a map, and in a history if
  that's so as it closes. The report's tables don't mark it.

### Jams
- A jam's head is judged after all the lines of a time. So a circle counts only if it's still there
  then, and a stretch goes on if its head is the same then. A robot that's rescued, set down and
  back in the same circle at one time doesn't end that standoff.
- Jams are numbered in the order that they begin, and then by their first waiting robots.
- When jams join or break apart, a number stays with the jam's head if that's unchanged. Otherwise
  it goes with the most robots. The older jam wins a tie, and then the piece with the first robot.
  A jam whose waits have all ended is over, even if others begin at once behind the same head.
- A jam that ends with some of its robots still waiting "joined" the jam that got the most of them,
  or the oldest of those that tie.
- A jam that's still there when the log ends is measured up to the log's last time. A head that
  first appears at that time has a stretch of 0s, which `causes` counts.
- A jam that ever had a circle is listed as a standoff, under its longest circle, with all of its
  waiting. Any other jam is listed under the head that it had for the longest stretch. The earlier
  stretch wins a tie.
- A line's `At` is the stalled robot's square with the most of the jam's waiting in that stretch,
  counting everyone in line. Only squares that were wanted in the stretch count. A tie goes to the
  lower x, and then the lower y.
- Any other jam's `At` is taken just before that stretch ends, or at the log's end if it's still
  going on. It's the free square at the head, or the square of the circle's first robot that the
  circle wants.
- A jam's rescues are those of its waiting robots, and of the stalled robot at its head.
- If several robots of a circle are rescued as it ends, `causes` names the one whose line is sorted
  first.

### Squares and stations
- A request, even a repeated one, or a grant is traffic from the newest square that its robot holds,
  if that's next to the one named, or else from the square that it last released, if that is. An
  overtaken hold counts here.
- Squares with equal waiting are ranked by x, and then by y.
- A station leaves the tables of worst squares even if a standoff wanted it.
- A station's coordinates are read as the log's are, so each may have a sign, and spaces around it.

### Histories, maps and times
- A request for the square that its robot is already waiting for gets no sentence in a history, and
  a time with no other sentence gets no row. A reroute is told, and so are a withdrawal and the
  request that follows it.
- A history has maps of the jam as it formed, as it got the head that it's listed under, and at its
  largest. Maps are cropped to 14 squares each way around the head, and y grows down the page.
- Maps draw an overtaken hold as neither a letter nor `o`. It does count toward a square's being
  held twice, which is marked by `!` and "held twice", even if all of its holds are overtaken.
- `map` refuses a time before the log's first event or after its last.
- Dates are left out if the whole log is on one day in UTC.
