# Notes

## Open questions
- **Must a robot that withdraws, and only asks again at a later time, be quick to replay too?** The
  ticket on retries asks for speed for "robots that withdraw and ask for the same square again".
  That's taken to mean at one time. A later request begins a new wait, so the jam really loses the
  robot and those behind it, and gets them back. That takes time in proportion to the jam's size.

## Rules that must always hold
1. A standoff is reported only when all the waits in its circle existed at the same moment.
2. Each second that a robot waits belongs to exactly one jam: none is lost, and none counted twice.
3. Two robots holding one square is always reported as a fault in the evidence.
4. Robots are in the same jam exactly when their waits link them, and a jam with a circle in it is
   never passed off as a line behind a stalled robot.
5. A line of the log that can't be understood is never skipped or guessed at.
6. No standoff or line rests on an overtaken hold, and each second that the older holder waits is in
   exactly one jam.
7. Overtaking never excuses a fault: a line that would be one if no hold were ever overtaken is one.
8. Each second of waiting is charged to exactly one cause, the head that it was behind in that
   second, so the causes add up to the report's total.
9. A circle is listed only for a time throughout which it stood whole.
10. The report counts each jam in exactly one table, so the titles add up to its total.
11. Without `--station`, no jam or square is set apart. With it, the report's first four lines, the
    jams' numbers, the other squares' figures and the list of faults are the same.
12. A history never says that a robot stops waiting when that wait goes on.
13. A second grant in the midst of a log changes no jam, square or sentence.

## Other rules that a user would notice
- The log's format, what a rescue does and which squares are intersections are as README.md says.
- A robot waits for one square at a time. The log has no "cancel", so keeping an earlier request
  would invent standoffs for rerouted robots.
- A standoff counts only if it's still there after all the lines of its time. But a square that's
  granted one line before its release is reported as held twice, even if both have the same time.
- Where robots break a tie, the *first* robot is the one whose name comes first in the log's lines.
- Jams are numbered in the order that they begin, and then by their first waiting robots. The
  numbers don't depend on any option.
- When jams join or break apart, a number stays with the jam's head if that's unchanged. Otherwise
  it goes with the most robots. The older jam wins a tie, and then the piece with the first robot.
  A jam whose waits have all ended is over, even if others begin at once behind the same head.
- A jam that ends with some of its robots still waiting "joined" the jam that got the most of them,
  or the oldest of those that tie.
- A request for the square that its robot is already waiting for gets no sentence in a history, and
  a time with no other sentence gets no row. A reroute is told, and so are a withdrawal and the
  request that follows it.
- A jam that ever had a circle is listed as a standoff, under its longest circle, with all of its
  waiting. Any other jam is listed under the head that it had for the longest stretch. The earlier
  stretch wins a tie.
- A line's `At` is the stalled robot's square with the most of the jam's waiting in that stretch,
  counting everyone in line. Only squares that were wanted in the stretch count. A tie goes to the
  lower x, and then the lower y.
- Any other jam's `At` is taken just before that stretch ends, or at the log's end if it's still
  going on. It's the free square at the head, or the square of the circle's first robot that the
  circle wants.
- A jam with no circle is a line at a station if its `At` is one, whether its head is a stalled
  robot or a free square. All of its waiting goes there, even what was behind its other heads. A jam
  that only passes through a station stays where it is.
- A station leaves the tables of worst squares even if a standoff wanted it.
- A station's coordinates are read as the log's are, so each may have a sign, and spaces around it.
- A jam's rescues are those of its waiting robots, and of the stalled robot at its head.
- A stretch goes on if its jam has the same head after all the lines of a time. So a robot that's
  rescued, set down and back in the same circle at one time doesn't end that standoff.
- A head that first appears at the log's last time has a stretch of 0s, which `causes` counts.
- In `causes`, a standoff's `Again` goes by the robots of its circle, and not by those in line
  behind it. Of several that are rescued as it ends, the first is the one whose line is sorted first.
- A second grant, to a robot whose hold isn't overtaken, is no traffic and doesn't make that square
  its robot's newest. It still counts toward the log's events, period and first robot.
- If two robots get one square at the same time, the hold on the earlier line is overtaken.
- A request that's made before its robot's hold is overtaken is no wait, and doesn't become one when
  the hold is overtaken. The wait begins if the robot repeats the request.
- If the older holder is waiting for its square, one release ends both the wait and the hold.
- Maps draw an overtaken hold as neither a letter nor `o`. It does count toward a square's being
  held twice, which is marked by `!` and "held twice", even if all of its holds are overtaken.
- A circle through a square that's held twice is marked as in doubt in a map, and in a history if
  that's so as it closes. The report's tables don't mark it.
- A double hold's line names the newest of the earlier holders. It adds that this robot "let go at
  the same time" only if no other robot is left on the square after that time's lines.
- A grant needs no request, so a log can begin by granting each robot the square that it stands on.
  Without those lines, each robot's first release is a fault.
- A jam that's still there when the log ends is measured up to the log's last time.
- A quoted cell may run over several lines, but is refused if a comma sets off a time in it, or if
  it has four commas or more and one sets off an event's name. Two stray quotes could otherwise hide
  all the events between them.
- A last line with no line break is read like any other.
- A request or a grant is traffic from the newest square that its robot holds, if that's next to the
  one named, or else from the square that it last released, if that is. An overtaken hold
  counts here.
- Squares with equal waiting are ranked by x, and then by y.
- Lines are sorted by their times to the nanosecond. Everywhere else, the lines of one microsecond
  have the same time. A leap second counts as part of the microsecond before it.
- Dates are left out if the whole log is on one day in UTC.
- A history has maps of the jam as it formed, as it got the head that it's listed under, and at its
  largest. Maps are cropped to 14 squares each way around the head, and y grows down the page.
- `map` refuses a time before the log's first event or after its last.
