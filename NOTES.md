# Notes

## Open questions
SPEC.md is a brief, and comes with no sample log. These are the choices to confirm.

- **What does a real log look like?** We read CSV with the columns time, event, robot, x and y.
- **Can a robot ask for several squares at once?** We assume not: a new request replaces the robot's
  last one. The log has no "cancel", so keeping both would invent standoffs for rerouted robots.
- **What does a rescue do?** We assume that a person lifts the robot off the floor, which ends its
  wait and frees all of its squares, and may set it down on another square.
- **Can the order of lines with the same time be trusted?** We take the careful side twice. A
  standoff counts only if it's still there after all the lines of that time, but a square that's
  granted one line before its release is still reported as held twice.
- **Which squares are intersections?** The log has no floor plan, so we count a square that has
  traffic on three or four sides.

## Rules that must always hold
1. A standoff is reported only when all the waits in its circle existed at the same moment.
2. Each second that a robot waits belongs to exactly one jam: none is lost, and none counted twice.
3. Two robots holding one square is always reported as a fault in the evidence.
4. Robots are in the same jam exactly when their waits link them, and a jam with a circle in it is
   never passed off as a line behind a stalled robot.
5. A line of the log that can't be understood is never skipped or guessed at.
