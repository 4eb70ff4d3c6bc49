import ./samples { at, evidence_of }

const two_lines = """
  0 A grant 0,0
  0 B grant 5,0
  2 C request 5,0
  4 D request 0,0
  6 C release 5,0
  """

fn maps_at(text: Str, script: Str = two_lines) -> Text {
  evidence = evidence_of(script)
  words = Wording(evidence)
  draw_all(evidence.events, parse_time(text, evidence.events, words), words)
}

fn headings(maps: Str) -> List<Str> { maps.lines().filter(line => line.starts_with("Jam ")) }

test "the maps are of the jams that stood at that time" {
  expect maps_at("08:00:01.999") == "No robot is waiting at 08:00:01.999.\n"
  expect headings(maps_at("08:00:02")) == ["Jam 1 at 08:00:02"]
  expect headings(maps_at("08:00:05")) == ["Jam 1 at 08:00:05", "Jam 2 at 08:00:05"]
  expect headings(maps_at("2027-01-05T09:00:06+01:00")) == ["Jam 2 at 08:00:06"]
}

test "a time that the log says nothing about is refused" {
  expect maps_at(each("07:59:59", "08:00:06.001")) fails :outside_log
  expect maps_at("2027-01-05T08:00:00Z", "") fails :outside_log
  expect maps_at("noon") fails :unreadable
}

test "a log of several days needs a date" {
  expect maps_at("08:00:02", "{two_lines}\n90000 A release 0,0") fails :unreadable
}
