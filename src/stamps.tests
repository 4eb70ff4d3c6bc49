fn moment_of(text: Str) -> Moment { time.parse(text) else panic("it's a time") }

test "what's finer than a microsecond is kept apart, before 1970 too" {
  year = each(1960, 2027)
  expect parse("{year}-01-05T08:00:00.123456789Z")
    == Stamp { moment: moment_of("{year}-01-05T08:00:00.123456Z"), nanos: 789 }
}

test "a leap second is in the last microsecond of its day, whatever its offset" {
  text = each("2016-12-31T23:59:60.5Z", "2017-01-01 05:29:60.5+05:30")
  expect parse(text)
    == Stamp { moment: moment_of("2016-12-31T23:59:59.999999Z"), nanos: 500_001_000 }
}

expect parse("2027-01-05T08:00:60Z") is none and parse("08:00") is none
