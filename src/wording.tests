import ./samples { at, evidence_of }

test "amounts of time are exact" {
  expect span(0s) == "0s" and span(250ms) == "0.250s" and span(1us) == "0.000001s"
  expect span(59s) == "59s" and span(60s) == "1m00s" and span(65.5s) == "1m05.500s"
  expect span(1h) == "1h00m00s" and span(100h + 2m + 3s) == "100h02m03s"
}

test "dates are shown only if the log runs past midnight" {
  expect Wording(evidence_of("0 A grant 0,0\n9 A release 0,0")).time(at(5) + 20ms) == "08:00:05.020"
  expect Wording(evidence_of("0 A grant 0,0\n57600 A release 0,0")).time(at(5))
    == "2027-01-05T08:00:05Z"
}

expect full_time(Moment.from_ms(-1)) == "1969-12-31T23:59:59.999Z"
expect series(["A"]) == "A" and series(["A", "B", "C"]) == "A, B and C"
