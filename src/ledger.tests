import ./samples { a, at, b, c, square }

test "a robot that changes jams is charged to each for its own part" {
  var ledger = Ledger.new(at(0))
  ledger.open(a, JamId(0), square(0), :free)
  ledger.advance(at(2))
  ledger.open(b, JamId(0), square(1), :free)
  ledger.advance(at(5))
  ledger.close(a)
  ledger.open(a, JamId(1), square(1), :stalled(c))
  ledger.advance(at(9))
  ledger.close(a)
  ledger.close(b)
  expect ledger.total == 16_000_000
  expect ledger.charged_to(JamId(0)) == 12_000_000 and ledger.charged_to(JamId(1)) == 4_000_000
  expect ledger.by_square[square(0)] == 5_000_000 and ledger.by_square[square(1)] == 11_000_000
  expect ledger.put_down_to(:free) == 12_000_000 and ledger.put_down_to(:stalled(c)) == 4_000_000
}

test "a thousand robots can wait for thousands of years" {
  var ledger = Ledger.new(Moment.epoch())
  for n in 0..1000 { ledger.open(Robot(n), JamId(0), square(0), :free) }
  ledger.advance(Moment.from_seconds(250_000_000_000))
  for n in 0..1000 { ledger.close(Robot(n)) }
  expect ledger.charged_to(JamId(0)) == i128(250_000_000_000) * 1_000_000_000
}
