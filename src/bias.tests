import ./fixtures { compared }
import ./units { Temperature }

test "bias is split from the detail that the instrument can't see" {
  tally = Tally.of([
    compared(balloon: 10, blurred: 8, ground: 8.5),
    :excluded(:too_far),
    compared(balloon: 5, blurred: 4, ground: 5.5),
    :excluded(:in_gap),
    :excluded(:too_far),
  ])
  expect tally.statistics() == Statistics { bias: 1, spread: 0.707, unseen: -1.5, raw_bias: -0.5 }
  expect (tally.pairs.size, tally.count(:too_far), tally.count(:in_gap)) == (2, 2, 1)
}

test "one pair has no spread, and no pairs have no bias" {
  expect Tally.of([compared(balloon: 1, blurred: 1, ground: 0)]).statistics()
    == Statistics { bias: -1, spread: none, unseen: 0, raw_bias: -1 }
  expect Tally.of([:excluded(:above_burst)]).statistics() is none
}

type Readings = List<Temperature> where 2 <= it.size <= 50

test "the spread is the one that the differences between all the pairs give" (readings: Readings) {
  tally = Tally.of(readings.map(ground => compared(balloon: 0, blurred: 1, ground)))
  squares = readings.sum(a => readings.sum(b => (a.units - b.units).pow(2)))
  expected = (F64(squares) / F64(2 * readings.size * (readings.size - 1))).sqrt()
  spread = tally.statistics()?.spread else panic("there are two pairs")
  expect (F64(spread.units) - expected).abs() <= 0.500001
}
