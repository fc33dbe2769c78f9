import ./fixtures { compared }

test "bias is split from the detail that the instrument can't see" {
  tally = Tally.of([
    compared(balloon: 10, blurred: 8, ground: 8.5),
    :excluded(:too_far),
    compared(balloon: 5, blurred: 4, ground: 5.5),
    :excluded(:in_gap),
    :excluded(:too_far),
  ])
  expect tally.statistics() == Statistics { bias: 1, spread: 0.707, unseen: -1.5, raw_bias: -0.5 }
  expect (tally.pairs.size, tally.count(:too_far), tally.count(:in_gap)) == (2, 2, 1)
}

test "one pair has no spread, and no pairs have no bias" {
  expect Tally.of([compared(balloon: 1, blurred: 1, ground: 0)]).statistics()
    == Statistics { bias: -1, spread: none, unseen: 0, raw_bias: -1 }
  expect Tally.of([:excluded(:above_burst)]).statistics() is none
}
