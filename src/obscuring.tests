import ./fixtures { ascent_through, blend_of, compared, criteria }
import ./ground { Series }
import ./layers { balloon_layers }
import ./pairing { Outcome }

test "the air in a gap is guessed from each layer's own side of it" {
  (flight, gap) = (ascent_through([(0, 10), (100, 12), (500, 5), (600, 7)]), fixtures.gap)
  heights: List<Height> = [0, 300, 600]
  levels =
    heights.map(height => Level { height, blend: blend_of([(height, 1.0)]), series: Series([]) })
  outcomes = [compared(10, 10, 10), Outcome.excluded(:in_gap), compared(7, 7, 7)]

  // The lower layer shows if 300 m is at 12 degrees, and the upper if it's at 5.
  fine = balloon_layers(flight, gap, 0.5)
  var obscurity = Obscurity(Scene(flight, gap, levels, outcomes, criteria))
  expect fine.size == 2
  for layer in fine { expect obscurity.may_hide(layer) }
}
