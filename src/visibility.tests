import ./ascent { GapLimit }
import ./fixtures { ascent_through, blend_of, criteria, metres }
import ./ground { Series }
import ./layers { Point, balloon_layers, find_layers }
import ./pairing { Outcome }
import ./units { Height, Temperature }

const no_gaps = GapLimit { height: 10_000, time: 1h }

// Levels are 100 m apart, and each has these weights at these offsets. Returns the base of each of
// the balloon's layers, with the base and the top of what it becomes.
fn forms(
  points: [(Height, Temperature)],
  weights: [(Height, F64)],
) -> List<(Height, (Height, Height)?)> {
  flight = ascent_through(points)
  levels = List.filled_by(7, i => {
    height = metres(200 + 100 * i)
    Level {
      height,
      blend: blend_of(weights.map(((offset, weight)) => (height + offset, weight))),
      series: Series([]),
    }
  })

  profile: List<Point?> = levels.map(level => {
    Point {
      height: level.height,
      temperature: (level.blend else panic("it has weights")).blur(flight, no_gaps),
    }
  })

  fine = balloon_layers(flight, no_gaps, 0.5)
  outcomes = levels.map(_ => Outcome.excluded(:no_ground_reading))
  scene = Scene(flight, no_gaps, levels, outcomes, criteria)
  found = fates(scene, fine, find_layers(profile, 0.5))
  List.filled_by(fine.size, i => {
    (
      fine[i].base.height,
      if found[i] is :becomes(form) { (form.base.height, form.top.height) } else { none },
    )
  })
}

// An even blend of every 10 m from 100 m below to 100 m above.
fn box() -> List<(Height, F64)> { List.filled_by(21, i => (metres(10 * i - 100), 1.0)) }

test "a deep layer survives, and a thin one doesn't" {
  expect forms([(0, 10), (400, 8), (600, 12), (1000, 10)], box()) == [(400, (300, 700))]
  expect forms([(0, 10), (400, 8), (420, 9), (440, 7.8), (1000, 5)], box()) == [(400, none)]
}

test "a layer that lopsided weights move is still followed" {
  expect forms([(0, 10), (700, 8), (750, 12), (1000, 11)], [(200, 1.0)]) == [(700, (500, 600))]
}

test "of two layers that blur into one, the stronger is the one that's seen" {
  expect forms([(0, 10), (400, 8), (450, 10), (460, 9), (550, 14), (1000, 12)], box())
      .map(found => (found.0, found.1 is not none))
    == [(400, false), (460, true)]
}

test "a sharp spike doesn't take the credit for the broad layer beside it" {
  warm = forms([(0, 8), (400, 8), (550, 10), (555, 9.4), (560, 15), (565, 9.4), (1000, 9)], box())
  expect warm.map(found => (found.0, found.1 is not none)) == [(400, true), (555, false)]

  cold = forms([(0, 9), (380, 8.6), (385, 2), (390, 8.6), (400, 8), (550, 10), (1000, 10)], box())
  expect cold.map(found => (found.0, found.1 is not none)) == [(385, false), (400, true)]
}

test "a sharp spike doesn't cancel the broad layer above it" {
  points: List<(Height, Temperature)> = List.filled_by(101, i => {
    (metres(10 * i), Degrees.units(i.clamp(40, 70) * 200 - i * 60 + if i == 42 { 5000 } else { 0 }))
  })

  expect forms(points, box()).map(found => (found.0, found.1 is not none))
    == [(400, false), (430, true)]
}

test "a ripple that negative weights make out of cooling isn't put down to a distant layer" {
  points: List<(Height, Temperature)> = [(0, 20), (400, 20), (450, 10), (950, 10), (1000, 12)]
  expect forms(points, [(-100, -0.5), (0, 2.0), (100, -0.5)]) == [(950, none)]
}
