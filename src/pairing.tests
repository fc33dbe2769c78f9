import ./fixtures { ascent_through, blend_of, gap, kernel_of, prior_through }
import ./units { Temperature }

const limits = Limits { time: 60s, distance: 1000, gap }

// It passes 100 m after 20 s and 500 m after 100 s, when it's right on the distance limit.
fn flight() -> Ascent {
  ascent_through([(0, 10), (100, 14), (200, 6), (400, 4), (500, 3), (600, 2)])
}

fn level(height: Height, sources: [Height], readings: [(Int, Temperature)] = [(60, 9)]) -> Level {
  Level {
    height,
    blend: if sources.is_empty() { none } else { blend_of(sources.map(source => (source, 1.0))) },
    series: Series(readings.map(((at, temperature)) => GroundReading {
      time: Moment.from_seconds(at),
      temperature,
    })),
  }
}

test "the ground is compared with the blurred balloon" {
  found = pair(flight(), level(100, [0, 100, 200]), limits)
  expect (found.blurred, found.bias(), found.raw_bias()) == (10, -1, -5)
}

test "each height takes the reading from when the balloon passed it" {
  readings: List<(Int, Temperature)> = [(0, 1), (110, 2)]
  expect pair(flight(), level(100, [100], readings), limits).ground.temperature == 1
  expect pair(flight(), level(500, [500], readings), limits).ground.temperature == 2
}

test "a value that's right on a limit is compared" {
  expect pair(flight(), level(500, [500], [(each(40, 160), 5)]), limits).bias() == 2
}

test "each excluded height has its reason" {
  levels = [
    level(700, []),
    Level { ..level(700, []), blend: kernel_of(700, [(701, 0.1)]) },
    Level { ..level(700, []), blend: kernel_of(700, [(700, 0.1)]) },
    level(-1, [0]),
    level(601, [600]),
    level(300, [200]),
    level(500.001, [500]),
    level(100, [100], [(81, 9)]),
    level(0, [-1, 0, 601]),
    level(200, [200, 300]),
    level(500, [500, 601]),
  ]
  flown = Ascent { ..flight(), prior: prior_through([(0, 10), (700, 0)]) }
  expect pair_levels(flown, levels, Limits { ..limits, min_response: 0.5 })
    == Exclusion.all.map(reason => Outcome.excluded(reason))
}

test "a height that the instrument never reported is excluded" {
  expect pair(flight(), level(100, [100], []), limits) fails :no_ground_reading
}
