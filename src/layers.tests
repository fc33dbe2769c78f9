import ./fixtures { ascent_through, gap, metres }
import ./units { Temperature }

// The temperatures are one metre apart, so a height is also a position in the list.
fn spans(temperatures: [Degrees], min_rise: Rise = 0.5) -> List<(Int, Int)> {
  profile: List<Point?> = List.filled_by(temperatures.size, i => Point {
    height: metres(i),
    temperature: temperatures[i],
  })

  find_layers(profile, min_rise)
    .map(layer => (layer.base.height.to_int(:down), layer.top.height.to_int(:down)))
}

expect spans([]) == []
expect spans([5, 4, 4, 4.499, 3]) == []
expect spans([5, 4, 4.5, 3]) == [(1, 2)]
expect spans([1, 3, 2, 1, 2]) == [(0, 1), (3, 4)]

test "a small dip doesn't split a layer" { expect spans([0, 1, 0.501, 2, 1]) == [(0, 3)] }

test "even air at either end isn't part of a layer" { expect spans([1, 1, 2, 2, 3, 3]) == [(1, 4)] }

test "a layer isn't traced across a gap" {
  flight = ascent_through([(0, 0), (100, 1), (300, 5), (400, 6), (600, 9)])
  expect balloon_layers(flight, gap, 0.5).map(layer => (layer.base.height, layer.top.height))
    == [(0, 100), (300, 400)]
}

type Small = Int where 0 <= it <= 7

// A stretch that warms enough, from its one coldest point to its one warmest, with no large fall.
fn is_rising(values: [Small], min_rise: Int) -> Bool {
  last = values.size - 1
  values[last] - values[0] >= min_rise
    and values[1..last].all(value => values[0] < value < values[last])
    and every i in 0..last { values[i..].all(later => values[i] - later < min_rise) }
}

fn model_spans(values: [Small], min_rise: Int) -> List<(Int, Int)> {
  var rising = List<(Int, Int)>()
  for base in 0..values.size {
    for top in base + 1..values.size {
      if is_rising(values[base..top + 1], min_rise) { rising.push((base, top)) }
    }
  }

  rising.filter(
    span => not rising.any(other => other != span and other.0 <= span.0 and span.1 <= other.1)
  )
}

test "the layers are the rising stretches that aren't part of a larger one" (
  values: List<Small>,
  extra: Small,
) {
  min_rise = 1 + extra / 2
  expect spans(values.map(value => Degrees.units(value)), Degrees.units(min_rise))
    == model_spans(values, min_rise)
}

type Run = List<Small> where 1 <= it.size <= 20
type Runs = List<Run> where 1 <= it.size <= 5

test "each run of readings between gaps has the layers that it would have by itself" (runs: Runs) {
  var points = List<(Height, Temperature)>(), expected = List<(Height, Height)>()
  for i, run in runs {
    start = 200 * i
    for k, value in run { points.push((metres(start + k), Degrees.units(value))) }
    for (base, top) in model_spans(run, 2) {
      expected.push((metres(start + base), metres(start + top)))
    }
  }

  found = balloon_layers(ascent_through(points), gap, 0.002)
  expect found.map(layer => (layer.base.height, layer.top.height)) == expected
}
