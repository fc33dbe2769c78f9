import random
import ./ascent { GapLimit }
import ./fixtures { ascent_through, blend_of, metres }
import ./ground { GroundReading, Series }
import ./pairing { Level, Limits, pair_levels }
import ./scene { Criteria }
import ./units { Degrees, Height, Temperature }

const limits = Limits { time: 1h, distance: 100_000, gap: GapLimit { height: 10_000, time: 1h } }

const criteria = Criteria { min_rise: 0.5, min_ground_rise: 0.5, tolerance: 100, max_shift: 300 }

type Points = List<(Height, Temperature)>

// The instrument reports every 100 m from 0 to 2,000 m, apart from a height that it `lacks`. Its
// weights don't blur, so only what lies between those heights is lost. They may read the air that's
// some `offset` higher.
fn findings(
  balloon: Points,
  ground: Points,
  lacks: Height? = none,
  offset: Height = 0,
) -> List<Finding> {
  levels = List.filled_by(21, i => {
    height = metres(100 * i)
    reading = GroundReading {
      time: Moment.epoch(),
      temperature: ascent_through(ground).at(height, limits.gap).temperature,
    }

    Level {
      height,
      blend: blend_of([(height + offset, 1.0)]),
      series: Series(if height == lacks { [] } else { [reading] }),
    }
  })

  flight = ascent_through(balloon)
  outcomes = pair_levels(flight, levels, limits)
  judge_layers(Scene(flight, limits.gap, levels, outcomes, criteria))
}

fn verdicts(balloon: Points, ground: Points, lacks: Height? = none) -> List<Verdict> {
  findings(balloon, ground, lacks).map(finding => finding.verdict)
}

fn layer_at(base: Height, top: Height) -> Points { [(0, 10), (base, 5), (top, 8), (3000, 0)] }

const cooling: Points = [(0, 10), (3000, 0)]
const two_layers: Points = [(0, 10), (500, 5), (600, 8), (800, 5), (900, 8), (3000, 0)]

test "a layer is detected, displaced or missed by how far it has moved" {
  (shift, verdict) = each(
    (0, Verdict.detected),
    (100, Verdict.detected),
    (-200, Verdict.displaced),
    (300, Verdict.displaced),
    (400, Verdict.missed),
  )
  found = findings(layer_at(500, 700), layer_at(metres(500 + shift), metres(700 + shift)))
  expect found.map(finding => finding.verdict) == [verdict]
  expect found[0].shift == if verdict == :missed { none } else { metres(shift) }
}

test "a layer that the instrument overlaps isn't missed, however far off its middle is" {
  expect verdicts(layer_at(500, 700), layer_at(600, 2000)) == [:displaced]
}

test "a neighbour's detection doesn't excuse a miss" {
  expect verdicts(two_layers, layer_at(800, 900)) == [:missed, :detected]
}

test "a layer that vanishes is too thin, whatever the instrument says" {
  sliver: Points = [(0, 10), (510, 5), (530, 8), (550, 4), (3000, 0)]
  expect verdicts(sliver, each(cooling, layer_at(500, 600))) == [:vanished]
}

test "a sliver inside a missed layer isn't a second miss" {
  balloon: Points = [(0, 10), (500, 5), (660, 9), (670, 8), (680, 8.6), (690, 8), (3000, 0)]
  expect verdicts(balloon, cooling) == [:missed, :merged]
}

test "nothing is called missed or too thin for lack of data" {
  expect verdicts(layer_at(500, 600), cooling, lacks: each(500, 600)) == [:near_excluded]
  expect verdicts(layer_at(500, 700), cooling, lacks: each(300, 900)) == [:near_excluded]
  expect verdicts(layer_at(500, 700), cooling, lacks: each(200, 1000)) == [:missed]
  expect verdicts(layer_at(2100, 2300), cooling) == [:out_of_range]
}

test "a layer can be detected beside an excluded height" {
  expect verdicts(layer_at(500, 900), layer_at(500, 900), lacks: 500) == [:detected]
}

test "a layer that survives isn't said to vanish, even if the weights move it" {
  balloon: Points = [(0, 10), (700, 5), (820, 8), (840, 7), (900, 9), (3000, 0)]
  expect findings(balloon, cooling, offset: 400).map(finding => finding.verdict)
    == [:missed, :merged]
}

test "a layer that an excluded height cuts in two is judged by its stronger part, or the lower" {
  (lacks, base, top) = each((700, 800, 1500), (1300, 500, 1200), (1000, 500, 900))
  found = findings(layer_at(500, 1500), layer_at(500, 1500), lacks: metres(lacks))
  expect found.map(finding => finding.verdict) == [:detected]
  expect (found[0].blurred?.base.height, found[0].blurred?.top.height)
    == (metres(base), metres(top))
}

test "a displaced layer isn't missed because an excluded height cuts the instrument's short" {
  gentle: Points = [(0, 10), (700, 5), (1100, 5.8), (3000, 0)]
  expect verdicts(layer_at(500, 700), gentle) == [:displaced]
  expect verdicts(layer_at(500, 700), gentle, lacks: 1000) == [:near_excluded]
}

test "a displaced layer isn't missed because an excluded height cuts the blurred one short" {
  expect verdicts(layer_at(200, 1800), layer_at(1500, 1800)) == [:displaced]
  expect verdicts(layer_at(200, 1800), layer_at(1500, 1800), lacks: 1400) == [:near_excluded]
}

// The air is even around a layer of 2 degrees or more, and each record is out by up to 0.005.
test "the shift is how far the warming moved, whatever small errors do to its ends" (seed: u32) {
  var rng = random.new(seed)
  (base, depth, warming) = (rng.between(5, 10), rng.between(3, 5), rng.between(2000, 8000))
  moved = rng.between(-2, 2)
  var balloon = Points(), ground = Points()
  for i in 0..=20 {
    air = warming * (i - base).clamp(0, depth) / depth
    reading = warming * (i - base - moved).clamp(0, depth) / depth
    balloon.push((metres(100 * i), Degrees.units(air + rng.between(-5, 5))))
    ground.push((metres(100 * i), Degrees.units(reading + rng.between(-5, 5))))
  }

  [found] = findings(balloon, ground) else panic("there's one layer")
  expect found.shift is some(shift) and (shift - metres(100 * moved)).abs() <= 20
  if moved == 0 { expect found.verdict == :detected }
  if moved.abs() == 2 { expect found.verdict == :displaced }
}
