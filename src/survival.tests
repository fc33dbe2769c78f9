// Checks which layers are judged, in air that's made from known inversions.
import random { Rng }
import ./ascent { Ascent }
import ./comparison { Comparison, compare }
import ./fixtures { ascent_through, blend_of, criteria, gap, kernel_of, metres, prior_through }
import ./ground { GroundReading, Series }
import ./pairing { Level, Limits }
import ./units { Degrees, Height, Temperature }
import ./verdicts { Finding }

const limits = Limits { time: 1h, distance: 100_000, gap }

// A stretch of air that warms by this many thousandths of a degree, between two heights in metres.
data Inversion { base: Int, top: Int, warming: Int }

// Readings every 10 m, in air that cools by 6.5 degrees a kilometre outside these inversions.
fn flight_through(inversions: [Inversion]) -> Ascent {
  points: List<(Height, Temperature)> = List.filled_by(260, i => {
    var thousandths = 15_000 - 65 * i
    for Inversion { base, top, warming } in inversions {
      climbed = (10 * i).clamp(base, top) - base
      thousandths += warming * climbed / (top - base) + 65 * climbed / 10
    }

    (metres(10 * i), Degrees.units(thousandths))
  })

  ascent_through(points)
}

// An instrument that reports no layer. It has heights every 100 m, and bell-shaped weights with
// this standard deviation in metres.
fn blind_instrument(deviation: Int) -> List<Level> {
  reach = deviation * 3 / 10
  List.filled_by(19, i => {
    height = metres(400 + 100 * i)
    weights: List<(Height, F64)> = List.filled_by(2 * reach + 1, k => {
      offset = 10 * (k - reach)
      (height + metres(offset), (-0.5 * (F64(offset) / F64(deviation)).powi(2)).exp())
    })

    reading = GroundReading { time: Moment.epoch(), temperature: 0 }
    Level { height, blend: blend_of(weights), series: Series([reading]) }
  })
}

fn findings(inversions: [Inversion], levels: [Level]) -> List<Finding> {
  compare(flight_through(inversions), levels, limits, criteria).findings
}

fn blurred_profile(comparison: Comparison) -> List<Degrees> {
  comparison.outcomes.map(outcome => {
    :compared(pair) = outcome else panic("the balloon covers every height")
    pair.blurred
  })
}

fn random_inversions(edit rng: Rng) -> List<Inversion> {
  var inversions = List<Inversion>(), base = 10 * rng.between(60, 80)
  for _ in 0..rng.between(2, 3) {
    top = base + 10 * rng.between(1, 30)
    inversions.push(Inversion { base, top, warming: 100 * rng.between(5, 20) })
    base = top + 10 * rng.between(8, 25)
  }

  inversions
}

test "a second layer nearby doesn't hide a miss" {
  deep = Inversion { base: 730, top: 1030, warming: 1000 }
  alone = findings([deep], blind_instrument(30))
  expect alone.map(finding => finding.verdict) == [:missed]
  expect (alone[0].blurred?.base.height, alone[0].blurred?.top.height) == (700, 1000)

  // The two blur into one layer, with a dip above 1,000 m that's too small to end it.
  both = findings([deep, Inversion { base: 1180, top: 1230, warming: 1500 }], blind_instrument(30))
  expect both.map(finding => finding.verdict) == [:missed, :merged]
  expect (both[0].blurred?.base.height, both[0].blurred?.top.height) == (700, 1300)
}

test "a layer that's missed by itself is still part of a miss among others" (seed: u32) {
  var rng = random.new(seed)
  for _ in 0..5 {
    inversions = random_inversions(edit rng)
    levels = blind_instrument(10 * rng.between(1, 12))
    misses = findings(inversions, levels)
      .filter_map(finding => if finding.verdict == :missed { finding.blurred } else { none })
    for inversion in inversions {
      alone = findings([inversion], levels)[0].blurred else continue

      // Other layers change how each end is rounded, which can take a thousandth off the rise.
      if alone.rise() > criteria.min_rise { expect misses.any(miss => miss.overlaps(alone)) }
    }
  }
}

test "a lone layer is missed exactly when the blurred balloon rises" (seed: u32) {
  var rng = random.new(seed)
  levels = blind_instrument(10 * rng.between(1, 12))
  for inversion in random_inversions(edit rng) {
    flight = flight_through([inversion])
    comparison = compare(flight, levels, limits, criteria)
    blurred = blurred_profile(comparison)
    rises = any i in 0..blurred.size { blurred[i..].any(higher => higher - blurred[i] >= 0.5) }
    expect comparison.findings.map(finding => finding.verdict)
      == [if rises { :missed } else { :vanished }]
  }
}

// The instrument has no reading at these heights.
fn lacking(levels: [Level], heights: [Height]) -> List<Level> {
  levels.map(level => if heights.has(level.height) {
    Level { ..level, series: Series([]) }
  } else {
    level
  })
}

// The balloon has no reading above one height and below another.
fn with_dropout(flight: Ascent, low: Height, high: Height) -> Ascent {
  kept = flight.samples.filter(sample => not (low < sample.height < high))
  ascent_through(kept.map(sample => (sample.height, sample.temperature)))
}

test "a layer isn't too thin because a height where it shows was excluded" {
  flight = flight_through([Inversion { base: 1030, top: 1070, warming: 3300 }])
  levels = blind_instrument(130)
  missed = compare(flight, levels, limits, criteria).findings[0]
  expect missed.verdict == :missed
  expect (missed.blurred?.base.height, missed.blurred?.top.height) == (900, 1200)

  // Either way, 1,000 m and 1,100 m are still compared, and 900 m and 1,200 m aren't.
  patchy = with_dropout(with_dropout(flight, 400, 600), 1500, 3000)
  (flown, seen) = each((flight, lacking(levels, [900, 1200])), (patchy, levels))
  expect compare(flown, seen, limits, criteria).findings.map(finding => finding.verdict)
    == [:near_excluded]
}

// Loses a few ground readings, a stretch of the balloon's record, or the rest of its climb.
fn with_less_data(edit rng: Rng, flight: Ascent, levels: [Level]) -> (Ascent, List<Level>) {
  start = metres(10 * rng.between(0, 200))
  match rng.below(3) {
    0 => (flight, lacking(levels, levels.map(level => level.height).filter(_ => rng.chance(0.2))))
    1 => (with_dropout(flight, start, start + 150), copy levels)
    else => (with_dropout(flight, start, 3000), copy levels)
  }
}

test "a layer that's missed with all the data is never too thin with less" (seed: u32) {
  var rng = random.new(seed)
  levels = blind_instrument(10 * rng.between(8, 13))
  base = 10 * rng.between(80, 120)
  top = base + 10 * rng.between(1, 20)
  flight = flight_through([Inversion { base, top, warming: 100 * rng.between(15, 35) }])
  whole = compare(flight, levels, limits, criteria).findings[0]
  for _ in 0..20 {
    (flown, seen) = with_less_data(edit rng, flight, levels)
    for finding in compare(flown, seen, limits, criteria).findings {
      if finding.balloon == whole.balloon and finding.verdict.word == "too_thin" {
        expect whole.verdict.word == "too_thin"
      }
    }
  }
}

test "a deep inversion isn't lost because small dips cut it into steps" {
  // Each step warms by 0.9 degrees, and the air cools by 0.52 before the next.
  steps = List.filled_by(9, i => Inversion { base: 800 + 90 * i, top: 810 + 90 * i, warming: 900 })
  found = findings(steps, blind_instrument(130))
  expect found.count(finding => finding.verdict.word == "too_thin") == steps.size

  missed = found.filter(finding => finding.verdict == :missed)
  expect missed.map(miss => (miss.balloon.base.height, miss.balloon.top.height)) == [(800, 1530)]
  expect missed.all(miss => miss.blurred is some(layer) and layer.rise() > 2)
}

// A rise that only just reaches `min_rise` may be no layer's doing, so this asks for twice that.
fn expect_clear_rises_are_missed(seed: u32) {
  var rng = random.new(seed)
  levels = blind_instrument(10 * rng.between(1, 13))
  base = 10 * rng.between(50, 100)
  deep = Inversion { base, top: base + 10 * rng.between(20, 100), warming: rng.between(1000, 5000) }
  noise = rng.between(0, 800)
  flight = ascent_through(flight_through([deep]).samples.map(sample => {
    (sample.height, sample.temperature + Degrees.units(rng.between(-noise, noise)))
  }))

  comparison = compare(flight, levels, limits, criteria)
  blurred = blurred_profile(comparison)
  misses = comparison.findings.filter_map(finding => if finding.verdict == :missed {
    finding.blurred
  } else {
    none
  })

  for high in 0..levels.size {
    for low in 0..high {
      if blurred[high] - blurred[low] < criteria.min_rise * 2 { continue }
      expect misses.any(miss => {
        miss.base.height < levels[high].height and levels[low].height < miss.top.height
      })
    }
  }
}

test "a clear rise that the instrument lacks is a miss, however ragged the air is" (seed: u32) {
  expect_clear_rises_are_missed(seed)
}

test "a clear rise is a miss, even if the steps that add most to it need their neighbours to survive" {
  expect_clear_rises_are_missed(52_420_864)
}

test "a ripple that negative weights make out of cooling doesn't join the layers on either side" {
  points: List<(Height, Temperature)> = List.filled_by(151, i => {
    degrees = if i < 5 { 19 } else if i < 65 { 20 } else if i < 145 { 10 } else { 22 }
    (metres(10 * i), Degrees.units(1000 * degrees))
  })

  levels = List.filled_by(8, i => {
    height = metres(300 + 100 * i)
    Level {
      height,
      blend: blend_of([(height - 100, -0.5), (height, 2.0), (height + 100, -0.5)]),
      series: Series([GroundReading { time: Moment.epoch(), temperature: 0 }]),
    }
  })

  expect compare(ascent_through(points), levels, limits, criteria).findings
      .map(each => each.verdict)
    == [:out_of_range, :out_of_range]
}

// A retrieval with heights every 100 m, whose weights are 50 m above and below each, and sum to
// these responses. It reports its prior, or else no layer.
fn retrieval(responses: [F64], prior: Ascent, repeats_prior: Bool) -> List<Level> {
  List.filled_by(responses.size, i => {
    height = metres(400 + 100 * i)
    temperature = if repeats_prior { prior.at(height, gap).temperature } else { 0 }
    Level {
      height,
      blend: kernel_of(
        height,
        [height - 50, height + 50].map(source => (source, responses[i] / 2.0)),
      ),
      series: Series([GroundReading { time: Moment.epoch(), temperature }]),
    }
  })
}

fn with_prior(flight: Ascent, prior: Ascent) -> Ascent {
  Ascent {
    ..flight,
    prior: prior_through(prior.samples.map(each => (each.height, each.temperature))),
  }
}

test "a spike that no weight is on is never judged, whatever layers the prior has" (seed: u32) {
  var rng = random.new(seed)
  spike = metres(100 * rng.between(6, 16))
  warming = Degrees.units(rng.between(600, 20_000))
  flight = ascent_through(flight_through([]).samples.map(sample => {
    (sample.height, sample.temperature + if sample.height == spike { warming } else { 0 })
  }))

  prior = flight_through(random_inversions(edit rng)
    .map(each => Inversion { ..each, warming: 4 * each.warming }))
  responses = List.filled_by(19, _ => rng.float())
  levels = retrieval(responses, prior, repeats_prior: each(true, false))
  expect compare(with_prior(flight, prior), levels, limits, criteria).findings
      .map(finding => finding.verdict.word)
    == ["too_thin"]
}

test "a layer that the kernels damp away isn't judged, though the prior has it" (seed: u32) {
  var rng = random.new(seed)
  inversion = Inversion { ..random_inversions(edit rng)[0], warming: 4000 }
  flight = flight_through([inversion])

  // The blurred profile has most of the layer, but the air itself adds at most 0.48 degrees.
  responses = List.filled_by(19, _ => 0.12 * rng.float())
  levels = retrieval(responses, flight, repeats_prior: each(true, false))
  expect compare(with_prior(flight, flight), levels, limits, criteria).findings
      .map(finding => finding.verdict)
    == [:merged]
}

// README.md gives this as a limit.
test "a retrieval that repeats its prior has a layer that the prior shares with the air" {
  flight = flight_through([Inversion { base: 1000, top: 1100, warming: 4000 }])
  levels = retrieval(List.filled(19, 0.5), flight, repeats_prior: true)
  expect compare(with_prior(flight, flight), levels, limits, criteria).findings
      .map(finding => finding.verdict)
    == [:detected]
}
