// Tries the rules in NOTES.md on random flights and instruments.
import random { Rng }
import ./ascent { GapLimit, Reach, Reading, Row }
import ./blend { Blend, Response, Weight }
import ./fixtures { metres }
import ./ground { GroundReading, Series }
import ./pairing { Exclusion }
import ./prior { DatedPrior, Node, Prior, Priors }
import ./units { Degrees, Height }

const limits = Limits { time: 60s, distance: 1500, gap: GapLimit { height: 100, time: 30s } }
const criteria = Criteria { min_rise: 0.5, min_ground_rise: 0.5, tolerance: 100, max_shift: 200 }

// An instrument's height, before its weights are scaled or its readings are sorted.
data Channel { height: Height, weights: List<Weight>, readings: List<GroundReading> }

// A flight with dips, dropouts, pauses and spikes, which may end in a fall.
fn random_flight(edit rng: Rng) -> List<Row> {
  var rows = List<Row>(), seconds = 0, height = rng.between(-2, 1) * 10, tenths = 0
  count = rng.between(1, 80)
  for i in 0..count {
    reading = Reading { distance: metres(seconds * 4), temperature: Degrees.units(tenths * 100) }
    rows.push(Row {
      time: Moment.from_seconds(seconds),
      height: metres(height),
      reading: if rng.chance(0.03) { none } else { reading },
    })

    seconds += if rng.chance(0.02) { 31 } else { 5 }
    height += if i > 70 { -40 } else { rng.between(-1, 6) * 10 }
    tenths += rng.between(-12, 12)
  }

  rows
}

fn random_channels(edit rng: Rng, lowest_weight: Int) -> List<Channel> {
  List.filled_by(15, i => {
    var weights = List<Weight>(), readings = List<GroundReading>()
    for offset in -2..=2 {
      weight = if offset == 0 { 5 } else { rng.between(lowest_weight, 4) }
      weights.push(Weight { source: metres(max(i * 100, 50) + offset * 25), weight: F64(weight) })
    }

    for slot in reverse 0..7 {
      temperature = Degrees.units(rng.between(-1000, 1000) - i * 800)
      if rng.chance(0.8) {
        readings.push(GroundReading { time: Moment.from_seconds(slot * 70), temperature })
      }
    }

    Channel {
      height: metres(i * 100),
      weights: if rng.chance(0.02) { [] } else { weights },
      readings,
    }
  })
}

fn levels_of(channels: [Channel]) -> List<Level> {
  channels.map(channel => Level {
    height: channel.height,
    blend: if channel.weights.is_empty() { none } else { Blend(channel.weights) },
    series: Series(channel.readings),
  })
}

// The weights are taken as tenths, so a response is from 0.1 to 2.1. Some are made negative.
fn as_kernels(edit rng: Rng, channels: [Channel]) -> List<Channel> {
  channels.map(channel => {
    scale = if rng.chance(0.1) { -10.0 } else { 10.0 }
    weights = channel.weights.map(given => Weight { ..given, weight: given.weight / scale })
    Channel { ..channel, weights }
  })
}

fn kernel_levels_of(channels: [Channel]) -> List<Level> {
  channels.map(Channel { height, weights, readings } => Level {
    height,
    blend: if weights.is_empty() { none } else { Blend.kernel(height, weights) },
    series: Series(readings),
  })
}

// Priors from just before to just after the launch, which may not span all the heights.
fn random_priors(edit rng: Rng) -> Priors {
  var dated = List<DatedPrior>()
  for seconds in -2..=1 {
    var nodes = List<Node>(), height = max(rng.between(-8, 4), 0) * 25
    for _ in 0..rng.between(0, 12) {
      temperature = Degrees.units(rng.between(-9000, 9000))
      nodes.push(Node { height: metres(height), temperature })
      height += rng.between(1, 20) * 25
    }

    if rng.chance(0.6) {
      dated.push(DatedPrior { time: Moment.from_seconds(seconds), prior: Prior { nodes } })
    }
  }

  Priors { dated }
}

fn float<D: Decimal>(value: D) -> F64 { F64(value.units) / 1000.0 }

// A slow model in floating point, which shares no code with the program.
data Air { seconds: F64, distance: F64, temperature: F64 }

fn model_air(rows: [Row], height: Height, reach: Reach, reasons: [Exclusion; 3]) -> Air {
  [below_launch, in_gap, above_burst] = reasons
  if rows.all(row => row.height < height) { fail above_burst }
  if height < rows[0].height - reach { fail below_launch }

  var climb = Map<Height, Air>()
  for i, row in rows {
    if row.reading is some(reading) and rows[..i].all(earlier => earlier.height <= row.height) {
      climb[row.height] = Air {
        seconds: F64(row.time.seconds()),
        distance: float(reading.distance),
        temperature: float(reading.temperature),
      }
    }
  }

  if height < rows[0].height { return climb.get(rows[0].height) else fail below_launch }

  low = climb.keys().filter(each => each <= height).max() else fail in_gap
  high = climb.keys().filter(each => each >= height).min() else fail in_gap
  (a, b) = (climb.get(low) else panic("a key"), climb.get(high) else panic("a key"))
  if low == high { return a }
  if high - low > 100 or b.seconds - a.seconds > 30.0 { fail in_gap }

  part = float(height - low) / float(high - low)
  Air {
    seconds: a.seconds + part * (b.seconds - a.seconds),
    distance: a.distance + part * (b.distance - a.distance),
    temperature: a.temperature + part * (b.temperature - a.temperature),
  }
}

// How the weights are used, if there's a prior.
data Retrieval { priors: Priors, min_tenths: Int? }

fn model_prior(rows: [Row], retrieval: Retrieval, height: Height) -> F64 {
  earlier = retrieval.priors.dated.filter(entry => entry.time <= rows[0].time)
  nodes = earlier.max_by(entry => entry.time)?.prior.nodes else fail Exclusion.no_prior
  low = nodes.last_where(node => node.height <= height) else fail Exclusion.no_prior
  high = nodes.first_where(node => node.height >= height) else fail Exclusion.no_prior
  if low == high { return float(low.temperature) }

  part = float(height - low.height) / float(high.height - low.height)
  float(low.temperature) + part * float(high.temperature - low.temperature)
}

// Returns the bias and the raw bias.
fn model_pair(rows: [Row], channel: Channel, reach: Reach, retrieval: Retrieval?) -> (F64, F64) {
  if channel.weights.is_empty() { fail Exclusion.no_weights }
  weights = channel.weights.filter(given => given.weight != 0.0)
  var total = 0.0, pull: F64? = none
  for given in weights { total += given.weight }
  if retrieval is some(leaning) {
    var sum = model_prior(rows, leaning, channel.height)
    for given in weights {
      sum -= given.weight * model_prior(rows, leaning, given.source)
    }

    pull = sum
    if leaning.min_tenths is some(least) and (10.0 * total).round() < F64(least) {
      fail Exclusion.weak_response
    }
  }

  air = model_air(rows, channel.height, reach, [:below_launch, :in_gap, :above_burst])
  if air.distance > 1500.0 { fail Exclusion.too_far }

  lags =
    channel.readings.map(reading => ((F64(reading.time.seconds()) - air.seconds).abs(), reading))
  (_, ground) = lags.filter(lag => lag.0 <= 60.0).min_by(lag => (lag.0, lag.1.time))
    else fail Exclusion.no_ground_reading

  var sum = 0.0
  for Weight { source, weight } in weights {
    sum += weight
      * model_air(rows, source, reach, [
        :blend_below_launch,
        :blend_in_gap,
        :blend_above_burst,
      ]).temperature
  }

  blurred = if pull is some(prior) { prior + sum } else { sum / total }
  (float(ground.temperature) - blurred, float(ground.temperature) - air.temperature)
}

fn expect_outcomes_of_model(rows: [Row], channels: [Channel], reach: Reach, retrieval: Retrieval?) {
  flight = Ascent("a", rows, retrieval?.priors else Priors {})
  levels = if retrieval is none { levels_of(channels) } else { kernel_levels_of(channels) }
  allowed = Limits {
    ..limits,
    gap: GapLimit { ..limits.gap, launch_reach: reach },
    min_response: retrieval?.min_tenths.map(tenths => Response.units(tenths * 100_000_000)),
  }

  for i, outcome in compare(flight, levels, allowed, criteria).outcomes {
    (bias, raw_bias) = model_pair(rows, channels[i], reach, retrieval) catch reason {
      expect outcome == :excluded(reason)
      continue
    }

    // Each temperature is rounded by up to 0.0005, these weights magnify that by up to 9, and then
    // the blend is rounded too.
    :compared(pair) = outcome else panic("the model compared level {i}")
    expect (float(pair.bias()) - bias).abs() <= 0.005
    expect (float(pair.raw_bias()) - raw_bias).abs() <= 0.000501
  }
}

test "every height has the outcome that a slow model gives it" (seed: u32) {
  var rng = random.new(seed)
  rows = random_flight(edit rng)
  channels = random_channels(edit rng, lowest_weight: -1)
  expect_outcomes_of_model(rows, channels, each(0, 9.999, 10), none)
}

test "with kernels and a prior, every height has the outcome that a slow model gives it" (
  seed: u32,
) {
  var rng = random.new(seed)
  rows = random_flight(edit rng)
  channels = as_kernels(edit rng, random_channels(edit rng, lowest_weight: -1))
  min_tenths = if rng.chance(0.5) { some(rng.between(0, 10)) } else { none }
  retrieval = Retrieval { priors: random_priors(edit rng), min_tenths }
  expect_outcomes_of_model(rows, channels, each(0, 10), retrieval)
}

test "an instrument that sees just what its weights say has no bias and no misses" (seed: u32) {
  var rng = random.new(seed)
  flight = Ascent("a", random_flight(edit rng))
  var levels = levels_of(random_channels(edit rng, lowest_weight: -1))
  for edit level in levels {
    blend = level.blend else continue
    temperature = blend.blur(flight, limits.gap) catch _ { continue }
    level.series =
      Series(level.series.readings.map(reading => GroundReading { ..reading, temperature }))
  }

  comparison = compare(flight, levels, limits, criteria)
  expect comparison.outcomes.all(outcome => if outcome is :compared(pair) {
    pair.bias() == 0
  } else {
    true
  })

  expect comparison.findings.all(
    finding => (finding.verdict == :detected) == (finding.blurred is not none)
  )
  expect comparison.findings.all(finding => finding.verdict is not (:missed | :displaced))
}

// The sliver holds at most one source height, so it can move a blend by only 8/21 of a degree.
test "a sliver that the weights wash out is never judged, even inside a layer that is" {
  sliver = each(60..140)
  spike = Degrees.units(each(-8, -5, -1, 1, 5, 8) * 1000)
  flight = Ascent("a", List.filled_by(200, i => {
    broad = Degrees.units(i.clamp(80, 120) * 200 - i * 60)
    temperature = if i == sliver { broad + spike } else { broad }
    Row {
      time: Moment.epoch(),
      height: metres(i * 10),
      reading: Reading { distance: 0, temperature },
    }
  }))

  // This instrument sees no layer at all.
  channels = List.filled_by(18, i => Channel {
    height: metres(100 + i * 100),
    weights: List.filled_by(21, k => Weight { source: metres(i * 100 + k * 10), weight: 1.0 }),
    readings: [GroundReading { time: Moment.epoch(), temperature: 0 }],
  })

  missed = compare(flight, levels_of(channels), limits, criteria).findings
    .filter(finding => finding.verdict == :missed)
  expect missed.size == 1
  expect missed[0].balloon.top.height - missed[0].balloon.base.height > 10
}
