// One balloon's climb, and what it can tell us about a height.
import ./units { Degrees, Distance, Height, Metres, Temperature }

pub data Reading { distance: Distance, temperature: Temperature }

// A row of the balloon's record. It has no reading if the temperature or the position dropped out.
pub data Row { time: Moment, height: Height, reading: Reading? }

pub data Sample { time: Moment, height: Height, distance: Distance, temperature: Temperature }

pub data Ascent { name: Text, launch: Height, burst: Height, samples: List<Sample> }
  where is_climb(samples, launch, burst)

// The longest step between two samples that may be interpolated across.
pub data GapLimit { height: Metres, time: Duration }

// Why an ascent has nothing to say about a height.
pub type Uncovered = below_launch | above_burst | in_gap

fn is_climb(samples: [Sample], launch: Height, burst: Height) -> Bool {
  samples.all(sample => launch <= sample.height <= burst)
    and every i in 1..samples.size { samples[i - 1].height < samples[i].height }
}

// Keeps the readings that were taken on the way up, from rows that are in order of time. That
// leaves out the fall after the burst, and any dip until the balloon has made up the lost height.
pub fn Ascent.new(name: Str, rows: [Row]) -> Ascent {
  require not rows.is_empty()

  launch = rows[0].height
  var highest = launch, samples = List<Sample>()
  for row in rows {
    if row.height < highest { continue }
    highest = row.height
    Reading { distance, temperature } = row.reading else continue

    // A balloon may wait on the ground for a long time, and only its last reading there is recent.
    if samples.last()?.height == row.height { _ = samples.pop() }
    samples.push(Sample { time: row.time, height: row.height, distance, temperature })
  }

  Ascent { name, launch, burst: highest, samples }
}

pub fn GapLimit.is_exceeded(self, lower: Sample, upper: Sample) -> Bool {
  upper.height - lower.height > @height or upper.time - lower.time > @time
}

// Whether the balloon measured at this height, or closely enough on both sides of it.
pub spec fn Ascent.covers(self, height: Height, gap: GapLimit) -> Bool {
  (any i in 0..@samples.size { @samples[i].height == height }) or any i in 1..@samples.size {
    @samples[i - 1].height < height < @samples[i].height
      and @samples[i].height - @samples[i - 1].height <= gap.height
      and @samples[i].time - @samples[i - 1].time <= gap.time
  }
}

// Returns when and where the balloon passed this height, and the temperature there.
pub fn Ascent.at(self, height: Height, gap: GapLimit) -> Sample {
  claim succeeds == @covers(height, gap)
  claim if succeeds { @launch <= height <= @burst and result.height == height }

  if height > @burst { fail Uncovered.above_burst }
  if height < @launch { fail Uncovered.below_launch }

  index = @samples.partition_point(sample => sample.height < height)
  upper = @samples.get(index) else fail Uncovered.in_gap
  if upper.height == height { return upper }

  lower = @samples.get(index - 1) else fail Uncovered.in_gap
  if gap.is_exceeded(lower, upper) { fail Uncovered.in_gap }
  interpolate(lower, upper, height)
}

fn interpolate(lower: Sample, upper: Sample, height: Height) -> Sample {
  require lower.height < height < upper.height
  claim min(lower.temperature, upper.temperature)
    <= result.temperature
    <= max(lower.temperature, upper.temperature)

  climbed = (height - lower.height).units
  step = (upper.height - lower.height).units
  Sample {
    time: lower.time + share((upper.time - lower.time).micros(), climbed, step) * 1us,
    height,
    distance: lower.distance
      + Metres.units(share((upper.distance - lower.distance).units, climbed, step)),
    temperature: lower.temperature
      + Degrees.units(share((upper.temperature - lower.temperature).units, climbed, step)),
  }
}

fn share(amount: Int, part: Int, whole: Int) -> Int {
  require 0 < part < whole
  claim min(amount, 0) <= result <= max(amount, 0)

  amount.mul_div(part, whole, :half_even) else panic("a share is no larger than the amount")
}
