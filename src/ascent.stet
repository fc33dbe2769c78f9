// One balloon's climb, and what it can tell us about a height.
import ./prior { Prior, Priors }
import ./rounding { fraction_of, is_rounded }
import ./units { Degrees, Distance, Height, Metres, Temperature }

// A balloon that has fallen further than this isn't expected to climb as far again.
pub const max_dip: Metres = 1000

pub data Reading { distance: Distance, temperature: Temperature }

// A row of the balloon's record. It has no reading if the temperature or the position dropped out.
pub data Row { time: Moment, height: Height, reading: Reading? }

pub data Sample { time: Moment, height: Height, distance: Distance, temperature: Temperature }

pub data Ascent { name: Text, launch: Height, burst: Height, samples: List<Sample>, prior: Prior }
  where launch <= burst and is_climb(samples, launch, burst)

// How far below the launch its reading may stand in for the air.
pub type Reach = Metres where 0 <= it <= 30

// The longest step between two samples that may be interpolated across, and the gap that's allowed
// below the launch.
pub data GapLimit { height: Metres, time: Duration, launch_reach: Reach = 0 }

// Why an ascent has nothing to say about a height.
pub type Uncovered = below_launch | above_burst | in_gap

// The rows aren't one flight, or an altitude is false. This is the time of the top of the fall.
pub data ClimbsAgain { peak: Moment }

fn is_climb(samples: [Sample], launch: Height, burst: Height) -> Bool {
  samples.all(sample => launch <= sample.height <= burst)
    and every i in 1..samples.size { samples[i - 1].height < samples[i].height }
}

// Whether this row has a reading, and the balloon had never been higher.
spec fn is_on_the_way_up(rows: [Row], i: Int) -> Bool {
  0 <= i < rows.size
    and rows[i].reading is not none
    and every earlier in 0..i { rows[earlier].height <= rows[i].height }
}

spec fn Sample.is_from(self, row: Row) -> Bool {
  row.reading is some(reading)
    and @time == row.time
    and @height == row.height
    and @distance == reading.distance
    and @temperature == reading.temperature
}

// Whether one of the samples is from this row's height, and is no older than the row.
spec fn stands_for(samples: [Sample], row: Row) -> Bool {
  samples.any(sample => sample.height == row.height and sample.time >= row.time)
}

spec fn is_far_below(rows: [Row], i: Int, other: Int) -> Bool {
  0 <= i < rows.size and 0 <= other < rows.size and rows[other].height - rows[i].height > 1000
}

// Whether the balloon fell far to this row. A glitch in one row isn't a fall.
spec fn has_fallen_to(rows: [Row], i: Int) -> Bool {
  not (is_far_below(rows, i, i - 1) and is_far_below(rows, i, i + 1))
    and any earlier in 0..i { is_far_below(rows, i, earlier) }
}

spec fn climbs_again_from(rows: [Row], i: Int) -> Bool {
  has_fallen_to(rows, i) and any later in i + 1..rows.size { is_far_below(rows, i, later) }
}

// Returns the highest row before the balloon first falls far and then climbs again, if it does.
fn peak_before_second_climb(rows: [Row]) -> Row? {
  require not rows.is_empty()
  claim (result is none) == every i in 0..rows.size { not climbs_again_from(rows, i) }

  var peak = rows[0], lowest: Height? = none
  for at, row in rows {
    invariant every i in 0..at { rows[i].height <= peak.height }
    invariant peak == rows[0] or any i in 0..at { rows[i] == peak }

    // `lowest` is the lowest that the balloon has fallen to, and it hasn't yet climbed again.
    invariant if lowest is some(low) {
      any i in 0..at { has_fallen_to(rows, i) and rows[i].height == low }
    }

    invariant every i in 0..at {
      if has_fallen_to(rows, i) {
        lowest is some(low)
          and low <= rows[i].height
          and every later in i + 1..at { not is_far_below(rows, i, later) }
      }
    }

    if lowest is some(low) and row.height - low > max_dip { return peak }
    if row.height > peak.height { peak = row }
    if peak.height - row.height > max_dip and not is_glitch(rows, at) {
      lowest = min(lowest else row.height, row.height)
    }
  }

  none
}

fn is_glitch(rows: [Row], at: Int) -> Bool {
  0 < at < rows.size - 1
    and min(rows[at - 1].height, rows[at + 1].height) - rows[at].height > max_dip
}

// Keeps the readings that were taken on the way up, from rows that are in order of time. That
// leaves out the fall after the burst, and any dip until the balloon has made up the lost height.
pub fn Ascent.new(name: Str, rows: [Row], priors: Priors = Priors {}) -> Ascent {
  require not rows.is_empty()
  proved require every j in 0..rows.size {
    every i in 0..j { rows[i].time <= rows[j].time }
  }

  // Rows that fall and climb again never become an ascent, and all others do.
  claim succeeds == every i in 0..rows.size { not climbs_again_from(rows, i) }

  // The launch is the first row, and the burst is the highest.
  claim if succeeds { result.launch == rows[0].height }
  claim if succeeds {
    rows.all(row => row.height <= result.burst) and rows.any(row => row.height == result.burst)
  }

  // The prior goes by the first row, even if that has no reading.
  claim if succeeds { priors.is_latest(result.prior, rows[0].time) }

  // Every sample is a row of the record, and none is from a dip or from the fall.
  claim if succeeds {
    every sample in result.samples {
      any i in 0..rows.size { is_on_the_way_up(rows, i) and sample.is_from(rows[i]) }
    }
  }

  // A reading on the way up is only left out for a later one at the same height.
  claim if succeeds {
    every i in 0..rows.size {
      if is_on_the_way_up(rows, i) { stands_for(result.samples, rows[i]) }
    }
  }

  // Time never runs backwards, which would hide a gap.
  claim if succeeds {
    every i in 1..result.samples.size { result.samples[i - 1].time <= result.samples[i].time }
  }

  if peak_before_second_climb(rows) is some(peak) { fail ClimbsAgain { peak: peak.time } }

  launch = rows[0].height
  var highest = launch, samples = List<Sample>()
  for at, row in rows {
    invariant highest == launch or any i in 0..at { rows[i].height == highest }
    invariant every i in 0..at {
      if is_on_the_way_up(rows, i) { stands_for(samples, rows[i]) }
    }

    if row.height < highest { continue }
    highest = row.height
    Reading { distance, temperature } = row.reading else continue

    // A balloon may wait on the ground for a long time, and only its last reading there is recent.
    if samples.last()?.height == row.height { _ = samples.pop() }
    samples.push(Sample { time: row.time, height: row.height, distance, temperature })
  }

  Ascent { name, launch, burst: highest, samples, prior: priors.latest(rows[0].time) }
}

pub fn GapLimit.is_exceeded(self, lower: Sample, upper: Sample) -> Bool {
  upper.height - lower.height > @height or upper.time - lower.time > @time
}

// Whether this height is within reach below the launch, and the launch has a reading.
pub spec fn Ascent.reaches_down_to(self, height: Height, gap: GapLimit) -> Bool {
  0 < @launch - height <= gap.launch_reach and @samples.any(sample => sample.height == @launch)
}

// Whether the balloon measured at this height, closely enough on both sides of it, or at a launch
// just above it.
pub spec fn Ascent.covers(self, height: Height, gap: GapLimit) -> Bool {
  @reaches_down_to(height, gap)
    or (any i in 0..@samples.size { @samples[i].height == height })
    or any i in 1..@samples.size {
      @samples[i - 1].height < height < @samples[i].height
        and @samples[i].height - @samples[i - 1].height <= gap.height
        and @samples[i].time - @samples[i - 1].time <= gap.time
    }
}

pub spec fn Ascent.starts_above(self, height: Height, gap: GapLimit) -> Bool {
  height < @launch and not @reaches_down_to(height, gap)
}

pub spec fn Ascent.has_gap_at(self, height: Height, gap: GapLimit) -> Bool {
  @launch <= height <= @burst and not @covers(height, gap)
}

// Whether this is on the straight line between two samples, to the nearest unit of each quantity.
spec fn Sample.is_between(self, lower: Sample, upper: Sample) -> Bool {
  climbed = @height.units - lower.height.units
  step = upper.height.units - lower.height.units
  0 < climbed < step
    and is_rounded(
      (@time - lower.time).micros(),
      (upper.time - lower.time).micros() * climbed,
      step,
    )
    and is_rounded(
      (@distance - lower.distance).units,
      (upper.distance - lower.distance).units * climbed,
      step,
    )
    and is_rounded(
      (@temperature - lower.temperature).units,
      (upper.temperature - lower.temperature).units * climbed,
      step,
    )
}

// Returns when and where the balloon passed this height, and the temperature there.
pub fn Ascent.at(self, height: Height, gap: GapLimit) -> Sample {
  claim succeeds == @covers(height, gap)
  claim if succeeds {
    @launch - gap.launch_reach <= height <= @burst and result.height == height
  }

  claim (fails Uncovered.below_launch) == @starts_above(height, gap)
  claim (fails Uncovered.above_burst) == (height > @burst)

  // It's the sample at this height, or else it's on the line between those on either side.
  claim if succeeds and height >= @launch {
    @samples.has(result)
      or any i in 1..@samples.size { result.is_between(@samples[i - 1], @samples[i]) }
  }

  // Below the launch, it has the time, the distance and the temperature of the sample there.
  claim if succeeds and height < @launch { @samples.has(Sample { ..result, height: @launch }) }

  if height > @burst { fail Uncovered.above_burst }
  if height < @launch {
    first = @samples.first() else fail Uncovered.below_launch
    if first.height != @launch or @launch - height > gap.launch_reach {
      fail Uncovered.below_launch
    }

    return Sample { ..first, height }
  }

  index = @samples.partition_point(sample => sample.height < height)
  upper = @samples.get(index) else fail Uncovered.in_gap
  if upper.height == height { return upper }

  lower = @samples.get(index - 1) else fail Uncovered.in_gap
  if gap.is_exceeded(lower, upper) { fail Uncovered.in_gap }
  interpolate(lower, upper, height)
}

fn interpolate(lower: Sample, upper: Sample, height: Height) -> Sample {
  require lower.height < height < upper.height
  claim result.height == height and result.is_between(lower, upper)
  claim min(lower.temperature, upper.temperature)
    <= result.temperature
    <= max(lower.temperature, upper.temperature)

  climbed = (height - lower.height).units
  step = (upper.height - lower.height).units
  Sample {
    time: lower.time + fraction_of((upper.time - lower.time).micros(), climbed, step) * 1us,
    height,
    distance: lower.distance
      + Metres.units(fraction_of((upper.distance - lower.distance).units, climbed, step)),
    temperature: lower.temperature
      + Degrees.units(fraction_of((upper.temperature - lower.temperature).units, climbed, step)),
  }
}
