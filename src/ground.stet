// What the ground instrument reported at one height, over time.
import ./repeats { sort_and_find_repeat }
import ./units { Temperature }

pub data GroundReading { time: Moment, temperature: Temperature }

pub type Series { pub readonly readings: List<GroundReading> }
  where every i in 1..readings.size { readings[i - 1].time < readings[i].time }

pub data RepeatedTime { time: Moment }

// Takes the readings in any order.
pub fn Series.new(take readings: List<GroundReading>) -> Series {
  // No reading is lost or made up, and only a repeated time is refused.
  claim if succeeds { is_permutation(result.readings, old readings) }
  claim succeeds == every j in 0..(old readings).size {
    every i in 0..j { (old readings)[i].time != (old readings)[j].time }
  }

  if sort_and_find_repeat(edit readings, reading => reading.time) is some(time) {
    fail RepeatedTime { time }
  }

  Series { readings }
}

// Returns the reading that's nearest in time, or the earlier of two that are equally near.
pub fn Series.nearest(self, time: Moment) -> GroundReading? {
  claim (result is none) == @readings.is_empty()
  claim if result is some(nearest) {
    @readings.has(nearest)
      and every reading in @readings { (nearest.time - time).abs() <= (reading.time - time).abs() }
  }

  claim if result is some(nearest) {
    every reading in @readings {
      if (reading.time - time).abs() == (nearest.time - time).abs() { nearest.time <= reading.time }
    }
  }

  index = @readings.partition_point(reading => reading.time < time)
  before = @readings.get(index - 1) else return @readings.get(index)
  after = @readings.get(index) else return before
  if time - before.time <= after.time - time { before } else { after }
}

// Returns the reading of exactly this time.
pub fn Series.at(self, time: Moment) -> Temperature? {
  claim (result is not none) == @readings.any(reading => reading.time == time)
  claim every reading in @readings {
    if reading.time == time { result == reading.temperature }
  }

  reading = try @nearest(time)
  if reading.time == time { reading.temperature } else { none }
}
