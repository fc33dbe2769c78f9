// What the ground instrument reported at one height, over time.
import ./units { Temperature }

pub data Scan { time: Moment, temperature: Temperature }

pub type Series { pub readonly scans: List<Scan> }
  where every i in 1..scans.size { scans[i - 1].time < scans[i].time }

pub data RepeatedTime { time: Moment }

// Takes the scans in any order.
pub fn Series.new(take scans: List<Scan>) -> Series {
  // No scan is lost or made up, and only a repeated time is refused.
  claim if succeeds { is_permutation(result.scans, old scans) }
  claim succeeds == every j in 0..(old scans).size {
    every i in 0..j { (old scans)[i].time != (old scans)[j].time }
  }

  scans.sort_by(scan => scan.time)
  for i in 1..scans.size {
    if scans[i - 1].time == scans[i].time { fail RepeatedTime { time: scans[i].time } }
  }

  Series { scans }
}

// Returns the scan that's nearest in time, or the earlier of two that are equally near.
pub fn Series.nearest(self, time: Moment) -> Scan? {
  claim (result is none) == @scans.is_empty()
  claim if result is some(nearest) {
    @scans.has(nearest)
      and every scan in @scans { (nearest.time - time).abs() <= (scan.time - time).abs() }
  }

  claim if result is some(nearest) {
    every scan in @scans {
      if (scan.time - time).abs() == (nearest.time - time).abs() { nearest.time <= scan.time }
    }
  }

  index = @scans.partition_point(scan => scan.time < time)
  before = @scans.get(index - 1) else return @scans.get(index)
  after = @scans.get(index) else return before
  if time - before.time <= after.time - time { before } else { after }
}

// Returns the reading of exactly this time.
pub fn Series.at(self, time: Moment) -> Temperature? {
  claim (result is not none) == @scans.any(scan => scan.time == time)
  claim every scan in @scans {
    if scan.time == time { result == scan.temperature }
  }

  scan = try @nearest(time)
  if scan.time == time { scan.temperature } else { none }
}
