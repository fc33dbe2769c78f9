// Small inputs for the tests of several modules.
import ./ascent { Ascent, GapLimit, Reading, Row, Sample }
import ./blend { Blend, Weight }
import ./ground { GroundReading }
import ./pairing { Outcome, Pair }
import ./prior { Node, Prior }
import ./scene { Criteria }
import ./units { Height, Metres, Temperature }

pub const gap = GapLimit { height: 100, time: 60s }

// The command's defaults.
pub const criteria = Criteria {
  min_rise: 0.5,
  min_ground_rise: 0.5,
  tolerance: 100,
  max_shift: 500,
}

// An ascent through these points, which climbs at 5 m/s and drifts 2 m for each metre of height.
pub fn ascent_through(points: [(Height, Temperature)]) -> Ascent {
  Ascent("a", points.map(((height, temperature)) => Row {
    time: Moment.from_ms(height.units / 5),
    height,
    reading: Reading { distance: height * 2, temperature },
  }))
}

pub fn prior_through(points: [(Height, Temperature)]) -> Prior {
  Prior { nodes: points.map(((height, temperature)) => Node { height, temperature }) }
}

pub fn blend_of(weights: [(Height, F64)]) -> Blend {
  Blend(weights.map(((source, weight)) => Weight { source, weight }))
}

pub fn kernel_of(height: Height, weights: [(Height, F64)]) -> Blend {
  Blend.kernel(height, weights.map(((source, weight)) => Weight { source, weight }))
}

pub fn metres(count: Int) -> Metres { Metres.units(count * 1000) }

pub fn compared(balloon: Temperature, blurred: Temperature, ground: Temperature) -> Outcome {
  time = Moment.epoch()
  :compared(Pair {
    balloon: Sample { time, height: 0, distance: 0, temperature: balloon },
    blurred,
    ground: GroundReading { time, temperature: ground },
  })
}
