// What one ascent's layers are judged from.
import ./ascent { Ascent, GapLimit }
import ./layers { Layer, Rise }
import ./pairing { Level, Outcome, are_ascending }
import ./units { Distance, Metres }

pub data Criteria {
  // what makes a layer, and ends one, in the balloon's record and when it's blurred
  min_rise: Rise,
  min_ground_rise: Rise,  // the same for the instrument's readings, which may be noisier
  tolerance: Distance,    // a layer whose centre has moved further than this is displaced
  max_shift: Distance,    // if its middle is beyond this it's another layer, unless the two overlap
} where min_ground_rise >= min_rise

// An ascent, and the instrument's heights from the lowest up, each with the outcome of pairing it.
pub type Scene {
  pub readonly ascent: read Ascent,
  pub readonly gap: GapLimit,
  pub readonly levels: [Level],
  pub readonly outcomes: [Outcome],
  pub readonly criteria: Criteria,
} where outcomes.size == levels.size
  claim are_ascending(@levels)

pub fn Scene.new(
  ascent: Ascent,
  gap: GapLimit,
  levels: [Level],
  outcomes: [Outcome],
  criteria: Criteria,
) -> Scene {
  require outcomes.size == levels.size
  proved require are_ascending(levels)

  Scene { ascent, gap, levels, outcomes, criteria }
}

// Claims use these three as well as the code, so each has its own.
pub fn Scene.min_rise(self) -> Rise {
  claim result == @criteria.min_rise

  @criteria.min_rise
}

pub fn Scene.min_ground_rise(self) -> Rise {
  claim result == @criteria.min_ground_rise

  @criteria.min_ground_rise
}

pub fn Scene.has_exclusions(self) -> Bool {
  claim result == not every outcome in @outcomes { outcome is :compared(_) }

  @outcomes.any(outcome => outcome is :excluded(_))
}

pub fn Scene.has_exclusion_between(self, low: Metres, high: Metres) -> Bool {
  claim result == not @is_compared(low, high)
  claim if result { @has_exclusions() }

  any i in 0..@levels.size {
    low <= @levels[i].height <= high and @outcomes[i] is :excluded(_)
  }
}

// Whether a height with no weights is within --max-shift of this layer. Nobody can know what it
// would have made of the layer.
pub fn Scene.lacks_weights_near(self, layer: Layer) -> Bool {
  (low, high) = (layer.base.height - @criteria.max_shift, layer.top.height + @criteria.max_shift)
  any i in 0..@levels.size {
    low <= @levels[i].height <= high and @outcomes[i] is :excluded(:no_weights)
  }
}

pub spec fn Scene.is_compared(self, low: Metres, high: Metres) -> Bool {
  every i in 0..@levels.size {
    if low <= @levels[i].height <= high { @outcomes[i] is :compared(_) }
  }
}
