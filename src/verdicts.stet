// Says what the ground instrument made of each layer that the balloon found.
import ./ascent { Ascent, GapLimit }
import ./layers { Layer, Point, Rise, balloon_layers, find_layers }
import ./pairing { Level, Outcome, Pair, are_ascending }
import ./units { Degrees, Metres }
import ./visibility { Fate, fates }

pub data Criteria {
  min_rise: Rise,
  tolerance: Metres,  // a layer whose middle has moved further than this is displaced
  max_shift: Metres,  // and beyond this it's another layer, unless the two overlap
}

pub table Verdict | word: Str      | reason: Str {
  detected        | "detected"     | ""
  displaced       | "displaced"    | ""
  missed          | "missed"       | ""
  vanished        | "too_thin"     | "vanishes when blurred"
  merged          | "too_thin"     | "blurs into other layers"
  out_of_range    | "not_assessed" | "beyond the instrument's heights"
  near_excluded   | "not_assessed" | "nearby heights were excluded"
}

// A layer as the balloon measured it, as it looks when blurred, and as the instrument reported it.
pub data Finding { balloon: Layer, blurred: Layer?, ground: Layer?, verdict: Verdict }

// How far above its expected height the instrument put the layer.
pub fn Finding.shift(self) -> Metres? { (try @ground).middle() - (try @blurred).middle() }

// The layers on the instrument's heights, among those that were compared.
type Coarse { levels: [Level], outcomes: [Outcome], blurred: List<Layer>, ground: List<Layer> }

// Returns a finding for each of the balloon's layers, from the lowest up.
pub fn judge_layers(
  ascent: Ascent,
  gap: GapLimit,
  levels: [Level],
  outcomes: [Outcome],
  criteria: Criteria,
) -> List<Finding> {
  require outcomes.size == levels.size
  proved require are_ascending(levels)

  // Each layer that's reported is really there, with no gap or excluded height inside it.
  claim every finding in result { finding.balloon.is_measured(ascent, gap, criteria.min_rise) }
  claim every finding in result {
    if finding.blurred is some(layer) {
      is_shown(layer, :blurred, levels, outcomes, criteria.min_rise)
    }
  }

  claim every finding in result {
    if finding.ground is some(layer) {
      is_shown(layer, :ground, levels, outcomes, criteria.min_rise)
    }
  }

  // A miss is always of a layer that's there in the blurred balloon data.
  claim every finding in result {
    if finding.verdict == :missed { finding.blurred is not none }
  }

  coarse = Coarse {
    levels,
    outcomes,
    blurred: layers_in(:blurred, levels, outcomes, criteria.min_rise),
    ground: layers_in(:ground, levels, outcomes, criteria.min_rise),
  }

  fine = balloon_layers(ascent, gap, criteria.min_rise)
  found = fates(ascent, gap, levels, fine, coarse.blurred, criteria.min_rise)
  List.filled_by(fine.size, i => coarse.judge(fine[i], found[i], criteria))
}

// The two profiles that there are on the instrument's heights.
type View = blurred | ground

// Whether both ends of this layer are compared heights with these temperatures, it warms by
// `min_rise`, and every height inside it was compared too.
spec fn is_shown(
  layer: Layer,
  view: View,
  levels: [Level],
  outcomes: [Outcome],
  min_rise: Rise,
) -> Bool {
  outcomes.size == levels.size
    and layer.top.temperature - layer.base.temperature >= min_rise
    and (any i in 0..levels.size { is_point_of(layer.base, view, levels[i], outcomes[i]) })
    and (any i in 0..levels.size { is_point_of(layer.top, view, levels[i], outcomes[i]) })
    and every i in 0..levels.size {
      if layer.base.height <= levels[i].height <= layer.top.height { outcomes[i] is :compared(_) }
    }
}

spec fn is_point_of(point: Point, view: View, level: Level, outcome: Outcome) -> Bool {
  outcome is :compared(pair)
    and point.height == level.height
    and point.temperature == if view == :blurred { pair.blurred } else { pair.ground.temperature }
}

fn layers_in(view: View, levels: [Level], outcomes: [Outcome], min_rise: Rise) -> List<Layer> {
  require outcomes.size == levels.size
  proved require are_ascending(levels)
  claim every layer in result { is_shown(layer, view, levels, outcomes, min_rise) }

  // The profile breaks at each excluded height.
  profile: List<Point?> = List.filled_by(levels.size, i => match outcomes[i] {
    :compared(pair) => Point { height: levels[i].height, temperature: view.temperature(pair) }
    :excluded(_) => none
  })

  find_layers(profile, min_rise)
}

fn View.temperature(self, pair: Pair) -> Degrees {
  match self {
    :blurred => pair.blurred
    :ground => pair.ground.temperature
  }
}

fn Coarse.judge(self, balloon: Layer, fate: Fate, criteria: Criteria) -> Finding {
  claim result.blurred == if fate is :becomes(layer) { some(layer) } else { none }
  claim result.balloon == balloon
  claim if result.ground is some(layer) { @ground.has(layer) }
  claim if fate is not :becomes(_) { result.verdict is not (:detected | :displaced | :missed) }

  :becomes(blurred) = fate else return Finding {
    balloon,
    blurred: none,
    ground: none,
    verdict: @why_unseen(balloon, fate),
  }

  ground = @counterpart(blurred, criteria.max_shift)
  verdict: Verdict = if ground is some(found) {
    if separation(blurred, found) <= criteria.tolerance { :detected } else { :displaced }
  } else {
    // The instrument may have put the layer at heights that we couldn't compare.
    low = min(blurred.base.height, blurred.middle() - criteria.max_shift)
    high = max(blurred.top.height, blurred.middle() + criteria.max_shift)
    if @has_exclusion(low, high) { :near_excluded } else { :missed }
  }

  Finding { balloon, blurred, ground, verdict }
}

// A layer is only too thin if the blurred profile is known from below it to above it.
fn Coarse.why_unseen(self, layer: Layer, fate: Fate) -> Verdict {
  below = @levels.last_where(level => level.height <= layer.base.height) else return :out_of_range
  above = @levels.first_where(level => level.height >= layer.top.height) else return :out_of_range
  if @has_exclusion(below.height, above.height) { return :near_excluded }
  if fate == :outweighed or @blurred.any(other => other.overlaps(layer)) {
    :merged
  } else {
    :vanished
  }
}

// Returns the instrument's nearest layer that could be this blurred one.
fn Coarse.counterpart(self, blurred: Layer, max_shift: Metres) -> Layer? {
  candidates = @ground.filter(ground => {
    apart = separation(blurred, ground)
    is_spoken_for =
      @blurred.any(other => other.overlaps(ground) or separation(other, ground) < apart)
    ground.overlaps(blurred) or (apart <= max_shift and not is_spoken_for)
  })

  candidates.min_by(ground => separation(blurred, ground))
}

fn Coarse.has_exclusion(self, low: Metres, high: Metres) -> Bool {
  any i in 0..@levels.size {
    low <= @levels[i].height <= high and @outcomes[i] is :excluded(_)
  }
}

fn separation(a: Layer, b: Layer) -> Metres { (a.middle() - b.middle()).abs() }
