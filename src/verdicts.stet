// Says what the ground instrument made of each layer that the balloon found.
import ./ascent { Ascent, GapLimit }
import ./layers { Layer, Point, Rise, balloon_layers, find_layers }
import ./pairing { Level, Outcome, Pair }
import ./units { Degrees, Metres }
import ./visibility { Fate, fates }

pub data Criteria {
  min_rise: Rise,
  tolerance: Metres,  // a layer whose middle has moved further than this is displaced
  max_shift: Metres,  // and beyond this it's another layer, unless the two overlap
}

pub table Verdict | word: Str      | reason: Str {
  detected        | "detected"     | ""
  displaced       | "displaced"    | ""
  missed          | "missed"       | ""
  vanished        | "too_thin"     | "vanishes when blurred"
  merged          | "too_thin"     | "blurs into other layers"
  out_of_range    | "not_assessed" | "beyond the instrument's heights"
  near_excluded   | "not_assessed" | "nearby heights were excluded"
}

// A layer as the balloon measured it, as it looks when blurred, and as the instrument reported it.
pub data Finding { balloon: Layer, blurred: Layer?, ground: Layer?, verdict: Verdict }

// How far above its expected height the instrument put the layer.
pub fn Finding.shift(self) -> Metres? { (try @ground).middle() - (try @blurred).middle() }

// The layers on the instrument's heights, among those that were compared.
type Coarse { levels: [Level], outcomes: [Outcome], blurred: List<Layer>, ground: List<Layer> }

// Returns a finding for each of the balloon's layers, from the lowest up.
pub fn judge_layers(
  ascent: Ascent,
  gap: GapLimit,
  levels: [Level],
  outcomes: [Outcome],
  criteria: Criteria,
) -> List<Finding> {
  require outcomes.size == levels.size

  // A miss is always of a layer that's there in the blurred balloon data.
  claim every finding in result {
    if finding.verdict == :missed {
      finding.blurred is some(layer)
        and layer.is_in(blurred_profile(levels, outcomes), criteria.min_rise)
    }
  }

  coarse = Coarse {
    levels,
    outcomes,
    blurred: find_layers(blurred_profile(levels, outcomes), criteria.min_rise),
    ground: find_layers(
      profile(levels, outcomes, pair => pair.ground.temperature),
      criteria.min_rise,
    ),
  }

  fine = balloon_layers(ascent, gap, criteria.min_rise)
  found = fates(ascent, gap, levels, fine, coarse.blurred, criteria.min_rise)
  List.filled_by(fine.size, i => coarse.judge(fine[i], found[i], criteria))
}

fn blurred_profile(levels: [Level], outcomes: [Outcome]) -> List<Point?> {
  profile(levels, outcomes, pair => pair.blurred)
}

// The profile breaks at each excluded height.
fn profile(levels: [Level], outcomes: [Outcome], temperature: fn(Pair) -> Degrees) -> List<Point?> {
  List.filled_by(levels.size, i => match outcomes[i] {
    :compared(pair) => Point { height: levels[i].height, temperature: temperature(pair) }
    :excluded(_) => none
  })
}

fn Coarse.judge(self, balloon: Layer, fate: Fate, criteria: Criteria) -> Finding {
  claim result.blurred == if fate is :becomes(layer) { some(layer) } else { none }
  claim if fate is not :becomes(_) { result.verdict is not (:detected | :displaced | :missed) }

  :becomes(blurred) = fate else return Finding {
    balloon,
    blurred: none,
    ground: none,
    verdict: @why_unseen(balloon, fate),
  }

  ground = @counterpart(blurred, criteria.max_shift)
  verdict: Verdict = if ground is some(found) {
    if separation(blurred, found) <= criteria.tolerance { :detected } else { :displaced }
  } else {
    // The instrument may have put the layer at heights that we couldn't compare.
    low = min(blurred.base.height, blurred.middle() - criteria.max_shift)
    high = max(blurred.top.height, blurred.middle() + criteria.max_shift)
    if @has_exclusion(low, high) { :near_excluded } else { :missed }
  }

  Finding { balloon, blurred, ground, verdict }
}

// A layer is only too thin if the blurred profile is known from below it to above it.
fn Coarse.why_unseen(self, layer: Layer, fate: Fate) -> Verdict {
  below = @levels.last_where(level => level.height <= layer.base.height) else return :out_of_range
  above = @levels.first_where(level => level.height >= layer.top.height) else return :out_of_range
  if @has_exclusion(below.height, above.height) { return :near_excluded }
  if fate == :outweighed or @blurred.any(other => other.overlaps(layer)) {
    :merged
  } else {
    :vanished
  }
}

// Returns the instrument's nearest layer that could be this blurred one.
fn Coarse.counterpart(self, blurred: Layer, max_shift: Metres) -> Layer? {
  candidates = @ground.filter(ground => {
    apart = separation(blurred, ground)
    is_spoken_for =
      @blurred.any(other => other.overlaps(ground) or separation(other, ground) < apart)
    ground.overlaps(blurred) or (apart <= max_shift and not is_spoken_for)
  })

  candidates.min_by(ground => separation(blurred, ground))
}

fn Coarse.has_exclusion(self, low: Metres, high: Metres) -> Bool {
  any i in 0..@levels.size {
    low <= @levels[i].height <= high and @outcomes[i] is :excluded(_)
  }
}

fn separation(a: Layer, b: Layer) -> Metres { (a.middle() - b.middle()).abs() }
