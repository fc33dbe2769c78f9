// A slow model of the rules for layers and verdicts, which shares no code with the program. All
// heights are on a grid, in metres, and temperatures are in thousandths. worlds.tests makes its
// inputs, and layer_rules.tests compares it with the program.
import ./verdicts { Verdict }

pub const step = 20  // metres between the balloon's readings, and any longer step is a gap
pub const min_rise = 500

// Temperatures by height, from the lowest up. A none is a height with no data.
pub type Profile = Map<Int, Int?>

// The weights are tenths, by their offset from each of the instrument's heights. The scans are in
// order of their time in seconds, and the balloon climbs at 5 m/s from 0.
pub data World {
  air: Profile,
  heights: List<Int>,
  scans: Map<Int, Profile>,
  weights: List<(Int, Int)>,
  tolerance: Int,
  max_shift: Int,
  retrieval: Retrieval? = none,
  min_ground_rise: Int = min_rise,
  unweighted: List<Int> = [],  // heights that only the ground record names
}

// Each height's weights are scaled so that they sum to its response, which is in tenths. The prior
// has a temperature at every step of its span.
pub data Retrieval { prior: Profile, responses: Map<Int, Int>, min_response: Int? }

pub data Span { base: Int, top: Int, rise: Int }

pub data Judged {
  balloon: Span,
  blurred: Span?,
  ground: Span?,
  verdict: Verdict,
  shift_mm: Int? = none,
}

pub fn at(profile: Profile, height: Int) -> Int? { try profile.get(height) }

pub fn known(value: Int?) -> Int { value else panic("the model has data there") }

fn divide(sum: Int, count: Int) -> Int { known(sum.mul_div(1, count, :half_even)) }

// The stretches with no break and no large fall, from their one coldest point to their one warmest,
// that warm enough and aren't part of a larger one.
pub fn spans(profile: Profile, least: Int = min_rise) -> List<Span> {
  heights = profile.keys()
  var rising = List<Span>()
  for i, base in heights {
    var values = List<Int>()
    for top in heights[i..] {
      value = at(profile, top) else break
      if values.any(lower => lower - value >= least) { break }
      if not values.is_empty() and value <= values[0] { break }
      if not values.is_empty()
          and value - values[0] >= least
          and values.all(lower => lower < value) {
        rising.push(Span { base, top, rise: value - values[0] })
      }

      values.push(value)
    }
  }

  rising.filter(
    span => rising.count(other => other.base <= span.base and span.top <= other.top) == 1
  )
}

// An even prior takes the place of the real one.
pub fn World.blur(self, height: Int, air: fn(Int) -> Int?, even: Int? = none) -> Int? {
  if @unweighted.has(height) { return none }

  var sum = 0
  Retrieval { prior, responses, .. } = @retrieval else {
    for (offset, tenths) in @weights { sum += tenths * try air(height + offset) }
    return divide(sum, 10)
  }

  for (offset, tenths) in @weights {
    (source, hundredths) = (height + offset, tenths * known(responses.get(height)))
    if hundredths == 0 { continue }
    sum += hundredths * ((try air(source)) - (try (even else at(prior, source))))
  }

  (try (even else at(prior, height))) + divide(sum, 100)
}

pub fn World.prior_at(self, height: Int) -> Int? { at((try @retrieval).prior, height) }

fn World.is_weak(self, height: Int) -> Bool {
  @retrieval is some(retrieval)
    and retrieval.min_response is some(least)
    and known(retrieval.responses.get(height)) < least
}

// The air outside the layer never warms with height, and only keeps the cooling that's sustained
// out to twice its distance from the layer's far end.
fn isolate(air: Profile, layer: Span) -> Profile {
  heights = air.keys().filter(height => at(air, height) is not none)
  var isolated = air, last = known(at(air, layer.top))
  for height in heights.filter(each => each > layer.top) {
    onward = heights.filter(each => height <= each <= 2 * height - layer.base)
    last = min(last, max(known(at(air, height)), mean(air, onward)))
    isolated[height] = last
  }

  last = known(at(air, layer.base))
  for height in heights.filter(each => each < layer.base).reversed() {
    onward = heights.filter(each => 2 * height - layer.top <= each <= height)
    last = max(last, min(known(at(air, height)), mean(air, onward)))
    isolated[height] = last
  }

  isolated
}

fn mean(air: Profile, heights: [Int]) -> Int {
  divide(heights.sum(height => known(at(air, height))), heights.size)
}

// Returns none if there's no prior for one of the heights.
fn World.rise(self, low: Int, high: Int, air: fn(Int) -> Int?, even: Int? = none) -> Int? {
  (try @blur(high, air, even)) - (try @blur(low, air, even))
}

// The smaller of the rises with an even prior at the temperature of the layer's base, and its top.
fn World.even_rise(self, layer: Span, low: Int, high: Int, air: fn(Int) -> Int?) -> Int {
  known([layer.base, layer.top].map(end => known(@rise(low, high, air, at(@air, end)))).min())
}

fn World.own_rise(self, layer: Span, low: Int, high: Int) -> Int {
  @even_rise(layer, low, high, height => at(@air, height.clamp(layer.base, layer.top)))
}

// Returns none if the layer doesn't survive in this blurred one.
fn World.effect(self, layer: Span, isolated: Profile, blurred: Span) -> Int? {
  heights = @heights.filter(height => blurred.base <= height <= blurred.top)
  var effects = List<Int>()
  for i, low in heights {
    for high in heights[i + 1..] {
      if known(@rise(low, high, height => at(@air, height))) < min_rise { continue }
      effects.push(
        min(
          @even_rise(layer, low, high, height => at(isolated, height)),
          @own_rise(layer, low, high),
        )
      )
    }
  }

  effects.filter(effect => effect >= min_rise).max()
}

// A height with no data has the temperature of the next one towards the layer that has some.
fn at_best(air: Profile, height: Int, layer: Span) -> Int {
  at(air, height) else at_best(air, height + step * (layer.base - height).sign(), layer)
}

// Whether the layer could show between two heights that reach an excluded one, or reach a blurred
// layer that would have run through it. A height with no prior could have any blurred temperature.
fn World.is_obscured(self, layer: Span, excluded: [Int]) -> Bool {
  isolated = isolate(@air, layer)
  heights = @heights.filter(height => not @unweighted.has(height))
  uncut = [-1_000_000, 1_000_000].flat_map(unknown => spans(Map.of(@heights, height => {
    if not heights.has(height) { return (height, none) }
    (height, some(@blur(height, each => at_best(@air, each, layer)) else unknown))
  })))

  any low in heights {
    any high in heights.filter(height => height > low) {
      excluded.any(
        height => low <= height <= high
          or uncut.any(span => span.base <= min(height, high) and max(height, low) <= span.top)
      )
        and @own_rise(layer, low, high) >= min_rise
        and @even_rise(layer, low, high, height => at_best(isolated, height, layer)) >= min_rise
        and (@rise(low, high, height => at_best(@air, height, layer)) else min_rise) >= min_rise
    }
  }
}

fn Span.middle(self) -> Int { (@base + @top) / 2 }

// In millimetres.
fn Span.centre(self, profile: Profile) -> Int {
  heights = profile.keys().filter(height => @base <= height <= @top)
  steps = List.filled_by(heights.size - 1, i => {
    (low, high) = (heights[i], heights[i + 1])
    (500 * (low + high), known(at(profile, high)) - known(at(profile, low)))
  })

  divide(steps.sum(((middle, warming)) => middle * warming), steps.sum(((_, warming)) => warming))
}

fn apart(a: Span, b: Span) -> Int { (a.middle() - b.middle()).abs() }

pub fn share_air(a: Span, b: Span) -> Bool { max(a.base, b.base) < min(a.top, b.top) }

// The spans that there would be if the air with no data were very cold below this one, and very
// warm above it.
fn stretched(profile: Profile, around: Span, least: Int) -> List<Span> {
  filled = Map.of(profile.keys(), height => {
    (height, some(at(profile, height) else (height - around.base).sign() * 1_000_000))
  })

  spans(filled, least)
}

fn World.could_be(self, span: Span, form: Span, rivals: [Span]) -> Bool {
  is_free =
    rivals.all(other => not share_air(other, span) and apart(other, span) >= apart(form, span))
  share_air(span, form) or (is_free and apart(span, form) <= @max_shift)
}

// Returns the time of the scan that this height is paired with, and its reading.
pub fn World.nearest(self, height: Int) -> (Int, Int)? {
  @scans
    .filter_map((time, scan) => (time, try at(scan, height)))
    .min_by(((time, _)) => (5 * time - height).abs())
}

// Returns the blurred profile and the ground's, at the heights that are compared.
fn World.profiles(self) -> (Profile, Profile) {
  var blurred = Profile(), ground = Profile()
  for height in @heights {
    reading = @nearest(height)?.1
    value = @blur(height, source => at(@air, source))
    is_compared = value is not none
      and reading is not none
      and at(@air, height) is not none
      and not @is_weak(height)
    blurred[height] = if is_compared { value } else { none }
    ground[height] = if is_compared { reading } else { none }
  }

  (blurred, ground)
}

pub fn model(world: World) -> List<Judged> {
  (blurred, ground) = world.profiles()
  (fine, expected) = (spans(world.air), spans(blurred))
  excluded = blurred.keys().filter(height => at(blurred, height) is none)
  effects = fine.map(layer => {
    isolated = isolate(world.air, layer)
    expected.map(span => world.effect(layer, isolated, span))
  })

  var judged = List.filled_by(fine.size, i => {
    balloon = fine[i]
    var caused = List<Span>()
    for k, span in expected {
      effect = effects[i][k] else continue
      rivals = effects.map(row => row[k] else 0)
      if rivals[..i].all(rival => rival < effect) and rivals.all(rival => rival <= effect) {
        caused.push(span)
      }
    }

    form = caused.max_by(span => span.rise) else {
      below = ground.keys().filter(height => height <= balloon.base).max()
      above = ground.keys().filter(height => height >= balloon.top).min()
      verdict: Verdict = if below is none or above is none {
        :out_of_range
      } else if excluded.any(height => known(below) <= height <= known(above))
          or world.unweighted.any(
            height => min((height - balloon.base).abs(), (height - balloon.top).abs())
              <= world.max_shift
          )
          or world.is_obscured(balloon, excluded) {
        :near_excluded
      } else if expected.any(span => share_air(span, balloon))
          or effects[i].any(effect => effect is not none) {
        :merged
      } else {
        :vanished
      }

      return Judged { balloon, blurred: none, ground: none, verdict }
    }

    world.judge(balloon, form, blurred, ground)
  })

  for k, form in expected {
    if effects.any(row => row[k] is not none) { continue }
    joined = world.runs_to_try(fine, form).first_where(run => {
      parts = fine.filter(part => share_air(part, run))
      run.rise >= min_rise
        and parts.sum(part => world.share(part, form)) >= min_rise
        and world.effect(run, isolate(world.air, run), form) is not none
    }) else continue

    judged.push(world.judge(joined, form, blurred, ground))
  }

  judged
}

fn World.share(self, layer: Span, form: Span) -> Int { @own_rise(layer, form.base, form.top) }

// A run goes from one layer's base to a higher one's top, with no gap. The first to try is the one
// whose own air adds most to the blurred layer, and each later one is a layer wider at each end.
fn World.runs_to_try(self, fine: [Span], form: Span) -> List<Span> {
  var runs = Map<(Int, Int), Span>()
  for first, lowest in fine {
    for last in first + 1..fine.size {
      (base, top) = (lowest.base, fine[last].top)
      if @air.any((height, value) => base < height < top and value is none) { continue }
      runs[(first, last)] = Span { base, top, rise: known(at(@air, top)) - known(at(@air, base)) }
    }
  }

  strongest = runs.entry_list().max_by(entry => {
    run = entry.value
    (@share(run, form), run.base, -run.top)
  }) else return []

  (first, last) = strongest.key
  List.filled_by(fine.size, extra => {
    around = runs.entry_list().filter(entry => {
      first - extra <= entry.key.0 <= first and last <= entry.key.1 <= last + extra
    })

    (around.max_by(entry => entry.key.1 - entry.key.0) else panic("it has the strongest")).value
  })
}

// Returns the span that stands for this form in these readings, and its shift in millimetres.
fn World.matched(self, form: Span, blurred: Profile, readings: Profile) -> (Span, Int)? {
  nearest_first = spans(readings, @min_ground_rise).sorted_by(each => apart(each, form))
  span = try (nearest_first.first_where(each => share_air(each, form))
    else nearest_first.first_where(each => @could_be(each, form, spans(blurred))))
  (span, span.centre(readings) - form.centre(blurred))
}

fn World.detects(self, form: Span, blurred: Profile, readings: Profile) -> Bool {
  @matched(form, blurred, readings) is some((_, shift_mm)) and shift_mm.abs() <= 1000 * @tolerance
}

// Judges a layer that has this blurred form.
fn World.judge(self, balloon: Span, form: Span, blurred: Profile, ground: Profile) -> Judged {
  judged = @judge_by_readings(balloon, form, blurred, ground)
  prior = Map.of(@heights, height => {
    (height, if at(ground, height) is none { none } else { @prior_at(height) })
  })

  if judged.verdict is :detected | :displaced | :missed
      and @matched(form, blurred, prior) is some((span, _))
      and [form, judged.ground else form].any(other => share_air(span, other))
      and not share_air(span, balloon)
      and not (judged.verdict == :detected and not @detects(form, blurred, prior)) {
    return Judged { balloon, blurred: form, ground: none, verdict: :confused }
  }

  if judged.verdict is :missed | :displaced and not @detects(form, blurred, blurred) {
    return Judged { balloon, blurred: form, ground: none, verdict: :hidden }
  }

  judged
}

fn World.judge_by_readings(
  self,
  balloon: Span,
  form: Span,
  blurred: Profile,
  ground: Profile,
) -> Judged {
  if @matched(form, blurred, ground) is some((span, shift_mm)) {
    verdict: Verdict = if @detects(form, blurred, ground) { :detected } else { :displaced }
    return Judged { balloon, blurred: form, ground: span, verdict, shift_mm }
  }

  (expected, reported) = (spans(blurred), spans(ground, @min_ground_rise))
  excluded = blurred.keys().filter(height => at(blurred, height) is none)
  whole = stretched(blurred, form, min_rise).filter(span => expected.has(span))
  is_cut_off = not whole.has(form)
    or (reported + stretched(ground, form, @min_ground_rise)).any(
      span => @could_be(span, form, whole)
    )
  is_unsure = is_cut_off
    or excluded.any(
      height => form.base <= height <= form.top or (height - form.middle()).abs() <= @max_shift
    )
  is_in_a_scan = @scans.any((time, scan) => {
    alone = Map.of(
      @heights,
      height => (height, if excluded.has(height) { none } else { at(scan, height) }),
    )
    @heights.any(height => form.base <= height <= form.top and @nearest(height)?.0 == time)
      and spans(alone, @min_ground_rise).any(span => @could_be(span, form, expected))
  })

  Judged {
    balloon,
    blurred: form,
    ground: none,
    verdict: if is_unsure { :near_excluded } else if is_in_a_scan { :mixed_scans } else { :missed },
  }
}

// The verdict that this layer has unless it's withheld as unfair, when its row shows no match.
pub fn World.verdict_by_readings(self, judged: Judged) -> Verdict {
  if judged.verdict is not :hidden | :confused { return judged.verdict }
  form = judged.blurred else panic("a withheld layer has a blurred one")
  (blurred, ground) = @profiles()
  @judge_by_readings(judged.balloon, form, blurred, ground).verdict
}

pub fn World.has_match(self, judged: Judged) -> Bool {
  @verdict_by_readings(judged) is :detected | :displaced
}
