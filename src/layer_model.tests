// Compares every layer and verdict with a slow model of the rules in NOTES.md, which shares no code
// with the program. All heights are on a grid, in metres, and temperatures are in thousandths.
import random { Rng }
import ./ascent { Ascent, GapLimit }
import ./blend { Response }
import ./comparison { compare }
import ./fixtures { ascent_through, blend_of, kernel_of, metres, prior_through }
import ./ground { GroundReading, Series }
import ./layers { Layer }
import ./pairing { Level, Limits }
import ./scene { Criteria }
import ./units { Degrees }
import ./verdicts { Verdict }

const step = 20  // metres between the balloon's readings, and any longer step is a gap
const min_rise = 500

// Temperatures by height, from the lowest up. A none is a height with no data.
type Profile = Map<Int, Int?>

// The weights are tenths, by their offset from each of the instrument's heights. The scans are in
// order of their time in seconds, and the balloon climbs at 5 m/s from 0.
data World {
  air: Profile,
  heights: List<Int>,
  scans: Map<Int, Profile>,
  weights: List<(Int, Int)>,
  tolerance: Int,
  max_shift: Int,
  retrieval: Retrieval? = none,
  min_ground_rise: Int = min_rise,
  unweighted: List<Int> = [],  // heights that only the ground record names
}

// Each height's weights are scaled so that they sum to its response, which is in tenths. The prior
// has a temperature at every step of its span.
data Retrieval { prior: Profile, responses: Map<Int, Int>, min_response: Int? }

data Span { base: Int, top: Int, rise: Int }

data Judged {
  balloon: Span,
  blurred: Span?,
  ground: Span?,
  verdict: Verdict,
  shift_mm: Int? = none,
}

fn at(profile: Profile, height: Int) -> Int? { try profile.get(height) }

fn known(value: Int?) -> Int { value else panic("the model has data there") }

fn divide(sum: Int, count: Int) -> Int { known(sum.mul_div(1, count, :half_even)) }

// The stretches with no break and no large fall, from their one coldest point to their one warmest,
// that warm enough and aren't part of a larger one.
fn spans(profile: Profile, least: Int = min_rise) -> List<Span> {
  heights = profile.keys()
  var rising = List<Span>()
  for i, base in heights {
    var values = List<Int>()
    for top in heights[i..] {
      value = at(profile, top) else break
      if values.any(lower => lower - value >= least) { break }
      if not values.is_empty() and value <= values[0] { break }
      if not values.is_empty()
          and value - values[0] >= least
          and values.all(lower => lower < value) {
        rising.push(Span { base, top, rise: value - values[0] })
      }

      values.push(value)
    }
  }

  rising.filter(
    span => rising.count(other => other.base <= span.base and span.top <= other.top) == 1
  )
}

// An even prior takes the place of the real one.
fn World.blur(self, height: Int, air: fn(Int) -> Int?, even: Int? = none) -> Int? {
  if @unweighted.has(height) { return none }

  var sum = 0
  Retrieval { prior, responses, .. } = @retrieval else {
    for (offset, tenths) in @weights { sum += tenths * try air(height + offset) }
    return divide(sum, 10)
  }

  for (offset, tenths) in @weights {
    (source, hundredths) = (height + offset, tenths * known(responses.get(height)))
    if hundredths == 0 { continue }
    sum += hundredths * ((try air(source)) - (try (even else at(prior, source))))
  }

  (try (even else at(prior, height))) + divide(sum, 100)
}

fn World.prior_at(self, height: Int) -> Int? { at((try @retrieval).prior, height) }

fn World.is_weak(self, height: Int) -> Bool {
  @retrieval is some(retrieval)
    and retrieval.min_response is some(least)
    and known(retrieval.responses.get(height)) < least
}

// The air outside the layer never warms with height, and only keeps the cooling that's sustained
// out to twice its distance from the layer's far end.
fn isolate(air: Profile, layer: Span) -> Profile {
  heights = air.keys().filter(height => at(air, height) is not none)
  var isolated = air, last = known(at(air, layer.top))
  for height in heights.filter(each => each > layer.top) {
    onward = heights.filter(each => height <= each <= 2 * height - layer.base)
    last = min(last, max(known(at(air, height)), mean(air, onward)))
    isolated[height] = last
  }

  last = known(at(air, layer.base))
  for height in heights.filter(each => each < layer.base).reversed() {
    onward = heights.filter(each => 2 * height - layer.top <= each <= height)
    last = max(last, min(known(at(air, height)), mean(air, onward)))
    isolated[height] = last
  }

  isolated
}

fn mean(air: Profile, heights: [Int]) -> Int {
  divide(heights.sum(height => known(at(air, height))), heights.size)
}

// Returns none if there's no prior for one of the heights.
fn World.rise(self, low: Int, high: Int, air: fn(Int) -> Int?, even: Int? = none) -> Int? {
  (try @blur(high, air, even)) - (try @blur(low, air, even))
}

// The smaller of the rises with an even prior at the temperature of the layer's base, and its top.
fn World.even_rise(self, layer: Span, low: Int, high: Int, air: fn(Int) -> Int?) -> Int {
  known([layer.base, layer.top].map(end => known(@rise(low, high, air, at(@air, end)))).min())
}

fn World.own_rise(self, layer: Span, low: Int, high: Int) -> Int {
  @even_rise(layer, low, high, height => at(@air, height.clamp(layer.base, layer.top)))
}

// Returns none if the layer doesn't survive in this blurred one.
fn World.effect(self, layer: Span, isolated: Profile, blurred: Span) -> Int? {
  heights = @heights.filter(height => blurred.base <= height <= blurred.top)
  var effects = List<Int>()
  for i, low in heights {
    for high in heights[i + 1..] {
      if known(@rise(low, high, height => at(@air, height))) < min_rise { continue }
      effects.push(
        min(
          @even_rise(layer, low, high, height => at(isolated, height)),
          @own_rise(layer, low, high),
        )
      )
    }
  }

  effects.filter(effect => effect >= min_rise).max()
}

// A height with no data has the temperature of the next one towards the layer that has some.
fn at_best(air: Profile, height: Int, layer: Span) -> Int {
  at(air, height) else at_best(air, height + step * (layer.base - height).sign(), layer)
}

// Whether the layer could show between two heights that reach an excluded one, or reach a blurred
// layer that would have run through it. A height with no prior could have any blurred temperature.
fn World.is_obscured(self, layer: Span, excluded: [Int]) -> Bool {
  isolated = isolate(@air, layer)
  heights = @heights.filter(height => not @unweighted.has(height))
  uncut = [-1_000_000, 1_000_000].flat_map(unknown => spans(Map.of(@heights, height => {
    if not heights.has(height) { return (height, none) }
    (height, some(@blur(height, each => at_best(@air, each, layer)) else unknown))
  })))

  any low in heights {
    any high in heights.filter(height => height > low) {
      excluded.any(
        height => low <= height <= high
          or uncut.any(span => span.base <= min(height, high) and max(height, low) <= span.top)
      )
        and @own_rise(layer, low, high) >= min_rise
        and @even_rise(layer, low, high, height => at_best(isolated, height, layer)) >= min_rise
        and (@rise(low, high, height => at_best(@air, height, layer)) else min_rise) >= min_rise
    }
  }
}

fn Span.middle(self) -> Int { (@base + @top) / 2 }

// In millimetres.
fn Span.centre(self, profile: Profile) -> Int {
  heights = profile.keys().filter(height => @base <= height <= @top)
  steps = List.filled_by(heights.size - 1, i => {
    (low, high) = (heights[i], heights[i + 1])
    (500 * (low + high), known(at(profile, high)) - known(at(profile, low)))
  })

  divide(steps.sum(((middle, warming)) => middle * warming), steps.sum(((_, warming)) => warming))
}

fn apart(a: Span, b: Span) -> Int { (a.middle() - b.middle()).abs() }

fn share_air(a: Span, b: Span) -> Bool { max(a.base, b.base) < min(a.top, b.top) }

// The spans that there would be if the air with no data were very cold below this one, and very
// warm above it.
fn stretched(profile: Profile, around: Span, least: Int) -> List<Span> {
  filled = Map.of(profile.keys(), height => {
    (height, some(at(profile, height) else (height - around.base).sign() * 1_000_000))
  })

  spans(filled, least)
}

fn World.could_be(self, span: Span, form: Span, rivals: [Span]) -> Bool {
  is_free =
    rivals.all(other => not share_air(other, span) and apart(other, span) >= apart(form, span))
  share_air(span, form) or (is_free and apart(span, form) <= @max_shift)
}

// Returns the time of the scan that this height is paired with, and its reading.
fn World.nearest(self, height: Int) -> (Int, Int)? {
  @scans
    .filter_map((time, scan) => (time, try at(scan, height)))
    .min_by(((time, _)) => (5 * time - height).abs())
}

// Returns the blurred profile and the ground's, at the heights that are compared.
fn World.profiles(self) -> (Profile, Profile) {
  var blurred = Profile(), ground = Profile()
  for height in @heights {
    reading = @nearest(height)?.1
    value = @blur(height, source => at(@air, source))
    is_compared = value is not none
      and reading is not none
      and at(@air, height) is not none
      and not @is_weak(height)
    blurred[height] = if is_compared { value } else { none }
    ground[height] = if is_compared { reading } else { none }
  }

  (blurred, ground)
}

fn model(world: World) -> List<Judged> {
  (blurred, ground) = world.profiles()
  (fine, expected) = (spans(world.air), spans(blurred))
  excluded = blurred.keys().filter(height => at(blurred, height) is none)
  effects = fine.map(layer => {
    isolated = isolate(world.air, layer)
    expected.map(span => world.effect(layer, isolated, span))
  })

  var judged = List.filled_by(fine.size, i => {
    balloon = fine[i]
    var caused = List<Span>()
    for k, span in expected {
      effect = effects[i][k] else continue
      rivals = effects.map(row => row[k] else 0)
      if rivals[..i].all(rival => rival < effect) and rivals.all(rival => rival <= effect) {
        caused.push(span)
      }
    }

    form = caused.max_by(span => span.rise) else {
      below = ground.keys().filter(height => height <= balloon.base).max()
      above = ground.keys().filter(height => height >= balloon.top).min()
      verdict: Verdict = if below is none or above is none {
        :out_of_range
      } else if excluded.any(height => known(below) <= height <= known(above))
          or world.unweighted.any(
            height => min((height - balloon.base).abs(), (height - balloon.top).abs())
              <= world.max_shift
          )
          or world.is_obscured(balloon, excluded) {
        :near_excluded
      } else if expected.any(span => share_air(span, balloon))
          or effects[i].any(effect => effect is not none) {
        :merged
      } else {
        :vanished
      }

      return Judged { balloon, blurred: none, ground: none, verdict }
    }

    world.judge(balloon, form, blurred, ground)
  })

  for k, form in expected {
    if effects.any(row => row[k] is not none) { continue }
    joined = world.runs_to_try(fine, form).first_where(run => {
      parts = fine.filter(part => share_air(part, run))
      run.rise >= min_rise
        and parts.sum(part => world.share(part, form)) >= min_rise
        and world.effect(run, isolate(world.air, run), form) is not none
    }) else continue

    judged.push(world.judge(joined, form, blurred, ground))
  }

  judged
}

fn World.share(self, layer: Span, form: Span) -> Int { @own_rise(layer, form.base, form.top) }

// A run goes from one layer's base to a higher one's top, with no gap. The first to try is the one
// whose own air adds most to the blurred layer, and each later one is a layer wider at each end.
fn World.runs_to_try(self, fine: [Span], form: Span) -> List<Span> {
  var runs = Map<(Int, Int), Span>()
  for first, lowest in fine {
    for last in first + 1..fine.size {
      (base, top) = (lowest.base, fine[last].top)
      if @air.any((height, value) => base < height < top and value is none) { continue }
      runs[(first, last)] = Span { base, top, rise: known(at(@air, top)) - known(at(@air, base)) }
    }
  }

  strongest = runs.entry_list().max_by(entry => {
    run = entry.value
    (@share(run, form), run.base, -run.top)
  }) else return []

  (first, last) = strongest.key
  List.filled_by(fine.size, extra => {
    around = runs.entry_list().filter(entry => {
      first - extra <= entry.key.0 <= first and last <= entry.key.1 <= last + extra
    })

    (around.max_by(entry => entry.key.1 - entry.key.0) else panic("it has the strongest")).value
  })
}

// Returns the span that stands for this form in these readings, and its shift in millimetres.
fn World.matched(self, form: Span, blurred: Profile, readings: Profile) -> (Span, Int)? {
  nearest_first = spans(readings, @min_ground_rise).sorted_by(each => apart(each, form))
  span = try (nearest_first.first_where(each => share_air(each, form))
    else nearest_first.first_where(each => @could_be(each, form, spans(blurred))))
  (span, span.centre(readings) - form.centre(blurred))
}

fn World.detects(self, form: Span, blurred: Profile, readings: Profile) -> Bool {
  @matched(form, blurred, readings) is some((_, shift_mm)) and shift_mm.abs() <= 1000 * @tolerance
}

// Judges a layer that has this blurred form.
fn World.judge(self, balloon: Span, form: Span, blurred: Profile, ground: Profile) -> Judged {
  judged = @judge_by_readings(balloon, form, blurred, ground)
  prior = Map.of(@heights, height => {
    (height, if at(ground, height) is none { none } else { @prior_at(height) })
  })

  if judged.verdict is :detected | :displaced | :missed
      and @matched(form, blurred, prior) is some((span, _))
      and [form, judged.ground else form].any(other => share_air(span, other))
      and not share_air(span, balloon)
      and not (judged.verdict == :detected and not @detects(form, blurred, prior)) {
    return Judged { balloon, blurred: form, ground: none, verdict: :confused }
  }

  if judged.verdict is :missed | :displaced and not @detects(form, blurred, blurred) {
    return Judged { balloon, blurred: form, ground: none, verdict: :hidden }
  }

  judged
}

fn World.judge_by_readings(
  self,
  balloon: Span,
  form: Span,
  blurred: Profile,
  ground: Profile,
) -> Judged {
  if @matched(form, blurred, ground) is some((span, shift_mm)) {
    verdict: Verdict = if @detects(form, blurred, ground) { :detected } else { :displaced }
    return Judged { balloon, blurred: form, ground: span, verdict, shift_mm }
  }

  (expected, reported) = (spans(blurred), spans(ground, @min_ground_rise))
  excluded = blurred.keys().filter(height => at(blurred, height) is none)
  whole = stretched(blurred, form, min_rise).filter(span => expected.has(span))
  is_cut_off = not whole.has(form)
    or (reported + stretched(ground, form, @min_ground_rise)).any(
      span => @could_be(span, form, whole)
    )
  is_unsure = is_cut_off
    or excluded.any(
      height => form.base <= height <= form.top or (height - form.middle()).abs() <= @max_shift
    )
  is_in_a_scan = @scans.any((time, scan) => {
    alone = Map.of(
      @heights,
      height => (height, if excluded.has(height) { none } else { at(scan, height) }),
    )
    @heights.any(height => form.base <= height <= form.top and @nearest(height)?.0 == time)
      and spans(alone, @min_ground_rise).any(span => @could_be(span, form, expected))
  })

  Judged {
    balloon,
    blurred: form,
    ground: none,
    verdict: if is_unsure { :near_excluded } else if is_in_a_scan { :mixed_scans } else { :missed },
  }
}

fn span_of(layer: Layer) -> Span {
  Span {
    base: layer.base.height.to_int(:down),
    top: layer.top.height.to_int(:down),
    rise: layer.top.temperature.units - layer.base.temperature.units,
  }
}

fn program(world: World) -> List<Judged> {
  prior = world.retrieval?.prior else Profile()
  flight = Ascent {
    ..ascent_through(
      world.air.filter_map((height, value) => (metres(height), Degrees.units(try value)))
    ),
    prior: prior_through(
      prior.filter_map((height, value) => (metres(height), Degrees.units(try value)))
    ),
  }

  levels = world.heights.map(height => Level {
    height: metres(height),
    blend: if world.unweighted.has(height) {
      none
    } else if world.retrieval is some(retrieval) {
      scale = F64(known(retrieval.responses.get(height))) / 100.0
      kernel_of(
        metres(height),
        world.weights.map(((offset, tenths)) => (metres(height + offset), F64(tenths) * scale)),
      )
    } else {
      blend_of(world.weights.map(((offset, tenths)) => (metres(height + offset), F64(tenths))))
    },
    series: Series(world.scans.filter_map((time, scan) => GroundReading {
      time: Moment.from_seconds(time),
      temperature: Degrees.units(try at(scan, height)),
    })),
  })

  limits = Limits {
    time: 1h,
    distance: 100_000,
    gap: GapLimit { height: metres(step), time: 1h },
    min_response: world.retrieval?.min_response.map(tenths => Response.units(tenths * 100_000_000)),
  }

  criteria = Criteria {
    min_rise: Degrees.units(min_rise),
    min_ground_rise: Degrees.units(world.min_ground_rise),
    tolerance: metres(world.tolerance),
    max_shift: metres(world.max_shift),
  }

  compare(flight, levels, limits, criteria).findings.map(finding => Judged {
    balloon: span_of(finding.balloon),
    blurred: finding.blurred.map(span_of),
    ground: finding.ground.map(span_of),
    verdict: finding.verdict,
    shift_mm: finding.shift?.units,
  })
}

// A walk that keeps a slope for a while, with spikes and dropouts. Round numbers make ties common.
fn random_profile(edit rng: Rng, first: Int, spacing: Int, count: Int) -> Profile {
  var profile = Profile(), value = 0, slope = 0
  for i in 0..count {
    if rng.chance(0.4) { slope = 100 * rng.between(-5, 5) }
    value += slope
    spike = if rng.chance(0.08) { 500 * rng.between(-4, 4) } else { 0 }
    profile[first + i * spacing] = if rng.chance(0.02) { none } else { value + spike }
  }

  profile
}

// The weights may be narrow, broad, lopsided or partly negative.
fn random_world(seed: u32) -> World {
  var rng = random.new(seed)
  shapes: List<List<Int>> = [
    [10],
    [1, 2, 4, 2, 1],
    [1, 1, 1, 1, 1, 1, 1, 1, 1, 1],
    [-1, 3, 6, 3, -1],
  ]
  shape = shapes[rng.below(shapes.size)]
  first = rng.between(-6, 2)
  tolerance = 30 * rng.between(0, 3)
  air = random_profile(edit rng, 0, step, 70)
  scan = random_profile(edit rng, 120, 3 * step, 18)
  World {
    air,
    heights: scan.keys(),
    scans: Map.of_pairs([(0, scan)]),
    weights: List.filled_by(shape.size, i => ((first + i) * step, shape[i])),
    tolerance,
    max_shift: tolerance + 30 * rng.between(0, 6),
  }
}

// Adds scans during the climb. Each is the first one made warmer or colder, or else is unrelated to
// it. They lack the heights that the first does, and others by this chance.
fn world_with_scans(seed: u32, blank_chance: F64) -> World {
  var world = random_world(seed), rng = random.new(~seed), time = 0
  first = world.scans.values()[0]
  for _ in 0..rng.between(1, 5) {
    time += 12 * rng.between(1, 8)
    other = if rng.chance(0.3) { random_profile(edit rng, 120, 3 * step, 18) } else { first }
    error = 200 * rng.between(-10, 10)
    var scan = Profile()
    for height, reading in first {
      scan[height] = if rng.chance(blank_chance) {
        none
      } else {
        reading.map(value => (at(other, height) else value) + error)
      }
    }

    world.scans[time] = scan
  }

  world
}

// Adds a prior with layers of its own, which may be short of either end of the heights. The
// response wanders, and may be zero or negative.
fn world_with_prior(seed: u32) -> World {
  var rng = random.new(seed ^ 0x5555_5555), responses = Map<Int, Int>(), response = 10
  world = random_world(seed)
  for height in world.heights {
    response = if rng.chance(0.1) {
      rng.between(-2, 12)
    } else {
      max(response + rng.between(-1, 1), 0)
    }

    responses[height] = response
  }

  (first, last) = if rng.chance(0.3) { (rng.between(0, 30), rng.between(40, 70)) } else { (0, 70) }
  var prior = random_profile(edit rng, first * step, step, last - first + 1)
  for _, edit value in prior { value = value else 0 }
  min_response = if rng.chance(0.3) { some(rng.between(0, 6)) } else { none }
  World { ..world, retrieval: Retrieval { prior, responses, min_response } }
}

// Asks more of a ground layer. The readings are round numbers, so they're often right on the limit.
fn stricter(world: World, seed: u32) -> World {
  var rng = random.new(seed ^ 0x3333_3333)
  World { ..world, min_ground_rise: min_rise + 100 * rng.between(1, 15) }
}

fn world_of_each_kind(seed: u32) -> World {
  each(random_world(seed), world_with_scans(seed, blank_chance: 0.1), world_with_prior(seed))
}

test "with a prior, every layer has the verdict that a slow model gives it" (seed: u32) {
  world = world_with_prior(seed)
  expect program(world) == model(world)
}

test "every layer has the verdict that a slow model gives it" (seed: u32) {
  world = each(random_world(seed), world_with_scans(seed, blank_chance: 0.1))
  expect program(world) == model(world)
}

test "and so it has if a ground layer has to warm by more" (seed: u32) {
  world = stricter(world_of_each_kind(seed), seed)
  expect program(world) == model(world)
}

test "that changes no layer of the balloon's, and no verdict on a layer that isn't matched" (
  seed: u32,
) {
  world = world_of_each_kind(seed)
  (before, after) = (program(world), program(stricter(world, seed)))
  expect after.size == before.size
  for i, judged in after {
    expect (judged.balloon, judged.blurred) == (before[i].balloon, before[i].blurred)
    if judged.blurred is none { expect judged == before[i] }
  }
}

test "the random worlds have every verdict in them, and a joined layer" {
  var seen = Set<Verdict>(), has_joined = false
  for seed in 0..60 {
    usual = random_world(u32(seed))
    for world in [
      usual,
      world_with_scans(u32(seed), blank_chance: 0.1),
      stricter(usual, u32(seed)),
    ] {
      found = program(world)
      expect found == model(world)
      seen.extend(found.map(judged => judged.verdict))
      if found.size > spans(world.air).size { has_joined = true }
    }
  }

  expect Verdict.all.all(verdict => verdict == :confused or seen.has(verdict)) and has_joined
}

// The verdict that this layer has unless it's withheld as unfair, when its row shows no match.
fn World.verdict_by_readings(self, judged: Judged) -> Verdict {
  if judged.verdict is not :hidden | :confused { return judged.verdict }
  form = judged.blurred else panic("a withheld layer has a blurred one")
  (blurred, ground) = @profiles()
  @judge_by_readings(judged.balloon, form, blurred, ground).verdict
}

fn World.has_match(self, judged: Judged) -> Bool {
  @verdict_by_readings(judged) is :detected | :displaced
}

// Returns the program's verdicts in a random world, and again after it loses some ground readings.
fn before_and_after_outages(seed: u32) -> (List<Judged>, List<Judged>) {
  with_outages(random_world(seed), ~seed)
}

fn with_outages(take world: World, seed: u32) -> (List<Judged>, List<Judged>) {
  var rng = random.new(seed)
  before = program(world)
  for height in copy world.heights {
    if not rng.chance(0.15) { continue }
    for _, edit scan in world.scans { scan[height] = none }
  }

  (before, program(world))
}

test "losing ground readings never makes a layer too thin that was judged" (seed: u32) {
  (before, after) = before_and_after_outages(seed)
  for i, judged in after {
    if judged.verdict.word == "too_thin" { expect before[i].blurred is none }
  }
}

test "nor does an exclusion that ends a blurred layer just short of where a layer shows" {
  (before, after) = before_and_after_outages(1_044_331_817)
  expect before[3].balloon == Span { base: 600, top: 700, rise: 2000 }
  expect (before[3].verdict, after[3].verdict) == (:displaced, :near_excluded)
}

test "losing ground readings never makes a miss of a layer that the instrument has" (seed: u32) {
  usual = random_world(seed)
  world = each(usual, stricter(usual, seed))
  (before, after) = with_outages(world, ~seed)
  for judged in after.filter(each => each.verdict == :missed) {
    miss = judged.blurred else panic("a miss has a blurred layer")
    for earlier in before {
      if earlier.blurred is some(span) and share_air(span, miss) {
        expect world.verdict_by_readings(earlier) == :missed
      }
    }
  }
}

// README.md gives this as a limit.
test "but it can part blurred layers that were hidden together, and so uncover a miss" {
  seed: u32 = 867_164_985
  world = stricter(random_world(seed), seed)
  (before, after) = with_outages(world, ~seed)
  expect before[0].blurred == Span { base: 120, top: 300, rise: 2900 }
  expect (before[0].verdict, after[0].verdict) == (:hidden, :missed)
  expect not world.has_match(before[0])
}

test "nor of one that was detected or displaced across several scans" (seed: u32) {
  usual = world_with_scans(seed, blank_chance: 0.1)
  world = each(usual, stricter(usual, seed))
  (before, after) = with_outages(world, seed)
  for judged in after.filter(each => each.verdict == :missed) {
    miss = judged.blurred else panic("a miss has a blurred layer")
    for earlier in before {
      if earlier.blurred is some(span) and share_air(span, miss) {
        expect not world.has_match(earlier)
      }
    }
  }
}

test "nor does cutting a neighbour short, so that it seems nearer to the instrument's layer" {
  (before, after) = before_and_after_outages(400_608_907)
  expect before[1].balloon == Span { base: 300, top: 340, rise: 3000 }
  expect (before[1].verdict, after[1].verdict) == (:displaced, :near_excluded)
}

test "no layer is missed that the instrument has in a record of just one paired scan" (seed: u32) {
  usual = world_with_scans(seed, blank_chance: 0.0)
  world = each(usual, stricter(usual, seed))
  together = program(world)
  for time, scan in world.scans {
    single = World { ..world, scans: Map.of_pairs([(time, scan)]) }
    alone = program(single)
    for i, judged in together {
      if judged.verdict == :missed and judged.blurred is some(span) {
        is_paired = world.heights.any(height => {
          span.base <= height <= span.top and world.nearest(height)?.0 == time
        })

        expect not is_paired or not single.has_match(alone[i])
      }
    }
  }
}

fn without_some_weights(world: World, seed: u32) -> World {
  var rng = random.new(seed ^ 0x0f0f_0f0f)
  World { ..world, unweighted: world.heights.filter(_ => rng.chance(0.1)) }
}

test "losing weights only leaves a layer too thin if they were all far from it" (seed: u32) {
  world = without_some_weights(world_of_each_kind(seed), seed)
  found = program(world)
  expect found == model(world)
  for judged in found.filter(each => each.verdict.word == "too_thin") {
    Span { base, top, .. } = judged.balloon
    expect world.unweighted.all(height => max(base - height, height - top) > world.max_shift)
  }
}

test "the random retrievals have every verdict of one scan in them, and joined layers" {
  var seen = Set<Verdict>(), joined = 0
  for seed in 0..200 {
    world = world_with_prior(u32(seed))
    found = program(world)
    seen.extend(found.map(judged => judged.verdict))
    if found.size > spans(world.air).size {
      expect found == model(world)
      joined += 1
    }
  }

  expect Verdict.all.all(verdict => verdict is :mixed_scans | :hidden or seen.has(verdict))

  expect joined >= 5
}

test "a joined layer can be confused with the prior's" {
  world = world_with_prior(337)
  found = program(world)
  expect found.size > spans(world.air).size and found.last()?.verdict == Verdict.confused
  expect found == model(world)
}

// The instrument has one scan, which is just what its weights and any prior say, plus this error.
fn perfect(world: World, error: Int = 0) -> World {
  scan = Map.of(world.heights, height => {
    (height, world.blur(height, source => at(world.air, source)).map(value => value + error))
  })

  World { ..world, scans: Map.of_pairs([(0, scan)]) }
}

test "a retrieval that reports what its kernels and prior say has every layer" (seed: u32) {
  world = perfect(world_with_prior(seed))
  found = program(world)
  expect found == model(world)
  for judged in found {
    expect judged.ground == if judged.verdict == :confused { none } else { judged.blurred }
    expect (world.verdict_by_readings(judged) == :detected) == (judged.blurred is not none)
    expect judged.verdict != :hidden
  }
}

test "an instrument with the right shape is never blamed, however much a ground layer has to warm" (
  seed: u32,
) {
  world = stricter(perfect(each(random_world(seed), world_with_prior(seed)), each(0, 300)), seed)
  found = program(world)
  expect found.all(judged => judged.verdict is not :missed | :displaced)
  expect found == model(world)
}

test "a retrieval that repeats its prior is only matched where the balloon's layer is" (seed: u32) {
  usual = world_with_prior(seed)
  scan = Map.of(usual.heights, height => (height, usual.prior_at(height)))
  world = World { ..each(usual, stricter(usual, seed)), scans: Map.of_pairs([(0, scan)]) }
  found = program(world)
  for judged in found.filter(each => each.verdict is :detected | :displaced) {
    expect judged.ground is some(span) and share_air(span, judged.balloon)
  }

  expect found == model(world)
}

// Returns the verdicts with a whole prior, and again with a shorter one or a limit on the response.
// The world is the one with the whole prior.
fn with_less_of_a_retrieval(seed: u32) -> (World, List<Judged>, List<Judged>) {
  world = world_with_prior(seed)
  var retrieval = world.retrieval else panic("it has a prior"), rng = random.new(~seed)
  retrieval.min_response = none
  whole = World { ..world, retrieval }

  cut = step * rng.between(10, 60)
  match rng.below(3) {
    0 => retrieval.prior.retain((height, _) => height <= cut)
    1 => retrieval.prior.retain((height, _) => height >= cut)
    else => retrieval.min_response = rng.between(0, 10)
  }

  (whole, program(whole), program(World { ..world, retrieval }))
}

test "a short prior or a weak response never makes a judged layer too thin or missed" (seed: u32) {
  (whole, before, after) = with_less_of_a_retrieval(seed)
  for i, judged in after {
    if judged.verdict.word == "too_thin" { expect before[i].blurred is none }
    if judged.verdict == :missed and judged.blurred is some(miss) {
      expect before.all(
        earlier => not whole.has_match(earlier)
          or not (earlier.blurred is some(span) and share_air(span, miss))
      )
    }
  }
}

test "even if the layer only shows at a height that the prior stops short of" {
  (_, before, after) = with_less_of_a_retrieval(136)
  expect before[4].blurred is not none and after[4].verdict == :near_excluded
}

test "a blurred layer may run on into a height with no prior" {
  world = world_with_prior(each(169, 255, 708))
  expect program(world) == model(world)
}
