// Compares the program's layers and verdicts with the slow model's, and tries the rules in
// NOTES.md, in random worlds.
import ./ascent { Ascent, GapLimit }
import ./blend { Response }
import ./comparison { compare }
import ./fixtures { ascent_through, blend_of, kernel_of, metres, prior_through }
import ./ground { GroundReading, Series }
import ./layer_model {
  Judged, Profile, Span, World, at, known, min_rise, model, share_air, spans, step,
}
import ./layers { Layer }
import ./pairing { Level, Limits }
import ./scene { Criteria }
import ./units { Degrees }
import ./verdicts { Verdict }
import ./worlds {
  perfect, random_world, stricter, whole_and_lesser_retrieval, with_outages, without_some_weights,
  world_of_each_kind, world_with_prior, world_with_scans,
}

fn span_of(layer: Layer) -> Span {
  Span {
    base: layer.base.height.to_int(:down),
    top: layer.top.height.to_int(:down),
    rise: layer.top.temperature.units - layer.base.temperature.units,
  }
}

fn program(world: World) -> List<Judged> {
  prior = world.retrieval?.prior else Profile()
  flight = Ascent {
    ..ascent_through(
      world.air.filter_map((height, value) => (metres(height), Degrees.units(try value)))
    ),
    prior: prior_through(
      prior.filter_map((height, value) => (metres(height), Degrees.units(try value)))
    ),
  }

  levels = world.heights.map(height => Level {
    height: metres(height),
    blend: if world.unweighted.has(height) {
      none
    } else if world.retrieval is some(retrieval) {
      scale = F64(known(retrieval.responses.get(height))) / 100.0
      kernel_of(
        metres(height),
        world.weights.map(((offset, tenths)) => (metres(height + offset), F64(tenths) * scale)),
      )
    } else {
      blend_of(world.weights.map(((offset, tenths)) => (metres(height + offset), F64(tenths))))
    },
    series: Series(world.scans.filter_map((time, scan) => GroundReading {
      time: Moment.from_seconds(time),
      temperature: Degrees.units(try at(scan, height)),
    })),
  })

  limits = Limits {
    time: 1h,
    distance: 100_000,
    gap: GapLimit { height: metres(step), time: 1h },
    min_response: world.retrieval?.min_response.map(tenths => Response.units(tenths * 100_000_000)),
  }

  criteria = Criteria {
    min_rise: Degrees.units(min_rise),
    min_ground_rise: Degrees.units(world.min_ground_rise),
    tolerance: metres(world.tolerance),
    max_shift: metres(world.max_shift),
  }

  compare(flight, levels, limits, criteria).findings.map(finding => Judged {
    balloon: span_of(finding.balloon),
    blurred: finding.blurred.map(span_of),
    ground: finding.ground.map(span_of),
    verdict: finding.verdict,
    shift_mm: finding.shift?.units,
  })
}

// The program against the model.

test "every layer has the verdict that a slow model gives it" (seed: u32) {
  world = each(random_world(seed), world_with_scans(seed, blank_chance: 0.1))
  expect program(world) == model(world)
}

test "with a prior, every layer has the verdict that a slow model gives it" (seed: u32) {
  world = world_with_prior(seed)
  expect program(world) == model(world)
}

test "with a higher --min-ground-rise, every layer has the verdict that a slow model gives it" (
  seed: u32,
) {
  world = stricter(world_of_each_kind(seed), seed)
  expect program(world) == model(world)
}

test "the random worlds have every verdict in them, and a joined layer" {
  var seen = Set<Verdict>(), has_joined = false
  for seed in 0..60 {
    usual = random_world(u32(seed))
    for world in [
      usual,
      world_with_scans(u32(seed), blank_chance: 0.1),
      stricter(usual, u32(seed)),
    ] {
      found = program(world)
      expect found == model(world)
      seen.extend(found.map(judged => judged.verdict))
      if found.size > spans(world.air).size { has_joined = true }
    }
  }

  expect Verdict.all.all(verdict => verdict == :confused or seen.has(verdict)) and has_joined
}

test "the random retrievals have every verdict of one scan in them, and joined layers" {
  var seen = Set<Verdict>(), joined = 0
  for seed in 0..200 {
    world = world_with_prior(u32(seed))
    found = program(world)
    seen.extend(found.map(judged => judged.verdict))
    if found.size > spans(world.air).size {
      expect found == model(world)
      joined += 1
    }
  }

  expect Verdict.all.all(verdict => verdict is :mixed_scans | :hidden or seen.has(verdict))

  expect joined >= 5
}

test "a joined layer can be confused with the prior's" {
  world = world_with_prior(337)
  found = program(world)
  expect found.size > spans(world.air).size and found.last()?.verdict == Verdict.confused
  expect found == model(world)
}

test "a blurred layer may run on into a height with no prior" {
  world = world_with_prior(each(169, 255, 708))
  expect program(world) == model(world)
}

// Rule 5: a perfect instrument isn't blamed.

test "a retrieval that reports what its kernels and prior say has every layer" (seed: u32) {
  world = perfect(world_with_prior(seed))
  found = program(world)
  expect found == model(world)
  for judged in found {
    expect judged.ground == if judged.verdict == :confused { none } else { judged.blurred }
    expect (world.verdict_by_readings(judged) == :detected) == (judged.blurred is not none)
    expect judged.verdict != :hidden
  }
}

test "an instrument with the right shape is never blamed, however much a ground layer has to warm" (
  seed: u32,
) {
  world = stricter(perfect(each(random_world(seed), world_with_prior(seed)), each(0, 300)), seed)
  found = program(world)
  expect found.all(judged => judged.verdict is not :missed | :displaced)
  expect found == model(world)
}

// Rule 8: excluded heights don't make a layer too thin, or a miss.

// Returns the program's verdicts in a world, and again after it loses some ground readings.
fn before_and_after_outages(world: World, seed: u32) -> (List<Judged>, List<Judged>) {
  (program(world), program(with_outages(world, seed)))
}

// Returns the verdicts that the readings gave in this world, wherever there's a miss afterwards.
fn verdicts_before_misses(world: World, before: [Judged], after: [Judged]) -> List<Verdict> {
  misses = after
    .filter(judged => judged.verdict == :missed)
    .map(judged => judged.blurred else panic("a miss has a blurred layer"))
  before
    .filter(judged => judged.blurred is some(span) and misses.any(miss => share_air(span, miss)))
    .map(judged => world.verdict_by_readings(judged))
}

fn expect_no_judged_layer_becomes_too_thin(before: [Judged], after: [Judged]) {
  for i, judged in after {
    if judged.verdict.word == "too_thin" { expect before[i].blurred is none }
  }
}

test "losing ground readings never makes a layer too thin that was judged" (seed: u32) {
  (before, after) = before_and_after_outages(random_world(seed), ~seed)
  expect_no_judged_layer_becomes_too_thin(before, after)
}

test "a layer isn't too thin because an exclusion ends its blurred one just short of where it shows" {
  seed: u32 = 1_044_331_817
  (before, after) = before_and_after_outages(random_world(seed), ~seed)
  expect before[3].balloon == Span { base: 600, top: 700, rise: 2000 }
  expect (before[3].verdict, after[3].verdict) == (:displaced, :near_excluded)
}

test "losing ground readings never makes a miss of a layer that the instrument has" (seed: u32) {
  usual = random_world(seed)
  world = each(usual, stricter(usual, seed))
  (before, after) = before_and_after_outages(world, ~seed)
  expect verdicts_before_misses(world, before, after).all(verdict => verdict == :missed)
}

test "losing ground readings never makes a miss of a layer that's matched across several scans" (
  seed: u32,
) {
  usual = world_with_scans(seed, blank_chance: 0.1)
  world = each(usual, stricter(usual, seed))
  (before, after) = before_and_after_outages(world, seed)
  expect verdicts_before_misses(world, before, after)
    .all(verdict => verdict is not :detected | :displaced)
}

test "a layer isn't missed because an exclusion makes a neighbour seem nearer to its match" {
  seed: u32 = 400_608_907
  (before, after) = before_and_after_outages(random_world(seed), ~seed)
  expect before[1].balloon == Span { base: 300, top: 340, rise: 3000 }
  expect (before[1].verdict, after[1].verdict) == (:displaced, :near_excluded)
}

// README.md gives this as a limit.
test "an exclusion can part blurred layers that were hidden together, and so uncover a miss" {
  seed: u32 = 867_164_985
  world = stricter(random_world(seed), seed)
  (before, after) = before_and_after_outages(world, ~seed)
  expect before[0].blurred == Span { base: 120, top: 300, rise: 2900 }
  expect (before[0].verdict, after[0].verdict) == (:hidden, :missed)
  expect not world.has_match(before[0])
}

test "losing weights only leaves a layer too thin if they were all far from it" (seed: u32) {
  world = without_some_weights(world_of_each_kind(seed), seed)
  found = program(world)
  expect found == model(world)
  for judged in found.filter(each => each.verdict.word == "too_thin") {
    Span { base, top, .. } = judged.balloon
    expect world.unweighted.all(height => max(base - height, height - top) > world.max_shift)
  }
}

test "a short prior or a weak response never makes a judged layer too thin or missed" (seed: u32) {
  (whole, lesser) = whole_and_lesser_retrieval(seed)
  (before, after) = (program(whole), program(lesser))
  expect_no_judged_layer_becomes_too_thin(before, after)
  expect verdicts_before_misses(whole, before, after)
    .all(verdict => verdict is not :detected | :displaced)
}

test "a layer isn't too thin because it only shows at a height that the prior stops short of" {
  (whole, lesser) = whole_and_lesser_retrieval(136)
  expect program(whole)[4].blurred is not none and program(lesser)[4].verdict == :near_excluded
}

// Rules 10, 12 and 13: single scans, the prior, and --min-ground-rise.

test "no layer is missed that the instrument has in a record of just one paired scan" (seed: u32) {
  usual = world_with_scans(seed, blank_chance: 0.0)
  world = each(usual, stricter(usual, seed))
  together = program(world)
  for time, scan in world.scans {
    single = World { ..world, scans: Map.of_pairs([(time, scan)]) }
    alone = program(single)
    for i, judged in together {
      if judged.verdict == :missed and judged.blurred is some(span) {
        is_paired = world.heights.any(height => {
          span.base <= height <= span.top and world.nearest(height)?.0 == time
        })

        expect not is_paired or not single.has_match(alone[i])
      }
    }
  }
}

test "a retrieval that repeats its prior is only matched where the balloon's layer is" (seed: u32) {
  usual = world_with_prior(seed)
  scan = Map.of(usual.heights, height => (height, usual.prior_at(height)))
  world = World { ..each(usual, stricter(usual, seed)), scans: Map.of_pairs([(0, scan)]) }
  found = program(world)
  for judged in found.filter(each => each.verdict is :detected | :displaced) {
    expect judged.ground is some(span) and share_air(span, judged.balloon)
  }

  expect found == model(world)
}

test "--min-ground-rise changes no layer of the balloon's, and no verdict on one with no blurred layer" (
  seed: u32,
) {
  world = world_of_each_kind(seed)
  (before, after) = (program(world), program(stricter(world, seed)))
  expect after.size == before.size
  for i, judged in after {
    expect (judged.balloon, judged.blurred) == (before[i].balloon, before[i].blurred)
    if judged.blurred is none { expect judged == before[i] }
  }
}
