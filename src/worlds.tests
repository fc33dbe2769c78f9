// Random worlds for the slow model in layer_model.tests, and changes to make to them.
import random { Rng }
import ./layer_model { Profile, Retrieval, World, at, min_rise, step }

// A walk that keeps a slope for a while, with spikes and dropouts. Round numbers make ties common.
fn random_profile(edit rng: Rng, first: Int, spacing: Int, count: Int) -> Profile {
  var profile = Profile(), value = 0, slope = 0
  for i in 0..count {
    if rng.chance(0.4) { slope = 100 * rng.between(-5, 5) }
    value += slope
    spike = if rng.chance(0.08) { 500 * rng.between(-4, 4) } else { 0 }
    profile[first + i * spacing] = if rng.chance(0.02) { none } else { value + spike }
  }

  profile
}

// The weights may be narrow, broad, lopsided or partly negative.
pub fn random_world(seed: u32) -> World {
  var rng = random.new(seed)
  shapes: List<List<Int>> = [
    [10],
    [1, 2, 4, 2, 1],
    [1, 1, 1, 1, 1, 1, 1, 1, 1, 1],
    [-1, 3, 6, 3, -1],
  ]
  shape = shapes[rng.below(shapes.size)]
  first = rng.between(-6, 2)
  tolerance = 30 * rng.between(0, 3)
  air = random_profile(edit rng, 0, step, 70)
  scan = random_profile(edit rng, 120, 3 * step, 18)
  World {
    air,
    heights: scan.keys(),
    scans: Map.of_pairs([(0, scan)]),
    weights: List.filled_by(shape.size, i => ((first + i) * step, shape[i])),
    tolerance,
    max_shift: tolerance + 30 * rng.between(0, 6),
  }
}

// Adds scans during the climb. Each is the first one made warmer or colder, or else is unrelated to
// it. They lack the heights that the first does, and others by this chance.
pub fn world_with_scans(seed: u32, blank_chance: F64) -> World {
  var world = random_world(seed), rng = random.new(~seed), time = 0
  first = world.scans.values()[0]
  for _ in 0..rng.between(1, 5) {
    time += 12 * rng.between(1, 8)
    other = if rng.chance(0.3) { random_profile(edit rng, 120, 3 * step, 18) } else { first }
    error = 200 * rng.between(-10, 10)
    var scan = Profile()
    for height, reading in first {
      scan[height] = if rng.chance(blank_chance) {
        none
      } else {
        reading.map(value => (at(other, height) else value) + error)
      }
    }

    world.scans[time] = scan
  }

  world
}

// Adds a prior with layers of its own, which may be short of either end of the heights. The
// response wanders, and may be zero or negative.
pub fn world_with_prior(seed: u32) -> World {
  var rng = random.new(seed ^ 0x5555_5555), responses = Map<Int, Int>(), response = 10
  world = random_world(seed)
  for height in world.heights {
    response = if rng.chance(0.1) {
      rng.between(-2, 12)
    } else {
      max(response + rng.between(-1, 1), 0)
    }

    responses[height] = response
  }

  (first, last) = if rng.chance(0.3) { (rng.between(0, 30), rng.between(40, 70)) } else { (0, 70) }
  var prior = random_profile(edit rng, first * step, step, last - first + 1)
  for _, edit value in prior { value = value else 0 }
  min_response = if rng.chance(0.3) { some(rng.between(0, 6)) } else { none }
  World { ..world, retrieval: Retrieval { prior, responses, min_response } }
}

pub fn world_of_each_kind(seed: u32) -> World {
  each(random_world(seed), world_with_scans(seed, blank_chance: 0.1), world_with_prior(seed))
}

// Returns a retrieval with no limit on its response, and the same with a limit or a shorter prior.
pub fn whole_and_lesser_retrieval(seed: u32) -> (World, World) {
  world = world_with_prior(seed)
  var retrieval = world.retrieval else panic("it has a prior"), rng = random.new(~seed)
  retrieval.min_response = none
  whole = World { ..world, retrieval }

  cut = step * rng.between(10, 60)
  match rng.below(3) {
    0 => retrieval.prior.retain((height, _) => height <= cut)
    1 => retrieval.prior.retain((height, _) => height >= cut)
    else => retrieval.min_response = rng.between(0, 10)
  }

  (whole, World { ..world, retrieval })
}

// Asks more of a ground layer. The readings are round numbers, so they're often right on the limit.
pub fn stricter(world: World, seed: u32) -> World {
  var rng = random.new(seed ^ 0x3333_3333)
  World { ..world, min_ground_rise: min_rise + 100 * rng.between(1, 15) }
}

// The instrument has one scan, which is just what its weights and any prior say, plus this error.
pub fn perfect(world: World, error: Int = 0) -> World {
  scan = Map.of(world.heights, height => {
    (height, world.blur(height, source => at(world.air, source)).map(value => value + error))
  })

  World { ..world, scans: Map.of_pairs([(0, scan)]) }
}

pub fn without_some_weights(world: World, seed: u32) -> World {
  var rng = random.new(seed ^ 0x0f0f_0f0f)
  World { ..world, unweighted: world.heights.filter(_ => rng.chance(0.1)) }
}

// Some heights lose their readings in every scan.
pub fn with_outages(take world: World, seed: u32) -> World {
  var rng = random.new(seed)
  for height in copy world.heights {
    if not rng.chance(0.15) { continue }
    for _, edit scan in world.scans { scan[height] = none }
  }

  world
}
