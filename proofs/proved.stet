// The lemmas that the proofs in proved.stet use.

part of proved

// Whether the phases are the surface's all over the island, but for one offset.
spec fn is_parallel(ground: Ground, phases: [Int], surface: [Int], anchor: Int) -> Bool {
  phases.size == surface.size and 0 <= anchor < surface.size and every at, phase in phases {
    if are_joined(ground.grid, ground.marks, anchor, at) {
      phase - surface[at] == phases[anchor] - surface[anchor]
    }
  }
}

// Follows a pixel's guides back to where its island began.
spec fn root_of(ground: Ground, route: Route, phases: [Int], pixel: Int) -> Int {
  require ground.is_route_to(route, phases), ground.is_usable(pixel)
  decreases max(route.turns[pixel], 0)

  guide = route.guides[pixel]
  if guide == pixel { pixel } else { root_of(ground, route, phases, guide) }
}

// Each step from a guide is the surface's own step, so a pixel is as far off as its root.
proof fn follows_its_root(
  ground: Ground,
  route: Route,
  phases: [Int],
  surface: [Int],
  anchor: Int,
  pixel: Int,
) {
  require ground.is_route_to(route, phases),
    surface.size == ground.size(),
    explains(surface, ground, anchor)
  require ground.is_usable(pixel), are_joined(ground.grid, ground.marks, anchor, pixel)

  spec root = root_of(ground, route, phases, pixel)
  claim ground.is_start(root) and are_joined(ground.grid, ground.marks, anchor, root)
  claim phases[pixel] - surface[pixel] == phases[root] - surface[root]

  decreases max(route.turns[pixel], 0)

  guide = route.guides[pixel]
  if guide != pixel {
    islands.joined_to_neighbor(ground.grid, ground.marks, anchor, pixel, guide)
    follows_its_root(ground, route, phases, surface, anchor, guide)
  }
}

// An island has only one start, so all of its pixels have the same root.
proof fn shares_the_offset(
  ground: Ground,
  route: Route,
  phases: [Int],
  surface: [Int],
  anchor: Int,
  pixel: Int,
) {
  require ground.is_route_to(route, phases),
    surface.size == ground.size(),
    explains(surface, ground, anchor)
  require ground.is_usable(anchor), are_joined(ground.grid, ground.marks, anchor, pixel)
  claim 0 <= pixel < phases.size
    and phases[pixel] - surface[pixel] == phases[anchor] - surface[anchor]

  islands.joined_to_itself(ground.grid, ground.marks, anchor)
  follows_its_root(ground, route, phases, surface, anchor, anchor)
  follows_its_root(ground, route, phases, surface, anchor, pixel)
  (a, b) = (root_of(ground, route, phases, anchor), root_of(ground, route, phases, pixel))
  islands.joined_through(ground.grid, ground.marks, anchor, a, b)

  // Each root is preferred to the other, so they're one pixel.
  islands.joined_through(ground.grid, ground.marks, anchor, b, a)
  prove a == b
}

proof fn unwraps_to_the_surface(ground: Ground, phases: [Int], surface: [Int], anchor: Int) {
  require ground.unwraps_to(phases), ground.is_whole(), ground.is_usable(anchor)
  require surface.size == ground.size(), explains(surface, ground, anchor)
  claim is_parallel(ground, phases, surface, anchor)

  prove every route: Route {
    if ground.is_route_to(route, phases) { is_parallel(ground, phases, surface, anchor) }
  } by {
    prove every at, phase in phases {
      if are_joined(ground.grid, ground.marks, anchor, at) {
        phase - surface[at] == phases[anchor] - surface[anchor]
      }
    } by {
      shares_the_offset(ground, route, phases, surface, anchor, at)
    }
  }
}

proof fn nothing_contradicts(surface: [Int], grid: Grid, readings: [Reading], max_step: F64) {
  require is_gentle(surface, grid, readings, max_step), readings.size == grid.width * grid.height
  claim with_contradictions(grid, readings, max_step) == readings.map(reading => reading.mark)

  (marks, wrapped) = (readings.map(reading => reading.mark), readings.map(reading => reading.phase))

  contradictions.slopes_leave_no_residue(grid, marks, wrapped, surface)
}

proof fn every_island_is_sound(
  map: HeightMap,
  readings: [Reading],
  ground: Ground,
  surface: [Int],
  max_step: F64,
) {
  require ground.is_whole(), ground.grid == map.grid(), readings.size == ground.size()
  require map.is_unwrapped_from(ground),
    map.has_true_islands(),
    is_gentle(surface, ground.grid, readings, max_step)
  require every at, reading in readings {
    ground.marks[at] == reading.mark
      and if reading.mark is :measured { ground.wrapped[at] == reading.phase }
  }

  claim is_true_to(map, readings.map(reading => reading.mark), surface)

  prove every at in 0..surface.size {
    if ground.is_usable(at) {
      has_shape(map, ground, surface, at) and map.pixels[at].mark is :measured
    }
  } by {
    a_sound_island_comes_back_whole(map, ground, surface, at)
    islands.joined_to_itself(ground.grid, ground.marks, at)
  }

  prove map.marks() == ground.marks
}

// Whether a spot is within a box of this size. Heights have 100,000 times the room.
spec fn is_within(spot: Spot, size: F64) -> Bool {
  spot.x.abs() <= size * 1e5 and spot.y.abs() <= size * 1e5 and spot.z.abs() <= size * 1e10
}

spec fn is_bounded(relief: Relief) -> Bool {
  relief.labels.size <= 10_000_000_000
    and every at in 0..relief.labels.size { is_within(relief.spot(at), 1.0) }
}

proof fn relief_is_bounded(map: HeightMap, nm_per_cycle: F64) {
  require is_ordinary(map, nm_per_cycle)
  claim is_bounded(map.relief())

  prove every at in 0..map.pixels.size { at / map.width < map.height }
  prove every rise in map.relief().rises { rise.abs() <= 1e10 }
}

// Twice the exact bound leaves room for rounding.
proof fn total_is_bounded(relief: Relief, label: Int, end: Int) {
  require is_bounded(relief), 0 <= end <= relief.labels.size

  spec count = relief.labels[..end].count(other => other == label)
  claim is_within(relief.total(label, end), 2.0 * as_float(count))

  if end > 0 {
    total_is_bounded(relief, label, end - 1)
    sum_is_bounded(
      relief.total(label, end - 1),
      relief.spot(end - 1),
      relief.labels[..end - 1].count(other => other == label),
    )
  }
}

proof fn sum_is_bounded(sum: Spot, spot: Spot, count: Int) {
  require 0 <= count <= 10_000_000_000, is_within(sum, 2.0 * as_float(count)), is_within(spot, 1.0)
  claim is_within(
    Spot { x: sum.x + spot.x, y: sum.y + spot.y, z: sum.z + spot.z },
    2.0 * as_float(count + 1),
  )
}

proof fn mean_is_bounded(relief: Relief, at: Int) {
  require is_bounded(relief), 0 <= at < relief.labels.size
  claim is_within(relief.mean(relief.labels[at]), 3.0)

  label = relief.labels[at]
  total_is_bounded(relief, label, relief.labels.size)
  quotient_is_bounded(
    relief.total(label, relief.labels.size),
    relief.labels.count(other => other == label),
  )
}

proof fn quotient_is_bounded(sum: Spot, count: Int) {
  require 1 <= count <= 10_000_000_000, is_within(sum, 2.0 * as_float(count))

  spec n = as_float(count)
  claim is_within(Spot { x: sum.x / n, y: sum.y / n, z: sum.z / n }, 3.0)
}

proof fn rises_differ_as_phases(map: HeightMap, nm_per_cycle: F64, a: Int, b: Int) {
  require is_ordinary(map, nm_per_cycle), 0 <= a < map.pixels.size, 0 <= b < map.pixels.size
  require map.pixels[a].island > 0, map.pixels[a].island == map.pixels[b].island

  spec rise = as_float(map.pixels[a].unwrapped_phase - map.pixels[b].unwrapped_phase)
  claim rise.abs() <= 1e10
    and (map.relief().spot(a).z - map.relief().spot(b).z - rise).abs() <= 1e-4

  first = map.relief().labels.find(map.pixels[a].island) else a
  base_cancels(
    map.pixels[a].unwrapped_phase,
    map.pixels[b].unwrapped_phase,
    map.pixels[first].unwrapped_phase,
  )
}

proof fn base_cancels(a: Int, b: Int, base: Int) {
  require a.abs() <= 1 << 32, b.abs() <= 1 << 32, base.abs() <= 1 << 32
  claim as_float(a - b).abs() <= 1e10
    and (as_float(a - base) - as_float(b - base) - as_float(a - b)).abs() <= 1e-4
}

proof fn slope_is_bounded(slope: F64, nm_per_cycle: F64) {
  require 1.0 <= nm_per_cycle <= 10_000.0, (slope * (nm_per_cycle / 65_536.0)).abs() <= nm_per_cycle
  claim slope.abs() <= 1e5
}

proof fn mean_cancels(
  a: Spot,
  b: Spot,
  mean: Spot,
  across: F64,
  down: F64,
  rise: F64,
  nm_per_cycle: F64,
) {
  require is_within(a, 1.0), is_within(b, 1.0), is_within(mean, 3.0)
  require across.abs() <= 1e5, down.abs() <= 1e5, 1.0 <= nm_per_cycle <= 10_000.0
  require rise.abs() <= 1e10, (a.z - b.z - rise).abs() <= 1e-4

  spec scale = nm_per_cycle / 65_536.0
  spec of_a = (a.z - mean.z - across * (a.x - mean.x) - down * (a.y - mean.y)) * scale
  spec of_b = (b.z - mean.z - across * (b.x - mean.x) - down * (b.y - mean.y)) * scale
  claim (
    of_a - of_b + across * scale * (a.x - b.x) + down * scale * (a.y - b.y) - rise * scale
  ).abs() <= 0.001
}
