// The lemmas that the proofs in proved.stet use.

part of proved

// Whether the phases are the surface's all over the island, but for one offset.
spec fn is_parallel(ground: Ground, phases: [Int], surface: [Int], anchor: Int) -> Bool {
  phases.size == surface.size and 0 <= anchor < surface.size and every at, phase in phases {
    if are_joined(ground.grid, ground.marks, anchor, at) {
      phase - surface[at] == phases[anchor] - surface[anchor]
    }
  }
}

// Follows a pixel's guides back to where its island began.
spec fn root_of(ground: Ground, route: Route, phases: [Int], pixel: Int) -> Int {
  require ground.is_route_to(route, phases), ground.is_usable(pixel)
  decreases max(route.turns[pixel], 0)

  guide = route.guides[pixel]
  if guide == pixel { pixel } else { root_of(ground, route, phases, guide) }
}

// Each step from a guide is the surface's own step, so a pixel is as far off as its root.
proof fn follows_its_root(
  ground: Ground,
  route: Route,
  phases: [Int],
  surface: [Int],
  anchor: Int,
  pixel: Int,
) {
  require ground.is_route_to(route, phases),
    surface.size == ground.size(),
    explains(surface, ground, anchor)
  require ground.is_usable(pixel), are_joined(ground.grid, ground.marks, anchor, pixel)

  spec root = root_of(ground, route, phases, pixel)
  claim ground.is_start(root) and are_joined(ground.grid, ground.marks, anchor, root)
  claim phases[pixel] - surface[pixel] == phases[root] - surface[root]

  decreases max(route.turns[pixel], 0)

  guide = route.guides[pixel]
  prove ground.follows_guide(route, phases, pixel)
  if guide != pixel {
    islands.joined_to_neighbor(ground.grid, ground.marks, anchor, pixel, guide)
    follows_its_root(ground, route, phases, surface, anchor, guide)
    prove phases[pixel] - phases[guide] == surface[pixel] - surface[guide]
  }
}

// An island has only one start, so all of its pixels have the same root.
proof fn shares_the_offset(
  ground: Ground,
  route: Route,
  phases: [Int],
  surface: [Int],
  anchor: Int,
  pixel: Int,
) {
  require ground.is_route_to(route, phases),
    surface.size == ground.size(),
    explains(surface, ground, anchor)
  require ground.is_usable(anchor), are_joined(ground.grid, ground.marks, anchor, pixel)
  claim 0 <= pixel < phases.size
    and phases[pixel] - surface[pixel] == phases[anchor] - surface[anchor]

  prove ground.is_usable(pixel)

  islands.joined_to_itself(ground.grid, ground.marks, anchor)
  follows_its_root(ground, route, phases, surface, anchor, anchor)
  follows_its_root(ground, route, phases, surface, anchor, pixel)
  (a, b) = (root_of(ground, route, phases, anchor), root_of(ground, route, phases, pixel))
  islands.joined_through(ground.grid, ground.marks, anchor, a, b)
  islands.joined_through(ground.grid, ground.marks, anchor, b, a)
  prove a == b
}

proof fn unwraps_to_the_surface(ground: Ground, phases: [Int], surface: [Int], anchor: Int) {
  require ground.unwraps_to(phases), ground.is_whole(), ground.is_usable(anchor)
  require surface.size == ground.size(), explains(surface, ground, anchor)
  claim is_parallel(ground, phases, surface, anchor)

  prove every route: Route {
    if ground.is_route_to(route, phases) { is_parallel(ground, phases, surface, anchor) }
  } by {
    prove every at, phase in phases {
      if are_joined(ground.grid, ground.marks, anchor, at) {
        phase - surface[at] == phases[anchor] - surface[anchor]
      }
    } by {
      shares_the_offset(ground, route, phases, surface, anchor, at)
    }
  }
}

proof fn is_not_torn(ground: Ground, phases: [Int], surface: [Int], anchor: Int) {
  require ground.is_whole(), surface.size == ground.size(), explains(surface, ground, anchor)
  require is_parallel(ground, phases, surface, anchor)
  claim every at in 0..phases.size {
    if are_joined(ground.grid, ground.marks, anchor, at) {
      ground.is_usable(at) and not is_torn(ground.grid, ground.marks, phases, at)
    }
  }

  prove every a in 0..phases.size {
    every b in 0..phases.size {
      if are_joined(ground.grid, ground.marks, anchor, a) and ground.are_linked(a, b) {
        (phases[a] - phases[b]).abs() < 32_768
      }
    }
  } by {
    islands.joined_to_neighbor(ground.grid, ground.marks, anchor, a, b)
  }
}

proof fn nothing_is_screened(surface: [Int], grid: Grid, readings: [Reading], max_step: F64) {
  require is_gentle(surface, grid, readings, max_step), readings.size == grid.width * grid.height
  claim every at, reading in readings {
    screened_mark(grid, readings, max_step, at) == reading.mark
  }

  (marks, wrapped) = (readings.map(reading => reading.mark), readings.map(reading => reading.phase))
  prove every a in 0..marks.size {
    every b in 0..marks.size {
      if marks[a] is :measured and marks[b] is :measured and grid.are_neighbors(a, b) {
        phase.step(wrapped[a], wrapped[b]) == surface[b] - surface[a]
      }
    }
  }

  contradictions.slopes_leave_no_residue(grid, marks, wrapped, surface)
}

proof fn every_island_is_sound(
  map: HeightMap,
  readings: [Reading],
  ground: Ground,
  surface: [Int],
  max_step: F64,
) {
  require ground.is_whole(), ground.grid == map.grid(), readings.size == ground.size()
  require map.is_unwrapped_from(ground),
    map.has_true_islands(),
    is_gentle(surface, ground.grid, readings, max_step)
  require every at, reading in readings {
    ground.marks[at] == reading.mark
      and if reading.mark is :measured { ground.wrapped[at] == reading.phase }
  }

  claim is_true_to(map, readings, surface)

  prove every at in 0..surface.size {
    if ground.is_usable(at) {
      has_shape(map, ground, surface, at) and map.pixels[at].mark is :measured
    }
  } by {
    prove every a in 0..surface.size {
      if are_joined(ground.grid, ground.marks, at, a) { ground.is_usable(a) }
    }

    a_sound_island_comes_back_whole(map, ground, surface, at)
    islands.joined_to_itself(ground.grid, ground.marks, at)
  }

  prove map.marks() == ground.marks
}
