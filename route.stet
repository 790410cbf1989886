// The rule that unwrapping follows, as terms for claims. None of this is built.

import ./grid { Grid }
import ./islands { are_joined }
import ./phase { Wrapped, step }
import ./reading { Mark, Reading }
import ./reliability { Level }

// What there is to unwrap.
pub spec data Ground { grid: Grid, marks: List<Mark>, wrapped: List<Wrapped>, levels: List<Level> }

pub spec fn ground_of(grid: Grid, readings: [Reading], levels: [Level]) -> Ground {
  (marks, wrapped) = (readings.map(reading => reading.mark), readings.map(reading => reading.phase))
  Ground { grid, marks, wrapped, levels }
}

// When each pixel was unwrapped, and which neighbor it followed. One that began an island is its
// own guide.
pub spec data Route { turns: List<Int>, guides: List<Int> }

pub spec fn Ground.size(self) -> Int { @grid.width * @grid.height }

pub spec fn Ground.is_whole(self) -> Bool {
  @marks.size == @size() and @wrapped.size == @size() and @levels.size == @size()
}

pub spec fn Ground.is_usable(self, pixel: Int) -> Bool {
  0 <= pixel < @marks.size and @marks[pixel] is :measured
}

pub spec fn Ground.are_linked(self, a: Int, b: Int) -> Bool {
  @is_usable(a) and @is_usable(b) and @grid.are_neighbors(a, b)
}

// Whether a pixel is its island's most reliable one, or the first of several.
pub spec fn Ground.is_start(self, pixel: Int) -> Bool {
  0 <= pixel < @levels.size and every other, level in @levels {
    if are_joined(@grid, @marks, pixel, other) {
      @levels[pixel] > level or (@levels[pixel] == level and pixel <= other)
    }
  }
}

// Whether these phases come of unwrapping every usable pixel by the rule.
pub spec fn Ground.unwraps_to(self, unwrapped: [Int]) -> Bool {
  opaque

  any route: Route { @is_route_to(route, unwrapped) }
}

pub spec fn Ground.is_route_to(self, route: Route, unwrapped: [Int]) -> Bool {
  @fits(route, unwrapped) and every pixel in 0..@size() {
    if @is_usable(pixel) {
      @follows_guide(route, unwrapped, pixel) and @was_clearest(route.turns, pixel)
    }
  }
}

pub spec fn Ground.fits(self, route: Route, unwrapped: [Int]) -> Bool {
  @is_whole()
    and route.turns.size == @size()
    and route.guides.size == @size()
    and unwrapped.size == @size()
}

// Whether a pixel starts its island, and keeps its phase, or else takes the shortest step from the
// most reliable of its neighbors that went before it.
pub spec fn Ground.follows_guide(self, route: Route, unwrapped: [Int], pixel: Int) -> Bool {
  require @fits(route, unwrapped), 0 <= pixel < @size()

  (guide, turns) = (route.guides[pixel], route.turns)
  if guide == pixel {
    return @is_start(pixel) and unwrapped[pixel] == @wrapped[pixel]
  }

  @are_linked(guide, pixel)
    and 0 <= turns[guide] < turns[pixel]
    and unwrapped[pixel] == unwrapped[guide] + step(@wrapped[guide], @wrapped[pixel])
    and every other in 0..@size() {
      if @are_linked(other, pixel) and turns[other] < turns[pixel] {
        @levels[other] <= @levels[guide]
      }
    }
}

// Whether a pixel had its turn to itself, when no more reliable one was beside those that were
// done.
pub spec fn Ground.was_clearest(self, turns: [Int], pixel: Int) -> Bool {
  require @is_whole(), turns.size == @size(), 0 <= pixel < @size()

  every other in 0..@size() {
    (other == pixel or turns[other] != turns[pixel]) and every done in 0..@size() {
      if @are_linked(done, other) and turns[done] < turns[pixel] < turns[other] {
        @levels[other] <= @levels[pixel]
      }
    }
  }
}
