// The mirrors that more than one file of tests looks at.

import random
import ./bench { Bench }
import ./height_map { HeightMap }

// A tilted bowl's height in cycles, which is many cycles deep across 40 by 30 pixels.
pub fn bowl(x: F64, y: F64) -> F64 { 0.004 * (x * x + y * y) - 0.2 * x + 0.05 * y }

// A tilted bowl of 5 by 5 pixels, which curves more across than down.
pub fn oval_bowl() -> Bench {
  Bench.of_exact_nm(5, 5, (x, y) => 10.0 * x + 23.0 * (x - 2.0).powi(2) + 17.0 * (y - 2.0).powi(2))
}

// Measures a rough mirror of any size up to `max_side` each way, with up to half of it masked.
pub fn broken_mirror(edit rng: random.Rng, max_side: Int) -> HeightMap {
  (width, height, covered) = (rng.between(1, max_side), rng.between(1, max_side), 0.5 * rng.float())
  var bench = Bench.of_exact_nm(width, height, (_, _) => F64(rng.below(200)))
  bench.cover((_, _) => rng.chance(covered))
  bench.measure_exact_nm()
}
