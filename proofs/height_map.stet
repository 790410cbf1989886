// The lemmas that show that a map's labels are in order, and that its phases were unwrapped.

part of height_map

import ../islands { Islands }

pub proof fn firsts_show_the_order(pixels: [Pixel], found: Islands) {
  require pixels.size == found.labels.size
  require every at, pixel in pixels { pixel.island == found.labels[at] }
  claim are_ordered(pixels, found.count())

  // Each island's first pixel is the one that shows that its label is used.
  prove every label in 1..=found.count() { pixels[found.firsts[label - 1]].island == label }
}

pub proof fn phases_show(map: HeightMap, ground: Ground, phases: Phases) {
  require ground.unwraps_to(phases.values), map.has_phases(ground, phases.values)
  claim map.is_unwrapped_from(ground)
}
