// Phases are whole numbers of 65,536ths of a cycle, so that adding a cycle never rounds anything.

import math { tau }

// One whole cycle, in the units of a phase.
export const cycle = 65_536

pub const half_cycle = cycle / 2

// A phase whose whole cycles are missing.
pub type Wrapped = u16

pub fn from_radians(angle: F64) -> Wrapped {
  units = (angle / tau * F64(cycle)).round().to_int() else panic("an angle is finite")
  u16(units.floor_mod(cycle))
}

// Returns the shortest way around the cycle from one phase to another.
pub fn step(from: Wrapped, to: Wrapped) -> Int {
  claim -half_cycle <= result < half_cycle
  claim (Int(from) + result - Int(to)) % cycle == 0

  (Int(to) - Int(from) + half_cycle).floor_mod(cycle) - half_cycle
}
