// Randomness that depends only on where it's asked for, so a pebble is in the same place however
// much of the cliff is painted.

// A number from 0 up to 1.
pub fn noise(seed: Int, index: Int) -> F64 {
  ((F64(seed % 100_000) * 12.9898 + F64(index) * 78.233).sin() * 43758.5453).floor_mod(1.0)
}

pub fn noise_between(seed: Int, index: Int, low: F64, high: F64) -> F64 {
  low + (high - low) * noise(seed, index)
}

// A jagged line between -1 and 1, with a corner every `spacing` along it.
pub fn zigzag(seed: Int, x: F64, spacing: F64) -> F64 {
  corner = (x / spacing).floor()
  index = corner.to_int_clamped(-1_000_000, 1_000_000)
  (before, after) = (noise(seed, index), noise(seed, index + 1))
  (before + (after - before) * (x / spacing - corner)) * 2.0 - 1.0
}
