// Irregular patterns that depend only on a seed and a place, so they never use up random numbers.
import random { Rng }
import shading { Vec2, mix, vec2 }

pub type Noise { key: u64 }

pub fn Noise.new(seed: u32) -> Noise { Noise { key: scramble(u64(seed) + 1) } }

// Each use has its own pattern, so that one doesn't echo another. A pattern goes by its position
// here, so a new use has to go last, or every old description would give other pictures.
pub type Purpose =
  | fittings
  | preparation
  | coats
  | knocks
  | texture
  | channels
  | rain
  | creep
  | stains
  | scrapes
  | leaks

pub fn Noise.of(self, purpose: Purpose) -> Noise { @variant(Int(purpose)) }

// A use that branches off another's pattern. The numbers are arbitrary, and are chosen to miss
// those of that pattern's octaves, coats or trickles. Never change one, or every old description
// would give other pictures.
pub table Branch | number: Int {
  flake_edges    | 7   // of `preparation`, and of each coat
  grip_sweep     | 8   // of `preparation`
  creep_speed    | 9   // of `preparation`
  rust_scale     | -1  // of `texture`
  rust_grain     | -2  // of `texture`
  rust_maturity  | -3  // of `texture`
  stain_mottling | -4  // of `texture`
  grime_mottling | -5  // of `texture`
  rim_width      | -1  // of an age's `scrapes`
  lead_trickle   | -1  // of a leak's year
}

pub fn Noise.branch(self, branch: Branch) -> Noise { @variant(branch.number) }

// Returns one of many patterns that are unrelated to this one and to each other.
pub fn Noise.variant(self, number: Int) -> Noise {
  Noise { key: scramble(@key +% u64.wrap(number) *% 0x9e37_79b9_7f4a_7c15 +% 1) }
}

// Random numbers for events, such as one year's knocks.
pub fn Noise.rng(self) -> Rng { random.new(@key) }

fn scramble(bits: u64) -> u64 {
  first = (bits ^ (bits >> 30)) *% 0xbf58_476d_1ce4_e5b9
  second = (first ^ (first >> 27)) *% 0x94d0_49bb_1331_11eb
  second ^ (second >> 31)
}

// Two numbers from 0 to 1 for a corner of the unit grid.
fn Noise.at_corner(self, corner: Vec2) -> Vec2 {
  x = u64.wrap(corner.x.to_int_clamped())
  y = u64.wrap(corner.y.to_int_clamped())
  bits = scramble(@key +% x *% 0x9e37_79b9_7f4a_7c15 +% y *% 0xc2b2_ae3d_27d4_eb4f)
  vec2(F32(u16.wrap(bits)), F32(u16.wrap(bits >> 32))) / 65_536
}

// A number from 0 to 1 that's the same all over each unit square.
pub fn Noise.white(self, point: Vec2) -> F32 { @at_corner(point.map(F32.floor)).x }

// Gradient noise, which is mostly from -1 to 1, with bumps about 1 apart.
pub fn Noise.smooth(self, point: Vec2) -> F32 {
  corner = point.map(F32.floor)
  within = point - corner
  ease = within.map(t => t * t * t * (t * (t * 6 - 15) + 10))
  top = mix(@ramp(corner, within, vec2(0, 0)), @ramp(corner, within, vec2(1, 0)), ease.x)
  bottom = mix(@ramp(corner, within, vec2(0, 1)), @ramp(corner, within, vec2(1, 1)), ease.x)
  mix(top, bottom, ease.y) * 4
}

fn Noise.ramp(self, corner: Vec2, within: Vec2, step: Vec2) -> F32 {
  (@at_corner(corner + step) - vec2(0.5, 0.5)).dot(within - step)
}

// Smooth noise with finer detail laid over it. Each octave is turned, to hide the grid.
pub fn Noise.rough(self, point: Vec2, octaves: Int) -> F32 {
  var total: F32 = 0, strength: F32 = 0.8, at = point
  for octave in 0..octaves {
    at = at.rotate(vec2(0.8, 0.6))
    total += @variant(octave).smooth(at) * strength
    at = at * 2.1
    strength *= 0.62
  }

  total
}

// Returns the nearest of some scattered sites, about 1 apart. The points that share one make a
// polygon.
pub fn Noise.nearest_site(self, point: Vec2) -> Vec2 {
  var nearest = point + vec2(9, 9)
  for k in 0..9 {
    corner = point.map(F32.floor) + vec2(F32(k % 3 - 1), F32(k / 3 - 1))
    site = corner + @at_corner(corner)
    if (site - point).length_squared() < (nearest - point).length_squared() { nearest = site }
  }

  nearest
}

test "noise is centered on 0, varies, and differs between variants" (seed: u32) {
  noise = Noise.new(seed)
  points = List.filled_by(400, i => vec2(F32(i % 20), F32(i / 20)) * 1.37)
  expect points.sum(point => noise.rough(point, 3)).abs() < 60
  expect points.any(point => noise.smooth(point) > 0.5)
  expect points.any(point => noise.variant(1).smooth(point) != noise.variant(2).smooth(point))
}
