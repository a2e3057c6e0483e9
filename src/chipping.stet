// How firmly paint holds, and what makes it let go. Wear is counted in years of weather on a flat
// part of the sheet.
import random { Rng }
import shading { Vec2, direction, saturate, smoothstep, vec2 }
import ./field { Field }
import ./frame { Frame }
import ./noise { Noise }
import ./paintwork { Paintwork }
import ./rust { Depth }

const units_per_year: F32 = 1000

pub fn wear_units(years: F32) -> u32 {
  u32((years * units_per_year).to_int(0, u32.max_value()) else panic("wear is a few centuries"))
}

// Goes from 0 on flat or hollow metal to 1 on a sharp outer edge.
pub fn edges(heights: Field) -> Field {
  surroundings = heights.blurred(2.5)
  Field.of(heights.frame, index => {
    saturate((heights.values[index] - surroundings.values[index]) / 0.55)
  })
}

// Every coat is weak where the steel was badly prepared, and has weak spots of its own too. It
// holds about evenly within a flake, so it comes off in pieces.
pub fn grip(steel: Noise, coat: Noise, point: Vec2) -> u32 {
  flake = flake_center(coat, point)
  flaws = coat.rough(flake / 22, 3) * 0.8 + (coat.white(flake * 9) - 0.5) * 0.7
  sweep = steel.branch(:grip_sweep).smooth(flake / 330) * 0.5
  wear_units((preparation(steel, flake) * 0.8 + flaws + sweep).exp() * 74)
}

// How well the steel was cleaned before it was painted, mostly from -1 to 1.
fn preparation(steel: Noise, point: Vec2) -> F32 { steel.rough(point.over(vec2(70, 95)), 5) }

// Paint cracks into ragged flakes. Returns the middle of the one that a point is in.
pub fn flake_center(noise: Noise, point: Vec2) -> Vec2 {
  ragged =
    point + vec2(noise.rough(point / 3, 2), noise.branch(:flake_edges).rough(point / 3, 2)) * 0.8
  noise.nearest_site(ragged / 3.2) * 3.2
}

// Paint draws back from an edge as it dries, and an edge takes more rubbing. Rust swells, and
// pushes off the paint above it.
pub fn yearly_wear(edge: F32, moisture: u16, rust: Depth) -> u32 {
  weather = 0.75 + F32(moisture) / 250
  swelling = smoothstep(0, 800, F32(rust)) * (14 + F32(moisture) * 0.16)
  wear_units(weather + edge * edge * 11 + swelling)
}

// How fast rust creeps under the paint here in a wet year, in millimetres. It varies so widely
// that rust spreads in lobes, and leaves islands of sound paint.
pub fn creep_speed(steel: Noise, point: Vec2) -> F32 {
  (steel.branch(:creep_speed).rough(point / 7, 3) * 1.3 - preparation(steel, point) * 1.5).exp()
    * 0.13
}

// Gives the panel a year's knocks and scratches. Most of them land on edges.
pub fn knock(edit paintwork: Paintwork, edges: Field, noise: Noise, edit rng: Rng) {
  claim paintwork.is_worn_from(old paintwork)

  frame = edges.frame
  size = frame.size()
  for _ in 0..times(size.x * size.y / 900, edit rng) {
    point = size.times(vec2(F32(rng.float()), F32(rng.float())))
    radius = 0.4 + F32(rng.float()).powi(7) * 4
    traffic = smoothstep(0, 0.9, noise.rough(point / 110, 3))
    likelihood = 0.015 + traffic * 0.3 + edges.values[frame.index_at(point)] * 0.7
    if rng.chance(likelihood) { chip(edit paintwork, frame, noise, point, radius) }
  }

  for _ in 0..times(size.x * size.y / 1_500_000, edit rng) {
    start = size.times(vec2(F32(rng.float()), F32(rng.float())))
    heading = F32(rng.float()) * 6.3
    for step in 0..rng.between(40, 240) {
      point = start + direction(heading + F32(step) * 0.0007) * (F32(step) * 0.3)
      radius = 0.3 + noise.rough(point / 7, 2) * 0.5
      if radius > 0.1 { chip(edit paintwork, frame, noise, point, radius) }
    }
  }
}

// Rounds up or down at random, so that a small panel gets its share of rare events.
fn times(expected: F32, edit rng: Rng) -> Int {
  (F64(expected) + rng.float()).floor().to_int() else panic("a panel's area is finite")
}

// A chip is deepest in the middle, so the lower coats show as rims around it.
fn chip(edit paintwork: Paintwork, frame: Frame, noise: Noise, center: Vec2, radius: F32) {
  claim paintwork.is_worn_from(old paintwork)

  reach = vec2(radius, radius) * 2
  frame.for_each_between(center - reach, center + reach, index => {
    point = frame.point(index)
    outline = radius * (1 + noise.rough(point / (radius * 1.6), 3) * 0.7)
    depth = (outline - (point - center).length()) / radius
    if depth > 0 { paintwork.wear_at(index, wear_units(20 + depth * 420)) }
  })
}
