// Where rain lands, and how it trickles down the panel and around what stands out from it.
import parallel
import random { Rng }
import shading { Vec2, saturate, smoothstep, vec2 }
import ./description { Shelter }
import ./field { Field }
import ./frame { Frame, Spot }
import ./noise { Noise }
import ./route { Route, Step }

// How many trickles cross an open pixel in a wet year, on average.
pub const usual_trickles: F32 = 3

const mean_trickle_length: F32 = 240
const steepest_climb: F32 = 0.6

// Routes are traced this many at a time, so that they're never all in memory.
pub const batch_size = 512

pub type Terrain {
  pub readonly heights: Field,
  rounded: Field,                // the heights as a bead of water feels them
  drift: Field,                  // how far water is drawn to the right as it falls by 1
  pub readonly exposure: Field,  // the share of the rain that lands on each pixel
}
  claim every share in @exposure.values { 0 <= share <= 1 }

pub fn Terrain.new(heights: Field, shelters: [Shelter], noise: Noise) -> Terrain {
  frame = heights.frame
  rounded = heights.blurred(3.5)
  Terrain {
    heights,
    drift: Field.of(frame, index => drift(rounded.slope(index), noise, frame.point(index))),
    rounded,
    exposure: Field.of(frame, index => exposure(shelters, frame.point(index))),
  }
}

// No rain lands inside a shelter, and it builds up over the 15 mm outside.
fn exposure(shelters: [Shelter], point: Vec2) -> F32 {
  claim 0 <= result <= 1

  var share: F32 = 1
  for shelter in shelters {
    outside = (point - shelter.center).abs() - shelter.size / 2
    share *= smoothstep(0, 15, max(outside.x, outside.y))
  }

  saturate(share)  // Rounding could take it just over 1.
}

// Water clings to the underside of an obstacle, and follows it to its lowest point. Under a level
// edge it gathers at drip points, and on the open sheet it keeps to faint channels.
fn drift(slope: Vec2, noise: Noise, point: Vec2) -> F32 {
  channels =
    noise.smooth(point.over(vec2(6, 110))) * 0.05 + noise.smooth(point.over(vec2(31, 160))) * 0.08
  underside = smoothstep(0, 0.12, -slope.y)
  if underside == 0 { return channels }

  // The pull is stronger than it takes to follow the contour, or water would lag and fall away.
  contour = -1.6 * slope.x * slope.y / (slope.x * slope.x + slope.y * slope.y * 0.02)
  drip_points = noise.smooth(point.over(vec2(24, 300))) * 3 * smoothstep(0.05, 0, slope.x.abs())
  channels + (contour + drip_points) * underside
}

// Passes a year's trickles to `visit`, from left to right. `rainfall` is 1 in a wet year.
pub fn Terrain.rain(self, rainfall: F32, year: Noise, visit: fn(Route)) {
  if rainfall == 0 { return }

  frame = @heights.frame
  share = rainfall * usual_trickles / (mean_trickle_length * frame.pixels_per_mm)
  count = (F32(frame.pixel_count()) * share).ceil().to_int() else panic("rainfall is finite")
  for first in 0..count by batch_size {
    routes: List<Route?> = parallel.filled_by(min(batch_size, count - first), k => {
      var rng = year.variant(first + k).rng()
      start = Spot {
        x: ((first + k) * frame.width + rng.below(frame.width)) / count,
        y: rng.below(frame.height),
      }

      if not rng.chance(@exposure.at(start.x, start.y)) { return none }
      @trace(start, mean_trickle_length * (0.2 + F32(rng.float()) * 1.6), edit rng)
    })

    for found in routes {
      if found is some(route) { visit(route) }
    }
  }
}

// Where a trickle can run off the panel's side. Elsewhere it goes on down the side, and over any
// fitting that's there.
pub type WayOff =
  | anywhere      // wherever it drifts to the side, or a fitting leads it there
  | along_ledges  // only where a fitting blocks its way down, and leads it to the side
  | nowhere       // never, so it always falls its whole length, or to the bottom

// Follows a trickle until it has fallen `length` millimetres and dried, or leaves the panel.
pub fn Terrain.trace(
  self,
  start: Spot,
  length: F32,
  edit rng: Rng,
  way_off: WayOff = :anywhere,
) -> Route {
  proved require @heights.frame.has(start)

  // Water never runs over the border, where it would come back in at the other end of a column.
  claim result.spots[0] == start and result.is_inside(@heights.frame)

  // Nothing stops a trickle that has no way off.
  claim if way_off == :nowhere {
    result.end().y - start.y == (length * @heights.frame.pixels_per_mm).to_int_clamped(
      0,
      @heights.frame.height - 1 - start.y,
    )
  }

  frame = @heights.frame
  var route = Route.new(start)
  var sway = F32(rng.float()) - 0.5, lean: F32 = 0

  // A trickle runs only so far along a ledge before it spills over.
  patience = (32 + F32(rng.float()).powi(2) * 80) * frame.pixels_per_mm
  favorite: Step = if rng.chance(0.5) { :left } else { :right }
  clinging = 0.15 + F32(rng.float()) * 1.2  // A heavy trickle falls away from an underside sooner.
  var detour: F32 = 0, free_fall: F32 = 0

  for fallen in 0..(length * frame.pixels_per_mm).to_int_clamped(0, frame.height - 1 - start.y) {
    invariant route.end().y == start.y + fallen

    lean += ((F32(rng.float()) - 0.5) * 0.06 - lean * 0.03 / frame.pixels_per_mm)
    sway += @drift.values[frame.index(route.end())] * clinging + lean * 0.22
    while sway.abs() > 0.5 {
      side: Step = if sway < 0 { :left } else { :right }
      if frame.has(route.peek(side)) {
        if not @is_blocked(route, side) { route.go(side) }
      } else if way_off == :anywhere {
        return route
      }

      sway -= sway.sign()
    }

    if @is_blocked(route, :down) {
      free_fall = 0
      side = @way_around(route.end()) else favorite
      while detour < patience and @is_blocked(route, :down) {
        if not frame.has(route.peek(side)) {
          if way_off == :nowhere { break }
          return route
        }

        if @is_blocked(route, side) { break }
        route.go(side)
        detour += 1
      }
    }

    route.go(:down)
    free_fall += 1
    if free_fall > 4 * frame.pixels_per_mm { detour = 0 }
  }

  route
}

fn Terrain.is_blocked(self, route: Route, step: Step) -> Bool {
  from = route.end()
  to = route.peek(step)
  rise = @heights.at(to.x, to.y) - @heights.at(from.x, from.y)
  rise * @heights.frame.pixels_per_mm > steepest_climb
}

// The side on which an obstacle falls away, or none if it's level.
fn Terrain.way_around(self, spot: Spot) -> Step? {
  slope = @rounded.slope(@heights.frame.index(spot)).x
  if slope > 0.002 { :left } else if slope < -0.002 { :right } else { none }
}

// How wet each pixel is over a year, where 100 is about usual for the open sheet in a wet one.
// `trickles` counts those that crossed each pixel. Hollows are slow to dry.
pub fn Terrain.moisture(self, rainfall: F32, trickles: [u32]) -> List<u16> {
  proved require 0 <= rainfall <= 2
  claim result.size == trickles.size
  claim every i in 0..trickles.size {
    if trickles[i] > 0 { result[i] > 0 }
  }

  claim every i in 0..trickles.size {
    if trickles[i] == 0 and (rainfall == 0 or @exposure.values[i] == 0) { result[i] == 0 }
  }

  parallel.filled_by(trickles.size, index => {
    hollow = smoothstep(0, 0.6, @rounded.values[index] - @heights.values[index])
    wetness(rainfall * @exposure.values[index], trickles[index], hollow)
  })
}

fn wetness(rain: F32, trickles: u32, hollow: F32) -> u16 {
  proved require 0 <= rain <= 3, 0 <= hollow <= 2
  claim if trickles > 0 { result > 0 }
  claim if trickles == 0 and rain == 0 { result == 0 }

  running = (F32(trickles) / usual_trickles).sqrt()
  prove if trickles == 0 { running == 0 }
  level = (rain * 45 + running * 55) * (1 + hollow * 0.9)
  u16(level.ceil().to_int_clamped(0, 1000))  // A pixel can only be so wet.
}
