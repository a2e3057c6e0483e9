// Where a leak's trickles start, and how far they fall. From there they run as rain does.
import parallel
import random { Rng }
import shading { mix, smoothstep, vec2 }
import ./description { Leak }
import ./frame { Frame, Spot }
import ./noise { Noise }
import ./rain { Terrain, WayOff, batch_size }
import ./route { Route }
import ./runoff { Runoff }
import ./stains { Rates, Stains, was_washed }

// A leak, and each pixel that its water has ever run over.
pub type Trail {
  pub readonly leak: Leak,
  pub readonly frame: Frame,
  pub readonly wetted: List<Bool>,
}
  claim @wetted.size == @frame.pixel_count()
  // A leak's water is never above its mouth.
  claim every i in 0..@wetted.size {
    if @wetted[i] { @frame.spot(i).y >= @frame.spot_at(@leak.center).y }
  }

pub spec fn Trail.is_blank(self) -> Bool {
  every is_wetted in @wetted { not is_wetted }
}

// Whether it has lost nothing in the year from `age`, and gained only where trickles ran, and only
// if the leak was running.
pub spec fn Trail.is_extended_from(self, before: Trail, age: Int, trickles: [u32]) -> Bool {
  identical(@leak, before.leak)
    and @wetted.size == before.wetted.size == trickles.size
    and every i in 0..@wetted.size {
      @wetted[i] == before.wetted[i] or (@wetted[i] and trickles[i] > 0 and @leak.runs_at(age))
    }
}

pub spec fn Trail.covers_new_water(self, before: Runoff, after: Runoff, age: Int) -> Bool {
  @wetted.size == before.trickles.size == after.trickles.size and every i in 0..@wetted.size {
    (after.trickles[i] > 0) == (before.trickles[i] > 0)
      or (after.trickles[i] > 0 and @wetted[i] and @leak.runs_at(age))
  }
}

// Whether water that gets to this row has fallen half of the flow's distance, or to the bottom. The
// mouth's own row counts.
fn is_far_enough(leak: Leak, frame: Frame, row: Int) -> Bool {
  rows = row - frame.spot_at(leak.center).y + 1
  F32(rows) >= leak.flow.farthest_fall / 2 * frame.pixels_per_mm or row == frame.height - 1
}

pub fn Trail.new(leak: Leak, frame: Frame) -> Trail {
  Trail { leak, frame, wetted: List.filled(frame.pixel_count(), false) }
}

// If the leak runs in the year that starts at `age`, adds its trickles to that year's.
pub fn Trail.pass_year(
  edit self,
  terrain: Terrain,
  noise: Noise,
  age: Int,
  supplies: [u16],
  edit runoff: Runoff,
  edit stains: Stains,
) {
  proved require identical(terrain.heights.frame, @frame), identical(runoff.frame, @frame)
  proved require stains.amounts.size == @frame.pixel_count(), supplies.size == @frame.pixel_count()
  claim identical(@frame, old @frame) and identical(runoff.frame, @frame)
  claim stains.amounts.size == @frame.pixel_count()
  claim @is_extended_from(old self, age, runoff.trickles)

  // The water that was there already stays, and all that's added is on the trail.
  claim every route in (old runoff).routes { runoff.routes.has(route) }
  claim @covers_new_water(old runoff, runoff, age)

  // It stains only downstream of rust.
  claim every i in 0..@frame.pixel_count() {
    stains.amounts[i] >= (old stains).amounts[i]
      and (stains.amounts[i] == (old stains).amounts[i]
        or was_washed(runoff.routes, @frame, supplies, i))
  }

  // Whatever lies in the way, one of the leak's new trickles falls far enough.
  claim if @leak.runs_at(age) {
    any k in (old runoff).routes.size..runoff.routes.size {
      is_far_enough(@leak, @frame, runoff.routes[k].end().y)
    }
  }

  if not @leak.runs_at(age) { return }

  leak = copy @leak
  pattern = pattern_of(leak, noise)
  var rng = pattern.of(:stains).variant(age).rng()

  // The proof keeps the same note as `run` does, of whether a trickle has fallen far enough.
  spec var has_fallen = false
  run(leak, terrain, pattern, age, route => {
    invariant @is_extended_from(old self, age, runoff.trickles)
    invariant @covers_new_water(old runoff, runoff, age)
    invariant runoff.routes.size >= (old runoff).routes.size
    invariant if has_fallen {
      any k in (old runoff).routes.size..runoff.routes.size {
        is_far_enough(leak, @frame, runoff.routes[k].end().y)
      }
    }

    @follow(route, supplies, edit rng, edit runoff, edit stains)
    spec has_fallen = has_fallen or is_far_enough(leak, @frame, route.end().y)
  })
}

// Runs one trickle, which wets and stains the panel and adds to the trail.
fn Trail.follow(
  edit self,
  route: Route,
  supplies: [u16],
  edit rng: Rng,
  edit runoff: Runoff,
  edit stains: Stains,
) {
  proved require route.is_inside(@frame), route.spots[0].y == @frame.spot_at(@leak.center).y
  proved require identical(runoff.frame, @frame)
  claim identical(@leak, old @leak) and identical(@frame, old @frame)
  claim identical(runoff.frame, @frame) and runoff.routes == (old runoff).routes + [route]
  claim every i in 0..@wetted.size { @wetted[i] == ((old @wetted)[i] or route.crosses(@frame, i)) }
  claim every i in 0..@wetted.size {
    (runoff.trickles[i] > 0) == ((old runoff).trickles[i] > 0 or route.crosses(@frame, i))
  }

  @add(route)
  runoff.add(route)
  stains.wash(@frame, route, supplies, Rates.random(@frame, edit rng))
}

fn Trail.add(edit self, route: Route) {
  proved require route.is_inside(@frame), route.spots[0].y == @frame.spot_at(@leak.center).y
  claim identical(@leak, old @leak) and identical(@frame, old @frame)
  claim every i in 0..@wetted.size { @wetted[i] == ((old @wetted)[i] or route.crosses(@frame, i)) }

  for spot in route.spots { @wetted[@frame.index(spot)] = true }
}

// The pixels from `left` to `right` in row `y`, with both ends included.
data Mouth { y: Int, left: Int, right: Int }

fn mouth_of(leak: Leak, frame: Frame) -> Mouth {
  center = frame.spot_at(leak.center)
  left = ((leak.center.x - leak.width / 2) * frame.pixels_per_mm).round()
  right = ((leak.center.x + leak.width / 2) * frame.pixels_per_mm).round() - 1
  Mouth {
    y: center.y,
    left: left.to_int_clamped(0, center.x),
    right: right.to_int_clamped(center.x, frame.width - 1),
  }
}

// A leak's pattern goes by its name and not its number, so that adding one never moves another.
fn pattern_of(leak: Leak, noise: Noise) -> Noise {
  var pattern = noise.of(:leaks)
  for byte in leak.name.bytes { pattern = pattern.variant(byte) }
  pattern
}

// Passes `visit` all of the leak's trickles in the year that starts at `age`. There's a long one
// from the middle of the mouth, and then others from all along it. If fittings lead them off the
// panel's side before any has fallen far enough, the long one runs again, with no way off.
fn run(leak: Leak, terrain: Terrain, pattern: Noise, age: Int, visit: fn(Route)) {
  frame = terrain.heights.frame
  mouth = mouth_of(leak, frame)
  year = pattern.of(:rain).variant(age)

  lead = lead_trickle(leak, terrain, year, :along_ledges)
  var has_fallen = is_far_enough(leak, frame, lead.end().y)
  visit(lead)

  farthest = fall_below_mouth(leak, frame)
  pixel_count = mouth.right - mouth.left + 1
  count = pixel_count * leak.flow.trickles_per_pixel
  for first in 0..count by batch_size {
    routes: List<Route> = parallel.filled_by(min(batch_size, count - first), k => {
      var rng = year.variant(first + k).rng()
      start = Spot { x: mouth.left + (first + k) % pixel_count, y: mouth.y }
      share = strength(leak, pattern, frame, start)
      terrain.trace(start, farthest * share * F32(rng.float()).pow(1.6), edit rng)
    })

    for route in routes {
      has_fallen = has_fallen or is_far_enough(leak, frame, route.end().y)
      visit(route)
    }
  }

  if not has_fallen { visit(lead_trickle(leak, terrain, year, :nowhere)) }
}

// How far water can fall below the mouth's own row, which counts toward the flow's distance.
fn fall_below_mouth(leak: Leak, frame: Frame) -> F32 {
  leak.flow.farthest_fall - 1 / frame.pixels_per_mm
}

// The year's long trickle. It takes the same route for any `way_off`, until it meets the side.
fn lead_trickle(leak: Leak, terrain: Terrain, year: Noise, way_off: WayOff) -> Route {
  claim if way_off == :nowhere { is_far_enough(leak, terrain.heights.frame, result.end().y) }
  claim result.is_inside(terrain.heights.frame)
  claim result.spots[0] == terrain.heights.frame.spot_at(leak.center)

  frame = terrain.heights.frame
  var rng = year.branch(:lead_trickle).rng()
  share = 0.6 + F32(rng.float()).powi(2) * 0.4
  fall = fall_below_mouth(leak, frame) * share

  // That's over half of the flow's distance, even after rounding and with the largest pixels.
  prove 0.59 <= share <= 1.01
  prove 100 <= leak.flow.farthest_fall <= 1500
  prove leak.flow.farthest_fall * 0.55 <= fall <= 1600
  prove leak.flow.farthest_fall / 2 * frame.pixels_per_mm <= fall * frame.pixels_per_mm <= 7000

  terrain.trace(frame.spot_at(leak.center), fall, edit rng, way_off)
}

// How freely the mouth runs at a spot, from 0 to 1. It's weak toward its ends and in patches that
// are the same each year, so a streak tapers and has fingers.
fn strength(leak: Leak, pattern: Noise, frame: Frame, spot: Spot) -> F32 {
  x = frame.point(frame.index(spot)).x
  from_middle = (x - leak.center.x).abs() * 2 / (leak.width + 1 / frame.pixels_per_mm)
  patches = pattern.of(:channels).rough(vec2(x / 9, 0.5), 3)
  smoothstep(1.15, 0, from_middle) * mix(0.3, 1, smoothstep(-0.6, 0.5, patches))
}
