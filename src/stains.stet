// Rust that water has carried down the panel and left on its surface.
import random { Rng }
import ./coats { Coats }
import ./frame { Frame, Spot }
import ./route { Route }
import ./rust { Depth }

pub type Stains { pub readonly amounts: List<u32> }

pub fn Stains.none_yet(pixel_count: Size) -> Stains {
  Stains { amounts: List.filled(pixel_count, u32(0)) }
}

// What a trickle exchanges with each pixel that it crosses, in 65,536ths.
pub data Rates {
  dissolving: u16,  // of the difference between its load and what the rust there could give it
  settling: u16,    // of its load
}

// A trickle takes up rust within a few millimetres. Most drop it within a hand's breadth, and a
// few carry it much farther.
pub fn Rates.random(frame: Frame, edit rng: Rng) -> Rates {
  reach = 18 + F32(rng.float()).powi(3) * 170
  Rates { dissolving: rate(frame, 9), settling: rate(frame, reach) }
}

fn rate(frame: Frame, millimetres: F32) -> u16 {
  per_pixel = 65_536 / (millimetres * frame.pixels_per_mm)
  u16(per_pixel.to_int(0, 65_535) else panic("a pixel is at most 4 mm across"))
}

// How much rust a trickle can take up from a pixel. Paint lets a little weep through.
pub fn supply(depth: Depth, coats: Coats) -> u16 {
  claim (result > 0) == (depth > 0)

  loose = min(depth, 500)
  if coats.is_bare() { loose * 120 } else { loose * 20 }
}

// Runs one trickle down its route. It takes up rust, and leaves some on each pixel after that.
pub fn Stains.wash(edit self, frame: Frame, route: Route, supplies: [u16], rates: Rates) {
  require frame.pixel_count() == @amounts.size, supplies.size == @amounts.size
  claim @amounts.size == (old @amounts).size
  claim every i in 0..@amounts.size { @amounts[i] >= (old @amounts)[i] }

  // A pixel is stained only if the trickle crossed it, at or after some rust.
  claim every i in 0..@amounts.size {
    if @amounts[i] != (old @amounts)[i] { is_downstream_of_rust(frame, route.spots, supplies, i) }
  }

  var load = 0
  for step, spot in route.spots {
    invariant 0 <= load <= 65_535
    invariant load == 0 or any j in 0..step { supplies[frame.index(route.spots[j])] > 0 }

    index = frame.index(spot)
    load -= load * rates.settling / 65_536
    load += max(supplies[index] - load, 0) * rates.dissolving / 65_536
    @amounts[index] = @amounts[index].saturating_add(u32(load / 64))
  }
}

pub spec fn is_downstream_of_rust(
  frame: Frame,
  spots: [Spot],
  supplies: [u16],
  index: Int,
) -> Bool {
  any k in 0..spots.size {
    frame.index(spots[k]) == index and any j in 0..k + 1 { supplies[frame.index(spots[j])] > 0 }
  }
}

// Whether one of these routes reaches the pixel at or after a rusty one.
pub spec fn was_washed(routes: [Route], frame: Frame, supplies: [u16], index: Int) -> Bool {
  any route in routes { is_downstream_of_rust(frame, route.spots, supplies, index) }
}

// Whether no stain has shrunk, and each that has grown is on one of these routes, at or after rust.
pub spec fn Stains.is_washed_from(
  self,
  before: Stains,
  routes: [Route],
  frame: Frame,
  supplies: [u16],
) -> Bool {
  @amounts.size == before.amounts.size and every i in 0..@amounts.size {
    @amounts[i] >= before.amounts[i]
      and (@amounts[i] == before.amounts[i] or was_washed(routes, frame, supplies, i))
  }
}

pub spec fn is_level_with_or_below_rust(frame: Frame, depths: [Depth], index: Int) -> Bool {
  any j in 0..depths.size { depths[j] > 0 and j % frame.height <= index % frame.height }
}

// Water never climbs, so a stain can't be higher than the rust that it came from.
pub proof fn downstream_is_lower(frame: Frame, route: Route, depths: [Depth], index: Int) {
  require route.is_inside(frame), depths.size == frame.pixel_count()

  claim if is_downstream_of_rust(frame, route.spots, depths, index) {
    is_level_with_or_below_rust(frame, depths, index)
  }
}

// Sun and rain take away a share of every stain each year.
pub fn Stains.fade(edit self) {
  claim @amounts.size == (old @amounts).size
  claim every i in 0..@amounts.size { @amounts[i] == faded((old @amounts)[i]) }

  for edit amount in @amounts { amount = faded(amount) }
}

pub fn faded(amount: u32) -> u32 {
  // Every stain gets fainter, but only by a little.
  claim if amount == 0 { result == 0 } else { amount * 9 / 10 <= result < amount }

  amount - amount.ceil_div(20)
}

pub fn Stains.clear_at(edit self, index: Int) { @amounts[index] = 0 }
