// Where the steel has rusted, and the only two ways that it can.
part proofs/rust

import parallel
import ./coats { Coats }
import ./frame { Frame }

// A wet year on bare steel adds about 100. At the most, the scale falls off as fast as it forms.
pub type Depth = u16 where it <= max_depth
const max_depth = 6000

pub type Rust { pub readonly depths: List<Depth> }

pub fn Rust.none_yet(pixel_count: Size) -> Rust {
  Rust { depths: List.filled(pixel_count, Depth(0)) }
}

pub spec fn Rust.is_absent(self) -> Bool {
  every depth in @depths { depth == 0 }
}

// A year's corrosion. Under paint, only rust that's there already gets deeper, and more slowly.
pub fn Rust.corrode(edit self, coats: [Coats], moisture: [u16]) {
  require coats.size == @depths.size, moisture.size == @depths.size
  claim @depths.size == (old @depths).size

  // Sound steel starts to rust if, and only if, it's bare and wet.
  claim every i in 0..@depths.size {
    if (old @depths)[i] == 0 {
      (@depths[i] > 0) == (coats[i].films.size == 0 and moisture[i] > 0)
    }
  }

  claim every i in 0..@depths.size { @depths[i] >= (old @depths)[i] }
  claim every i in 0..@depths.size {
    if moisture[i] == 0 { @depths[i] == (old @depths)[i] }
  }

  @depths = parallel.filled_by(@depths.size, index => {
    corroded(@depths[index], coats[index].is_bare(), moisture[index])
  })
}

fn corroded(depth: Depth, is_bare: Bool, moisture: u16) -> Depth {
  growth = if is_bare { Int(moisture) } else if depth > 0 { Int(moisture) / 2 } else { 0 }
  Depth(min(Int(depth) + growth, max_depth))
}

// Lets rust advance by one pixel, to damp places beside it where the paint `yields`.
pub fn Rust.creep(edit self, frame: Frame, moisture: [u16], yields: pure fn(Int) -> Bool) {
  require frame.pixel_count() == @depths.size, moisture.size == @depths.size
  claim @depths.size == (old @depths).size

  // A pixel changes only if it was sound, is damp, and touches one that was rusty.
  claim every i in 0..@depths.size {
    if @depths[i] != (old @depths)[i] {
      (old @depths)[i] == 0 and moisture[i] > 0 and touches_rust(old @depths, frame, i)
    }
  }

  @depths = parallel.filled_by(@depths.size, index => {
    is_reached = @depths[index] == 0 and moisture[index] > 0 and @is_beside_rust(frame, index)
    if is_reached and yields(index) { 1 } else { @depths[index] }
  })
}

fn Rust.is_beside_rust(self, frame: Frame, index: Int) -> Bool {
  spot = frame.spot(index)
  (spot.y > 0 and @depths[index - 1] > 0)
    or (spot.y < frame.height - 1 and @depths[index + 1] > 0)
    or (spot.x > 0 and @depths[index - frame.height] > 0)
    or (spot.x < frame.width - 1 and @depths[index + frame.height] > 0)
}

spec fn touches_rust(depths: [Depth], frame: Frame, index: Int) -> Bool {
  x = index / frame.height
  y = index % frame.height
  is_rusty(depths, frame, x - 1, y)
    or is_rusty(depths, frame, x + 1, y)
    or is_rusty(depths, frame, x, y - 1)
    or is_rusty(depths, frame, x, y + 1)
}

spec fn is_rusty(depths: [Depth], frame: Frame, x: Int, y: Int) -> Bool {
  0 <= x < frame.width and 0 <= y < frame.height and (depths.get(x * frame.height + y) else 0) > 0
}

// Whether a chain of rusty pixels, each touching the next, leads from this one to a source in at
// most `steps` steps.
pub spec fn leads_to_source(
  depths: [Depth],
  sources: [Bool],
  frame: Frame,
  x: Int,
  y: Int,
  steps: Int,
) -> Bool {
  decreases steps

  if not is_rusty(depths, frame, x, y) { return false }
  if sources.get(x * frame.height + y) == true { return true }

  steps > 0
    and (leads_to_source(depths, sources, frame, x - 1, y, steps - 1)
      or leads_to_source(depths, sources, frame, x + 1, y, steps - 1)
      or leads_to_source(depths, sources, frame, x, y - 1, steps - 1)
      or leads_to_source(depths, sources, frame, x, y + 1, steps - 1))
}

// Whether all the rust has such a chain.
pub spec fn has_spread_from(depths: [Depth], sources: [Bool], frame: Frame, steps: Int) -> Bool {
  every i in 0..depths.size {
    if depths[i] > 0 {
      leads_to_source(depths, sources, frame, i / frame.height, i % frame.height, steps)
    }
  }
}
