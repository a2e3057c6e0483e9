// Where the steel has rusted, and the only two ways that it can.
import parallel
import ./coats { Coats }
import ./frame { Frame }

// A wet year on bare steel adds about 100. At the most, the scale falls off as fast as it forms.
pub type Depth = u16
pub const max_depth: Depth = 6000

pub type Rust { pub readonly depths: List<Depth> }

pub fn Rust.none_yet(pixel_count: Size) -> Rust {
  Rust { depths: List.filled(pixel_count, Depth(0)) }
}

// A year's corrosion. Under paint, only rust that's there already gets deeper, and more slowly.
pub fn Rust.corrode(edit self, coats: [Coats], moisture: [u16]) {
  require coats.size == @depths.size, moisture.size == @depths.size

  @depths = parallel.filled_by(@depths.size, index => {
    corroded(@depths[index], coats[index].is_bare(), moisture[index])
  })
}

fn corroded(depth: Depth, is_bare: Bool, moisture: u16) -> Depth {
  growth = if is_bare { Int(moisture) } else if depth > 0 { Int(moisture) / 2 } else { 0 }
  Depth(min(Int(depth) + growth, max_depth))
}

// Lets rust advance by one pixel, to damp places beside it where the paint `yields`.
pub fn Rust.creep(edit self, frame: Frame, moisture: [u16], yields: pure fn(Int) -> Bool) {
  require frame.pixel_count() == @depths.size, moisture.size == @depths.size

  @depths = parallel.filled_by(@depths.size, index => {
    is_reached = @depths[index] == 0 and moisture[index] > 0 and @is_beside_rust(frame, index)
    if is_reached and yields(index) { 1 } else { @depths[index] }
  })
}

fn Rust.is_beside_rust(self, frame: Frame, index: Int) -> Bool {
  spot = frame.spot(index)
  (spot.y > 0 and @depths[index - 1] > 0)
    or (spot.y < frame.height - 1 and @depths[index + 1] > 0)
    or (spot.x > 0 and @depths[index - frame.height] > 0)
    or (spot.x < frame.width - 1 and @depths[index + frame.height] > 0)
}
