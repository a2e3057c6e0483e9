// All the paint on a panel.
import parallel
import ./coats { CoatNumber, Coats, Film }
import ./description { Paint }

pub type Paintwork {
  pub readonly applied: List<Paint>,  // by coat number
  pub readonly pixels: List<Coats>,
}

pub fn Paintwork.bare(pixel_count: Size) -> Paintwork {
  Paintwork { applied: [], pixels: List.filled(pixel_count, Coats.bare()) }
}

// The coat that can be seen on each pixel.
pub fn Paintwork.tops(self) -> List<CoatNumber?> { parallel.map(@pixels, coats => coats.top()) }

// `grips` has the new coat's grip on each pixel, or none where the brush doesn't go.
pub fn Paintwork.apply(edit self, paint: Paint, grips: [u32?]) {
  require grips.size == @pixels.size

  coat = CoatNumber(@applied.size)
  @applied.push(paint)
  for index in 0..@pixels.size {
    if grips[index] is some(grip) { @pixels[index].cover(Film { coat, grip }) }
  }
}

pub fn Paintwork.wear_at(edit self, index: Int, amount: u32) { @pixels[index].wear(amount) }

pub fn Paintwork.wear_all(edit self, amounts: [u32]) {
  require amounts.size == @pixels.size

  @pixels.parallel_each((index, edit coats) => coats.wear(amounts[index]))
}
