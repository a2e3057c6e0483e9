// All the paint on a panel.
import parallel
import ./coats { CoatNumber, Coats, Film }
import ./description { Paint }
import ./frame { are_in_order }

pub type Paintwork {
  pub readonly applied: List<Paint>,  // by coat number
  pub readonly pixels: List<Coats>,
}
  // Every coat on a pixel has been applied, so the next one has a higher number than any of them.
  claim every coats in @pixels {
    every film in coats.films { film.coat < @applied.size }
  }

pub fn Paintwork.bare(pixel_count: Size) -> Paintwork {
  Paintwork { applied: [], pixels: List.filled(pixel_count, Coats.bare()) }
}

// The coat that can be seen on each pixel.
pub fn Paintwork.tops(self) -> List<CoatNumber?> {
  claim result.size == @pixels.size
  claim every i in 0..@pixels.size { result[i] == top_of(@pixels[i]) }

  parallel.map(@pixels, coats => coats.top())
}

pub spec fn top_of(coats: Coats) -> CoatNumber? {
  if coats.films.size == 0 { none } else { coats.films[coats.films.size - 1].coat }
}

// `grips` has the new coat's grip on each of these pixels, or none where the brush doesn't go.
pub fn Paintwork.apply(edit self, paint: Paint, indexes: [Int], grips: [u32?]) {
  require grips.size == indexes.size
  proved require are_in_order(indexes, @pixels.size)
  claim @pixels.size == (old @pixels).size
  claim identical(@applied, old @applied + [paint])

  // The new coat goes on top of what each pixel had.
  claim every k, i in indexes {
    match grips[k] {
      some(grip) => @pixels[i].films
        == (old @pixels)[i].films + [Film { coat: CoatNumber((old @applied).size), grip }]
      none => @pixels[i].films == (old @pixels)[i].films
    }
  }

  claim every i in 0..@pixels.size { indexes.has(i) or @pixels[i].films == (old @pixels)[i].films }

  coat = CoatNumber(@applied.size)
  @applied.push(paint)
  for k, index in indexes {
    if grips[k] is some(grip) { @pixels[index].cover(Film { coat, grip }) }
  }
}

// Whether a pixel has the same coats as before, apart from some that have come off the top.
spec fn is_worn_from(now: Coats, before: Coats) -> Bool {
  now.films.size <= before.films.size
    and every k in 0..now.films.size { now.films[k].coat == before.films[k].coat }
}

// The same of every pixel.
pub spec fn Paintwork.is_worn_from(self, before: Paintwork) -> Bool {
  identical(@applied, before.applied)
    and @pixels.size == before.pixels.size
    and every i in 0..@pixels.size { is_worn_from(@pixels[i], before.pixels[i]) }
}

pub fn Paintwork.wear_at(edit self, index: Int, amount: u32) {
  claim @pixels.size == (old @pixels).size
  claim every i in 0..@pixels.size { is_worn_from(@pixels[i], (old @pixels)[i]) }

  @pixels[index].wear(amount)
}

pub fn Paintwork.wear_all(edit self, amounts: [u32]) {
  require amounts.size == @pixels.size
  claim @pixels.size == (old @pixels).size
  claim every i in 0..@pixels.size { is_worn_from(@pixels[i], (old @pixels)[i]) }

  @pixels.parallel_each((index, edit coats) => coats.wear(amounts[index]))
}

// `kept` has the number of coats that stay on each of these pixels, or none where the scraper
// doesn't go.
pub fn Paintwork.scrape(edit self, indexes: [Int], kept: [Size?]) {
  require kept.size == indexes.size
  proved require are_in_order(indexes, @pixels.size)
  claim @pixels.size == (old @pixels).size
  claim every k, i in indexes {
    match kept[k] {
      some(count) =>
        @pixels[i].films == (old @pixels)[i].films[..min(count, (old @pixels)[i].films.size)]
      none => @pixels[i].films == (old @pixels)[i].films
    }
  }

  claim every i in 0..@pixels.size { indexes.has(i) or @pixels[i].films == (old @pixels)[i].films }

  for k, index in indexes {
    if kept[k] is some(count) { @pixels[index].strip(count) }
  }
}
