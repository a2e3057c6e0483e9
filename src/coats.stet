// The paint on one pixel. Only this module can change it, so its claims cover the whole program.

// Coats are numbered from 0, in the order that they were applied to the panel.
pub type CoatNumber = u32

pub data Film {
  coat: CoatNumber,
  grip: u32,  // How much more wear it takes to flake this coat off.
}

// The films are listed from the metal outward.
pub type Coats { pub readonly films: List<Film> }
  // A pixel's coats are in the order they were applied.
  claim every i in 1..@films.size { @films[i - 1].coat < @films[i].coat }

pub fn Coats.bare() -> Coats { Coats { films: [] } }

pub fn Coats.is_bare(self) -> Bool { @films.is_empty() }

// The coat that can be seen.
pub fn Coats.top(self) -> CoatNumber? { @films.last()?.coat }

pub fn Coats.has(self, coat: CoatNumber) -> Bool { @films.any(film => film.coat == coat) }

pub fn Coats.cover(edit self, film: Film) {
  proved require @films.is_empty() or @films[@films.size - 1].coat < film.coat
  claim @films == old @films + [film]

  @films.push(film)
}

// Wears the top coat. If that flakes off, the rest of the wear goes into the coat below.
pub fn Coats.wear(edit self, amount: u32) {
  // Paint only comes off the top, and the coats below the new top are as they were.
  claim @films.size <= (old @films).size
  claim every i in 0..@films.size { @films[i].coat == (old @films)[i].coat }
  claim every i in 0..@films.size - 1 { @films[i] == (old @films)[i] }

  var left = amount
  while @films.size > 0 {
    edit top = @films[@films.size - 1]
    if left < top.grip {
      top.grip -= left
      return
    }

    left -= top.grip
    _ = @films.pop()
  }
}

// Takes off all but the lowest `kept` coats, however firmly they hold.
pub fn Coats.strip(edit self, kept: Size) {
  claim @films == (old @films)[..min(kept, (old @films).size)]

  @films.truncate(kept)
}
