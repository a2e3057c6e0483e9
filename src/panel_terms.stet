// The terms that the claims about a Panel use.
part of panel

// Whether it has had just the coats and the leaks that the description gives by its age, in order.
pub spec fn Panel.has_coats_and_leaks_of(self, description: Description) -> Bool {
  identical(@paintwork.applied, description.paints_by(@age))
    and identical(@leaks(), description.leaks_by(@age))
}

spec fn Panel.is_repainted(self, before: Panel, index: Int) -> Bool {
  top_of(@paintwork.pixels[index]) is some(coat) and coat >= before.paintwork.applied.size
}

// Whether the pixel was wet and had lost all of its paint, before any new coat or scrape.
spec fn Panel.was_wet_steel(self, index: Int) -> Bool {
  @moisture[index] > 0 and @weathered.pixels[index].films.size == 0
}

// The `sources` of the year that has just passed.
spec fn Panel.sources_since(self, before: Panel) -> [Bool] {
  range_list(0, @frame.pixel_count())
    .map(i => { (before.rust.depths.get(i) else 0) > 0 or @was_wet_steel(i) })
}

// A stain fades, or goes altogether with the paint that it was on.
spec fn Panel.stain_left(self, before: Panel, index: Int) -> Int {
  has_flaked = top_of(@paintwork.pixels[index]) != top_of(before.paintwork.pixels[index])
  if has_flaked { 0 } else { faded(before.stains.amounts[index]) }
}

spec fn Panel.damp_years_after(self, before: Panel, index: Int) -> Int {
  Int(before.damp_years[index]) + if @moisture[index] > 0 { 1 } else { 0 }
}

spec fn Panel.is_wet_only_from_leaks(self, age: Int) -> Bool {
  every i in 0..@frame.pixel_count() {
    if @moisture[i] > 0 {
      any k in 0..@trails.size { @trails[k].leak.runs_at(age) and @trails[k].wetted[i] }
    }
  }
}

spec fn Panel.has_extended_trails(self, before: Panel) -> Bool {
  @trails.size >= before.trails.size and every k in 0..before.trails.size {
    @trails[k].is_extended_from(before.trails[k], before.age, @runoff.trickles)
  }
}

// For each pixel, whether rust can spread from it: it's rusty already, or is bare and wet.
spec fn Panel.sources(self) -> [Bool] {
  range_list(0, @frame.pixel_count()).map(i => {
    @rust.depths[i] > 0 or (@moisture[i] > 0 and @paintwork.pixels[i].films.size == 0)
  })
}

spec fn is_scrape_due(jobs: [Job], age: Int) -> Bool {
  any job in jobs { job is :scrape(scrape) and scrape.at_age == age }
}

spec fn Panel.is_clean(self, index: Int) -> Bool {
  @stains.amounts[index] == 0 and @grime[index] == 0
}

spec fn Panel.is_as_dirty_as(self, before: Panel, index: Int) -> Bool {
  @stains.amounts[index] == before.stains.amounts[index] and @grime[index] == before.grime[index]
}

spec fn Panel.is_stripped(self, index: Int) -> Bool {
  @paintwork.pixels[index].films.size == 0 and @is_clean(index)
}

spec fn Panel.is_untouched(self, before: Panel, index: Int) -> Bool {
  @paintwork.pixels[index].films.size == before.paintwork.pixels[index].films.size
    and top_of(@paintwork.pixels[index]) == top_of(before.paintwork.pixels[index])
    and @is_as_dirty_as(before, index)
    and @damp_years[index] == before.damp_years[index]
}

// Whether a pixel has all the coats that it had, and only new ones above them.
spec fn Panel.is_only_covered(self, before: Paintwork, index: Int) -> Bool {
  films = @paintwork.pixels[index].films
  under = before.pixels[index].films
  films.size >= under.size and every k in 0..films.size {
    if k < under.size { films[k] == under[k] } else { films[k].coat >= before.applied.size }
  }
}

// Whether a pixel is as it was, or has new coats on top of its old ones and is clean.
spec fn Panel.is_only_painted(self, before: Panel, index: Int) -> Bool {
  @is_only_covered(before.paintwork, index)
    and if @paintwork.pixels[index].films.size == before.paintwork.pixels[index].films.size {
      @is_untouched(before, index)
    } else {
      @is_clean(index) and @damp_years[index] == 0
    }
}

// The same, but scrapes may have taken any coats off the top, old or new.
spec fn Panel.is_only_worked_on(self, before: Panel, index: Int) -> Bool {
  under = before.paintwork.pixels[index].films
  old_count = before.paintwork.applied.size
  (@is_untouched(before, index) or @is_clean(index))
    and (@damp_years[index] == before.damp_years[index]
      or (@damp_years[index] == 0 and @paintwork.applied.size > old_count))
    and every k, film in @paintwork.pixels[index].films {
      if film.coat < old_count {
        k < under.size and film == under[k]
      } else {
        @damp_years[index] == 0
      }
    }
}
