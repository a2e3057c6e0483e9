// The terms that the claims about a Panel use.
part of panel

spec fn Panel.is_repainted(self, before: Panel, index: Int) -> Bool {
  top_of(@paintwork.pixels[index]) is some(coat) and coat >= before.paintwork.applied.size
}

// Whether the pixel was wet and had lost all of its paint, before any new coat went on.
spec fn Panel.was_wet_steel(self, before: Panel, index: Int) -> Bool {
  films = @paintwork.pixels[index].films
  @moisture[index] > 0 and (films.size == 0 or films[0].coat >= before.paintwork.applied.size)
}

// The `sources` of the year that has just passed.
spec fn Panel.sources_since(self, before: Panel) -> [Bool] {
  range_list(0, @frame.pixel_count()).map(i => {
    (before.rust.depths.get(i) else 0) > 0 or @was_wet_steel(before, i)
  })
}

// A stain fades, or goes altogether with the paint that it was on.
spec fn Panel.stain_left(self, before: Panel, index: Int) -> Int {
  has_flaked = top_of(@paintwork.pixels[index]) != top_of(before.paintwork.pixels[index])
  if has_flaked { 0 } else { faded(before.stains.amounts[index]) }
}

spec fn Panel.damp_years_after(self, before: Panel, index: Int) -> Int {
  Int(before.damp_years[index]) + if @moisture[index] > 0 { 1 } else { 0 }
}

// Whether one of these routes reaches the pixel at or after a rusty one.
spec fn was_washed(routes: [Route], frame: Frame, depths: [Depth], index: Int) -> Bool {
  any route in routes { is_downstream_of_rust(frame, route.spots, depths, index) }
}

// For each pixel, whether rust can spread from it: it's rusty already, or is bare and wet.
spec fn Panel.sources(self) -> [Bool] {
  range_list(0, @frame.pixel_count()).map(i => {
    @rust.depths[i] > 0 or (@moisture[i] > 0 and @paintwork.pixels[i].films.size == 0)
  })
}

spec fn Panel.has_wet_steel(self) -> Bool {
  any i in 0..@moisture.size { @moisture[i] > 0 and @paintwork.pixels[i].films.size == 0 }
}

// Whether a pixel is as it was, or has new coats on top of its old ones and is clean.
spec fn Panel.is_only_painted(self, before: Panel, index: Int) -> Bool {
  films = @paintwork.pixels[index].films
  under = before.paintwork.pixels[index].films
  films.size >= under.size
    and (every k in 0..films.size {
      if k < under.size {
        films[k] == under[k]
      } else {
        films[k].coat >= before.paintwork.applied.size
      }
    })
    and if films.size == under.size {
      @stains.amounts[index] == before.stains.amounts[index]
        and @grime[index] == before.grime[index]
        and @damp_years[index] == before.damp_years[index]
    } else {
      @stains.amounts[index] == 0 and @grime[index] == 0 and @damp_years[index] == 0
    }
}
