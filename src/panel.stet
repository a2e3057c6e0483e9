// A panel at one age, and how it gets a year older.
part panel_terms

import parallel
import shading { vec2 }
import ./brushing { is_brushed }
import ./chipping
import ./coats { CoatNumber }
import ./description { Description, Job, Leak, Paint, Scrape }
import ./field { Field }
import ./frame { Frame }
import ./leaks { Trail }
import ./noise { Noise }
import ./paintwork { Paintwork, top_of }
import ./patches { within_reach }
import ./rain { Terrain }
import ./relief { Relief }
import ./runoff { Runoff }
import ./rust { Rust, creep_adds_a_step, has_spread_from }
import ./scraping { coats_kept }
import ./stains {
  Stains, downstream_is_lower, faded, is_downstream_of_rust, is_level_with_or_below_rust, supply,
  was_washed,
}
import ./washing { run_leaks, run_rain }

// The farthest that rust creeps in a year, in millimetres.
const max_creep: F32 = 1.5

pub type Panel {
  pub readonly frame: Frame,
  pub readonly noise: Noise,
  pub readonly relief: Relief,
  pub readonly edges: Field,
  terrain: Terrain,
  creep_speeds: Field,
  flake_centers: List<Int>,  // for each pixel, the one at the middle of its flake
  pub readonly age: Int = 0,
  pub readonly paintwork: Paintwork,
  pub readonly rust: Rust,
  pub readonly stains: Stains,
  pub readonly grime: List<u32>,          // dirt that water has left on the surface
  pub readonly moisture: List<u16>,       // in the year just past
  runoff: ProofOnly<Runoff>,              // the trickles of that year
  weathered: ProofOnly<Paintwork>,        // as that year left it, before any coat or scrape
  pub readonly damp_years: List<u32>,     // since each pixel was last painted
  pub readonly trails: List<Trail> = [],  // of the leaks so far, by number
}
  // Every layer covers the same pixels.
  claim identical(@terrain.heights.frame, @frame) and identical(@runoff.frame, @frame)
  claim @paintwork.pixels.size == @frame.pixel_count() and @rust.depths.size == @frame.pixel_count()
  claim @stains.amounts.size == @frame.pixel_count() and @grime.size == @frame.pixel_count()
  claim @moisture.size == @frame.pixel_count() and @damp_years.size == @frame.pixel_count()
  claim @weathered.pixels.size == @frame.pixel_count()
  claim every trail in @trails { identical(trail.frame, @frame) }
  // There's never a stain without rust, or above all of it.
  claim every i in 0..@stains.amounts.size {
    if @stains.amounts[i] > 0 { is_level_with_or_below_rust(@frame, @rust.depths, i) }
  }

// Returns the panel at age 0, with its first coats on.
pub fn Panel.new(description: Description) -> Panel {
  claim result.age == 0 and result.rust.is_absent()
  claim every amount in result.stains.amounts { amount == 0 }
  claim every years in result.damp_years { years == 0 }
  claim every trail in result.trails { trail.is_blank() }
  claim identical(result.paintwork.applied, description.paints().filter(paint => paint.at_age == 0))
  claim identical(result.leaks(), description.leaks.filter(leak => leak.at_age == 0))

  frame = description.frame
  relief = Relief.new(description)
  noise = Noise.new(description.seed)
  paintwork = Paintwork.bare(frame.pixel_count())
  var panel = Panel {
    frame,
    noise,
    edges: chipping.edges(relief.heights),
    terrain: Terrain.new(relief.heights, description.shelters, noise.of(:channels)),
    relief,
    creep_speeds: Field.of(frame, index => {
      chipping.creep_speed(noise.of(:preparation), frame.point(index))
    }),
    flake_centers: parallel.filled_by(frame.pixel_count(), index => {
      frame.index_at(chipping.flake_center(noise.of(:preparation), frame.point(index)))
    }),
    grime: List.filled(frame.pixel_count(), u32(0)),
    stains: Stains.none_yet(frame.pixel_count()),
    rust: Rust.none_yet(frame.pixel_count()),
    moisture: List.filled(frame.pixel_count(), u16(0)),
    runoff: proof_only(Runoff.none_yet(frame)),
    weathered: proof_only(paintwork),
    damp_years: List.filled(frame.pixel_count(), u32(0)),
    paintwork,
  }

  panel.do_due_jobs(description)
  panel.start_due_leaks(description)
  panel
}

pub fn Panel.pass_year(edit self, description: Description) {
  claim @age == old @age + 1

  // The coats that are due go on in the order they're listed. A pixel keeps its lowest old coats,
  // and has only new ones above them.
  claim identical(
    @paintwork.applied,
    (old @paintwork).applied + description.paints().filter(paint => paint.at_age == @age),
  )
  claim every i in 0..@frame.pixel_count() {
    every k, film in @paintwork.pixels[i].films {
      film.coat >= (old @paintwork).applied.size
        or (k < (old @paintwork).pixels[i].films.size
          and (old @paintwork).pixels[i].films[k].coat == film.coat)
    }
  }

  // Only a scrape takes off paint that the weather has left.
  claim @weathered.is_worn_from(old @paintwork)
  claim if not is_scrape_due(description.jobs, @age) {
    every i in 0..@frame.pixel_count() { @is_only_covered(@weathered, i) }
  }

  // The trickles that carry the stains are the ones that wet the panel, in this year's weather.
  claim @moisture == @terrain.moisture(description.climate_at(old @age).rainfall, @runoff.trickles)

  // Rust never goes away, and changes only where it's damp. All steel that's bare and wet has some.
  claim every i in 0..@frame.pixel_count() {
    @rust.depths[i] >= (old @rust).depths[i]
      and (if @moisture[i] == 0 { @rust.depths[i] == (old @rust).depths[i] })
      and (if @was_wet_steel(i) { @rust.depths[i] > 0 })
  }

  // Any other new rust has crept there, from that steel or from older rust.
  claim has_spread_from(@rust.depths, @sources_since(old self), @frame, creep_passes(@frame))

  // Fresh paint is clean. Elsewhere, a stain is what's left of last year's, unless one of this
  // year's trickles has reached it after crossing the panel's rust, or it's been scraped off.
  claim every i in 0..@frame.pixel_count() {
    if @is_repainted(old self, i) {
      @stains.amounts[i] == 0 and @grime[i] == 0
    } else {
      @stains.amounts[i] == @stain_left(old self, i)
        or (@stains.amounts[i] > @stain_left(old self, i)
          and was_washed(@runoff.routes, @frame, (old @rust).depths, i))
        or (@is_clean(i) and is_scrape_due(description.jobs, @age))
    }
  }

  // A stain grows only where it's wet, and in a dry year that's only where a leak runs.
  claim every i in 0..@frame.pixel_count() {
    if @stains.amounts[i] > (old @stains).amounts[i] { @moisture[i] > 0 }
  }

  claim if description.climate_at(old @age) == :dry { @is_wet_only_from_leaks(old @age) }

  // A leak's trail is blank at the age of its line, and then grows only by its running.
  claim identical(
    @leaks(),
    (old self).leaks() + description.leaks.filter(leak => leak.at_age == @age),
  )
  claim @has_extended_trails(old self)
  claim every k in (old @trails).size..@trails.size { @trails[k].is_blank() }

  // Paint that flakes off takes its grime with it too.
  claim every i in 0..@frame.pixel_count() {
    if top_of(@paintwork.pixels[i]) != top_of((old @paintwork).pixels[i]) {
      @grime[i] <= @moisture[i]
    }
  }

  // Only the years in which a pixel is wet count as damp, and a new coat starts with none, even
  // if it's scraped off at once.
  claim every i in 0..@frame.pixel_count() {
    @damp_years[i] == if @is_repainted(old self, i) { 0 } else { @damp_years_after(old self, i) }
      or (@damp_years[i] == 0
        and is_scrape_due(description.jobs, @age)
        and @paintwork.applied.size > (old @paintwork).applied.size)
  }

  before_chipping = @paintwork.tops()
  @chip()
  @freshen(before_chipping)
  @wet(description.climate_at(@age).rainfall)
  @corrode()
  @count_damp_year()
  @weathered = proof_only(@paintwork)
  @age += 1
  @do_due_jobs(description)
  @start_due_leaks(description)
}

// The leaks that have a mask at this age.
pub fn Panel.leaks(self) -> List<Leak> { @trails.map(trail => trail.leak) }

fn Panel.start_due_leaks(edit self, description: Description) {
  claim identical(
    @leaks(),
    (old self).leaks() + description.leaks.filter(leak => leak.at_age == @age),
  )
  claim @trails.size >= (old @trails).size
  claim every k in 0..@trails.size {
    if k < (old @trails).size {
      identical(@trails[k], (old @trails)[k])
    } else {
      @trails[k].is_blank()
    }
  }

  for leak in description.leaks {
    if leak.at_age == @age { @trails.push(Trail.new(leak, @frame)) }
  }
}

fn Panel.chip(edit self) {
  claim @paintwork.is_worn_from(old @paintwork)

  var rng = @noise.of(:knocks).variant(@age).rng()
  chipping.knock(edit @paintwork, @edges, @noise.of(:knocks), edit rng)
  @paintwork.wear_all(parallel.filled_by(@frame.pixel_count(), index => {
    // Rust lifts a whole flake once it has reached the middle.
    center = @flake_centers[index]
    chipping.yearly_wear(@edges.values[index], @moisture[center], @rust.depths[center])
  }))
}

// Runs a year's water down the panel, from the rain and from the leaks.
fn Panel.wet(edit self, rainfall: F32) {
  proved require 0 <= rainfall <= 2

  // The trickles that carry the stains are the ones that wet the panel.
  claim @moisture == @terrain.moisture(rainfall, @runoff.trickles)
  claim if rainfall == 0 { @is_wet_only_from_leaks(@age) }
  claim @trails.size == (old @trails).size and @has_extended_trails(old self)

  claim every i in 0..@frame.pixel_count() {
    if was_washed(@runoff.routes, @frame, @rust.depths, i) { @moisture[i] > 0 }
  }

  claim every i in 0..@frame.pixel_count() { @grime[i] <= (old @grime)[i] + @moisture[i] }

  // Each stain fades, and is added to only by one of those trickles, after it has crossed rust.
  claim every i in 0..@frame.pixel_count() {
    @stains.amounts[i] >= faded((old @stains).amounts[i])
      and (@stains.amounts[i] == faded((old @stains).amounts[i])
        or was_washed(@runoff.routes, @frame, @rust.depths, i))
  }

  supplies = @stain_supplies()
  @stains.fade()
  var runoff = run_rain(@terrain, @noise, @age, rainfall, supplies, edit @stains)
  run_leaks(edit @trails, @terrain, @noise, @age, supplies, edit runoff, edit @stains)

  // Water never climbs, so no new stain is above all of the rust, as the claim on Panel requires.
  prove every i in 0..@frame.pixel_count() {
    every route in runoff.routes {
      if is_downstream_of_rust(@frame, route.spots, @rust.depths, i) {
        is_level_with_or_below_rust(@frame, @rust.depths, i)
      }
    }
  } by {
    downstream_is_lower(@frame, route, @rust.depths, i)
  }

  @moisture = @terrain.moisture(rainfall, runoff.trickles)
  @runoff = proof_only(runoff)
  @gather_grime()
}

// How much rust a trickle can take up from each pixel.
fn Panel.stain_supplies(self) -> List<u16> {
  claim result.size == @frame.pixel_count()
  claim every i in 0..result.size { (result[i] > 0) == (@rust.depths[i] > 0) }

  parallel.filled_by(@frame.pixel_count(), index => {
    supply(@rust.depths[index], @paintwork.pixels[index])
  })
}

// Water leaves dirt behind, and a twentieth of the old dirt wears off.
fn Panel.gather_grime(edit self) {
  claim every i in 0..@frame.pixel_count() { @grime[i] <= (old @grime)[i] + @moisture[i] }

  for index, edit dirt in @grime { dirt = dirt - dirt / 20 + @moisture[index] }
}

fn Panel.corrode(edit self) {
  // Nothing rusts where it's dry.
  claim every i in 0..@rust.depths.size {
    if @moisture[i] == 0 { @rust.depths[i] == (old @rust).depths[i] }
  }

  // Rust never goes away, and all steel that's bare and wet has some.
  claim every i in 0..@rust.depths.size {
    @rust.depths[i] >= (old @rust).depths[i]
      and if @moisture[i] > 0 and @paintwork.pixels[i].films.size == 0 { @rust.depths[i] > 0 }
  }

  // Any other new rust has crept there, from that steel or from older rust.
  claim has_spread_from(@rust.depths, (old self).sources(), @frame, creep_passes(@frame))

  spec sources = @sources()
  @rust.corrode(@paintwork.pixels, @moisture)

  passes = creep_passes(@frame)
  for pass in 0..passes {
    // Each pass takes rust one step farther from its sources.
    invariant has_spread_from(@rust.depths, sources, @frame, pass)

    spec before = @rust.depths
    luck = @noise.of(:creep).variant(@age).variant(pass)
    @rust.creep(@frame, @moisture, index => {
      distance = min(@creep_speeds.values[index] * F32(@moisture[index]) / 100, max_creep)
      luck.variant(index).white(vec2(0, 0)) < distance * @frame.pixels_per_mm / F32(passes)
    })

    proof creep_adds_a_step(before, @rust.depths, sources, @frame, pass)
  }
}

fn Panel.count_damp_year(edit self) {
  claim every i in 0..@frame.pixel_count() { @damp_years[i] == @damp_years_after(old self, i) }

  for index, edit years in @damp_years {
    if @moisture[index] > 0 { years += 1 }
  }
}

// Rust creeps a pixel at a time, so a finer picture takes more passes to go as far.
fn creep_passes(frame: Frame) -> Size {
  Size((max_creep * frame.pixels_per_mm).ceil().to_int() else panic("the detail is finite"))
}

// A surface that has just been uncovered is clean.
fn Panel.freshen(edit self, tops_before: [CoatNumber?]) {
  claim every i in 0..@frame.pixel_count() {
    if top_of(@paintwork.pixels[i]) == tops_before[i] {
      @stains.amounts[i] == (old @stains).amounts[i] and @grime[i] == (old @grime)[i]
    } else {
      @stains.amounts[i] == 0 and @grime[i] == 0
    }
  }

  for index, top in @paintwork.tops() {
    if top != tops_before[index] { @clean_at(index) }
  }
}

fn Panel.clean_at(edit self, index: Int) {
  @stains.clear_at(index)
  @grime[index] = 0
}

fn Panel.do_due_jobs(edit self, description: Description) {
  claim identical(
    @paintwork.applied,
    (old @paintwork).applied + description.paints().filter(paint => paint.at_age == @age),
  )
  claim every i in 0..@frame.pixel_count() { @is_only_worked_on(old self, i) }
  claim if not is_scrape_due(description.jobs, @age) {
    every i in 0..@frame.pixel_count() { @is_only_painted(old self, i) }
  }

  for job in description.jobs {
    match job {
      :paint(paint) => if paint.at_age == @age { @paint(paint) }
      :scrape(scrape) => if scrape.at_age == @age { @scrape(scrape) }
    }
  }
}

fn Panel.paint(edit self, paint: Paint) {
  claim identical(@paintwork.applied, (old @paintwork).applied + [paint])
  claim every i in 0..@frame.pixel_count() { @is_only_painted(old self, i) }

  noise = @noise.of(:coats).variant(@paintwork.applied.size)
  indexes = within_reach(paint.area, @frame)
  grips: List<u32?> = parallel.map(indexes, index => {
    if not is_brushed(paint.area, @relief, noise, index) { return none }
    chipping.grip(@noise.of(:preparation), noise, @frame.point(index))
  })

  @paintwork.apply(paint, indexes, grips)
  for k, index in indexes {
    invariant every i in 0..@frame.pixel_count() {
      if any j in 0..k { indexes[j] == i and grips[j] is not none } {
        @is_clean(i) and @damp_years[i] == 0
      } else {
        @is_as_dirty_as(old self, i) and @damp_years[i] == (old @damp_years)[i]
      }
    }

    if grips[k] is not none {
      @clean_at(index)
      @damp_years[index] = 0
    }
  }
}

fn Panel.scrape(edit self, scrape: Scrape) {
  claim identical(@paintwork.applied, (old @paintwork).applied)
  claim identical(@rust, old @rust) and @damp_years == old @damp_years

  // Coats come off the top, and a pixel that loses any is left clean.
  claim every i in 0..@frame.pixel_count() {
    @paintwork.pixels[i].films.size <= (old @paintwork).pixels[i].films.size
      and (every k, film in @paintwork.pixels[i].films {
        film == (old @paintwork).pixels[i].films[k]
      })
      and (@is_untouched(old self, i) or @is_clean(i))
  }

  // The whole panel, or just the part that's named, is left bare and clean.
  claim every i in 0..@frame.pixel_count() {
    match scrape.area {
      :everywhere => @is_stripped(i)
      :on(part) => if @relief.parts.get(i) == part {
        @is_stripped(i)
      } else {
        @is_untouched(old self, i)
      }
      :patch(_, _) => true
    }
  }

  noise = @noise.of(:scrapes).variant(@age)
  indexes = within_reach(scrape.area, @frame)
  kept: List<Size?> = parallel.map(indexes, index => {
    coats_kept(scrape.area, @relief, noise, index, @paintwork.pixels[index].films.size)
  })

  @paintwork.scrape(indexes, kept)
  for k, index in indexes {
    invariant every i in 0..@frame.pixel_count() {
      if any j in 0..k { indexes[j] == i and kept[j] is not none } {
        @is_clean(i)
      } else {
        @is_as_dirty_as(old self, i)
      }
    }

    if kept[k] is not none { @clean_at(index) }
  }
}
