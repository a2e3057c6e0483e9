// A panel at one age, and how it gets a year older.
import parallel
import shading { vec2 }
import ./chipping
import ./description { Area, Description, Paint }
import ./field { Field }
import ./frame { Frame }
import ./noise { Noise }
import ./paintwork { Applied, Paintwork }
import ./rain { Terrain }
import ./relief { Relief }

pub type Panel {
  pub readonly frame: Frame,
  pub readonly noise: Noise,
  pub readonly relief: Relief,
  pub readonly edges: Field,
  terrain: Terrain,
  pub readonly age: Int = 0,
  pub readonly paintwork: Paintwork,
  pub readonly moisture: List<u16>,  // in the year just past
}

// Returns the panel at age 0, with its first coats on.
pub fn Panel.new(description: Description) -> Panel {
  frame = description.frame
  relief = Relief.new(description)
  noise = Noise.new(description.seed)
  var panel = Panel {
    frame,
    noise,
    edges: chipping.edges(relief.heights),
    terrain: Terrain.new(relief.heights, description.shelters, noise.of(:channels)),
    relief,
    moisture: List.filled(frame.pixel_count(), u16(0)),
    paintwork: Paintwork.bare(frame.pixel_count()),
  }

  panel.do_jobs(description)
  panel
}

pub fn Panel.pass_year(edit self, description: Description) {
  @chip()
  @rain(description.climate_at(@age).rainfall)
  @age += 1
  @do_jobs(description)
}

fn Panel.chip(edit self) {
  var rng = @noise.of(:knocks).variant(@age).rng()
  chipping.knock(edit @paintwork, @edges, @noise.of(:knocks), edit rng)
  @paintwork.wear_all(parallel.map(@edges.values, edge => {
    chipping.wear_units(chipping.yearly_weathering(edge))
  }))
}

fn Panel.rain(edit self, rainfall: F32) {
  var trickles = List.filled(@frame.pixel_count(), u32(0))
  @terrain.rain(rainfall, @noise.of(:rain).variant(@age), route => {
    for spot in route.spots { trickles[@frame.index(spot)] += 1 }
  })

  @moisture = @terrain.moisture(rainfall, trickles)
}

fn Panel.do_jobs(edit self, description: Description) {
  for job in description.jobs {
    if job.age != @age { continue }
    match job.work {
      :paint(paint) => @paint(paint)
    }
  }
}

fn Panel.paint(edit self, paint: Paint) {
  noise = @noise.of(:coats).variant(@paintwork.applied.size)
  grips: List<u32?> = parallel.filled_by(@frame.pixel_count(), index => {
    if not is_brushed(paint.area, @relief, noise, index) { return none }
    chipping.grip(@noise.of(:preparation), noise, @frame.point(index))
  })

  @paintwork.apply(Applied { paint, at_age: @age }, grips)
}

fn is_brushed(area: Area, relief: Relief, noise: Noise, index: Int) -> Bool {
  match area {
    :everywhere => true
    :on(part) => relief.parts[index] == part
    :patch(center, size) => {
      // The brush goes from side to side, so a patch's sides are more ragged than its top.
      point = relief.heights.frame.point(index)
      outside = (point - center).abs() - size / 2
      outside.x < noise.rough(point.over(vec2(60, 14)), 5) * 5
        and outside.y < noise.rough(point.over(vec2(50, 9)), 3) * 2
    }
  }
}
