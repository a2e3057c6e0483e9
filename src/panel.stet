// A panel at one age, and how it gets a year older.
import shading { vec2 }
import ./coats { CoatNumber, Coats, Film }
import ./description { Area, Description, Paint }
import ./frame { Frame }
import ./noise { Noise }
import ./relief { Relief }

pub type Panel {
  pub readonly frame: Frame,
  pub readonly noise: Noise,
  pub readonly relief: Relief,
  pub readonly age: Int = 0,
  pub readonly paints: List<Paint> = [],  // by coat number
  pub readonly pixels: List<Coats>,
}

// Returns the panel at age 0, with its first coats on.
pub fn Panel.new(description: Description) -> Panel {
  frame = description.frame
  var panel = Panel {
    frame,
    noise: Noise.new(description.seed),
    relief: Relief.new(description),
    pixels: List.filled(frame.pixel_count(), Coats.bare()),
  }

  panel.do_jobs(description)
  panel
}

pub fn Panel.pass_year(edit self, description: Description) {
  @age += 1
  @do_jobs(description)
}

fn Panel.do_jobs(edit self, description: Description) {
  for job in description.jobs {
    if job.age != @age { continue }
    match job.work {
      :paint(paint) => @paint(paint)
    }
  }
}

fn Panel.paint(edit self, paint: Paint) {
  coat = CoatNumber(@paints.size)
  noise = @noise.variant(coat)
  for index, edit coats in @pixels {
    if is_brushed(paint.area, @relief, noise, index) { coats.cover(Film { coat, grip: 1 }) }
  }

  @paints.push(paint)
}

fn is_brushed(area: Area, relief: Relief, noise: Noise, index: Int) -> Bool {
  match area {
    :everywhere => true
    :on(part) => relief.parts[index] == part
    :patch(center, size) => {
      // The brush goes from side to side, so a patch's sides are more ragged than its top.
      point = relief.heights.frame.point(index)
      outside = (point - center).abs() - size / 2
      outside.x < noise.rough(point.over(vec2(60, 14)), 5) * 5
        and outside.y < noise.rough(point.over(vec2(50, 9)), 3) * 2
    }
  }
}
