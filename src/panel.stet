// A panel at one age, and how it gets a year older.
import ./coats { CoatNumber, Coats, Film }
import ./description { Description, Paint }
import ./frame { Frame }
import ./relief { Relief }

pub type Panel {
  pub readonly frame: Frame,
  pub readonly relief: Relief,
  pub readonly age: Int = 0,
  pub readonly paints: List<Paint> = [],  // by coat number
  pub readonly pixels: List<Coats>,
}

// Returns the panel at age 0, with its first coats on.
pub fn Panel.new(description: Description) -> Panel {
  frame = description.frame
  var panel = Panel {
    frame,
    relief: Relief.new(description),
    pixels: List.filled(frame.pixel_count(), Coats.bare()),
  }

  panel.do_jobs(description)
  panel
}

pub fn Panel.pass_year(edit self, description: Description) {
  @age += 1
  @do_jobs(description)
}

fn Panel.do_jobs(edit self, description: Description) {
  for job in description.jobs {
    if job.age != @age { continue }
    match job.work {
      :paint(paint) => @paint(paint)
    }
  }
}

fn Panel.paint(edit self, paint: Paint) {
  coat = CoatNumber(@paints.size)
  for edit coats in @pixels { coats.cover(Film { coat, grip: 1 }) }
  @paints.push(paint)
}
