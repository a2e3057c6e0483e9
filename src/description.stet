// A panel and its history, as the painter describes them.
import shading { Rgb, Vec2 }
import ./frame { Frame }

pub data Description {
  size: Vec2,  // in millimetres, before it's rounded to the frame's pixels
  frame: Frame,
  seed: u32 = 1,
  fittings: List<Fitting> = [],
  shelters: List<Shelter> = [],
  jobs: List<Job> = [],
  leaks: List<Leak> = [],
  spells: List<Spell> = [],
}

// What one line adds. Places and sizes are in millimetres, from the top left corner.
pub type Fitting =
  | bolts(centers: List<Vec2>, size: F32)
  | rivets(centers: List<Vec2>, size: F32)
  | flange(center: Vec2, size: F32)
  | plate(center: Vec2, size: Vec2, lines: List<Text>)
  | seam(from: Vec2, to: Vec2)
  | weld(from: Vec2, to: Vec2)

// A rectangle that no rain lands on, though water can still run into it.
pub data Shelter { center: Vec2, size: Vec2 }

// Work that's done on the paint. Jobs of the same age are done in the order they're listed.
pub type Job = paint(Paint) | scrape(Scrape)

// A coat that goes on when the panel is `at_age` years old.
pub data Paint { name: Text, color: Rgb, area: Area, at_age: Int, line_number: Int }

// Takes an area down to the steel when the panel is `at_age` years old.
pub data Scrape { area: Area, at_age: Int, line_number: Int }

pub type Area = everywhere | on(Part) | patch(center: Vec2, size: Vec2)

// What a pixel belongs to. Rivets count as bolts, and a plate's border as letters.
pub type Part = sheet | bolts | flanges | plates | letters

// Water that comes from a level mouth, in each year after the panel is `at_age` years old.
pub data Leak {
  name: Text,
  center: Vec2,
  width: F32,
  flow: Flow,
  at_age: Int,
  stops_at_age: Int? = none,
}

// The fall is in millimetres, and the trickles are those of one year.
pub table Flow | farthest_fall: F32 | trickles_per_pixel: Int {
  weep         | 100                | 12
  drip         | 400                | 22
  pour         | 1500               | 36
}

// Whether it runs in the year that starts at this age.
pub fn Leak.runs_at(self, age: Int) -> Bool {
  @at_age <= age and not (@stops_at_age is some(end) and end <= age)
}

// A run of years with the same weather, which starts where the spell before it ends.
pub data Spell { ends_at_age: Int, climate: Climate }

pub table Climate | rainfall: F32 {
  dry             | 0
  mild            | 0.45
  wet             | 1
  stormy          | 1.7
}

// The parts that are listed, even if they're hidden, tiny or off the panel.
pub fn Description.parts(self) -> Set<Part> {
  var parts = Set.of([Part.sheet])
  for fitting in @fittings {
    match fitting {
      :bolts(_, _) | :rivets(_, _) => parts.add(:bolts)
      :flange(_, _) => parts.add(:flanges)
      :plate(_, _, lines) => {
        parts.add(:plates)
        if not lines.is_empty() { parts.add(:letters) }
      }
      :seam(_, _) | :weld(_, _) => {}
    }
  }

  parts
}

pub fn Description.paints(self) -> List<Paint> {
  @jobs.filter_map(job => if job is :paint(paint) { paint } else { none })
}

// The coats and the leaks that have a mask at this age.
pub fn Description.paints_by(self, age: Int) -> List<Paint> {
  @paints().filter(paint => paint.at_age <= age)
}

pub fn Description.leaks_by(self, age: Int) -> List<Leak> {
  @leaks.filter(leak => leak.at_age <= age)
}

// Whether the coats, and the leaks, are listed by age.
pub spec fn Description.is_in_order(self) -> Bool {
  @last_age() >= 0
    and are_rising(@paints().map(paint => paint.at_age), @last_age())
    and are_rising(@leaks.map(leak => leak.at_age), @last_age())
}

spec fn are_rising(ages: [Int], last_age: Int) -> Bool {
  every k in 0..ages.size {
    0 <= ages[k] <= last_age and every j in 0..k { ages[j] <= ages[k] }
  }
}

pub fn Description.last_age(self) -> Int { @spells.last()?.ends_at_age else 0 }

// The weather in the year that starts at this age.
pub fn Description.climate_at(self, age: Int) -> Climate {
  spell = @spells.first_where(spell => age < spell.ends_at_age) else panic("the history has ended")
  spell.climate
}
