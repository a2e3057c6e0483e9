// Helpers for the tests of several modules.
import ./description { Climate, Flow, Part }
import ./panel { Panel }
import ./reading { read_description }

// The panel at the end of its history.
pub fn aged(text: Str) -> Panel {
  description = read_description(text)
  var panel = Panel.new(description)
  while panel.age < description.last_age() { panel.pass_year(description) }
  panel
}

pub data Pixel { red: Int, green: Int, blue: Int }

pub fn Pixel.brightness(self) -> Int { @red + @green + @blue }

// Is about 0 for a gray, and rises toward 1 for orange and brown.
pub fn Pixel.warmth(self) -> F64 { F64(@red - @blue) / F64(@red + @blue) }

// The pixels of a PPM file whose header has three lines, row by row.
pub fn pixels_of(file: [u8]) -> List<Pixel> {
  start = (file.find_bytes("\n255\n") else panic("there's no header")) + 5
  file[start..].chunks(3).map(bytes => Pixel { red: bytes[0], green: bytes[1], blue: bytes[2] })
}

// The levels of gray in a mask's file, row by row.
pub fn levels_of(file: [u8]) -> List<Int> {
  pixels = pixels_of(file)
  expect pixels.all(pixel => pixel.red == pixel.green == pixel.blue)
  pixels.map(pixel => pixel.red)
}

// The parts of a generated description. The panel is small, so that they overlap and hang off it.
pub type Place = Int where -8 <= it <= 40
pub type Extent = Int where 1 <= it <= 30
pub type Years = Int where 1 <= it <= 4
pub type Across = Int where 0 <= it <= 32
pub type Down = Int where 0 <= it <= 28
pub data Source { x: Across, y: Down, width: Extent, flow: Flow }
pub data Rectangle { x: Place, y: Place, width: Extent, height: Extent }
pub type Feature = bolt | rivet | flange | plate | lettered_plate | seam | weld | shelter

pub type Event =
  | coat
  | coat_on(Part)
  | patch(Rectangle)
  | scrape
  | scrape_on(Part)
  | scraped_patch(Rectangle)
  | leak(Source)
  | mended_leak(Source)
  | years(Years, Climate)

pub type Features = List<(Feature, Rectangle)> where it.size <= 4
pub type Events = List<Event> where it.size <= 5

pub table Detail | pixels_per_mm: F32 {
  coarse         | 0.25
  medium         | 1
  fine           | 1.5
}

pub data Sample { detail: Detail, seed: u32, features: Features, events: Events }

// Every sample has a bolt and starts with a wet spell, so that even the simplest one rusts.
pub fn Sample.text(self) -> Text {
  var text = "panel 32 28 detail {@detail.pixels_per_mm} seed {@seed}\nbolt 16 8 9\n"

  // These are off the panel. They let a coat go on any part, whether or not it covers anything.
  text.add("flange -99 -99 9\nplate -99 -99 9 9 \"A\"\n")
  for (feature, rectangle) in @features { text.add("{feature_line(feature, rectangle)}\n") }
  text.add("paint primer #b5482a on sheet\nyears 2 wet\n")
  for number, event in @events { text.add("{event_line(event, number)}\n") }
  text
}

fn Rectangle.words(self) -> Text { "{@x} {@y} {@width} {@height}" }

pub fn feature_line(feature: Feature, rectangle: Rectangle) -> Text {
  Rectangle { x, y, width, height } = rectangle
  match feature {
    :bolt | :rivet | :flange => "{feature.name} {x} {y} {width}"
    :plate | :shelter => "{feature.name} {rectangle.words()}"
    :lettered_plate => "plate {rectangle.words()} \"A.1\""
    :seam | :weld => "{feature.name} {x} {y} {x + width} {y + height - 15}"
  }
}

pub fn Source.line(self, name: Str) -> Text { "leak {name} {@x} {@y} {@width} {@flow.name}" }

fn event_line(event: Event, number: Int) -> Text {
  match event {
    :coat => "paint green #2f6f62"
    :coat_on(part) => "paint cream #e0d5b0 on {part.name}"
    :patch(rectangle) => "paint grey #888888 on patch {rectangle.words()}"
    :scrape => "scrape"
    :scrape_on(part) => "scrape on {part.name}"
    :scraped_patch(rectangle) => "scrape on patch {rectangle.words()}"
    :leak(source) => source.line("event-{number}")
    :mended_leak(source) => "{source.line("event-{number}")}\nyears 1 dry\nstop event-{number}"
    :years(count, climate) => "years {count} {climate.name}"
  }
}
