// Helpers for the tests of several modules.
import ./panel { Panel }
import ./reading { read_description }

// The panel at the end of its history.
pub fn aged(text: Str) -> Panel {
  description = read_description(text)
  var panel = Panel.new(description)
  while panel.age < description.last_age() { panel.pass_year(description) }
  panel
}

pub data Pixel { red: Int, green: Int, blue: Int }

pub fn Pixel.brightness(self) -> Int { @red + @green + @blue }

// Is about 0 for a gray, and rises toward 1 for orange and brown.
pub fn Pixel.warmth(self) -> F64 { F64(@red - @blue) / F64(@red + @blue) }

// The pixels of a PPM file whose header has three lines, row by row.
pub fn pixels_of(file: [u8]) -> List<Pixel> {
  start = (file.find_bytes("\n255\n") else panic("there's no header")) + 5
  file[start..].chunks(3).map(bytes => Pixel { red: bytes[0], green: bytes[1], blue: bytes[2] })
}

// The levels of gray in a mask's file, row by row.
pub fn levels_of(file: [u8]) -> List<Int> {
  pixels = pixels_of(file)
  expect pixels.all(pixel => pixel.red == pixel.green == pixel.blue)
  pixels.map(pixel => pixel.red)
}
