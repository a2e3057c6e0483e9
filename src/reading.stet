// Reads a description from its text. README.md gives the format.
import shading { Rgb, srgb }
import ./description { Climate, Description, Job, Paint, Spell }
import ./frame { Frame, Side, max_pixels }
import ./line { Line, Mistake }

// Beyond 100 m, an F32 is too coarse to place a pixel.
const max_length: F32 = 100_000
const max_years_in_spell = 1000

const name_letters = ascii_set_where(c => c is 'a'..='z' | 'A'..='Z' | '0'..='9' | '-' | '_')

pub fn read_description(text: Str) -> Description {
  var description: Description? = none
  for index, line_text in text.trim_prefix("\u{feff}").lines() {
    var line = Line.split(index + 1, line_text)
    if line.is_finished() { continue }

    if edit description is some(so_far) {
      read_statement(edit line, edit so_far)
    } else {
      description = read_panel(edit line)
    }

    line.finish()
  }

  description else fail Mistake { line: none, message: "there's no 'panel WIDTH HEIGHT' line" }
}

fn read_panel(edit line: Line) -> Description {
  _ = line.read<Bool>("'panel' to come first", word => if word == "panel" { true } else { none })
  width = line.decimal("a width", 1, max_length)
  height = line.decimal("a height", 1, max_length)
  var pixels_per_mm: F32 = 2, seed: u32 = 1
  while not line.is_finished() {
    match line.word("a setting")[..] {
      "detail" => pixels_per_mm = line.decimal("pixels per millimetre", 0.25, 4)
      "seed" => seed = u32(line.whole_number("a seed", 0, u32.max_value()))
      other => fail line.mistake("expected 'detail' or 'seed', but found '{other}'")
    }
  }

  frame = frame_for(width, height, pixels_per_mm)
    else fail line.mistake("that's over {max_pixels.with_commas()} pixels, so lower the detail")
  Description { frame, seed }
}

fn frame_for(width: F32, height: F32, pixels_per_mm: F32) -> Frame? {
  frame = Frame {
    width: try Side.of(try (width * pixels_per_mm).ceil().to_int()),
    height: try Side.of(try (height * pixels_per_mm).ceil().to_int()),
    pixels_per_mm,
  }

  if frame.pixel_count() <= max_pixels { frame } else { none }
}

fn read_statement(edit line: Line, edit description: Description) {
  age = description.last_age()
  match line.word("a statement")[..] {
    "paint" => description.jobs.push(Job { age, work: :paint(read_paint(edit line)) })
    "years" => description.spells.push(read_spell(edit line, age))
    "panel" => fail line.mistake("there's already a 'panel' line")
    other => fail line.mistake("there's no statement called '{other}'")
  }
}

fn read_paint(edit line: Line) -> Paint {
  name = line.read<Text>("a name made of letters, digits, - and _", parse_name)
  color = line.read<Rgb>("a color such as #8a3324", parse_color)
  Paint { name, color }
}

fn read_spell(edit line: Line, starts_at_age: Int) -> Spell {
  years = line.whole_number("a number of years", 1, max_years_in_spell)
  climate = line.read<Climate>("dry, mild, wet or stormy", word => Climate.from_name(word))
  Spell { ends_at_age: starts_at_age + years, climate }
}

// A coat's name becomes part of its mask's file name.
fn parse_name(word: Str) -> Text? {
  if not word.is_empty() and word.bytes.all(byte => name_letters.has(byte)) { word } else { none }
}

fn parse_color(word: Str) -> Rgb? {
  digits = try word.strip_prefix("#")
  if digits.size != 6 { return none }
  srgb(try u32.of(try digits.parse_digits(16)))
}
