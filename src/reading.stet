// Reads a description from its text. README.md gives the format.
import math { tau }
import shading { Rgb, Vec2, direction, srgb, vec2 }
import ./description {
  Area, Climate, Description, Fitting, Flow, Leak, Paint, Part, Scrape, Shelter, Spell,
}
import ./frame { Frame, Side, max_detail, max_pixels, min_detail }
import ./lettering
import ./line { Line, Mistake }

// Beyond 100 m, an F32 is too coarse to place a pixel.
const max_length: F32 = 100_000
const max_years_in_spell = 1000
const max_fasteners_in_line = 10_000

// A file's name has room for 255 bytes, and a mask's also gives its age and its own number.
const max_name_size = 200

const name_letters = ascii_set_where(c => c is 'a'..='z' | 'A'..='Z' | '0'..='9' | '-' | '_')

// Returns a file's text, with an LF for each line's end, whether that was LF, CR LF or a lone CR.
pub fn decode(file: [u8]) -> Text {
  bytes = file.replace("\r\n", "\n").replace("\r", "\n")
  bytes.utf8() else {
    index = bytes.split('\n').list().find_where(line => line.utf8() is none)
      else panic("a character never spans two lines")
    fail Mistake { line: index + 1, message: "it isn't UTF-8 text" }
  }
}

pub fn read_description(text: Str) -> Description {
  claim if succeeds { result.is_in_order() }

  var description: Description? = none
  for index, line_text in text.trim_prefix("\u{feff}").lines() {
    invariant if description is some(so_far) { so_far.is_in_order() }

    var line = Line.split(index + 1, line_text)
    if line.is_finished() { continue }

    if edit description is some(so_far) {
      read_statement(edit line, edit so_far)
    } else {
      description = read_panel(edit line)
    }

    line.finish()
  }

  whole = description
    else fail Mistake { line: none, message: "there's no 'panel WIDTH HEIGHT' line" }
  check_parts(whole)
  whole
}

// This waits for the last line, so that a fitting which comes too late is blamed, and not its job.
fn check_parts(description: Description) {
  parts = description.parts()
  for job in description.jobs {
    (verb, area, line) = match job {
      :paint(paint) => ("paint", paint.area, paint.line_number)
      :scrape(scrape) => ("scrape", scrape.area, scrape.line_number)
    }

    if area is :on(part) and not parts.has(part) {
      fail Mistake { line, message: "the description has no {part.name} to {verb}" }
    }
  }
}

fn read_panel(edit line: Line) -> Description {
  if not line.eat("panel") {
    fail line.mistake("expected 'panel WIDTH HEIGHT' to come first")
  }

  width = line.decimal("a width", 1, max_length)
  height = line.decimal("a height", 1, max_length)
  var pixels_per_mm: F32 = 2, seed: u32 = 1, given = Set<Text>()
  while not line.is_finished() {
    setting = line.word("a setting")
    if given.has(setting) { fail line.mistake("'{setting}' is given twice") }
    given.add(setting)
    match setting[..] {
      "detail" => pixels_per_mm = line.decimal("pixels per millimetre", min_detail, max_detail)
      "seed" => seed = u32(line.whole_number("a seed", 0, u32.max_value()))
      other => fail line.mistake("expected 'detail' or 'seed', but found '{other}'")
    }
  }

  frame = frame_for(width, height, pixels_per_mm)
    else fail line.mistake("that's over {max_pixels.with_commas()} pixels, so lower the detail")
  Description { size: vec2(width, height), frame, seed }
}

fn frame_for(width: F32, height: F32, pixels_per_mm: F32) -> Frame? {
  frame = Frame {
    width: try side_for(width, pixels_per_mm),
    height: try side_for(height, pixels_per_mm),
    pixels_per_mm,
  }

  if frame.pixel_count() <= max_pixels { frame } else { none }
}

// Counts the pixels whose middles are on the panel. The tiniest panel still gets one.
fn side_for(length: F32, pixels_per_mm: F32) -> Side? {
  Side.of(max(try (length * pixels_per_mm - 0.5).ceil().to_int(), 1))
}

// A line's first word. Fittings and shelters come first, before any line of the history.
table Statement | comes_first: Bool {
  panel         | false
  bolt          | true
  rivet         | true
  bolts         | true
  rivets        | true
  flange        | true
  plate         | true
  seam          | true
  weld          | true
  shelter       | true
  paint         | false
  scrape        | false
  leak          | false
  stop          | false
  years         | false
}

fn read_statement(edit line: Line, edit description: Description) {
  claim if succeeds and (old description).is_in_order() { description.is_in_order() }

  word = line.word("a statement")
  statement =
    Statement.from_name(word) else fail line.mistake("there's no statement called '{word}'")
  age = description.last_age()
  match statement {
    :panel => fail line.mistake("there's already a 'panel' line")
    :bolt => description.fittings.push(:bolts([read_point(edit line)], read_size(edit line)))
    :rivet => description.fittings.push(:rivets([read_point(edit line)], read_size(edit line)))
    :bolts | :rivets => description.fittings.push(read_fasteners(edit line, statement))
    :flange => description.fittings.push(:flange(read_point(edit line), read_size(edit line)))
    :plate => description.fittings.push(read_plate(edit line))
    :seam | :weld => description.fittings.push(read_joint(edit line, statement))
    :shelter => description.shelters.push(read_shelter(edit line))
    :paint => description.jobs.push(:paint(read_paint(edit line, age)))
    :scrape => description.jobs.push(:scrape(read_scrape(edit line, age)))
    :leak => description.leaks.push(read_leak(edit line, description))
    :stop => read_stop(edit line, edit description.leaks, age)
    :years => description.spells.push(read_spell(edit line, age))
  }

  // This comes last, so that a mistake in the words that were read wins over the line's place.
  if statement.comes_first and history_so_far(description) is some(history) {
    fail line.mistake("'{word}' has to come before {history}")
  }
}

// How a message names the history that has been read, or none if it hasn't begun. If it has lines
// of both sorts, the paint and the years win.
fn history_so_far(description: Description) -> Text? {
  if not description.spells.is_empty() or description.jobs.any(job => job is :paint(_)) {
    "the paint and the years"
  } else if not description.leaks.is_empty() or description.jobs.any(job => job is :scrape(_)) {
    "the leaks and the scrapes"
  } else {
    none
  }
}

fn read_shelter(edit line: Line) -> Shelter {
  Shelter { center: read_point(edit line), size: read_extent(edit line) }
}

fn read_joint(edit line: Line, statement: Statement) -> Fitting {
  from = read_point(edit line)
  to = read_point(edit line)
  if (to - from).length() < 1 { fail line.mistake("its ends have to be 1 mm apart or more") }
  if statement == :seam { :seam(from, to) } else { :weld(from, to) }
}

fn read_plate(edit line: Line) -> Fitting {
  center = read_point(edit line)
  size = read_extent(edit line)
  var lines = List<Text>()
  while not line.is_finished() {
    text = line.quoted("lettering")
    for letter in text.chars {
      if not lettering.can_draw(letter) { fail line.mistake("a plate can't show '{letter}'") }
    }

    lines.push(text)
  }

  :plate(center, size, lines)
}

// Reads "COUNT SIZE row X Y X Y" or "COUNT SIZE ring X Y DIAMETER".
fn read_fasteners(edit line: Line, statement: Statement) -> Fitting {
  count = line.whole_number("a count", 2, max_fasteners_in_line)
  size = read_size(edit line)
  centers = match line.word("'row' or 'ring'")[..] {
    "row" => {
      first = read_point(edit line)
      last = read_point(edit line)
      List.filled_by(count, i => first.mix(last, F32(i) / F32(count - 1)))
    }
    "ring" => {
      center = read_point(edit line)
      radius = read_size(edit line) / 2
      List.filled_by(count, i => {
        angle = F32(tau) * ((F32(i) + 0.5) / F32(count) - 0.25)
        center + direction(angle) * radius
      })
    }
    other => fail line.mistake("expected 'row' or 'ring', but found '{other}'")
  }

  if statement == :bolts { :bolts(centers, size) } else { :rivets(centers, size) }
}

fn read_point(edit line: Line) -> Vec2 {
  vec2(line.decimal("an x", -max_length, max_length), line.decimal("a y", -max_length, max_length))
}

fn read_size(edit line: Line) -> F32 { line.decimal("a size", 1, max_length) }

fn read_extent(edit line: Line) -> Vec2 { vec2(read_size(edit line), read_size(edit line)) }

fn read_name(edit line: Line, owner: Str) -> Text {
  name = line.read<Text>("a name made of letters, digits, - and _", parse_name)
  if name.size > max_name_size {
    fail line.mistake("a {owner}'s name can have at most {max_name_size} characters")
  }

  name
}

fn read_paint(edit line: Line, at_age: Int) -> Paint {
  name = read_name(edit line, "coat")
  color = line.read<Rgb>("a color such as #8a3324", parse_color)
  Paint { name, color, area: read_area(edit line), at_age, line_number: line.number }
}

fn read_scrape(edit line: Line, at_age: Int) -> Scrape {
  Scrape { area: read_area(edit line), at_age, line_number: line.number }
}

fn read_area(edit line: Line) -> Area {
  if not line.eat("on") { return :everywhere }
  if line.eat("patch") { return :patch(read_point(edit line), read_extent(edit line)) }

  :on(line.read<Part>("sheet, bolts, flanges, plates, letters or patch", Part.from_name))
}

fn read_leak(edit line: Line, description: Description) -> Leak {
  name = read_name(edit line, "leak")
  if description.leaks.any(leak => leak.name == name) {
    fail line.mistake("there's already a leak called '{name}'")
  }

  size = description.size
  Leak {
    name,
    center: vec2(line.decimal("an x", 0, size.x), line.decimal("a y", 0, size.y)),
    width: read_size(edit line),
    flow: line.read<Flow>("weep, drip or pour", Flow.from_name),
    at_age: description.last_age(),
  }
}

fn read_stop(edit line: Line, edit leaks: List<Leak>, age: Int) {
  name = line.word("a leak's name")
  edit running = leaks.first_where(leak => leak.name == name and leak.runs_at(age))
    else fail line.mistake("no leak called '{name}' is running")
  running.stops_at_age = age
}

fn read_spell(edit line: Line, starts_at_age: Int) -> Spell {
  years = line.whole_number("a number of years", 1, max_years_in_spell)
  climate = line.read<Climate>("dry, mild, wet or stormy", word => Climate.from_name(word))
  Spell { ends_at_age: starts_at_age + years, climate }
}

// A name becomes part of a mask's file name.
fn parse_name(word: Str) -> Text? {
  if not word.is_empty() and word.bytes.all(byte => name_letters.has(byte)) { word } else { none }
}

fn parse_color(word: Str) -> Rgb? {
  digits = try word.strip_prefix("#")
  if digits.size != 6 { return none }
  srgb(try u32.of(try digits.parse_digits(16)))
}
