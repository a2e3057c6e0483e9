import ./relief { Relief }

fn mistake_in(text: Str) -> Text {
  _ = read_description(text) catch mistake { return "{mistake.line else 0}: {mistake.message}" }
  "none"
}

test "coats are dated by the years before them" {
  description = read_description("""
    # A tank.
    panel 30.2 20.7 seed 9 detail 1
    paint primer #ff0000
    years 12 wet
    years 3 dry   # indoors

    paint green #00ff00
    """)
  expect description.frame == Frame { width: 30, height: 21, pixels_per_mm: 1 }
  expect description.seed == 9
  expect description.paints().map(paint => paint.at_age) == [0, 15]
  expect description.spells
    == [Spell { ends_at_age: 12, climate: :wet }, Spell { ends_at_age: 15, climate: :dry }]
  expect [0, 11, 12, 14].map(age => description.climate_at(age)) == [:wet, :wet, :dry, :dry]
}

test "800 by 400 mm, at 0.6 pixels each, is 480 by 240 pixels" {
  frame = read_description("panel 800 400 detail 0.6").frame
  expect (frame.width, frame.height) == (480, 240)
}

type Millimetres = Int where 4 <= it <= 100_000
type Hundredths = Int where 25 <= it <= 400

test "a picture is the panel's size, to the nearest pixel" (side: Millimetres, detail: Hundredths) {
  setting = "detail {detail / 100}.{(detail % 100).zero_pad(2)}"
  wide = read_description("panel {side} 4 {setting}").frame
  tall = read_description("panel 4 {side} {setting}").frame
  expect tall.height == wide.width

  // These are in hundredths of a pixel. An F32 is good to one part in 8 million.
  exact = side * detail
  expect (wide.width * 100 - exact).abs() <= 50 + exact / 8_000_000

  // Every pixel's middle is on the panel.
  expect wide.point(wide.pixel_count() - 1).x <= F32(side)
}

test "a mistake in the panel line is explained" {
  expect mistake_in("") == "0: there's no 'panel WIDTH HEIGHT' line"
  expect mistake_in("\nyears 1 wet") == "2: expected 'panel WIDTH HEIGHT' to come first"
  expect mistake_in("panel 10") == "1: expected a height from 1 to 100000, but the line ended"
  expect mistake_in("panel NaN 1") == "1: expected a width from 1 to 100000, but found 'NaN'"
  expect mistake_in("panel 9 9 big") == "1: expected 'detail' or 'seed', but found 'big'"
  expect mistake_in("panel 2000 2000") == "none"
  expect mistake_in("panel 2000 2001") == "1: that's over 16,000,000 pixels, so lower the detail"
  expect mistake_in("panel 9 9\npanel 9 9") == "2: there's already a 'panel' line"
}

test "a second seed doesn't silently replace the first" {
  expect mistake_in("panel 40 30 seed 1 detail 1 seed 2\n") == "1: 'seed' is given twice"
}

type Setting = detail | seed
type SettingValue = Int where 1 <= it <= 3
type Settings = List<(Setting, SettingValue)> where it.size <= 4

test "every setting takes effect, or its line is refused" (settings: Settings) {
  words = settings.map(((setting, value)) => "{setting.name} {value}")
  text = "# A tank.\npanel 9 9 {words.join(" ")}"
  repeated = Setting.all.filter(setting => settings.count(given => given.0 == setting) > 1)
  if not repeated.is_empty() {
    expect repeated.map(setting => "2: '{setting.name}' is given twice").has(mistake_in(text))
    return
  }

  description = read_description(text)
  for (setting, value) in settings {
    match setting {
      :detail => { expect description.frame.pixels_per_mm == F32(value) }
      :seed => { expect description.seed == value }
    }
  }
}

test "a mistake in the history is explained" {
  expect mistake_in("panel 9 9\nrain") == "2: there's no statement called 'rain'"
  expect mistake_in("panel 9 9\nyears 0 wet")
    == "2: expected a number of years from 1 to 1000, but found '0'"
  expect mistake_in("panel 9 9\nyears 1 damp")
    == "2: expected dry, mild, wet or stormy, but found 'damp'"
  expect mistake_in("panel 9 9\nyears 1 wet too") == "2: didn't expect 'too'"
  expect mistake_in("panel 9 9\npaint red #f00")
    == "2: expected a color such as #8a3324, but found '#f00'"
  expect mistake_in("panel 9 9\npaint red #ff0000 on top")
    == "2: expected sheet, bolts, flanges, plates, letters or patch, but found 'top'"
  expect mistake_in("panel 9 9\npaint ../red #ff0000")
    == "2: expected a name made of letters, digits, - and _, but found '../red'"
}

test "a coat on letters needs a plate with lettering" {
  expect mistake_in("panel 40 30\nplate 20 15 20 10\npaint red #b8502c on letters\nyears 1 wet")
    == "3: the description has no letters to paint"
}

test "a coat may cover nothing, if its part is hidden or tiny or its patch is off the panel" {
  expect mistake_in("panel 40 40\nbolt 20 20 5\nflange 20 20 30\npaint a #000000 on bolts")
    == "none"
  expect mistake_in("panel 9 9 detail 0.25\nplate 4 4 1 1 \"A\"\npaint a #000000 on letters")
    == "none"
  expect mistake_in("panel 9 9\nflange 4 4 90\npaint a #000000 on sheet") == "none"
  expect mistake_in("panel 9 9\npaint a #000000 on patch 500 500 9 9") == "none"
}

test "a fitting that's listed after its coat is late, and not missing" {
  expect mistake_in("panel 9 9\npaint a #000000 on bolts\nbolt 4 4 5")
    == "3: 'bolt' has to come before the paint and the years"
}

fn mistake_after_panel(lines: Str) -> Text { mistake_in("panel 9 9\n{lines}") }

// Which message wins, for a fitting or a shelter that comes late.
test mistake_after_panel {
  "shelter 4 4 5 5\nbolt 4 4 5"          => "none"
  "scrape\nshelter 4 4 5 5"              => "3: 'shelter' has to come before the leaks and the scrapes"
  "scrape\nyears 1 dry\nshelter 4 4 5 5" => "4: 'shelter' has to come before the paint and the years"
  "paint a #000000\nscrape\nbolt 4 4 5"  => "4: 'bolt' has to come before the paint and the years"
  "years 1 dry\nbolt 4 4 5 6"            => "3: 'bolt' has to come before the paint and the years"
  "years 1 dry\nbolt 4 4"                => "3: expected a size from 1 to 100000, but the line ended"
  "years 1 dry\nshelter 4 4 5"           => "3: expected a size from 1 to 100000, but the line ended"
  "years 1 dry\nBolt 4 4 5"              => "3: there's no statement called 'Bolt'"
}

test "a mistake in a scrape is explained" {
  expect mistake_in("panel 9 9\nscrape bolts") == "2: didn't expect 'bolts'"
  expect mistake_in("panel 9 9\nscrape on")
    == "2: expected sheet, bolts, flanges, plates, letters or patch, but the line ended"
  expect mistake_in("panel 9 9\nscrape on bolts\nbolt 4 4 5")
    == "3: 'bolt' has to come before the leaks and the scrapes"
}

test "of the scrapes and coats on missing parts, the first is blamed" {
  expect mistake_in("panel 9 9\nscrape on letters\npaint a #000000 on bolts")
    == "2: the description has no letters to scrape"
  expect mistake_in("panel 9 9\npaint a #000000 on bolts\nscrape on letters")
    == "2: the description has no bolts to paint"
}

// The panel's width is rounded up to whole pixels, and its height down.
fn leak_mistake(words: Str) -> Text { mistake_in("panel 39.6 30.4 detail 1\nleak {words}") }

test leak_mistake {
  "a 0 0 1 weep"                    => "none"
  "a 39.6 30.4 100000 pour"         => "none"
  "a 39.7 5 4 drip"                 => "2: expected an x from 0 to 39.6, but found '39.7'"
  "a -0.1 5 4 drip"                 => "2: expected an x from 0 to 39.6, but found '-0.1'"
  "a 5 30.5 4 drip"                 => "2: expected a y from 0 to 30.4, but found '30.5'"
  "a 5 -1 4 drip"                   => "2: expected a y from 0 to 30.4, but found '-1'"
  "a 5 5 0.9 drip"                  => "2: expected a size from 1 to 100000, but found '0.9'"
  "a 5 5 100001 drip"               => "2: expected a size from 1 to 100000, but found '100001'"
  "a 5 5 4 gush"                    => "2: expected weep, drip or pour, but found 'gush'"
  "a 5 5 4"                         => "2: expected weep, drip or pour, but the line ended"
  "../a 5 5 4 drip"                 => "2: expected a name made of letters, digits, - and _, but found '../a'"
  "a 5 5 4 drip\nleak a 9 9 4 weep" => "3: there's already a leak called 'a'"
  "a 5 5 4 drip\nleak A 5 5 4 drip\npaint a #000000" => "none"
  "a 5 5 4 drip\nshelter 5 5 4 4"   => "3: 'shelter' has to come before the leaks and the scrapes"
}

test "only a leak that's running can be stopped" {
  expect leak_mistake("a 5 5 4 drip\nstop a") == "none"
  expect leak_mistake("a 5 5 4 drip\nstop") == "3: expected a leak's name, but the line ended"
  expect leak_mistake("a 5 5 4 drip\nstop a\nstop a") == "4: no leak called 'a' is running"
  expect leak_mistake("a 5 5 4 drip\nstop b\nleak b 5 5 4 drip")
    == "3: no leak called 'b' is running"
}

test "a leak's name is as long as a coat's can be" {
  expect leak_mistake("{"a".repeat(200)} 5 5 4 drip") == "none"
  expect leak_mistake("{"a".repeat(201)} 5 5 4 drip")
    == "2: a leak's name can have at most 200 characters"
}

// A line for each kind of thing that a panel can have. The x stands for its place.
table Thing  | line: Str {
  bolt       | "bolt x 20 9"
  rivet      | "rivet x 20 9"
  row        | "bolts 2 9 row x 5 x 35"
  ring       | "rivets 3 9 ring x 20 20"
  flange     | "flange x 20 20"
  hatch      | "plate x 20 30 30"
  sign       | "plate x 20 30 30 \"A\""
  blank_sign | "plate x 20 30 30 \"\""
  seam       | "seam x 0 x 40"
  weld       | "weld x 0 x 40"
  shelter    | "shelter x 20 30 30"
}

type Things = List<Thing> where it.size <= 4

test "no fitting or shelter can follow the history's first line" {
  line = each(Thing.all).line.replace("x", "20")
  (word, _) = line.cut(' ')
  (history, missed) = each(
    ("paint a #000000", "the paint and the years"),
    ("years 1 dry", "the paint and the years"),
    ("leak a 4 4 4 weep", "the leaks and the scrapes"),
    ("scrape", "the leaks and the scrapes"),
  )
  expect mistake_after_panel("{history}\n{line}") == "3: '{word}' has to come before {missed}"
}

test "a coat is refused just if its part wouldn't show with everything in view" (things: Things) {
  var in_view = "panel 200 40 detail 1\n", out_of_view = "panel 1 1\n"
  for index, thing in things {
    in_view.add("{thing.line.replace("x", "{20 + index * 40}")}\n")
    out_of_view.add("{thing.line.replace("x", "-500")}\n")
  }

  parts = Relief.new(read_description(in_view)).parts
  for part in Part.all {
    history = "paint a #000000\nyears 1 dry\npaint b #000000 on {part.name}\npaint c #000000"
    expected = if parts.has(part) {
      "none"
    } else {
      "{things.size + 4}: the description has no {part.name} to paint"
    }

    expect mistake_in(in_view + history) == expected
    expect mistake_in(out_of_view + history) == expected
  }
}

test "fasteners are spaced evenly along a row or around a ring" {
  expect read_description("panel 9 9\nbolts 3 8 row 10 5 30 45").fittings
    == [:bolts([vec2(10, 5), vec2(20, 25), vec2(30, 45)], 8)]
  ring = read_description("panel 9 9\nrivets 2 8 ring 50 40 20").fittings
  expect ring is [:rivets([right, left], _)]
    and (right - vec2(60, 40)).length() < 0.001
    and (left - vec2(40, 40)).length() < 0.001
}

test "a mistake in a fitting is explained" {
  expect mistake_in("panel 9 9\nbolt 1 1 0") == "2: expected a size from 1 to 100000, but found '0'"
  expect mistake_in("panel 9 9\nplate 4 4 8 8 \"CAFÉ\"") == "2: a plate can't show 'É'"
  expect mistake_in("panel 9 9\nseam 1 1 1 1") == "2: its ends have to be 1 mm apart or more"
  expect mistake_in("panel 9 9\nbolts 2 5 arc") == "2: expected 'row' or 'ring', but found 'arc'"
  expect mistake_in("panel 9 9\nyears 1 dry\nbolt 1 1 5")
    == "3: 'bolt' has to come before the paint and the years"
}

// What can follow a plate's numbers, and the line of lettering that it gives.
table Piece        | text: Str  | lettering: Str? {
  word             | `"PUMP"`   | "PUMP"
  phrase           | `" No. 2"` | " No. 2"
  digits           | `"5"`      | "5"
  blank            | `""`       | ""
  bare_word        | "PUMP"     | none
  bare_number      | "5"        | none
  comma            | ","        | none
  apostrophes      | "'A'"      | none
  half_quoted      | `A"`       | none
  unspaced_comment | "#note"    | none
}

type Pieces = List<(Piece, Bool)> where it.size <= 4

test "a plate shows just what's in quotes, or its line is refused" (pieces: Pieces) {
  var line = "plate 4 4 8 8 "
  for (piece, is_spaced) in pieces {
    // Only a closing quote can end a word without a space.
    line.add(piece.text + if is_spaced or piece.lettering is none { " \t" } else { "" })
  }

  text = "panel 9 9\n{line}{each("", ` # it's "B" C`)}"
  if pieces.first_where(it => it.0.lettering is none) is some((stray, _)) {
    expect mistake_in(text) == "2: lettering needs quotes, but found '{stray.text}'"
  } else {
    lines = pieces.filter_map(((piece, _)) => piece.lettering.map(it => "{it}"))
    expect read_description(text).fittings == [:plate(vec2(4, 4), vec2(8, 8), lines)]
  }
}

const every_statement = """
  panel 90 60 detail 1 seed 3
  bolts 4 9 ring 30 30 40
  rivets 2 6 row 5 5 80 5
  plate 60 30 40 20 "No 7"
  seam 0 9 90 9
  shelter 9 9 20 20
  paint red #a03020 on patch 9 9 30 30
  scrape on patch 20 20 9 9
  leak gland 30 45 6 drip
  years 12 wet
  stop gland
  """

test "a damaged description is read or explained, and never crashes" (at: u16, byte: u8?) {
  var bytes = copy every_statement.bytes
  index = Int(at) % bytes.size
  if byte is some(other) { bytes[index] = other } else { bytes.truncate(index) }
  _ = read_description(bytes.utf8_lossy()) catch mistake {
    expect not mistake.message.is_empty()
    return
  }
}

test "a stray word or byte is blamed on its own line, whichever that is" {
  lines = every_statement.lines()
  bad = each(0..lines.size)
  stray: List<u8> = if each(true, false) { copy " ?".bytes } else { [0xff] }
  var file = copy "# Comments and blank lines count too.\n\n".bytes
  for index, line in lines {
    file.extend(line)
    if index == bad { file.extend(stray) }
    file.extend("\r\n")
  }

  _ = read_description(decode(file)) catch mistake {
    expect mistake.line == bad + 3
    return
  }

  expect false
}

table LineEnd | text: Str {
  lf          | "\n"
  cr_lf       | "\r\n"
  cr          | "\r"
}

// A line may be empty, so that two ends meet.
table Content  | bytes: List<u8> {
  empty        | []
  comment      | copy "# a note".bytes
  coat         | copy "paint red #a03020 # a note".bytes
  years        | copy "years 1 wet".bytes
  typo         | copy "year 1 wet".bytes
  missing_part | copy "paint red #a03020 on bolts".bytes
  not_utf8     | [0xff]
}

type Lines = List<(LineEnd, Content)> where it.size <= 6

type Outcome = accepted(Description) | refused(Mistake)

fn outcome_of(file: [u8]) -> Outcome {
  :accepted(read_description(decode(file)) catch mistake { return :refused(mistake) })
}

test "any mix of line ends reads as LF does, mistakes and all" (lines: Lines) {
  var mixed = copy "panel 9 9 # a note".bytes, plain = copy "panel 9 9 # a note".bytes
  for (end, content) in lines {
    // An LF right after a lone CR would make one line end of the two.
    mixed.extend(if end == :lf and mixed.last() == '\r' { "\r\n" } else { end.text })
    mixed.extend(content.bytes)
    plain.extend("\n")
    plain.extend(content.bytes)
  }

  expect outcome_of(mixed) == outcome_of(plain)
}
