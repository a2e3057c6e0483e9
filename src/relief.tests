import ./frame { Spot }
import ./reading { read_description }
import ./samples { Extent, Features, Rectangle, feature_line }

fn heights_with(fittings: Str) -> Field {
  Relief.new(read_description("panel 100 100 detail 1\n{fittings}")).heights
}

test "a bolt's head stands above its washer, and the sheet around it is flat" {
  heights = heights_with("bolt 50 50 20")
  expect heights.at(50, 50) > heights.at(63, 50) > 0
  expect heights.at(67, 50) == 0
}

test "a fitting sits on those before it" {
  flange_height = heights_with("flange 50 50 80").at(50, 50)
  rivet_height = heights_with("rivet 50 50 10").at(50, 50)
  both = heights_with("flange 50 50 80\nrivet 50 50 10").at(50, 50)
  expect both.is_near(flange_height + rivet_height, 0.001)
}

test "bolts whose washers overlap all stand as high as a lone one" {
  row = Relief.new(read_description("panel 300 70 detail 1\nbolts 10 19 row 25 35 275 35")).heights
  lone = heights_with("bolt 50 50 19").at(50, 50)
  for i in 0..10 { expect row.at(25 + i * 250 / 9, 35) == lone }
}

test "fasteners on separate lines stack" {
  lone = heights_with("bolt 50 50 19").at(50, 50)
  row = "bolts 2 19 row 50 50 75 50"
  expect heights_with("bolt 50 50 19\nbolt 75 50 19").at(75, 50) > lone + 2
  expect heights_with("{row}\n{row}").at(50, 50).is_near(lone * 2, 0.001)
}

// Where the fasteners of one line go.
fn centers_of(line: Str) -> List<Vec2> {
  fitting = read_description("panel 9 9\n{line}").fittings[0]
  :bolts(centers, _) | :rivets(centers, _) = fitting else panic("it's a line of fasteners")
  centers
}

type Count = Int where 2 <= it <= 6

test "a row or ring shows the highest of its fasteners, each as it would sit alone" (
  earlier: Features,
  count: Count,
  size: Extent,
  span: Rectangle,
) {
  kind = each("bolt", "rivet")
  Rectangle { x, y, width, height } = span
  layout = each("row {x} {y} {width} {height}", "ring {x} {y} {width}")
  line = "{kind}s {count} {size} {layout}"
  under = earlier.map(((feature, place)) => "{feature_line(feature, place)}\n").join("")
  panel = "panel 32 28 detail 1\n{under}"
  together = Relief.new(read_description(panel + line))
  alone = centers_of(line).map(center => {
    Relief.new(read_description("{panel}{kind} {center.x} {center.y} {size}"))
  })

  for index, part in together.parts {
    expect together.heights.values[index] == alone.map(one => one.heights.values[index]).max()
    expect (part == :bolts) == alone.any(one => one.parts[index] == :bolts)
  }
}

test "a seam drawn left to right has the upper sheet on top" {
  heights = heights_with("seam 0 50 100 50")
  expect heights.at(30, 47) > 2 and heights.at(30, 51) == 0
}

test "fittings may hang over the border, or miss the panel" {
  expect heights_with("rivet 0 0 10").at(0, 0) > 0
  expect heights_with("bolt -90 500 10\nweld 200 -9 300 -9").values.all(height => height == 0)
}

test "a plate's letters stand out from it" {
  heights = heights_with(`plate 50 50 90 50 "I"`)
  expect heights.at(50, 50) > heights.at(30, 50) > 0
  expect heights.at(50, 20) == 0
}

// Whether a plate's letters are there, and have a gap between them and its border.
fn is_legible(width: Int, height: Int, lettering: Str) -> Bool {
  plate =
    "panel {width} {height} detail 4\nplate {F32(width) / 2} {F32(height) / 2} {width} {height}"
  blank = Relief.new(read_description("{plate} \"\""))
  lettered = Relief.new(read_description("{plate} {lettering}"))
  frame = blank.heights.frame
  letters = List
    .filled_by(frame.pixel_count(), index => index)
    .filter(index => lettered.parts[index] != blank.parts[index])
  not letters.is_empty() and letters.all(index => {
    Spot { x, y } = frame.spot(index)
    [(x - 1, y), (x + 1, y), (x, y - 1), (x, y + 1)].all(((beside_x, beside_y)) => {
      blank.parts[frame.index(Spot { x: beside_x, y: beside_y })] != :letters
    })
  })
}

test "the letters on a small tag don't run into its border" {
  expect is_legible(40, 12, `"HELT 7"`)
}

// On a smaller plate, the gap would be under a pixel wide.
type PlateSide = Int where 12 <= it <= 60

test "letters keep clear of the border, on any plate" (width: PlateSide, height: PlateSide) {
  expect is_legible(width, height, each(`"E"`, `"H,"`, `","`, `"HELT 7"`, `"TE" "EL,"`))
}

test "a plate without lettering is flat, with no border" {
  heights = heights_with("plate 50 50 90 50")
  for y in 28..72 { expect heights.at(50, y) == heights.at(50, 50) > 0 }
}

test "a weld is a narrow bead, all along its line" {
  heights = heights_with("weld 10 50 90 50")
  for x in 10..90 {
    expect heights.at(x, 50) > 1.5 and heights.at(x, 43) == 0 and heights.at(x, 57) == 0
  }
}
