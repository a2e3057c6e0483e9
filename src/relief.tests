import ./reading { read_description }

fn heights_with(fittings: Str) -> Field {
  Relief.new(read_description("panel 100 100 detail 1\n{fittings}")).heights
}

test "a bolt's head stands above its washer, and the sheet around it is flat" {
  heights = heights_with("bolt 50 50 20")
  expect heights.at(50, 50) > heights.at(63, 50) > 0
  expect heights.at(67, 50) == 0
}

test "a fitting sits on those before it" {
  flange_height = heights_with("flange 50 50 80").at(50, 50)
  rivet_height = heights_with("rivet 50 50 10").at(50, 50)
  both = heights_with("flange 50 50 80\nrivet 50 50 10").at(50, 50)
  expect both.is_near(flange_height + rivet_height, 0.001)
}

test "a seam drawn left to right has the upper sheet on top" {
  heights = heights_with("seam 0 50 100 50")
  expect heights.at(30, 47) > 2 and heights.at(30, 51) == 0
}

test "fittings may hang over the border, or miss the panel" {
  expect heights_with("rivet 0 0 10").at(0, 0) > 0
  expect heights_with("bolt -90 500 10\nweld 200 -9 300 -9").values.all(height => height == 0)
}

test "a plate's letters stand out from it" {
  heights = heights_with("plate 50 50 90 50 I")
  expect heights.at(50, 50) > heights.at(30, 50) > 0
  expect heights.at(50, 20) == 0
}

test "a plate without lettering is flat, with no border" {
  heights = heights_with("plate 50 50 90 50")
  for y in 28..72 { expect heights.at(50, y) == heights.at(50, 50) > 0 }
}

test "a weld is a narrow bead, all along its line" {
  heights = heights_with("weld 10 50 90 50")
  for x in 10..90 {
    expect heights.at(x, 50) > 1.5 and heights.at(x, 43) == 0 and heights.at(x, 57) == 0
  }
}
