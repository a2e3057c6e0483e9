import ./frame { Spot }
import ./samples { aged, levels_of, pixels_of }

test "the masks, laid in order, give the colors in the picture" {
  panel = aged("""
    panel 80 60 detail 1
    bolts 2 14 row 20 30 60 30
    paint red #d01010
    paint green #10d010
    years 12 dry
    paint blue #1010d0 on patch 40 30 30 90
    years 20 dry
    """)
  steel = levels_of(draw(panel, :steel))
  coats = List.filled_by(3, number => levels_of(draw(panel, :coat(CoatNumber(number)))))
  var seen = Set<Int>()
  for at, pixel in pixels_of(picture.draw(panel)) {
    top = coats.find_last_where(mask => mask[at] == 255)
    expect (top is none) == (steel[at] == 255)
    if top is some(channel) {
      seen.add(channel)
      expect [pixel.red, pixel.green, pixel.blue].find_max_by(level => level) == channel
    }
  }

  expect seen.size == 3 and steel.has(255)
}

test "a coat's mask shows it under later coats too" {
  panel = aged("panel 9 9\npaint red #d01010\npaint green #10d010")
  expect levels_of(draw(panel, :coat(0))).all(level => level == 255)
}

// The mask is black just where there's none of the layer, and is never darker for more of it.
fn expect_shows(panel: Panel, layer: Layer, amount_at: fn(Int) -> Int) {
  levels = levels_of(draw(panel, layer))
  var painted = List<(Int, Int)>()
  for at, level in levels {
    index = panel.frame.index(Spot { x: at % panel.frame.width, y: at / panel.frame.width })
    expect (level > 0) == (amount_at(index) > 0)

    // A stain is fainter on bare steel, so those pixels can't be compared with the others.
    if not panel.paintwork.pixels[index].is_bare() { painted.push((amount_at(index), level)) }
  }

  expect painted.sorted().map(pair => pair.1).is_sorted()
  expect levels.has(0) and Set.of(levels).size > 10
}

test "a mask is black just where there's none of its layer, and lighter where there's more" {
  panel =
    aged("panel 70 60 detail 1\nshelter 0 0 40 200\nbolt 50 20 14\npaint red #d01010\nyears 15 wet")
  expect_shows(panel, :rust, index => panel.rust.depths[index])
  expect_shows(panel, :stain, index => panel.stains.amounts[index])
  expect_shows(panel, :grime, index => panel.grime[index])
  expect_shows(panel, :water, index => panel.moisture[index])
}

fn letters_mask(lettering: Str) -> List<Int> {
  plate = "panel 100 100 detail 1\nplate 50 50 90 90 {lettering}"
  levels_of(draw(aged("{plate}\npaint white #ffffff on letters"), :coat(0)))
}

// How wide each line of a plate's lettering is, from the top down.
fn line_widths(lettering: Str) -> List<Int> {
  (lettered, border) = (letters_mask(lettering), letters_mask(`""`))
  var widths = List<Int>(), widest = 0
  for y in 0..100 {
    row = List.filled_by(100, x => lettered[y * 100 + x] > border[y * 100 + x])
    if row.find(true) is some(left) and row.find_last_where(it => it) is some(right) {
      widest = max(widest, right - left + 1)
    } else if widest > 0 {
      widths.push(replace(edit widest, 0))
    }
  }

  widths
}

test "a plate that lists I and then MMM has the I on top" {
  expect line_widths(`"I" "MMM"`) is [top, bottom] and top * 3 < bottom
}

type LineLength = Int where 1 <= it <= 4
type LineLengths = List<LineLength> where 2 <= it.size <= 4

test "any plate's lines read from top to bottom, as listed" (lengths: LineLengths) {
  widths = line_widths(lengths.map(length => "\"{"H".repeat(length)}\"").join(" "))
  expect widths.size == lengths.size
  for i in 0..lengths.size {
    for j in 0..lengths.size {
      if lengths[i] < lengths[j] { expect widths[i] < widths[j] }
    }
  }
}

test "under two shelters that cover the panel, the water and rust masks are black" {
  panel = aged("panel 60 40 detail 1\nshelter 15 20 30 40\nshelter 45 20 30 40\nyears 5 wet")
  expect levels_of(draw(panel, each(Layer.water, Layer.rust))).all(level => level == 0)
}

test "the water mask has room to show a storm, and the trickles in it" {
  levels = levels_of(draw(aged("panel 40 200 detail 1\nyears 1 stormy"), :water))
  expect 0 < (levels.min() else 0) < (levels.max() else 0) < 255
}

const indoor_valve: [u8] = embed "../examples/indoor-valve.panel"

test "the indoor valve has a heavy streak under its flange, which tapers away" {
  // The detail is lowered to make this quick, so a pixel is 2 mm across.
  panel = aged(indoor_valve.utf8_lossy().replace(" seed ", " detail 0.5 seed "))
  stain = levels_of(draw(panel, :stain))
  widths = [240, 290, 370, 440, 590].map(y => {
    stain[y / 2 * 200..(y / 2 + 1) * 200].count(level => level > 32) * 2
  })

  expect widths[1] > 40 and widths[1] > widths[2] > widths[3] > 0
  expect widths[0] == 0 and widths[4] == 0
}
