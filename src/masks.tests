import ./reading { read_description }

// The pixels of a PPM file whose header has three lines.
fn pixels_of(file: [u8]) -> List<[u8; 3]> {
  start = (file.find_bytes("\n255\n") else panic("there's no header")) + 5
  file[start..].chunks(3).map(bytes => [bytes[0], bytes[1], bytes[2]])
}

test "the masks, laid in order, give the colors in the picture" {
  description = read_description("""
    panel 80 60 detail 1
    bolts 2 14 row 20 30 60 30
    paint red #d01010
    paint green #10d010
    years 12 dry
    paint blue #1010d0 on patch 40 30 30 90
    years 20 dry
    """)
  var panel = Panel.new(description)
  while panel.age < 32 { panel.pass_year(description) }

  steel = pixels_of(draw(panel, :steel))
  coats = List.filled_by(3, number => pixels_of(draw(panel, :coat(CoatNumber(number)))))
  var seen = Set<Int>()
  for at, color in pixels_of(picture.draw(panel)) {
    top = coats.find_last_where(mask => mask[at] == [255, 255, 255])
    expect (top is none) == (steel[at] == [255, 255, 255])
    if top is some(channel) {
      seen.add(channel)
      expect color.find_max_by(level => level) == channel
    }
  }

  expect seen.size == 3 and steel.has([255, 255, 255])
}

test "a mask is black just where there's none of its layer" {
  description = read_description(
    "panel 70 60 detail 1\nshelter 0 0 40 200\nbolt 50 20 14\npaint red #d01010\nyears 15 wet"
  )
  var panel = Panel.new(description)
  while panel.age < 15 { panel.pass_year(description) }

  for index in 0..panel.frame.pixel_count() {
    expect (level(panel, :rust, index) > 0) == (panel.rust.depths[index] > 0)
    expect (level(panel, :stain, index) > 0) == (panel.stains.amounts[index] > 0)
    expect (level(panel, :grime, index) > 0) == (panel.grime[index] > 0)
    expect (level(panel, :water, index) > 0) == (panel.moisture[index] > 0)
  }
}
