import ./frame { Spot }
import ./samples { Detail, Extent, aged }

const three_coats = "paint red #d01010\npaint green #10d010\npaint blue #1010d0"

test "a scraped patch bares its middle, and stays near its outline" (
  across: Extent,
  detail: Detail,
  seed: u32,
) {
  (width, height) = each((across, across), (across, 30), (30, across))
  panel = aged("""
    panel 50 50 detail {detail.pixels_per_mm} seed {seed}
    {three_coats}
    scrape on patch 25 25 {width} {height}
    """)
  for index, coats in panel.paintwork.pixels {
    // This is 0 at the center, and 0.5 on the outline.
    offset = (panel.frame.point(index) - vec2(25, 25)).over(vec2(F32(width), F32(height)))
    reach = max(offset.x.abs(), offset.y.abs())
    if reach < 0.25 { expect coats.is_bare() }
    if reach > 0.75 { expect coats.films.size == 3 }
    for position, film in coats.films { expect film.coat == position }
  }
}

test "each lower coat shows as a rim, on every side of a ragged patch" {
  panel = aged("panel 80 80 seed {each(1, 2, 3)}\n{three_coats}\nscrape on patch 40 40 40 40")
  (is_turned, is_flipped) = (each(false, true), each(false, true))
  var bare_from = Set<Int>(), fully_rimmed = 0
  for along in 60..100 {
    // The number of coats on each pixel, from the panel's side to the patch's middle.
    counts = List.filled_by(80, step => {
      across = if is_flipped { 159 - step } else { step }
      spot = if is_turned { Spot { x: along, y: across } } else { Spot { x: across, y: along } }
      panel.paintwork.pixels[panel.frame.index(spot)].films.size
    })

    bare_from.add(counts.find(0) else panic("the middle is bare"))
    if counts.has(2) and counts.has(1) { fully_rimmed += 1 }
  }

  expect fully_rimmed >= 36 and bare_from.size >= 4
}

test "a rim is clean, and the paint around it keeps its stains and grime" {
  history = "panel 60 60 detail 1\nyears 3 wet\n{three_coats}\nyears 2 wet\n"
  before = aged(history)
  after = aged("{history}scrape on patch 30 30 30 30")
  var rim_count = 0
  for index, coats in after.paintwork.pixels {
    if coats.is_bare() { continue }

    if coats.films == before.paintwork.pixels[index].films {
      expect after.stains.amounts[index] == before.stains.amounts[index]
      expect after.grime[index] == before.grime[index]
    } else {
      expect after.stains.amounts[index] == 0 and after.grime[index] == 0
      if before.stains.amounts[index] > 0 { rim_count += 1 }
    }
  }

  expect rim_count > 100
}
