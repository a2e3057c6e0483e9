import ./description { Flow }
import ./field { Field }
import ./panel { Panel }
import ./reading { read_description }
import ./samples { Across, Detail, Extent, Features, Sample, Source, aged, feature_line }

// The pixels that were wet in the year just past, a column at a time.
fn wet_spots(text: Str) -> List<Spot> {
  panel = aged(text)
  List
    .filled_by(panel.frame.pixel_count(), index => panel.frame.spot(index))
    .filter(spot => panel.moisture[panel.frame.index(spot)] > 0)
}

// The mouth's row, and its first and last columns, on a panel of 40 by 30 mm.
fn mouth(detail: Str, place_and_width: Str) -> (Int, Int, Int) {
  description = read_description("panel 40 30 detail {detail}\nleak a {place_and_width} weep")
  Mouth { y, left, right } = mouth_of(description.leaks[0], description.frame)
  (y, left, right)
}

test mouth {
  "1", "20 5 10"    => (5, 15, 24)
  "1", "20.5 5.9 5" => (5, 18, 22)
  "2", "20 5 10"    => (10, 30, 49)
  "1", "0 0 10"     => (0, 0, 4)
  "1", "40 30 10"   => (29, 35, 39)
  "1", "3 5 100000" => (5, 0, 39)
  "0.25", "21 5 1"  => (1, 5, 5)
  "0.25", "40 30 1" => (6, 9, 9)
}

test "a leak wets all of its mouth and nothing above it, among any fittings" (
  sample: Sample,
  source: Source,
) {
  panel = aged("{sample.text()}{source.line("new")}\nyears 1 dry")
  (frame, trail) = (panel.frame, panel.trails[panel.trails.size - 1])
  row = min((F32(source.y) * frame.pixels_per_mm).to_int_clamped(), frame.height - 1)
  expect trail.wetted.has(true)
  for index, is_wetted in trail.wetted {
    y = frame.spot(index).y
    is_mouth = y == row and (frame.point(index).x - F32(source.x)).abs() * 2 < F32(source.width)
    if is_mouth { expect is_wetted }
    if y < row { expect not is_wetted }
    if is_wetted { expect panel.moisture[index] > 0 }
  }
}

test "a trail is all that the leak has wetted in any year, whatever is painted or scraped" {
  start = "panel 60 120 detail 1\nbolt 30 40 14\nleak a 30 5 20 weep\n"
  ever_wet = Set.of([1, 2, 3].flat_map(years => wet_spots("{start}years {years} dry")))
  panel = aged("{start}years 2 wet\npaint grey #888888\nyears 1 stormy\nscrape")
  for index, is_wetted in panel.trails[0].wetted {
    expect is_wetted == ever_wet.has(panel.frame.spot(index))
  }
}

test "another leak, listed before or after, never moves a leak's water" (
  sample: Sample,
  kept: Source,
  added: Source,
) {
  (line, other, years) = (kept.line("kept"), added.line("added"), "years 2 wet")
  trails = [line, "{other}\n{line}", "{line}\n{other}"].map(lines => {
    panel = aged("{sample.text()}{lines}\n{years}")
    panel.trails.filter(trail => trail.leak.name != "added").map(trail => trail.wetted)
  })

  expect trails[0] == trails[1] and trails[0] == trails[2]
}

test "each year, some water falls half as far as its flow allows, and none farther" (
  flow: Flow,
  detail: Detail,
  x: Across,
  width: Extent,
  seed: u32,
  age: u8,
) {
  limit: F32 = match flow {
    :weep => 100
    :drip => 400
    :pour => 1500
  }

  description = read_description("""
    panel 32 {limit + 30} detail {detail.pixels_per_mm} seed {seed}
    leak a {x} 3 {width} {flow.name}
    """)
  (leak, noise) = (description.leaks[0], Noise.new(seed))
  terrain = Terrain.new(Field.of(description.frame, _ => 0), [], noise)
  var ends = List<Int>()
  run(leak, terrain, pattern_of(leak, noise), age, route => ends.push(route.end().y))

  // Nothing is in the way, so the first trickle gets there, and doesn't have to run again.
  expect F32(ends[0]) / detail.pixels_per_mm - 3 >= limit / 2
  expect ends.all(end => F32(end + 1) / detail.pixels_per_mm - 3 <= limit)
}

type Height = Int where 28 <= it <= 900

// The panel is so narrow that the leak and the fittings are always near a side.
test "whatever is in its way, a leak falls half its distance or to the bottom in every year" (
  features: Features,
  source: Source,
  height: Height,
  detail: Detail,
  seed: u32,
) {
  set_time_limit(120s)
  fittings = features.map(((feature, at)) => feature_line(feature, at))
  description = read_description("""
    panel 32 {height} detail {detail.pixels_per_mm} seed {seed}
    {fittings.join("\n")}
    {each("", "weld -5 45 40 35", "seam 40 50 -5 40", "flange 16 65 60", "plate 16 50 90 20")}
    {source.line("a")}
    years 3 dry
    """)
  half: F32 = match source.flow {
    :weep => 50
    :drip => 200
    :pour => 750
  }

  var panel = Panel.new(description)
  frame = panel.frame
  for _ in 0..3 {
    panel.pass_year(description)
    var wet_rows = Set<Int>()
    for index, level in panel.moisture {
      if level > 0 { wet_rows.add(frame.spot(index).y) }
    }

    expect F32(wet_rows.size) / detail.pixels_per_mm >= half or wet_rows.has(frame.height - 1)
  }
}

test "each flow is wetter than the last, even with no room to fall" {
  (height, width) = (each(1, 200), each(1, 20))
  totals = ["weep", "drip", "pour"].map(flow => {
    panel = aged("panel 40 {height} detail 1\nleak a 20 0 {width} {flow}\nyears 1 dry")
    panel.moisture.sum(level => Int(level))
  })

  expect 0 < totals[0] < totals[1] < totals[2]
}

test "a leak runs under a shelter in any climate, from the year after its line" {
  start = "panel 40 40 detail 1\nshelter 20 20 90 90\nyears 2 wet\n"
  leak = "leak a 20 10 6 weep\n"
  expect wet_spots(start + leak).is_empty()
  wet = wet_spots("{start}{leak}years 1 dry")
  expect wet.size > 30 and wet_spots("{start}{leak}years 1 {each("mild", "stormy")}") == wet
  later = wet_spots("{start}{leak}years 2 dry")
  expect later.size > 30 and later != wet
}

test "a leak's water goes around a bolt" {
  wet = wet_spots("panel 60 90 detail 1\nbolt 30 40 20\nleak a 30 5 6 pour\nyears 1 dry")
  expect wet.any(spot => spot.y > 70)
  expect not wet.any(spot => (spot.x - 30).abs() < 7 and (spot.y - 40).abs() < 7)
}

test "a leak is clean until it crosses rust, but leaves grime all the way" {
  panel = aged("""
    panel 20 70 detail 1
    paint white #ffffff
    scrape on patch 10 40 90 8
    leak a 10 5 6 drip
    years 3 dry
    """)
  rusty = panel.rust.depths.map(depth => depth > 0)
  for index, stain in panel.stains.amounts {
    if panel.frame.spot(index).y < 30 { expect stain == 0 and not rusty[index] }
    if panel.moisture[index] > 0 { expect panel.grime[index] > 0 }
  }

  expect rusty[panel.frame.index(Spot { x: 10, y: 40 })]
  expect panel.stains.amounts[panel.frame.index(Spot { x: 10, y: 60 })] > 0
}

test "a leak wears the paint" {
  bare = ["", "leak a 20 0 40 pour"].map(leak => {
    panel = aged("panel 40 40 detail 1\npaint grey #888888\n{leak}\nyears 40 dry")
    panel.paintwork.pixels.count(coats => coats.is_bare())
  })

  expect bare[1] > bare[0] * 2
}

test "a streak tapers" (seed: u32) {
  wet = wet_spots("panel 100 400 detail 0.5 seed {seed}\nleak a 50 0 60 drip\nyears 1 dry")
  widths = [0, 50, 150].map(y => wet.count(spot => spot.y == y))
  expect widths[0] >= 30 and widths[0] > widths[1] > widths[2]
}

test "a leak adds to the rain's water, and only on its trail" (sample: Sample, source: Source) {
  plain = aged("{sample.text()}years 1 wet")
  leaking = aged("{sample.text()}{source.line("new")}\nyears 1 wet")
  for index, is_wetted in leaking.trails[leaking.trails.size - 1].wetted {
    expect leaking.moisture[index] >= plain.moisture[index]
    if not is_wetted {
      expect leaking.moisture[index] == plain.moisture[index]
      expect leaking.stains.amounts[index] == plain.stains.amounts[index]
    }
  }
}

test "a stopped leak keeps its trail and its rust, and its stains fade" {
  history = """
    panel 20 70 detail 1
    paint white #ffffff
    scrape on patch 10 10 16 16
    leak a 10 5 6 drip
    years 4 dry
    """
  before = aged(history)
  after = aged("{history}\nstop a\nyears 2 dry")
  expect aged("{history}\nstop a\n").moisture == before.moisture
  expect after.moisture.all(level => level == 0)
  expect after.trails[0].wetted == before.trails[0].wetted
  expect after.rust.depths == before.rust.depths and after.rust.depths.any(depth => depth > 0)
  below = before.frame.index(Spot { x: 10, y: 30 })
  expect before.stains.amounts[below] * 8 / 10
    < after.stains.amounts[below]
    < before.stains.amounts[below]
}

test "a leak that's stopped at once never runs" {
  panel = aged("panel 9 9\nleak a 4 4 4 pour\nstop a\nyears 1 dry")
  expect not panel.trails[0].wetted.has(true) and panel.moisture.all(level => level == 0)
}
