import ./description { Part }
import ./frame { Spot }
import ./masks { Layer }
import ./picture
import ./samples { Rectangle, Sample, aged, levels_of, pixels_of }

fn Panel.coats_at(self, x: Int, y: Int) -> List<CoatNumber> {
  @paintwork.pixels[@frame.index(Spot { x, y })].films.map(film => film.coat)
}

test "a coat can go on one kind of part, or on a patch" {
  panel = aged("""
    panel 100 100 detail 1
    plate 50 25 90 40 "I"
    bolt 20 75 10
    paint all #111111
    paint plate #222222 on plates
    paint letter #333333 on letters
    paint patch #444444 on patch 20 75 30 30
    paint bolt #555555 on bolts
    """)
  expect panel.coats_at(80, 75) == [0]
  expect panel.coats_at(30, 25) == [0, 1]
  expect panel.coats_at(50, 25) == [0, 2]
  expect panel.coats_at(20, 65) == [0, 3]
  expect panel.coats_at(20, 75) == [0, 3, 4]
}

test "a small touch-up isn't lost, and a thin stripe isn't broken" {
  dab = aged("panel 100 100 detail 1 seed 4\npaint red #ff0000 on patch 50 50 4 4")
  expect dab.coats_at(50, 50) == [0]
  stripe = aged("panel 200 40 detail 1\npaint red #ff0000 on patch 100 20 180 2")
  for x in 20..180 { expect stripe.coats_at(x, 20) == [0] }
}

test "rivets are painted with the bolts, and a plate's border with its letters" {
  panel = aged("""
    panel 100 100 detail 1
    plate 50 25 90 40 "I"
    rivet 20 75 10
    flange 70 75 30
    paint sheet #111111 on sheet
    paint flange #222222 on flanges
    paint letter #333333 on letters
    paint bolt #444444 on bolts
    """)
  expect panel.coats_at(40, 75) == [0]
  expect panel.coats_at(70, 75) == [1]
  expect panel.coats_at(30, 8) == [2]
  expect panel.coats_at(20, 75) == [3]
  expect panel.coats_at(30, 25).is_empty()
}

test "a scrape of the plates leaves their lettering and borders, which a scrape of letters takes" {
  painted = "panel 100 50 detail 1\nplate 50 25 90 40 \"I\"\npaint all #111111\n"
  part = each(Part.plates, Part.letters)
  panel = aged("{painted}scrape on {part.name}")
  expect panel.coats_at(30, 25).is_empty() == (part == :plates)
  expect panel.coats_at(50, 25).is_empty() == (part == :letters)
  expect panel.coats_at(30, 8).is_empty() == (part == :letters)
}

test "knocks chip even a flat sheet, and another seed gives other chips" {
  chips = [1, 2].map(seed => {
    panel = aged("panel 200 200 detail 0.5 seed {seed}\npaint grey #888888\nyears 4 dry")
    panel.paintwork.pixels.map(coats => coats.is_bare())
  })

  expect chips[0].has(true) and chips[1].has(true) and chips[0] != chips[1]
}

// The share of the chosen pixels that pass a test.
fn Panel.share(self, among: fn(Int) -> Bool, passes: fn(Int) -> Bool) -> F64 {
  chosen = List.filled_by(@frame.pixel_count(), index => index).filter(index => among(index))
  F64(chosen.count(index => passes(index))) / F64(chosen.size)
}

test "paint chips at edges far more than on the flat" {
  panel = aged("""
    panel 120 80 detail 1 seed {each(1, 2, 3)}
    bolts 3 16 row 20 40 100 40
    paint grey #888888
    years 8 dry
    """)
  on_edges = panel.share(i => panel.edges.values[i] > 0.8, i => panel.paintwork.pixels[i].is_bare())
  on_flat = panel.share(i => panel.edges.values[i] == 0, i => panel.paintwork.pixels[i].is_bare())
  expect on_edges > 0.2 and on_flat < 0.04
}

const bolted = "panel 120 80 detail 1\nbolts 3 16 row 20 25 100 25\n"

test "without rain, paint chips but nothing rusts" {
  panel = aged("{bolted}paint grey #888888\nyears 40 dry")
  expect panel.paintwork.pixels.any(coats => coats.is_bare())
  expect panel.rust.depths.all(depth => depth == 0)
}

test "bare steel rusts in the rain, but not under a shelter" {
  panel = aged("panel 60 100 detail 1\nshelter 30 20 60 40\nyears 5 wet")
  for index, depth in panel.rust.depths { expect (depth > 0) == (panel.frame.spot(index).y >= 40) }
}

test "a panel that's wholly sheltered never rusts" {
  panel = aged("panel 100 100 detail {each(0.3, 0.333)}\nshelter 50 50 100 100\nyears 2 wet")
  expect panel.rust.depths.all(depth => depth == 0)
}

test "rust creeps under the paint, and then pushes it off" {
  wet = aged("{bolted}paint grey #888888\nyears 30 wet")
  dry = aged("{bolted}paint grey #888888\nyears 30 dry")
  expect wet.share(i => wet.rust.depths[i] > 0, i => not wet.paintwork.pixels[i].is_bare()) > 0.1
  expect wet.paintwork.pixels.count(coats => coats.is_bare())
    > dry.paintwork.pixels.count(coats => coats.is_bare()) * 3 / 2
}

test "a rusty bolt stains the paint below it more than the paint above or beside it" {
  panel = aged("{bolted}paint grey #888888\nyears 15 wet")
  below = panel.stain_in(54, 42, 12)
  expect below > panel.stain_in(54, 0, 12) * 10 and below > panel.stain_in(34, 42, 12) * 3
}

fn Panel.stain_in(self, left: Int, top: Int, side: Int) -> Int {
  List
    .filled_by(side * side, k => Spot { x: left + k % side, y: top + k / side })
    .sum(spot => Int(@stains.amounts[@frame.index(spot)]))
}

test "fresh paint hides the stains and grime, but the rust is still under it" {
  before = aged("{bolted}paint grey #888888\nyears 15 wet")
  after = aged("{bolted}paint grey #888888\nyears 15 wet\npaint white #eeeeee")
  expect before.stains.amounts.any(amount => amount > 0)
  expect after.stains.amounts.all(amount => amount == 0)
  expect before.grime.any(dirt => dirt > 0) and after.grime.all(dirt => dirt == 0)
  expect after.rust.depths == before.rust.depths
}

test "each climate is wetter than the one before, and rusts bare steel more" {
  panels = ["dry", "mild", "wet", "stormy"].map(name => aged("{bolted}years 2 {name}"))
  water = panels.map(panel => panel.moisture.sum(level => Int(level)))
  rust = panels.map(panel => panel.rust.depths.sum(depth => Int(depth)))
  expect water[0] == 0 and rust[0] == 0
  for i in 1..4 {
    expect water[i] > water[i - 1] * 5 / 4 and rust[i] > rust[i - 1] * 5 / 4
  }
}

test "a year has the weather of its own spell" {
  expect aged("{bolted}years 3 stormy\nyears 1 dry").moisture.all(level => level == 0)
  expect aged("{bolted}years 3 dry\nyears 1 mild").moisture.all(level => level > 0)
}

test "each year's rain takes other routes" {
  expect aged("{bolted}years 1 wet").moisture != aged("{bolted}years 2 wet").moisture
}

const stained = "{bolted}paint primer #b04020\npaint grey #888888\nyears 20 wet\n"

test "in a dry year, stains fade a little, and flaking paint takes its stains and grime with it" {
  before = aged(stained)
  after = aged("{stained}years 1 dry")
  var faded = 0, flaked_to_primer = 0, flaked_to_steel = 0
  for index, stain in before.stains.amounts {
    if stain < 100 { continue }

    top = after.paintwork.pixels[index].top()
    if top == before.paintwork.pixels[index].top() {
      expect stain * 9 / 10 < after.stains.amounts[index] < stain
      expect after.grime[index] > 0
      faded += 1
    } else {
      expect before.grime[index] > 0
      expect after.stains.amounts[index] == 0 and after.grime[index] == 0
      if top is none { flaked_to_steel += 1 } else { flaked_to_primer += 1 }
    }
  }

  expect faded > 100 and flaked_to_primer > 0 and flaked_to_steel > 0
}

test "a patch of fresh paint leaves the stains and grime around it" {
  before = aged(stained)
  after = aged("{stained}paint white #eeeeee on patch 60 45 30 30")
  for index, coats in after.paintwork.pixels {
    expect after.stains.amounts[index]
      == if coats.has(2) { 0 } else { before.stains.amounts[index] }
    expect after.grime[index] == if coats.has(2) { 0 } else { before.grime[index] }
  }

  expect before.stain_in(54, 42, 12) > 0 and after.stain_in(54, 42, 12) == 0
}

test "a scrape takes the paint, stains and grime from just its part" (sample: Sample, part: Part?) {
  before = aged(sample.text())
  after = aged(sample.text() + if part is some(it) { "scrape on {it.name}" } else { "scrape" })
  expect after.rust.depths == before.rust.depths and after.moisture == before.moisture
  for index, coats in after.paintwork.pixels {
    if part is none or before.relief.parts[index] == part {
      expect coats.is_bare() and after.stains.amounts[index] == 0 and after.grime[index] == 0
    } else {
      expect coats.films == before.paintwork.pixels[index].films
      expect after.stains.amounts[index] == before.stains.amounts[index]
      expect after.grime[index] == before.grime[index]
    }
  }
}

// A slow model of a job's area, which asks the brush and the scraper about every pixel.
fn expect_patch_misses_nothing(history: Str, patch: Str) {
  before = aged(history)
  painted = aged("{history}paint new #000000 on patch {patch}")
  scraped = aged("{history}scrape on patch {patch}")
  coat = before.paintwork.applied.size
  area = painted.paintwork.applied[coat].area
  brush = before.noise.of(:coats).variant(coat)
  scraper = before.noise.of(:scrapes).variant(before.age)
  for index, coats in before.paintwork.pixels {
    count = coats.films.size
    expect painted.paintwork.pixels[index].films.size
      == count + if is_brushed(area, before.relief, brush, index) { 1 } else { 0 }
    kept = coats_kept(area, before.relief, scraper, index, count)
    expect scraped.paintwork.pixels[index].films.size == (kept else count)
    expect scraped.grime[index] == if kept is none { before.grime[index] } else { 0 }
  }
}

test "a patch gets every pixel that its ragged edge takes in" (sample: Sample, at: Rectangle) {
  expect_patch_misses_nothing(sample.text(), "{at.x}.3 {at.y}.7 {at.width} {at.height}.5")
}

test "so does a patch where millimetres are coarsest" {
  expect_patch_misses_nothing(
    "panel 100000 1 detail 1\npaint grey #888888\n",
    each("99990.1 0.5 1.3 1", "100000 1 9 9", "-40000 0 100000 100000"),
  )
}

test "a scrape cleans steel that was bare already" {
  before = aged("{bolted}years 3 wet")
  after = aged("{bolted}years 3 wet\nscrape on {each("sheet", "patch 60 60 60 30")}")
  expect before.stain_in(55, 55, 10) > 0 and after.stain_in(55, 55, 10) == 0
  middle = before.frame.index(Spot { x: 60, y: 60 })
  expect before.grime[middle] > 0 and after.grime[middle] == 0
}

fn coats_after(history: Str) -> List<CoatNumber> { aged("panel 4 4\n{history}").coats_at(2, 2) }

test coats_after {
  "scrape\npaint a #111111"                               => [0]
  "paint a #111111\nscrape"                               => []
  "paint a #111111\nscrape\npaint b #222222"              => [1]
  "years 1 dry\npaint a #111111\nscrape\npaint b #222222" => [1]
  "scrape\npaint a #111111\nyears 1 dry"                  => [0]  // A scrape is done just once.
}

test "scraped steel starts to rust in the year after, and not in the year before" {
  scraped = "panel 10 10\npaint grey #888888\nyears 1 wet\nscrape\n"
  expect aged(scraped).rust.depths.all(depth => depth == 0)
  expect aged("{scraped}years 1 wet").rust.depths.all(depth => depth > 0)
}

test "rust goes on deepening under a new coat" {
  before = aged("{bolted}years 2 wet\npaint grey #888888")
  after = aged("{bolted}years 2 wet\npaint grey #888888\nyears 1 wet")
  expect after.paintwork.pixels.count(coats => not coats.is_bare()) > 9000
  for index, depth in before.rust.depths { expect after.rust.depths[index] > depth }
}

test "water runs into a shelter from above, and brings rust with it" {
  panel = aged("""
    panel 40 80 detail 1
    shelter 20 80 200 80
    paint grey #888888 on patch 20 80 200 80
    years 3 wet
    """)
  inside = panel.frame.index(Spot { x: 20, y: 60 })
  expect panel.rust.depths[inside] == 0 and panel.stain_in(15, 55, 10) > 0
}

// It has deep rust, stains and grime, both on paint and on bare steel, and a dry strip with none.
const weathered = """
  panel 90 70 detail 1
  shelter 0 0 50 200
  bolts 2 16 row 45 20 75 20
  paint grey #aaaaaa
  years 26 stormy
  """

// What a layer does to one pixel of the picture, beside what its mask says of that pixel.
data Effect { level: Int, is_bare: Bool, is_visible: Bool, warming: F64, darkening: F64 }

// Compares a panel's picture with that of a copy from which the layer has been taken.
fn effects(panel: Panel, layer: Layer, without_layer: Panel) -> List<Effect> {
  shown = pixels_of(picture.draw(panel))
  plain = pixels_of(picture.draw(without_layer))
  levels = levels_of(masks.draw(panel, layer))
  steel = levels_of(masks.draw(panel, :steel))
  List.filled_by(levels.size, at => Effect {
    level: levels[at],
    is_bare: steel[at] == 255,
    is_visible: shown[at] != plain[at],
    warming: shown[at].warmth() - plain[at].warmth(),
    darkening: 1 - F64(shown[at].brightness()) / F64(plain[at].brightness()),
  })
}

// Many pixels have to be chosen, so that an empty mask can't pass.
fn expect_of(effects: [Effect], chosen: fn(Effect) -> Bool, holds: fn(Effect) -> Bool) {
  expect effects.count(effect => chosen(effect)) >= 20
  expect effects.first_where(effect => chosen(effect) and not holds(effect)) is none
}

test "the picture is stained where the stain mask says, and as heavily" {
  panel = aged(weathered)
  stain = effects(panel, :stain, Panel { ..panel, stains: Stains.none_yet(panel.grime.size) })
  expect_of(stain, it => it.level == 0, it => not it.is_visible)
  expect_of(stain, it => 0 < it.level <= 32 and not it.is_bare, it => it.warming < 0.13)
  expect_of(stain, it => it.level > 32, it => it.warming > 0.04)
  expect_of(stain, it => it.level > 96, it => it.warming > 0.15 and it.darkening > 0.1)
}

test "the picture is dirty where the grime mask says, and as heavily" {
  panel = aged(weathered)
  grime = effects(panel, :grime, Panel { ..panel, grime: List.filled(panel.grime.size, u32(0)) })
  expect_of(grime, it => it.level == 0, it => not it.is_visible)
  expect_of(grime, it => 0 < it.level <= 32, it => it.darkening < 0.12)
  expect_of(grime, it => it.level > 32, it => it.darkening > 0.02)
  expect_of(grime, it => it.level > 128, it => it.darkening > 0.15)
}

test "the picture is rusty where the rust mask says, in the open and through paint" {
  panel = aged(weathered)
  rust = effects(panel, :rust, Panel { ..panel, rust: Rust.none_yet(panel.grime.size) })

  // Rust swells, which changes the light beside it, but hardly the color.
  expect_of(rust, it => it.level == 0, it => it.warming.abs() < 0.02)
  expect_of(rust, it => it.level > 0 and it.is_bare, it => it.warming > 0.15)
  expect_of(rust, it => it.level > 32 and not it.is_bare, it => it.warming > 0.05)
  expect_of(rust, it => 0 < it.level <= 32 and not it.is_bare, it => it.warming < 0.2)
  expect_of(rust, it => it.level == 255 and it.is_bare, it => it.darkening > 0.2)
}

test "the same rust bleeds more with each of eight damp years, and then no more" {
  panel = aged("panel 20 20 detail 1\nyears 8 wet\npaint white #ffffff")
  tints = List.filled_by(12, years => {
    damp = Panel { ..panel, damp_years: List.filled(panel.grime.size, u32(years)) }
    pixels_of(picture.draw(damp)).sum(pixel => pixel.red - pixel.blue)
  })

  for years in 1..=8 { expect tints[years] > tints[years - 1] }
  for years in 9..12 { expect tints[years] == tints[8] }
}

test creep_passes {
  Frame { width: 1, height: 1, pixels_per_mm: 0.25 } => 1
  Frame { width: 1, height: 1, pixels_per_mm: 1 }    => 2
  Frame { width: 1, height: 1, pixels_per_mm: 2 }    => 3
  Frame { width: 1, height: 1, pixels_per_mm: 4 }    => 6
}
