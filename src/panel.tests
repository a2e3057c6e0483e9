import ./frame { Spot }
import ./reading { read_description }
import ./coats { CoatNumber }

// The panel at the end of its history.
fn aged(text: Str) -> Panel {
  description = read_description(text)
  var panel = Panel.new(description)
  while panel.age < description.last_age() { panel.pass_year(description) }
  panel
}

fn Panel.coats_at(self, x: Int, y: Int) -> List<CoatNumber> {
  @paintwork.pixels[@frame.index(Spot { x, y })].films.map(film => film.coat)
}

test "a coat can go on one kind of part, or on a patch" {
  panel = aged("""
    panel 100 100 detail 1
    plate 50 25 90 40 I
    bolt 20 75 10
    paint all #111111
    paint plate #222222 on plates
    paint letter #333333 on letters
    paint patch #444444 on patch 20 75 30 30
    paint bolt #555555 on bolts
    """)
  expect panel.coats_at(80, 75) == [0]
  expect panel.coats_at(30, 25) == [0, 1]
  expect panel.coats_at(50, 25) == [0, 2]
  expect panel.coats_at(20, 65) == [0, 3]
  expect panel.coats_at(20, 75) == [0, 3, 4]
}

// The share of the chosen pixels that pass a test.
fn Panel.share(self, among: fn(Int) -> Bool, passes: fn(Int) -> Bool) -> F64 {
  chosen = List.filled_by(@frame.pixel_count(), index => index).filter(index => among(index))
  F64(chosen.count(index => passes(index))) / F64(chosen.size)
}

test "paint chips at edges far more than on the flat" {
  panel = aged("""
    panel 120 80 detail 1 seed {each(1, 2, 3)}
    bolts 3 16 row 20 40 100 40
    paint grey #888888
    years 8 dry
    """)
  on_edges = panel.share(i => panel.edges.values[i] > 0.8, i => panel.paintwork.pixels[i].is_bare())
  on_flat = panel.share(i => panel.edges.values[i] == 0, i => panel.paintwork.pixels[i].is_bare())
  expect on_edges > 0.2 and on_flat < 0.04
}

const bolted = "panel 120 80 detail 1\nbolts 3 16 row 20 25 100 25\n"

test "without rain, paint chips but nothing rusts" {
  panel = aged("{bolted}paint grey #888888\nyears 40 dry")
  expect panel.paintwork.pixels.any(coats => coats.is_bare())
  expect panel.rust.depths.all(depth => depth == 0)
}

test "bare steel rusts in the rain, but not under a shelter" {
  panel = aged("panel 60 100 detail 1\nshelter 30 20 60 40\nyears 5 wet")
  for index, depth in panel.rust.depths { expect (depth > 0) == (panel.frame.spot(index).y >= 40) }
}

test "rust creeps under the paint, and then pushes it off" {
  wet = aged("{bolted}paint grey #888888\nyears 30 wet")
  dry = aged("{bolted}paint grey #888888\nyears 30 dry")
  expect wet.share(i => wet.rust.depths[i] > 0, i => not wet.paintwork.pixels[i].is_bare()) > 0.1
  expect wet.paintwork.pixels.count(coats => coats.is_bare())
    > dry.paintwork.pixels.count(coats => coats.is_bare()) * 3 / 2
}

test "a rusty bolt stains the paint below it more than the paint above or beside it" {
  panel = aged("{bolted}paint grey #888888\nyears 15 wet")
  below = panel.stain_in(54, 42, 12)
  expect below > panel.stain_in(54, 0, 12) * 10 and below > panel.stain_in(34, 42, 12) * 3
}

fn Panel.stain_in(self, left: Int, top: Int, side: Int) -> Int {
  List
    .filled_by(side * side, k => Spot { x: left + k % side, y: top + k / side })
    .sum(spot => Int(@stains.amounts[@frame.index(spot)]))
}

test "fresh paint hides the stains and grime, but the rust is still under it" {
  before = aged("{bolted}paint grey #888888\nyears 15 wet")
  after = aged("{bolted}paint grey #888888\nyears 15 wet\npaint white #eeeeee")
  expect before.stains.amounts.any(amount => amount > 0)
  expect after.stains.amounts.all(amount => amount == 0)
  expect before.grime.any(dirt => dirt > 0) and after.grime.all(dirt => dirt == 0)
  expect after.rust.depths == before.rust.depths
}
