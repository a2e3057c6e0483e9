import ./reading { read_description }
import ./relief { Relief }
import ./samples { Rectangle }

fn terrain_with(fittings: Str, seed: u32 = 1) -> Terrain {
  description = read_description("panel 120 100 detail 1 seed {seed}\n{fittings}")
  Terrain.new(Relief.new(description).heights, description.shelters, Noise.new(seed))
}

fn trickle_from(terrain: Terrain, x: Int, seed: u32) -> Route {
  var rng = random.new(seed)
  terrain.trace(Spot { x, y: 10 }, 500, edit rng)
}

test "on a flat sheet, water falls nearly straight to the bottom" (seed: u32) {
  end = trickle_from(terrain_with("", seed), 60, seed).end()
  expect end.y == 99 and (end.x - 60).abs() < 15
}

test "water goes around a bolt, and not over its head" (seed: u32) {
  terrain = terrain_with("bolt 60 40 20", seed)
  for x in 54..66 {
    route = trickle_from(terrain, x, seed)
    expect route.end().y == 99
    expect route.spots.all(spot => terrain.heights.at(spot.x, spot.y) < 3)
  }
}

test "water that goes around a rivet gathers beneath it" {
  terrain = terrain_with("rivet 60 40 24")
  var beneath = 0
  for x in 48..72 {
    route = trickle_from(terrain, x, u32(x))
    if route.spots.any(spot => spot.y == 58 and (spot.x - 60).abs() <= 6) { beneath += 1 }
  }

  expect beneath >= 18
}

test "water that's trapped in a corner spills over" (seed: u32) {
  terrain = terrain_with("weld 20 20 60 60\nweld 100 20 60 60", seed)
  expect trickle_from(terrain, 50, seed).end().y == 99
}

test "no trickle starts in a shelter, or leaves the frame" (seed: u32) {
  terrain = terrain_with("shelter 30 50 60 100\nseam 120 70 0 60\nbolt 118 30 20", seed)
  var count = 0
  terrain.rain(1.7, Noise.new(seed), route => {
    count += 1
    expect route.spots[0].x >= 60
    expect route.spots.all(spot => terrain.heights.frame.has(spot))
  })

  expect count > 50
}

type Shelters = List<Rectangle> where it.size <= 4

test "rain lands just where there's no shelter, however many there are" (shelters: Shelters) {
  lines = shelters.map(it => "shelter {it.x} {it.y} {it.width} {it.height}")
  terrain = terrain_with(lines.join("\n"))
  frame = terrain.heights.frame
  is_sheltered = List.filled_by(frame.pixel_count(), index => {
    // Lengths are doubled, so that a pixel's middle is a whole number.
    Spot { x, y } = frame.spot(index)
    shelters.any(it => {
      (2 * (x - it.x) + 1).abs() <= it.width and (2 * (y - it.y) + 1).abs() <= it.height
    })
  })

  moisture = terrain.moisture(1.7, List.filled(frame.pixel_count(), u32(0)))
  for index, level in moisture { expect (level == 0) == is_sheltered[index] }
  terrain.rain(1.7, Noise.new(1), route => { expect not is_sheltered[frame.index(route.spots[0])] })
}

test "a dry year has no trickles, and no moisture" {
  terrain = terrain_with("bolt 60 40 20")
  terrain.rain(0, Noise.new(1), _ => { expect false })
  expect terrain.moisture(0, List.filled(120 * 100, u32(0))).all(level => level == 0)
}

test "water runs 3 to 11 cm along a level ledge, and then spills over" (seed: u32) {
  frame = Frame { width: 300, height: 30, pixels_per_mm: 1 }
  ledge = Field.of(frame, index => if frame.spot(index).y >= 20 { 5 } else { 0 })
  route = trickle_from(Terrain.new(ledge, [], Noise.new(seed)), 150, seed)
  expect 30 <= route.spots.count(spot => spot.y == 19) <= 115
  expect route.end().y == 29
}

test "a pixel is wet if rain lands on it or a trickle crosses it, and wetter for more of either" {
  terrain = terrain_with("shelter 30 50 60 100")
  frame = terrain.heights.frame
  (sheltered, open) = (frame.index(Spot { x: 10, y: 50 }), frame.index(Spot { x: 100, y: 50 }))
  levels = [(0.5, 0), (1, 0), (1, 1), (1, 9)].map(((rainfall, trickles)) => {
    terrain.moisture(F32(rainfall), List.filled(frame.pixel_count(), u32(trickles)))
  })

  expect levels[0][sheltered] == 0 and 0 == levels[1][sheltered] < levels[2][sheltered]
  expect 0 < levels[0][open] < levels[1][open] < levels[2][open] < levels[3][open]
}
