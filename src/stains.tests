import ./route { Step }

const grid = Frame { width: 3, height: 5, pixels_per_mm: 1 }

fn route_from(start: Spot, steps: [Step]) -> Route {
  var route = Route.new(start)
  for step in steps { route.go(step) }
  route
}

fn washed(route: Route, source: Spot) -> List<u32> {
  var supplies = List.filled(15, u16(0)), stains = Stains.none_yet(15)
  supplies[grid.index(source)] = 4096
  stains.wash(grid, route, supplies, Rates { dissolving: 32_768, settling: 32_768 })
  stains.amounts
}

test "a stain starts at the rust, turns with the water, and fades along the way" {
  route = route_from(Spot { x: 0, y: 0 }, [:down, :down, :right, :down])
  expect washed(route, Spot { x: 0, y: 1 }) == [0, 32, 16, 0, 0, 0, 0, 8, 4, 0, 0, 0, 0, 0, 0]
}

test "water that misses the rust leaves no stain" {
  route = route_from(Spot { x: 0, y: 0 }, [:down, :down, :down])
  expect washed(route, Spot { x: 1, y: 1 }).all(amount => amount == 0)
}

test "even the faintest stain fades away in the end" {
  var stains = Stains { amounts: [1, 19, 20, 34_000] }
  for _ in 0..200 { stains.fade() }
  expect stains.amounts == [0, 0, 0, 0]
}
