// Runs a year's water down a panel. Each trickle is counted in the runoff, and carries stains.
import ./leaks { Trail }
import ./noise { Noise }
import ./rain { Terrain }
import ./runoff { Runoff }
import ./stains { Rates, Stains }

// Runs the rain's trickles in the year that starts at `age`, and returns where they went.
pub fn run_rain(
  terrain: Terrain,
  noise: Noise,
  age: Int,
  rainfall: F32,
  supplies: [u16],
  edit stains: Stains,
) -> Runoff {
  proved require stains.amounts.size == supplies.size == terrain.heights.frame.pixel_count()
  claim identical(result.frame, terrain.heights.frame)
  claim if rainfall == 0 { result.routes.size == 0 }
  claim stains.is_washed_from(old stains, result.routes, terrain.heights.frame, supplies)

  frame = terrain.heights.frame
  var runoff = Runoff.none_yet(frame)
  var rng = noise.of(:stains).variant(age).rng()
  terrain.rain(rainfall, noise.of(:rain).variant(age), route => {
    invariant if rainfall == 0 { runoff.routes.size == 0 }
    invariant stains.is_washed_from(old stains, runoff.routes, frame, supplies)

    runoff.add(route)
    stains.wash(frame, route, supplies, Rates.random(frame, edit rng))
  })

  runoff
}

// Adds the trickles of each leak that runs in the same year.
pub fn run_leaks(
  edit trails: List<Trail>,
  terrain: Terrain,
  noise: Noise,
  age: Int,
  supplies: [u16],
  edit runoff: Runoff,
  edit stains: Stains,
) {
  spec frame = terrain.heights.frame
  proved require identical(runoff.frame, frame),
    every trail in trails { identical(trail.frame, frame) }
  proved require stains.amounts.size == frame.pixel_count(), supplies.size == frame.pixel_count()
  claim identical(runoff.frame, frame) and every trail in trails { identical(trail.frame, frame) }
  claim trails.size == (old trails).size
  claim every k in 0..trails.size {
    trails[k].is_extended_from((old trails)[k], age, runoff.trickles)
  }

  // The rain's water stays, and all that's added is on the trail of a leak that's running.
  claim every route in (old runoff).routes { runoff.routes.has(route) }
  claim every i in 0..frame.pixel_count() {
    if runoff.trickles[i] > 0 {
      (old runoff).trickles[i] > 0
        or any k in 0..trails.size { trails[k].leak.runs_at(age) and trails[k].wetted[i] }
    }
  }

  claim stains.is_washed_from(old stains, runoff.routes, frame, supplies)

  for number in 0..trails.size {
    trails[number].pass_year(terrain, noise, age, supplies, edit runoff, edit stains)
  }
}
