// Why a stain can't be higher than the rust that it came from.
part of stains

proof fn never_climbs(route: Route, from: Int, to: Int) {
  require 0 <= from <= to < route.spots.size
  decreases to

  claim route.spots[from].y <= route.spots[to].y

  if from < to { never_climbs(route, from, to - 1) }
}

pub proof fn downstream_is_lower(frame: Frame, route: Route, depths: [Depth], index: Int) {
  require route.is_inside(frame), depths.size == frame.pixel_count()

  claim if is_downstream_of_rust(frame, route.spots, depths, index) {
    is_level_with_or_below_rust(frame, depths, index)
  }

  prove every k in 0..route.spots.size {
    every j in 0..k + 1 {
      if depths[frame.index(route.spots[j])] > 0 {
        is_level_with_or_below_rust(frame, depths, frame.index(route.spots[k]))
      }
    }
  } by {
    never_climbs(route, j, k)
    index_finds_the_spot(frame, route.spots[j])
    index_finds_the_spot(frame, route.spots[k])
  }
}
