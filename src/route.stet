// The pixels that one trickle of water runs over. Only this module can make or extend a route.
import ./frame { Frame, Spot }

pub type Step = down | left | right

pub type Route { pub readonly spots: List<Spot> }
  claim @spots.size > 0
  // Water runs down or sideways, a pixel at a time.
  claim every i in 1..@spots.size { flows_to(@spots[i - 1], @spots[i]) }

spec fn flows_to(from: Spot, to: Spot) -> Bool {
  to.y >= from.y and (to.x - from.x).abs() + (to.y - from.y) == 1
}

pub spec fn Route.is_inside(self, frame: Frame) -> Bool {
  every spot in @spots { frame.has(spot) }
}

pub spec fn Route.crosses(self, frame: Frame, index: Int) -> Bool {
  any k in 0..@spots.size { frame.index(@spots[k]) == index }
}

pub fn Route.new(start: Spot) -> Route { Route { spots: [start] } }

pub fn Route.end(self) -> Spot { @spots[@spots.size - 1] }

// Where the water would be after one more step.
pub fn Route.peek(self, step: Step) -> Spot {
  Spot { x, y } = @end()
  match step {
    :down => Spot { x, y: y + 1 }
    :left => Spot { x: x - 1, y }
    :right => Spot { x: x + 1, y }
  }
}

pub fn Route.go(edit self, step: Step) { @spots.push(@peek(step)) }
