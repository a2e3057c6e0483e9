// All the water that ran down the panel in one year.
import ./frame { Frame }
import ./route { Route }

// Only the counts take up memory. The routes are kept for proofs.
pub type Runoff {
  pub readonly frame: Frame,
  pub readonly trickles: List<u32>,  // how many crossed each pixel
  pub readonly routes: ProofOnly<List<Route>>,
}
  claim @trickles.size == @frame.pixel_count()
  claim every route in @routes { route.is_inside(@frame) }
  // A pixel is counted if, and only if, it's on one of the routes.
  claim every i in 0..@trickles.size {
    (@trickles[i] > 0) == any route in @routes { route.crosses(@frame, i) }
  }

pub fn Runoff.none_yet(frame: Frame) -> Runoff {
  Runoff { frame, trickles: List.filled(frame.pixel_count(), u32(0)), routes: proof_only([]) }
}

pub fn Runoff.add(edit self, route: Route) {
  proved require route.is_inside(@frame)
  claim @routes == old @routes + [route] and identical(@frame, old @frame)

  for step, spot in route.spots {
    invariant every i in 0..@trickles.size {
      (@trickles[i] > 0)
        == ((old @trickles)[i] > 0 or any k in 0..step { @frame.index(route.spots[k]) == i })
    }

    @trickles[@frame.index(spot)] += 1
  }

  @routes = proof_only(@routes + [route])
}
