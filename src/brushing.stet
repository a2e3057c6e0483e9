// Where a brush goes.
import shading { vec2 }
import ./description { Area }
import ./noise { Noise }
import ./patches { max_stray }
import ./relief { Relief }

pub fn is_brushed(area: Area, relief: Relief, noise: Noise, index: Int) -> Bool {
  match area {
    :everywhere => true
    :on(part) => relief.parts[index] == part
    :patch(center, size) => {
      // The brush goes from side to side, so a patch's sides are more ragged than its top.
      point = relief.heights.frame.point(index)
      outside = (point - center).abs() - size / 2
      outside.x < overshoot(noise.rough(point.over(vec2(60, 14)), 5), 5, size.x)
        and outside.y < overshoot(noise.rough(point.over(vec2(50, 9)), 3), 2, size.y)
    }
  }
}

// How far the brush goes past a patch's edge, or stops short of it. That's up to about `usual`
// millimetres, but a narrow patch is painted with more care.
fn overshoot(wobble: F32, usual: F32, span: F32) -> F32 {
  leeway = span * max_stray
  (wobble * min(usual, span / 8)).clamp(-leeway, leeway)
}
