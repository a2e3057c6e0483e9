// Where a scraper goes, and how deep.
import shading { Vec2, vec2 }
import ./description { Area }
import ./noise { Noise }
import ./patches { max_stray }
import ./relief { Relief }

// How many of a pixel's coats are left on it, or none if the scraper doesn't touch it.
pub fn coats_kept(area: Area, relief: Relief, noise: Noise, index: Int, coat_count: Size) -> Size? {
  match area {
    :everywhere => 0
    :on(part) => if relief.parts[index] == part { 0 } else { none }
    :patch(center, size) => {
      frame = relief.heights.frame
      left = share_left(frame.point(index), center, size, 1 / frame.pixels_per_mm, noise)
      if left >= 1 { return none }
      Size((left * F32(coat_count)).to_int_clamped(0, coat_count))
    }
  }
}

// The share of the paint that's left at a point. It rises from 0 to 1 across a patch's edge, so the
// lower coats show as rims.
fn share_left(point: Vec2, center: Vec2, size: Vec2, pixel_size: F32, noise: Noise) -> F32 {
  outside = (point - center).abs() - size / 2
  wobble = vec2(noise.rough(point.over(vec2(40, 16)), 4), noise.rough(point.over(vec2(16, 40)), 4))
  rim = (noise.branch(:rim_width).rough(point / 9, 3) * 0.6).exp() * 3 + pixel_size * 2
  max(across_edge(outside.x, wobble.x, rim, size.x), across_edge(outside.y, wobble.y, rim, size.y))
}

// Is 0 at the inner side of an edge that's about `rim` millimetres wide, and 1 at the outer. Both
// sides are within `max_stray` of the patch's `span` from where the edge was asked for.
fn across_edge(outside: F32, wobble: F32, rim: F32, span: F32) -> F32 {
  width = min(rim, span / 5)
  leeway = span * max_stray - width / 2
  middle = (wobble * min(6, span / 7)).clamp(-leeway, leeway)
  (outside - middle) / width + 0.5
}
