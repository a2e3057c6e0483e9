import ./samples { Extent, aged }

test "a patch covers its middle, and stays near its outline" (across: Extent, seed: u32) {
  (width, height) = each((across, across), (across, 30), (30, across))
  panel =
    aged("panel 50 50 detail 1 seed {seed}\npaint red #ff0000 on patch 25 25 {width} {height}")
  for index, coats in panel.paintwork.pixels {
    // This is 0 at the center, and 0.5 on the outline.
    offset = (panel.frame.point(index) - vec2(25, 25)).over(vec2(F32(width), F32(height)))
    reach = max(offset.x.abs(), offset.y.abs())
    if reach < 0.25 { expect coats.has(0) }
    if reach > 0.75 { expect coats.is_bare() }
  }
}
