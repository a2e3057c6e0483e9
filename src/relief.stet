// The shape of the metal: how far each pixel stands out from the sheet, in millimetres.
import shading { Vec2, direction, saturate, smoothstep, vec2 }
import ./description { Description, Fitting, Part }
import ./field { Field }
import ./lettering { Lettering }
import ./noise { Noise }

pub data Relief { heights: Field, parts: List<Part> }

pub fn Relief.new(description: Description) -> Relief {
  frame = description.frame
  var relief = Relief {
    heights: Field.of(frame, _ => 0),
    parts: List.filled(frame.pixel_count(), Part.sheet),
  }

  noise = Noise.new(description.seed).of(:fittings)
  for fitting in description.fittings { relief.add(fitting, noise) }
  relief
}

fn Relief.add(edit self, fitting: Fitting, noise: Noise) {
  match fitting {
    :bolts(centers, size) => {
      turns = centers.map(center => direction(noise.white(center) * 6))
      @mount(:bolts, centers, vec2(size, size), (i, offset) => bolt(offset.rotate(turns[i]), size))
    }
    :rivets(centers, size) =>
      @mount(:bolts, centers, vec2(size, size), (_, offset) => rivet(offset, size))
    :flange(center, size) =>
      @mount(:flanges, [center], vec2(size, size) / 2, (_, offset) => flange(offset, size))
    :plate(center, size, lines) => @add_plate(center, size, lines)
    :seam(from, to) => @lay(from, to, lap_width, (_, across, beyond) => lap(across, beyond))
    :weld(from, to) => @lay(from, to, 6, (along, across, beyond) => {
      weld(along, across + noise.smooth(vec2(along / 9, from.y)) * 0.5, beyond)
    })
  }
}

// A plate with lettering also has a raised border. One without is a plain hatch or patch.
fn Relief.add_plate(edit self, center: Vec2, size: Vec2, lines: [Text]) {
  @mount(:plates, [center], size / 2, (_, offset) => bevel(plate_depth(offset, size), 1.8) * 3.5)
  if lines.is_empty() { return }

  margin = min(size.x, size.y) * 0.16
  lettering = Lettering.new(lines, size - vec2(margin * 3.6, margin * 2))

  // The border stays within the margin, so on a small plate it's nearer the edge.
  inset = min(2, margin * 0.5)
  @mount(:letters, [center], size / 2, (_, offset) => {
    border = margin * 0.14 - (plate_depth(offset, size) - inset - margin * 0.2).abs()
    bevel(max(lettering.depth(offset), border), 1.1) * 1.3
  })
}

// Sets a rigid part at each center, on the highest point beneath it. They don't sit on one another,
// and where they overlap the higher one shows. `shape` is given a part's position in `centers` and
// an offset from its center. It returns the thickness there, which has to be 0 beyond `reach`.
fn Relief.mount(edit self, part: Part, centers: [Vec2], reach: Vec2, shape: fn(Int, Vec2) -> F32) {
  frame = @heights.frame
  var bases = List.filled(centers.size, F32(0))
  for i, center in centers {
    frame.for_each_between(center - reach, center + reach, index => {
      height = @heights.values[index]
      if height > bases[i] and shape(i, frame.point(index) - center) > 0 { bases[i] = height }
    })
  }

  for i, center in centers {
    frame.for_each_between(center - reach, center + reach, index => {
      thickness = shape(i, frame.point(index) - center)
      if thickness > 0 {
        @heights.values[index] = max(@heights.values[index], bases[i] + thickness)
        @parts[index] = part
      }
    })
  }
}

// Raises the metal along a line. `shape` is given a point's distance along the line, to its left
// as you follow it, and beyond its nearer end.
fn Relief.lay(edit self, from: Vec2, to: Vec2, reach: F32, shape: fn(F32, F32, F32) -> F32) {
  frame = @heights.frame
  length = (to - from).length()
  forward = (to - from).normalize() else panic("a line's ends were checked to be apart")
  margin = vec2(reach, reach) * 1.5
  frame.for_each_between(from.min(to) - margin, from.max(to) + margin, index => {
    offset = frame.point(index) - from
    along = offset.dot(forward)
    beyond = max(max(-along, along - length), 0)
    @heights.values[index] += shape(along, offset.cross(forward), beyond)
  })
}

// Rises from 0 to 1 as a point goes `width` inside an outline, with a rounded shoulder.
fn bevel(depth: F32, width: F32) -> F32 {
  t = saturate(depth / width)
  t * (2 - t)
}

// A chamfered hexagonal head, `size` across its flats, on a washer.
fn bolt(offset: Vec2, size: F32) -> F32 {
  radius = offset.length() / size
  folded = offset.abs() / size
  hexagon = max(folded.y, folded.dot(vec2(0.866, 0.5)))
  head = bevel(0.5 - hexagon, 0.09) * (0.36 - max(radius - 0.43, 0) * 0.6)
  (bevel(0.78 - radius, 0.08) * 0.11 + head) * size
}

fn rivet(offset: Vec2, size: F32) -> F32 {
  radius = offset.length() / size
  if radius < 0.5 { ((0.29 - radius * radius).sqrt() - 0.2) * size } else { 0 }
}

// A thick disc with a raised rim.
fn flange(offset: Vec2, size: F32) -> F32 {
  depth = size / 2 - offset.length()
  bevel(depth, 2.5) * 6 - smoothstep(5, 8, depth) * 1.2
}

// How far a point is inside a rectangle with rounded corners.
fn plate_depth(offset: Vec2, size: Vec2) -> F32 {
  radius = min(size.x, size.y) * 0.12
  outside = offset.abs() - size / 2 + vec2(radius, radius)
  radius - outside.max(vec2(0, 0)).length() - min(max(outside.x, outside.y), 0)
}

const lap_width: F32 = 60

// The edge of a sheet that overlaps another, and slopes back down to it.
fn lap(across: F32, beyond: F32) -> F32 {
  bevel(across, 1.6) * smoothstep(lap_width, 0, across) * smoothstep(20, 0, beyond) * 3
}

// A bead with crescent ripples.
fn weld(along: F32, across: F32, beyond: F32) -> F32 {
  ripple = (along * 1.7 + across * across * 0.3 + (along * 0.31).sin()).sin()
  bevel(4.5 - across.hypot(beyond), 4.5) * (2.3 + ripple * 0.17)
}
