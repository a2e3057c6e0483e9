// How a panel is divided into pixels. Lengths are in millimetres, and y points down.
import shading { Vec2, vec2 }

// Each pixel takes a few hundred bytes while the panel ages, so this comes to a few gigabytes.
pub const max_pixels = 16_000_000

pub type Side = Int where 1 <= it <= max_pixels

pub const min_detail: F32 = 0.25
pub const max_detail: F32 = 4

pub data Frame {
  width: Side,
  height: Side,
  pixels_per_mm: F32 where min_detail <= it <= max_detail,
}

pub data Spot { x: Int, y: Int }

pub fn Frame.pixel_count(self) -> Int { @width * @height }

pub fn Frame.size(self) -> Vec2 { vec2(F32(@width), F32(@height)) / @pixels_per_mm }

pub fn Frame.has(self, spot: Spot) -> Bool { 0 <= spot.x < @width and 0 <= spot.y < @height }

// Pixels are stored a column at a time, so that water runs through memory in order.
pub fn Frame.index(self, spot: Spot) -> Int { spot.x * @height + spot.y }

pub fn Frame.spot(self, index: Int) -> Spot { Spot { x: index / @height, y: index % @height } }

// Each spot in the frame has a pixel of its own. One that's outside could be taken for another.
pub proof fn index_finds_the_spot(frame: Frame, spot: Spot) {
  require frame.has(spot)

  claim 0 <= frame.index(spot) < frame.pixel_count()
  claim frame.spot(frame.index(spot)) == spot
}

// Returns where the middle of a pixel is on the panel.
pub fn Frame.point(self, index: Int) -> Vec2 {
  spot = @spot(index)
  vec2(F32(spot.x) + 0.5, F32(spot.y) + 0.5) / @pixels_per_mm
}

// Returns the pixel that's nearest to a point.
pub fn Frame.spot_at(self, point: Vec2) -> Spot {
  scaled = point * @pixels_per_mm
  Spot { x: scaled.x.to_int_clamped(0, @width - 1), y: scaled.y.to_int_clamped(0, @height - 1) }
}

pub fn Frame.index_at(self, point: Vec2) -> Int { @index(@spot_at(point)) }

// Visits the index of each pixel that overlaps the box with these corners.
pub fn Frame.for_each_between(self, top_left: Vec2, bottom_right: Vec2, visit: fn(Int)) {
  low = (top_left * @pixels_per_mm).map(F32.floor)
  high = (bottom_right * @pixels_per_mm).map(F32.ceil)
  for x in low.x.to_int_clamped(0, @width)..high.x.to_int_clamped(0, @width) {
    for y in low.y.to_int_clamped(0, @height)..high.y.to_int_clamped(0, @height) {
      visit(@index(Spot { x, y }))
    }
  }
}

// The same pixels, as a list.
pub fn Frame.indexes_between(self, top_left: Vec2, bottom_right: Vec2) -> List<Int> {
  claim are_in_order(result, @pixel_count())

  var indexes = List<Int>()
  @for_each_between(top_left, bottom_right, index => indexes.push(index))
  indexes
}

// Whether these are some of the indexes below `count`, with none given twice.
pub spec fn are_in_order(indexes: [Int], count: Int) -> Bool {
  every k in 0..indexes.size {
    0 <= indexes[k] < count and every j in 0..k { indexes[j] < indexes[k] }
  }
}

expect Frame { width: 4, height: 3, pixels_per_mm: 2 }.point(7) == vec2(1.25, 0.75)
