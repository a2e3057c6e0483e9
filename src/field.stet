// A number for each pixel, such as its height.
import parallel
import shading { Vec2, vec2 }
import ./frame { Frame, Spot }

pub data Field { frame: Frame, values: List<F32> }

pub fn Field.of(frame: Frame, value_at: pure fn(Int) -> F32) -> Field {
  Field { frame, values: parallel.filled_by(frame.pixel_count(), index => value_at(index)) }
}

// Beyond the border, a field goes on as it is at the border.
pub fn Field.at(self, x: Int, y: Int) -> F32 {
  @values[@frame.index(Spot { x: x.clamp(0, @frame.width - 1), y: y.clamp(0, @frame.height - 1) })]
}

// How much the field rises per millimetre, to the right and downward.
pub fn Field.slope(self, index: Int) -> Vec2 {
  Spot { x, y } = @frame.spot(index)
  vec2(@at(x + 1, y) - @at(x - 1, y), @at(x, y + 1) - @at(x, y - 1)) * (@frame.pixels_per_mm / 2)
}

// Averages each value with those within `radius` millimetres. Nearer ones count for more.
pub fn Field.blurred(self, radius: F32) -> Field {
  reach = (radius * @frame.pixels_per_mm).ceil().to_int(1, 1000) else panic("a radius is a few mm")
  @smeared(1, 0, reach).smeared(0, 1, reach)
}

fn Field.smeared(self, step_x: Int, step_y: Int, reach: Int) -> Field {
  Field.of(@frame, index => {
    Spot { x, y } = @frame.spot(index)
    var total: F32 = 0
    for k in -reach..=reach {
      total += @at(x + k * step_x, y + k * step_y) * F32(reach + 1 - k.abs())
    }

    total / F32((reach + 1) * (reach + 1))
  })
}

test "a blur spreads a spike evenly, and keeps its total" {
  frame = Frame { width: 9, height: 7, pixels_per_mm: 1 }
  spike = Field.of(frame, index => if frame.spot(index) == Spot { x: 4, y: 3 } { 16 } else { 0 })
  blurred = spike.blurred(1)
  expect [blurred.at(4, 3), blurred.at(3, 3), blurred.at(4, 4), blurred.at(5, 2)] == [4, 2, 2, 1]
  expect blurred.values.sum() == 16
}
