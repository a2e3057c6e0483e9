import shading { gray }
import ./frame { Frame }

test "a block is lit on its upper left, and casts its shadow to the lower right" {
  frame = Frame { width: 60, height: 60, pixels_per_mm: 1 }
  lighting = Lighting.new(Field.of(frame, index => {
    Spot { x, y } = frame.spot(index)
    if 20 <= x < 40 and 20 <= y < 40 { 8 } else { 0 }
  }))

  chalk = Material { color: gray(0.5), gloss: 0 }
  brightness = [(30, 16), (30, 43), (16, 30), (42, 30)].map(((x, y)) => {
    lighting.shade(frame.index(Spot { x, y }), chalk).g
  })

  expect brightness[0] > brightness[1] * 2
  expect brightness[2] > brightness[3] * 2
}
