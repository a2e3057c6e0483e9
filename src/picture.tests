import ./samples { aged, pixels_of }

test "paint fades in dry years, and a new coat looks new whatever the panel's age" {
  colors = [
    "paint red #a01010",
    "paint red #a01010\nyears 20 dry",
    "years 20 dry\npaint red #a01010",
  ].map(history => pixels_of(draw(aged("panel 20 20 detail 1\n{history}"))))
  expect colors[1].sum(pixel => pixel.green) > colors[0].sum(pixel => pixel.green) * 3 / 2
  expect colors[2] == colors[0]
}
