import ./description { Climate }
import ./reading { read_description }
import ./samples { Sample, aged, pixels_of }

test "paint fades in dry years, and a new coat looks new whatever the panel's age" {
  colors = [
    "paint red #a01010",
    "paint red #a01010\nyears 20 dry",
    "years 20 dry\npaint red #a01010",
  ].map(history => pixels_of(draw(aged("panel 20 20 detail 1\n{history}"))))
  expect colors[1].sum(pixel => pixel.green) > colors[0].sum(pixel => pixel.green) * 3 / 2
  expect colors[2] == colors[0]
}

// Whether the pixel's surface is a pure gray, before it's lit.
fn is_gray(panel: Panel, index: Int) -> Bool {
  color = material(panel, panel.noise.of(:texture), index).color
  color.r == color.g == color.b
}

test "rust doesn't show through a coat that has stayed dry" {
  panel = aged("panel 20 20 detail 1\nyears 2 wet\npaint grey #888888\nyears 3 dry")
  expect panel.rust.depths.all(depth => depth > 0)
  expect panel.paintwork.pixels.count(coats => not coats.is_bare()) > 200
  for index, coats in panel.paintwork.pixels { expect coats.is_bare() or is_gray(panel, index) }
}

// How far red exceeds blue in the picture, on average, for white paint that went on over rust.
fn tint_after(history: Str) -> F64 {
  panel = aged("panel 40 40 detail 1\nyears 3 mild\npaint white #ffffff\n{history}")
  pixels = pixels_of(draw(panel))
  F64(pixels.sum(pixel => pixel.red - pixel.blue)) / F64(pixels.size)
}

test "white paint over rust is barely tinted after one damp year, and plainly after eight" {
  expect 1 < tint_after("years 1 mild") < 4
  expect 30 < tint_after("years 8 mild") < 36
}

type Weather = List<Climate> where it.size <= 4

test "only water discolors paint, on any panel" (sample: Sample, weather: Weather) {
  repainted = "{sample.text()}paint grey #888888\n"
  years = weather.map(climate => "years 1 {climate.name}\n").join("")
  description = read_description(repainted + years)
  var panel = aged(repainted)
  grey = panel.paintwork.pixels[0].top()
  var has_been_wet = List.filled(panel.frame.pixel_count(), false)
  for _ in weather {
    panel.pass_year(description)
    for index, coats in panel.paintwork.pixels {
      if panel.moisture[index] > 0 { has_been_wet[index] = true }
      if coats.top() == grey and not has_been_wet[index] { expect is_gray(panel, index) }
    }
  }
}
