// Pictures in the binary PPM format.
import parallel
import shading { Rgb, rgb }
import ./frame { Frame, Spot }

// `color_at` is given a pixel's index, and returns linear light.
pub fn picture(frame: Frame, color_at: pure fn(Int) -> Rgb) -> List<u8> {
  encode(frame, index => {
    color = color_at(index).to_srgb()
    [to_byte(color.r), to_byte(color.g), to_byte(color.b)]
  })
}

pub fn mask(frame: Frame, level_at: pure fn(Int) -> u8) -> List<u8> {
  encode(frame, index => [level_at(index); 3])
}

fn to_byte(level: F32) -> u8 { u8((level * 255).round().to_int_clamped(0, 255)) }

fn encode(frame: Frame, bytes_at: pure fn(Int) -> [u8; 3]) -> List<u8> {
  pixels = parallel.filled_by(frame.pixel_count(), index => bytes_at(index))
  var file = copy "P6\n{frame.width} {frame.height}\n255\n".bytes
  for y in 0..frame.height {
    for x in 0..frame.width { file.extend(pixels[frame.index(Spot { x, y })]) }
  }

  file
}

test "a picture is written row by row" {
  frame = Frame { width: 2, height: 2, pixels_per_mm: 1 }
  file = picture(frame, index => {
    spot = frame.spot(index)
    rgb(F32(spot.x), F32(spot.y), 7)
  })

  expect file == concat(["P6\n2 2\n255\n", [0, 0, 255, 255, 0, 255, 0, 255, 255, 255, 255, 255]])
}
