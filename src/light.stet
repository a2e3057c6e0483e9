// Daylight from the upper left, falling on a shaped surface that's seen from straight ahead.
import shading { Rgb, Vec3, mix, rgb, saturate, smoothstep, vec2, vec3 }
import ./field { Field }
import ./frame { Spot }

// What a pixel is made of. Gloss goes from 0, for chalk, to 1, for new enamel.
pub data Material { color: Rgb, gloss: F32 }

const toward_sun = vec3(-0.47, -0.68, 0.56)
const sunlight = rgb(1.22, 1.12, 0.98)
const skylight = rgb(0.38, 0.42, 0.48)

// Shadows are followed this many millimetres toward the sun.
const shadow_reach: F32 = 30

pub type Lighting { heights: Field, surroundings: Field }

pub fn Lighting.new(take heights: Field) -> Lighting {
  Lighting { surroundings: heights.blurred(7), heights }
}

pub fn Lighting.shade(self, index: Int, material: Material) -> Rgb {
  slope = @heights.slope(index)
  normal = Vec3.of(-slope, 1).normalize_or_zero()
  sun = @sun_visibility(index)
  sunk = max(@surroundings.values[index] - @heights.values[index], 0)
  sky = (0.9 - normal.y * 0.3) / (1 + sunk * 0.55)
  diffuse = sunlight * (max(normal.dot(toward_sun), 0) * sun) + skylight * sky

  // The eye is a little way off, so highlights and brightness shift across the panel.
  frame = @heights.frame
  size = frame.size()
  from_center = (frame.point(index) - size / 2) / size.length()
  toward_eye = Vec3.of(from_center * -0.7, 1).normalize_or_zero()
  halfway = (toward_eye + toward_sun).normalize_or_zero()
  glint = saturate(normal.dot(halfway)).pow(mix(10, 70, material.gloss)) * sun
  reflection = (sunlight * (glint * 0.42) + skylight * (sky * 0.03)) * material.gloss
  light = (material.color * diffuse + reflection) * (1 - from_center.dot(vec2(0.2, 0.3)))
  light.map(roll_off)
}

// Eases bright light toward white, so that pale paint keeps its detail.
fn roll_off(level: F32) -> F32 {
  if level < 0.6 { level } else { 0.6 + ((level - 0.6) / 0.4).tanh() * 0.4 }
}

// Goes from 0 in full shadow to 1 in full sun.
fn Lighting.sun_visibility(self, index: Int) -> F32 {
  Spot { x, y } = @heights.frame.spot(index)
  pixels_per_mm = @heights.frame.pixels_per_mm
  heading = toward_sun.xy().normalize_or_zero()
  var horizon: F32 = 0, pixels: F32 = 1.4
  while pixels < shadow_reach * pixels_per_mm {
    step = (heading * pixels).map(F32.round)
    height = @heights.at(x + step.x.to_int_clamped(), y + step.y.to_int_clamped())
    horizon = max(horizon, (height - @heights.values[index]) * pixels_per_mm / step.length())
    pixels = max(pixels + 1, pixels * 1.1)
  }

  smoothstep(1, 0.4, horizon)
}
